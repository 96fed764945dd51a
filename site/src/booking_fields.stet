// The fields of a shipment. As they're filled in, this counts back to the loading week and says
// whether the trays are there.
import editing { Draft }
import icons { Icon }
import time { Date }
import ../../share/booking { Booking, ShipmentDetails }
import ../../share/calendar { days_after }
import ../../share/plan { Plan, PlannedShipment }
import ../../share/stock { no_load }
import ../../share/supply
import ../../share/words
import ./ended_week
import ./layout { Field }
import ./stock_chart { Legend, StockChart }
import ./verdict { Verdict }

// Stands for the field that the sailing time doesn't have, and draws nothing. It enters `days` in
// the draft. That takes a task, since the planner may change the market while the form is open.
pub view SailingTime(days: Int, edit booking: Draft<Booking>) {
  task keep_in_draft {
    restart on days

    if @booking.sailing_days.value() != days { @booking.sailing_days.set(days) }
  }
}

// `saved` is none for a new shipment. Picking another week works out an arrival by `market_days`,
// and `on.move` then says that it has new dates.
pub view BookingFields(
  plan: Plan,
  market_days: Int,
  saved: PlannedShipment?,
  edit details: Draft<ShipmentDetails>,
  on.move,
) {
  live calendar = plan.supply.calendar
  live holds = saved?.load() else no_load
  live wanted = @details.booking.value()
  live sails = sailing_day(@details.booking)
  live week = @sails.map(day => @calendar.week_of(day))
  live closed =
    ended_week.closed_weeks(plan.supply, saved, @details.booking.trays.value() else @holds.trays)

  // A ship usually keeps to its day of the week, so this does too.
  fn move_to(picked: Int) {
    if @week == picked { return }
    weekday = @sails.map(day => @calendar.day_in_week(day)) else 0
    @details.booking.arrives.set(days_after(@calendar.monday(picked), weekday + market_days))
    on.move()
  }

  <div class="pair">
    <Field label="Arrival" type="date" value={edit @details.booking.arrives} required/>
    <Field
      label="Trays"
      inputmode="numeric"
      value={edit @details.booking.trays}
      required
      autofocus
      autocomplete="off"
    />
  </div>
  <div class="verdict" role="status">
    if (@sails, @week, @details.booking.sailing_days.value()) is (some(day), some(week), some(days))
        and 0 <= week < @calendar.weeks {
      <p>
        <Icon name={icons.ship}/>
        "Loads in week {week + 1}, sailing on {words.day(day)} for {words.days(days)}."
      </p>
      if @wanted is none and ended_week.room(plan.supply, week, @holds) is some(room) {
        <p>
          <Icon name={icons.package}/>
          "It can have up to {words.trays(room)}."
        </p>
      }
    } else if @wanted is none {
      <p class="muted">"Enter an arrival that loads within this season."</p>
    }
    if @wanted is some(wanted) {
      <Verdict
        plan={plan}
        wanted={wanted}
        saved={saved}
        on.move={move_to(value)}
        on.resize={@details.booking.trays.set(value)}
      />
    }
  </div>
  <div class="chart compact">
    <p>
      "The stock with this shipment."
      if @closed.is_empty() or @closed.size < @calendar.weeks - 1 {
        " Pick a week to load it then."
      }
    </p>
    <StockChart
      supply={@wanted.map(it => ended_week.preview(plan.supply, it, @holds)) else plan.supply}
      selected={@week}
      closed={@closed}
      on.pick={move_to(value)}
    />
    <Legend/>
  </div>
  <div>
    <label>
      "Private note"
      <input
        value={edit @details.note}
        placeholder="Buyer, price or vessel. Only this market's managers see it."
        autocomplete="off"
      />
    </label>
  </div>
}

// This is known as soon as there's an arrival, even if there are no trays yet.
fn sailing_day(booking: Draft<Booking>) -> Date? {
  days_after(try booking.arrives.value(), -(try booking.sailing_days.value()))
}
