// The fields of a shipment. As they're filled in, this counts back to the loading week and says
// whether the trays are there.
import editing { Draft }
import icons { Icon }
import ../../share/booking { ShipmentDetails }
import ../../share/calendar { days_after }
import ../../share/plan { Plan, PlannedShipment }
import ../../share/stock { no_load }
import ../../share/supply
import ../../share/words
import ./ended_week
import ./layout { Field }
import ./stock_chart { Legend, StockChart }
import ./verdict { Verdict }

// `saved` is none for a new shipment. `on.move` says that it's been moved to another week, and so
// needs its market's current sailing time.
pub view BookingFields(
  plan: Plan,
  sailing_days: Int,
  saved: PlannedShipment?,
  edit details: Draft<ShipmentDetails>,
  on.move,
) {
  live calendar = plan.supply.calendar
  live holds = saved?.load() else no_load
  live arrives = @details.booking.arrives.value()
  live week = @arrives.map(day => @calendar.count_back(day, sailing_days))
  live wanted = @details.booking.value()
  live closed =
    ended_week.closed_weeks(plan.supply, saved, @details.booking.trays.value() else @holds.trays)

  task follow_sailing_time {
    restart on sailing_days

    if @details.booking.sailing_days.value() != sailing_days {
      @details.booking.sailing_days.set(sailing_days)
    }
  }

  // A ship usually keeps to its day of the week, so this does too.
  fn move_to(picked: Int) {
    if @week == picked { return }
    weekday = @arrives.map(day => @calendar.day_in_week(days_after(day, -sailing_days))) else 0
    market_days = saved?.market_days else sailing_days
    @details.booking.arrives.set(days_after(@calendar.monday(picked), weekday + market_days))
    on.move()
  }

  <div class="pair">
    <Field label="Arrival" type="date" value={edit @details.booking.arrives} required/>
    <Field
      label="Trays"
      inputmode="numeric"
      value={edit @details.booking.trays}
      required
      autofocus
      autocomplete="off"
    />
  </div>
  <div class="verdict" role="status">
    if @arrives is some(day) and @week is some(week) and 0 <= week < @calendar.weeks {
      <p>
        <Icon name={icons.ship}/>
        "Loads in week {week + 1}, sailing on {words.day(days_after(day, -sailing_days))} for {words.days(sailing_days)}."
      </p>
      if @wanted is none and ended_week.room(plan.supply, week, @holds) is some(room) {
        <p>
          <Icon name={icons.package}/>
          "It can have up to {words.trays(room)}."
        </p>
      }
    } else if @wanted is none {
      <p class="muted">"Enter an arrival that loads within this season."</p>
    }
    if @wanted is some(wanted) {
      <Verdict
        plan={plan}
        wanted={wanted}
        saved={saved}
        on.move={move_to(value)}
        on.resize={@details.booking.trays.set(value)}
      />
    }
  </div>
  <div class="chart compact">
    <p>
      "The stock with this shipment."
      if @closed.is_empty() or @closed.size < @calendar.weeks - 1 {
        " Pick a week to load it then."
      }
    </p>
    <StockChart
      supply={@wanted.map(it => ended_week.preview(plan.supply, it, @holds)) else plan.supply}
      selected={@week}
      closed={@closed}
      on.pick={move_to(value)}
    />
    <Legend/>
  </div>
  <div>
    <label>
      "Private note"
      <input
        value={edit @details.note}
        placeholder="Buyer, price or vessel. Only this market's managers see it."
        autocomplete="off"
      />
    </label>
  </div>
}
