// The fields of a shipment. As they're filled in, this counts back to the loading week and says
// whether the trays are there.
import editing { Draft }
import icons { Icon }
import ../../share/booking { Booking, ShipmentDetails, Trays }
import ../../share/calendar { days_after }
import ../../share/stock { Load }
import ../../share/supply { Supply }
import ../../share/words
import ./layout { Field }
import ./stock_chart { Legend, StockChart }

// `holds` is what the shipment loads as it's saved.
pub view BookingFields(
  supply: Supply,
  sailing_days: Int,
  holds: Load,
  edit details: Draft<ShipmentDetails>,
) {
  live arrives = @details.booking.arrives.value()
  live week = @arrives.map(day => supply.calendar.count_back(day, sailing_days))
  live wanted = @details.booking.value()

  task follow_sailing_time {
    restart on sailing_days

    if @details.booking.sailing_days.value() != sailing_days {
      @details.booking.sailing_days.set(sailing_days)
    }
  }

  // A ship usually keeps to its day of the week, so this does too.
  fn move_to(picked: Int) {
    weekday =
      @arrives.map(day => supply.calendar.day_in_week(days_after(day, -sailing_days))) else 0
    @details.booking.arrives.set(days_after(supply.calendar.monday(picked), weekday + sailing_days))
  }

  <div class="pair">
    <Field label="Arrival" type="date" value={edit @details.booking.arrives} required/>
    <Field
      label="Trays"
      inputmode="numeric"
      value={edit @details.booking.trays}
      required
      autofocus
      autocomplete="off"
    />
  </div>
  <div class="verdict" role="status">
    if @arrives is some(day) and @week is some(week) and 0 <= week < supply.calendar.weeks {
      <p>
        <Icon name={icons.ship}/>
        "Loads in week {week + 1}, sailing on {words.day(days_after(day, -sailing_days))} for {words.days(sailing_days)}."
      </p>
      if @wanted is none and week >= supply.this_week {
        <p>
          <Icon name={icons.package}/>
          "It can have up to {words.trays(stock.room(supply.stock, week, holds))}."
        </p>
      }
    } else if @wanted is none {
      <p class="muted">"Enter an arrival in this season, or pick a loading week on the chart."</p>
    }
    if @wanted is some(wanted) {
      <Verdict
        supply={supply}
        wanted={wanted}
        holds={holds}
        on.move={move_to(value)}
        on.resize={@details.booking.trays.set(value)}
      />
    }
  </div>
  <div class="chart compact">
    <StockChart
      supply={@wanted.map(it => supply.trying(it, holds)) else supply}
      selected={@week}
      on.pick={move_to(value)}
    />
    <Legend/>
  </div>
  <div>
    <label>
      "Private note"
      <input
        value={edit @details.note}
        placeholder="Buyer, price or vessel. Only this market's managers see it."
        autocomplete="off"
      />
    </label>
  </div>
}

view Verdict(supply: Supply, wanted: Booking, holds: Load, on.move: Int, on.resize: Trays) {
  week = wanted.loading_week(supply.calendar)

  if supply.misfit(wanted, holds) is some(misfit) {
    <p class="danger"><Icon name={icons.circle_alert}/>{supply.explain(misfit, wanted, holds)}</p>
    <div class="row">
      if misfit is :too_many and Trays.of(stock.room(supply.stock, week, holds)) is some(room) {
        <button type="button" class="small" on.click={on.resize(room)}>
          "Make it {room.with_commas()}"
        </button>
      }
      if supply.first_week_for(wanted.trays, holds) is some(other) {
        <button type="button" class="small" on.click={on.move(other)}>
          "Load it all in week {other + 1}"
        </button>
      }
    </div>
  } else {
    left = supply.trying(wanted, holds).stock
    (on_hand, spare) = (left[week], stock.free(left, week))
    if on_hand < 0 {
      <p class="warning">
        <Icon name={icons.triangle_alert}/>"Its week is still {words.trays(-on_hand)} short."
      </p>
      if Trays.of(wanted.trays + on_hand) is some(covered) {
        <div class="row">
          <button type="button" class="small" on.click={on.resize(covered)}>
            "Make it {covered.with_commas()}"
          </button>
        </div>
      }
    } else {
      <p class="success">
        <Icon name={icons.circle_check}/>"It fits, with {words.trays(spare)} to spare."
      </p>
    }
  }
}
