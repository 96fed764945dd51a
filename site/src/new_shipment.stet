// Where a manager plans an arrival.
import editing { Draft }
import widgets/dialog
import widgets/toasts
import ../../share/booking { ShipmentDetails }
import ../../share/calendar { days_after }
import ../../share/plan { Plan }
import ../../src/markets { ListedMarket }
import ../../src/shipments
import ./booking_fields { BookingFields, SailingTime }

// Draws nothing for someone who manages no market. `week` is the loading week to begin with.
pub view NewShipmentButton(plan: Plan, week: Int, children: view(), ...button) {
  live listed = Server.markets.list()
  live mine = (@listed else []).filter(market => market.is_mine)
  var open_for: ListedMarket? = none

  if not @mine.is_empty() {
    <button on.click={@open_for = @mine.first()} ...>children()</button>
  }
  if @open_for is some(first) {
    <NewShipmentDialog
      key={first.id}
      plan={plan}
      mine={@mine}
      first={first}
      week={week}
      on.close={@open_for = none}
    />
  }
}

view NewShipmentDialog(
  plan: Plan,
  mine: List<ListedMarket>,
  first: ListedMarket,
  week: Int,
  on.close,
) {
  // Only the manager changes this. If it stops being theirs, the server says so when they save.
  var chosen = first
  live market = mine.first_where(it => it.id == @chosen.id) else @chosen
  live choices = if mine.has(@market) { mine } else { mine + [@market] }

  // It suggests a sailing on the Sunday, which can't have passed while its week is open.
  live suggested = days_after(plan.supply.calendar.sunday(week), @market.details.sailing_days)
  var draft = Draft<ShipmentDetails>.blank().preset((edit new) => {
    new.booking.arrives.set(@suggested)
    new.booking.sailing_days.set(@market.details.sailing_days)
  })

  // A day that the manager has entered stays, and one that was only suggested follows the market.
  fn choose(id: Text) {
    was_suggested = @draft.booking.arrives.value() == @suggested
    @chosen = @choices.first_where(it => it.id == id) else panic("it was one of the options")
    if was_suggested { @draft.booking.arrives.set(@suggested) }
  }

  <dialog.Dialog class="booking" aria-label="New shipment" on.close={on.close()}>
    <form
      edits={edit @draft}
      key={plan.id}
      on.submit={
        _ = await Server.shipments.add(plan.id, @market.id, form)
        toasts.show("Those trays are now promised to {@market.details.name}.", kind: :success)
        on.close()
      }
    >
      <h2>"Plan an arrival in {@market.details.name}"</h2>
      if @choices.size > 1 {
        <label>
          "Market"
          <select value={@market.id} on.change={choose(value)}>
            for option in @choices { <option value={option.id}>{option.details.name}</option> }
          </select>
        </label>
      }
      <SailingTime days={@market.details.sailing_days} booking={edit @draft.booking}/>
      <BookingFields
        plan={plan}
        market_days={@market.details.sailing_days}
        saved={none}
        details={edit @draft}
      />
      <footer>
        <button type="button" on.click={on.close()}>"Close"</button>
        <button class="primary">"Promise trays"</button>
      </footer>
    </form>
  </dialog.Dialog>
}
