// Where a manager plans an arrival.
import editing { Draft }
import widgets/dialog
import widgets/toasts
import ../../share/booking { ShipmentDetails }
import ../../share/calendar { days_after }
import ../../share/plan { Plan }
import ../../src/markets { ListedMarket }
import ../../src/shipments
import ./booking_fields { BookingFields }

// Draws nothing for someone who manages no market. `week` is the loading week to begin with.
pub view NewShipmentButton(plan: Plan, week: Int, children: view(), ...button) {
  live listed = Server.markets.list()
  live mine = (@listed else []).filter(market => market.is_mine)
  var is_open = false

  if @mine.is_empty() { return }
  <button on.click={@is_open = true} ...>children()</button>
  if @is_open {
    <NewShipmentDialog plan={plan} mine={@mine} week={week} on.close={@is_open = false}/>
  }
}

view NewShipmentDialog(plan: Plan, mine: List<ListedMarket>, week: Int, on.close) {
  var chosen_id: Text? = none
  live market = mine.first_where(it => it.id == @chosen_id) else mine[0]

  // It suggests a sailing on the Sunday, which can't have passed while its week is open.
  live suggested = days_after(plan.supply.calendar.sunday(week), @market.details.sailing_days)
  var draft = Draft<ShipmentDetails>.blank().preset((edit new) => {
    new.booking.arrives.set(@suggested)
    new.booking.sailing_days.set(@market.details.sailing_days)
  })

  // A day that the manager has entered stays, and one that was only suggested follows the market.
  fn choose(id: Text) {
    was_suggested = @draft.booking.arrives.value() == @suggested
    @chosen_id = id
    if was_suggested { @draft.booking.arrives.set(@suggested) }
  }

  <dialog.Dialog class="booking" aria-label="New shipment" on.close={on.close()}>
    <form
      edits={edit @draft}
      key={plan.id}
      on.submit={
        _ = await Server.shipments.add(plan.id, @market.id, form)
        toasts.show("Those trays are now promised to {@market.details.name}.", kind: :success)
        on.close()
      }
    >
      <h2>"Plan an arrival in {@market.details.name}"</h2>
      if mine.size > 1 {
        <label>
          "Market"
          <select value={@market.id} on.change={choose(value)}>
            for option in mine { <option value={option.id}>{option.details.name}</option> }
          </select>
        </label>
      }
      <BookingFields
        plan={plan}
        sailing_days={@market.details.sailing_days}
        saved={none}
        details={edit @draft}
      />
      <footer>
        <button type="button" on.click={on.close()}>"Close"</button>
        <button class="primary">"Promise trays"</button>
      </footer>
    </form>
  </dialog.Dialog>
}
