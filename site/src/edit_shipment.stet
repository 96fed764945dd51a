// Where a manager changes or cancels a shipment.
import calls
import editing { Draft }
import widgets/dialog
import widgets/toasts
import ../../share/booking { Booking, Trays }
import ../../share/plan { Plan, PlannedShipment }
import ../../share/words
import ../../src/shipments
import ./arrival_notice { ArrivalNotice }
import ./booking_fields { BookingFields, SailingTime }
import ./ended_week { EndedWeekArrival, EndedWeekNotice, no_way_back }

// Draws the dialog while `id` is that of one of the plan's shipments.
pub view ShipmentEditor(plan: Plan, edit id: Text?) {
  if plan.shipments.first_where(it => it.id == @id) is some(shipment) {
    <EditDialog key={shipment.id} plan={plan} shipment={shipment} on.close={@id = none}/>
  }
}

pub view ChangeButton(plan: Plan, shipment: PlannedShipment, edit id: Text?) {
  if shipment.is_mine and plan.status(shipment) != :sailed {
    <button
      class="small"
      aria-label="Change {shipment.market}'s arrival on {words.day(shipment.booking.arrives)}"
      on.click={@id = shipment.id}
    >
      "Change"
    </button>
  }
}

view EditDialog(plan: Plan, shipment: PlannedShipment, on.close) {
  live decision = calls.deciding_on(shipment.details())
  live has_ended = plan.supply.has_ended(shipment.week)

  // Every part of the form draws from this, and Save sends it.
  var draft = Draft.of(shipment.details())

  // A shipment keeps its own sailing time until it's given new dates, which use its market's (rule
  // 6 in NOTES.md). Counting back again, or picking a week, does that even if its arrival stays.
  var is_recounted = false
  live has_new_dates = @is_recounted or @draft.booking.arrives.value() != shipment.booking.arrives

  // Other dates may be in another week, which would give up all of it.
  fn cut_to(trays: Trays) {
    @is_recounted = false
    @draft.booking.arrives.set(shipment.booking.arrives)
    @draft.booking.trays.set(trays)
  }

  fn cancel() {
    is_sure = await dialog.confirm(
      "Cancel {words.trays(shipment.booking.trays)} to {shipment.market}?",
      detail: if @has_ended { no_way_back } else { "Another manager may take them straight away." },
      accept: "Give them up",
      decline: "Keep them",
      is_destructive: true,
    )
    if is_sure { await Server.shipments.cancel(shipment.id, @decision.seen) }
  }

  <dialog.Dialog class="booking" aria-label="Change a shipment" on.close={on.close()}>
    <form
      edits={edit @draft}
      key={shipment.id}
      on.submit={
        await Server.shipments.update(shipment.id, form)
        toasts.show("The shipment has been saved.", kind: :success)
        on.close()
      }
    >
      <h2>"Change a shipment to {shipment.market}"</h2>
      if @has_ended {
        <EndedWeekNotice plan={plan} shipment={shipment} on.cut={cut_to(value)}/>
        <EndedWeekArrival
          supply={plan.supply}
          shipment={shipment}
          booking={as_typed(@draft.booking, shipment.booking)}
          on.recount={@is_recounted = true}
        />
      } else if not @has_new_dates and shipment.new_arrival() is some(due) {
        <ArrivalNotice
          text="The sailing now takes {words.days(shipment.market_days)}, so this would arrive on {words.day(due)}."
          on.recount={@is_recounted = true}
        />
      }
      <SailingTime
        days={if @has_new_dates { shipment.market_days } else { shipment.booking.sailing_days }}
        booking={edit @draft.booking}
      />
      <BookingFields
        plan={plan}
        market_days={shipment.market_days}
        saved={shipment}
        details={edit @draft}
        on.move={@is_recounted = true}
      />
      <footer>
        if plan.supply.can_leave(shipment.load()) {
          // The key takes back a question that was asked before the week ended.
          <button
            key={@has_ended}
            type="button"
            class="ghost danger aside"
            on.click={await cancel()}
          >
            "Cancel shipment"
          </button>
        }
        <button type="button" on.click={on.close()}>"Close"</button>
        <button class="primary">"Save"</button>
      </footer>
    </form>
  </dialog.Dialog>
}

// A field that doesn't hold a value yet is read as it's saved.
fn as_typed(draft: Draft<Booking>, saved: Booking) -> Booking {
  Booking {
    arrives: draft.arrives.value() else saved.arrives,
    sailing_days: draft.sailing_days.value() else saved.sailing_days,
    trays: draft.trays.value() else saved.trays,
  }
}
