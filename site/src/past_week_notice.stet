// Says how much can come off a shipment whose week has ended, and offers that cut.
import ../../share/booking { Trays }
import ../../share/plan { Plan, PlannedShipment }
import ../../share/stock
import ../../share/words
import ./verdict { ResizeButton }

// Nothing is refused for this, since the app can't tell whether the week's estimate is true.
pub const no_way_back = "Trays that come off a week that has ended can't be put back, and should come off only if they never sailed."

pub view PastWeekNotice(plan: Plan, shipment: PlannedShipment, on.cut: Trays) {
  most = plan.supply.can_give_up(shipment.load())

  <div class="alert warning past-week">
    <div class="stack tight">
      <p>{explain(plan, shipment)}</p>
      if most > 0 { <strong>{no_way_back}</strong> }
    </div>
    if most > 0 {
      <ResizeButton trays={shipment.booking.trays - most} on.resize={on.cut(value)}/>
    }
  </div>
}

fn explain(plan: Plan, shipment: PlannedShipment) -> Text {
  supply = plan.supply

  // A colleague may have put the week right while the form was open.
  if supply.has_sailed(shipment.week) { return "This shipment has sailed, so it can't be changed." }

  missing = stock.missing(supply.stock, shipment.week)
  opening = "Week {shipment.week + 1} has ended and is missing {words.trays_or_none(missing)}"
  if missing == 0 {
    first = stock.first_short_week(supply.stock) else panic("this week is short")
    return "{opening}, so none can come off. The week to put right is {words.week(supply.calendar, first)}."
  }

  if supply.can_leave(shipment.load()) {
    return "{opening}, so this shipment's {words.trays(shipment.booking.trays)} can come off. To give up all of it, cancel it."
  }

  "{opening}, so at most {words.trays(missing)} can come off."
}
