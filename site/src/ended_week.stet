// What a shipment's form does about weeks that have ended (rule 7 in NOTES.md). Only the trays that
// such a week is missing can come off it, so the form offers no more, and warns that they can't be
// put back.
import icons { Icon }
import ../../share/booking { Booking, Trays }
import ../../share/calendar { days_after }
import ../../share/plan { Plan, PlannedShipment }
import ../../share/stock { Load }
import ../../share/supply { Supply }
import ../../share/words
import ./arrival_notice { ArrivalNotice }
import ./resize_button { ResizeButton }

// Nothing is refused for this, since the app can't tell whether the week's estimate is true.
pub const no_way_back = "Trays that come off a week that has ended can't be put back, and should come off only if they never sailed."

// Says how much can come off a shipment whose week has ended, and offers that cut.
pub view EndedWeekNotice(plan: Plan, shipment: PlannedShipment, on.cut: Trays) {
  most = plan.supply.can_give_up(shipment.load())

  <div class="alert warning past-week">
    <div class="stack tight">
      <p>{explain(plan, shipment)}</p>
      if most > 0 { <strong>{no_way_back}</strong> }
    </div>
    if most > 0 {
      <ResizeButton trays={shipment.booking.trays - most} on.resize={on.cut(value)}/>
    }
  </div>
}

fn explain(plan: Plan, shipment: PlannedShipment) -> Text {
  supply = plan.supply

  // A colleague may have put the week right while the form was open.
  if supply.has_sailed(shipment.week) { return "This shipment has sailed, so it can't be changed." }

  missing = stock.missing(supply.stock, shipment.week)
  opening = "Week {shipment.week + 1} has ended and is missing {words.trays_or_none(missing)}"
  if missing == 0 {
    first = stock.first_short_week(supply.stock) else panic("this week is short")
    return "{opening}, so none can come off. The week to put right is {words.week(supply.calendar, first)}."
  }

  if supply.can_leave(shipment.load()) {
    return "{opening}, so this shipment's {words.trays(shipment.booking.trays)} can come off. To give up all of it, cancel it."
  }

  "{opening}, so at most {words.trays(missing)} can come off."
}

// Gives the day on which such a shipment would arrive, if that isn't the booking's. Counting back
// again is only offered if it would be saved, and would clear the mark.
pub view EndedWeekArrival(supply: Supply, shipment: PlannedShipment, booking: Booking, on.recount) {
  if not would_be_marked(supply, shipment, booking) { return }

  recounted = Booking { ..booking, sailing_days: shipment.market_days }
  is_worth_recounting = supply.misfit(recounted, shipment.load()) is none
    and not would_be_marked(supply, shipment, recounted)
  days = shipment.voyage_days
  due = words.day(days_after(booking.sails(), days))

  <ArrivalNotice
    text="The sailing took {words.days(days)} when its week ended, which makes its arrival {due}."
    offers_recount={is_worth_recounting}
    on.recount={on.recount()}
  />
}

// For as long as it stays in its week, it takes the time that it left with, whatever its dates.
fn would_be_marked(supply: Supply, shipment: PlannedShipment, booking: Booking) -> Bool {
  booking.loading_week(supply.calendar) == shipment.week
    and booking.sailing_days != shipment.voyage_days
}

// Once a shipment's week has ended, it's only offered the other weeks that it could be saved in.
pub fn closed_weeks(supply: Supply, saved: PlannedShipment?, trays: Int) -> List<Int> {
  shipment = saved else return []
  if not supply.has_ended(shipment.week) { return [] }
  List
    .filled_by(supply.stock.size, week => week)
    .filter(week => week != shipment.week and not supply.can_move(week, trays, shipment.load()))
}

// Returns the most trays that a shipment can have in a week. It's none if that week has ended, or
// if its own has and it can't leave.
pub fn room(supply: Supply, week: Int, holds: Load) -> Int? {
  if supply.has_ended(week) or not supply.can_leave(holds) { return none }
  stock.room(supply.stock, week, holds)
}

// A change that gives up too much isn't drawn, since that would show trays at sea as free.
pub fn preview(supply: Supply, wanted: Booking, holds: Load) -> Supply {
  if supply.misfit(wanted, holds) is some(:at_sea) { supply } else { supply.trying(wanted, holds) }
}

// Offers the cut that a short week needs, less what has to come off the weeks that have ended.
// `supply` is as it would be with the shipment's `trays`.
pub view CutOffer(supply: Supply, week: Int, trays: Int, on.resize: Trays) {
  // A week that has ended may be missing less than it's short, and its notice has the offer.
  if supply.has_ended(week) { return }

  (shortage, cut) = (-supply.stock[week], supply.left_to_cut(week))

  if cut < shortage {
    part: Text = if cut == 0 {
      "All of that"
    } else {
      "{(shortage - cut).with_commas()} of those {shortage.with_commas()}"
    }

    <p><Icon name={icons.history}/>"{part} must come off weeks that have ended."</p>
  }
  if cut > 0 {
    <div class="row"><ResizeButton trays={trays - cut} on.resize={on.resize(value)}/></div>
  }
}
