// Shares a shortfall out among the shipments. The page previews with this, and the server works it
// out again as it saves.
import ./booking { Trays }
import ./calendar { Calendar }
import ./cuts { Cut }
import ./plan { Plan, PlannedShipment }
import ./stock
import ./supply { Supply }
import ./words

// The cuts are in order of sailing. `uncovered` has the first week with too little left to cut.
pub type Sharing = shared(List<Cut>) | uncovered(Int)

// `spared` has the ids of the markets whose shipments are neither counted nor cut.
pub fn share_out(plan: Plan, spared: [Text]) -> Sharing {
  supply = plan.supply
  shipments = plan.shipments.filter(it => not spared.has(it.market_id))
  if first_uncovered(supply, shipments) is some(week) { return :uncovered(week) }

  var found = List<Cut>(), start = 0, freed = 0
  while start < supply.stock.size {
    last = if start < supply.this_week {
      start
    } else {
      hardest_hit(supply, shipments, start, freed)
    }

    shortage = -(supply.stock[last] + freed)
    if shortage > 0 {
      found.append(divide(shipments.filter(it => start <= it.week <= last), shortage))
      freed += shortage
    }

    start = last + 1
  }

  :shared(found)
}

pub fn explain_uncovered(calendar: Calendar, week: Int) -> Text {
  "With those markets spared, there's too little left to cut to cover {words.week(calendar, week)}."
}

fn loaded(shipments: [PlannedShipment], first: Int, last: Int) -> Int {
  shipments.sum(it => if first <= it.week <= last { Int(it.booking.trays) } else { 0 })
}

// A week that has ended can only be covered by its own shipments. Once those weeks are put right,
// any other can be covered by all that's loaded since.
fn first_uncovered(supply: Supply, shipments: [PlannedShipment]) -> Int? {
  for week, on_hand in supply.stock {
    start = min(week, max(0, supply.this_week))
    shortage = -on_hand - stock.worst_shortage(supply.stock[..start])
    if shortage > loaded(shipments, start, week) { return week }
  }

  none
}

// Returns the week that's short by the largest part of what's loaded from `start` through it, or
// the season's last if none is short. `freed` is what has been cut before `start`.
fn hardest_hit(supply: Supply, shipments: [PlannedShipment], start: Int, freed: Int) -> Int {
  var hardest = supply.stock.size - 1, its_shortage = 0, its_load = 1, load = 0
  for week in start..supply.stock.size {
    load += loaded(shipments, week, week)
    shortage = -(supply.stock[week] + freed)

    // Each side can be a whole crop squared, which is too large for an Int.
    if shortage > 0 and i128(shortage) * its_load >= i128(its_shortage) * load {
      (hardest, its_shortage, its_load) = (week, shortage, load)
    }
  }

  hardest
}

// Leaves out a shipment whose share comes to no trays.
fn divide(group: [PlannedShipment], shortage: Int) -> List<Cut> {
  shares = portions(group.map(it => it.booking.trays), shortage)
  var found = List<Cut>()
  for at, shipment in group {
    if shares[at] == 0 { continue }
    PlannedShipment { id, market_id, week, booking, .. } = shipment
    found.push(Cut { shipment_id: id, market_id, week, trays: booking.trays, off: shares[at] })
  }

  found
}

// Each is in proportion to its size, rounded down, and the first get one each of what's left over.
fn portions(sizes: [Trays], amount: Int) -> List<Int> {
  require 0 < amount <= sizes.sum()

  whole = sizes.sum()
  rounded = sizes.map(size => Int(i128(size) * amount / whole))
  left_over = amount - rounded.sum()
  List.filled_by(sizes.size, at => rounded[at] + (if at < left_over { 1 } else { 0 }))
}
