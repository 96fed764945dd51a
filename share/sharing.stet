// Shares a shortfall out among the shipments. The page previews with this, and the server works it
// out again as it saves.
import ./booking { Trays }
import ./calendar { Calendar }
import ./cuts { Cut }
import ./plan { Plan, PlannedShipment }
import ./settling { all_off, off_by, settles }
import ./stock
import ./supply { Supply }
import ./words

// The cuts are in order of sailing. `uncovered` has the first week with too little left to cut.
pub type Sharing = shared(List<Cut>) | uncovered(Int)

// `spared` has the ids of the markets whose shipments are neither counted nor cut.
pub fn share_out(plan: Plan, spared: [Text]) -> Sharing {
  require is_in_order(plan.shipments)
  claim if result is :shared(found) { settles(plan.supply, found) }
  claim if result is :shared(found) {
    every cut in found {
      not spared.has(cut.market_id) and any it in plan.shipments { is_of(cut, it) }
    }
  }

  supply = plan.supply
  shipments = plan.shipments.filter(it => not spared.has(it.market_id))
  if first_uncovered(supply, shipments) is some(week) { return :uncovered(week) }

  var found = List<Cut>(), start = 0, freed = 0
  while start < supply.stock.size {
    invariant 0 <= start <= supply.stock.size and freed == all_off(found)
    invariant every week in 0..start { supply.stock[week] + off_by(found, week) >= 0 }
    invariant freed == 0 or any week in 0..start { supply.stock[week] + freed == 0 }
    invariant every cut in found {
      cut.week < start
        and (cut.week >= supply.this_week or supply.stock[cut.week] + off_by(found, cut.week) == 0)
    }

    invariant every cut in found {
      any it in shipments { is_of(cut, it) }
    }

    last = if supply.has_ended(start) {
      start
    } else {
      hardest_hit(supply, shipments, start, freed)
    }

    shortage = -(supply.stock[last] + freed)
    prove every week in start..=last { off_by(found, week) == freed }
    if shortage > 0 {
      group = shipments.filter(it => start <= it.week <= last)
      shared = divide(group, shortage)
      prove every cut in shared { start <= cut.week <= last }
      prove every week in 0..start { off_by(shared, week) == 0 }
      prove off_by(shared, last) == shortage
      prove group.sum(it => Int(it.booking.trays)) == load_of(shipments, start, last)
      prove every week in start..=last {
        load_of(group, 0, week) == load_of(shipments, start, week)
      }

      prove every week in start..=last { supply.stock[week] + freed + off_by(shared, week) >= 0 }
      prove every week: Int {
        off_by(found + shared, week) == off_by(found, week) + off_by(shared, week)
      }

      found.append(shared)
      freed += shortage
    }

    start = last + 1
  }

  :shared(found)
}

pub fn explain_uncovered(calendar: Calendar, week: Int) -> Text {
  "With those markets spared, there's too little left to cut to cover {words.week(calendar, week)}."
}

fn is_in_order(shipments: [PlannedShipment]) -> Bool {
  claim result == every i in 0..shipments.size {
    every j in 0..i { shipments[j].week <= shipments[i].week }
  }

  for at in 1..shipments.size {
    if shipments[at].week < shipments[at - 1].week { return false }
  }

  true
}

spec fn is_of(cut: Cut, shipment: PlannedShipment) -> Bool {
  cut.shipment_id == shipment.id
    and cut.market_id == shipment.market_id
    and cut.week == shipment.week
    and cut.trays == shipment.booking.trays
}

spec fn load_of(shipments: [PlannedShipment], first: Int, last: Int) -> Int {
  shipments.sum(it => if first <= it.week <= last { Int(it.booking.trays) } else { 0 })
}

fn loaded(shipments: [PlannedShipment], first: Int, last: Int) -> Int {
  claim result == load_of(shipments, first, last)

  shipments.sum(it => if first <= it.week <= last { Int(it.booking.trays) } else { 0 })
}

// A week that has ended can only be covered by its own shipments. Once those weeks are put right,
// any other can be covered by all that's loaded since.
fn first_uncovered(supply: Supply, shipments: [PlannedShipment]) -> Int? {
  first_open = supply.weeks_ended()
  for week in 0..first_open {
    if stock.missing(supply.stock, week) > loaded(shipments, week, week) { return week }
  }

  for week in first_open..supply.stock.size {
    if supply.left_to_cut(week) > loaded(shipments, first_open, week) { return week }
  }

  none
}

// Returns the week that's short by the largest part of what's loaded from `start` through it, or
// the season's last if none is short. `freed` is what has been cut before `start`.
fn hardest_hit(supply: Supply, shipments: [PlannedShipment], start: Int, freed: Int) -> Int {
  require 0 <= start < supply.stock.size
  claim start <= result < supply.stock.size
  claim every week in start..supply.stock.size {
    if supply.stock[week] + freed < 0 {
      supply.stock[result] + freed < 0
        and (supply.stock[result] + freed) * load_of(shipments, start, week)
          <= (supply.stock[week] + freed) * load_of(shipments, start, result)
    }
  }

  var hardest = supply.stock.size - 1, its_shortage = 0, its_load = 1, load = 0
  for week in start..supply.stock.size {
    invariant load == load_of(shipments, start, week - 1) and start <= hardest < supply.stock.size
    invariant if its_shortage == 0 {
      its_load == 1 and every earlier in start..week { supply.stock[earlier] + freed >= 0 }
    } else {
      hardest < week
        and its_shortage > 0
        and its_shortage == -(supply.stock[hardest] + freed)
        and its_load == load_of(shipments, start, hardest)
    }

    invariant every earlier in start..week {
      if supply.stock[earlier] + freed < 0 {
        -(supply.stock[earlier] + freed) * its_load
          <= its_shortage * load_of(shipments, start, earlier)
      }
    }

    prove load_of(shipments, start, week)
      == load_of(shipments, start, week - 1) + load_of(shipments, week, week)
    prove load_of(shipments, start, hardest) >= 0
    prove every earlier in start..=week {
      0 <= load_of(shipments, start, earlier) <= load_of(shipments, start, week)
    }

    load += loaded(shipments, week, week)
    shortage = -(supply.stock[week] + freed)

    // Each side can be a whole crop squared, which is too large for an Int.
    if shortage > 0 and i128(shortage) * its_load >= i128(its_shortage) * load {
      (hardest, its_shortage, its_load) = (week, shortage, load)
    }
  }

  hardest
}

// Leaves out a shipment whose share comes to no trays.
fn divide(group: [PlannedShipment], shortage: Int) -> List<Cut> {
  proved require is_in_order(group)
  spec whole = group.sum(it => Int(it.booking.trays))
  claim all_off(result) == shortage and whole > 0
  claim every cut in result {
    any it in group { is_of(cut, it) }
  }

  claim every week: Int {
    off_by(result, week) * whole >= shortage * load_of(group, 0, week)
  }

  shares = portions(group.map(it => it.booking.trays), shortage)
  var found = List<Cut>()
  for at, shipment in group {
    invariant all_off(found) == shares[..at].sum()
    invariant every cut in found {
      any it in group[..at] { is_of(cut, it) }
    }

    invariant every week: Int {
      off_by(found, week) * whole >= shortage * load_of(group[..at], 0, week)
    }

    prove every week: Int {
      if week >= shipment.week {
        off_by(found, week) == all_off(found)
          and load_of(group[..at + 1], 0, week) == group.map(it => it.booking.trays)[..at + 1].sum()
      }
    }

    if shares[at] == 0 { continue }
    PlannedShipment { id, market_id, week, booking, .. } = shipment
    found.push(Cut { shipment_id: id, market_id, week, trays: booking.trays, off: shares[at] })
  }

  found
}

// Each is in proportion to its size, rounded down, and the first get one each of what's left over.
fn portions(sizes: [Trays], amount: Int) -> List<Int> {
  require 0 < amount <= sizes.sum()
  claim result.size == sizes.size and result.sum() == amount
  claim every at in 0..sizes.size { 0 <= result[at] - sizes[at] * amount / sizes.sum() <= 1 }
  claim every count in 0..=sizes.size {
    result[..count].sum() * sizes.sum() >= amount * sizes[..count].sum()
  }

  whole = sizes.sum()
  rounded = sizes.map(size => Int(i128(size) * amount / whole))
  left_over = amount - rounded.sum()
  shares = List.filled_by(sizes.size, at => rounded[at] + (if at < left_over { 1 } else { 0 }))
  proof rounding_loses_under_a_tray_each(sizes, rounded, amount, whole)
  prove 0 <= left_over < sizes.size
  prove every count in 0..=sizes.size {
    shares[..count].sum() == rounded[..count].sum() + min(count, left_over)
  }

  prove every count in 0..=sizes.size {
    shares[..count].sum() * whole >= amount * sizes[..count].sum()
  } by {
    rounding_loses_under_a_tray_each(sizes[..count], rounded[..count], amount, whole)
    rounding_loses_under_a_tray_each(sizes[count..], rounded[count..], amount, whole)
    prove sizes[..count].sum() + sizes[count..].sum() == whole
    prove rounded[..count].sum() + rounded[count..].sum() == rounded.sum()
  }

  shares
}

proof fn rounding_loses_under_a_tray_each(sizes: [Trays], rounded: [Int], amount: Int, whole: Int) {
  require amount > 0 and whole > 0 and rounded.size == sizes.size
  require every at in 0..sizes.size { rounded[at] == sizes[at] * amount / whole }
  claim 0 <= amount * sizes.sum() - rounded.sum() * whole <= sizes.size * (whole - 1)

  if sizes.size > 0 {
    rounding_loses_under_a_tray_each(sizes[1..], rounded[1..], amount, whole)
  }
}
