// The arithmetic of promising fruit. The server decides with it, and the page previews with it.
// Each list has an item for each week of a season.

// The trays that one shipment takes, and the week in which it takes them.
pub data Load { week: Size, trays: Size }

pub const no_load = Load { week: 0, trays: 0 }

pub fn Load.taken_by(self, week: Int) -> Int {
  if @week <= week { @trays } else { 0 }
}

// Returns the trays that come off this load's week if it's changed to these.
pub fn Load.given_up_for(self, week: Int, trays: Int) -> Int {
  if week == @week { @trays - trays } else { @trays }
}

// Returns the stock at the end of each week, which is negative if the week is short.
pub fn project(packed: [Int], loaded: [Int]) -> List<Int> {
  require packed.size == loaded.size
  claim result.size == packed.size
  claim every week in 0..result.size {
    result[week] == packed[..week + 1].sum() - loaded[..week + 1].sum()
  }

  var stock = List<Int>(), on_hand = 0
  for week in 0..packed.size {
    on_hand += packed[week] - loaded[week]
    stock.push(on_hand)
  }

  stock
}

// Returns the lowest stock from this week onward, or 0 if that's negative.
pub fn free(stock: [Int], week: Int) -> Int {
  require 0 <= week < stock.size
  claim if any later in week..stock.size { stock[later] < 0 } {
    result == 0
  } else {
    (every later in week..stock.size { result <= stock[later] })
      and (any later in week..stock.size { result == stock[later] })
  }

  room(stock, week, no_load)
}

// Returns the most trays that a shipment can load in this week, if it gives back what it `holds`.
pub fn room(stock: [Int], week: Int, holds: Load) -> Int {
  require 0 <= week < stock.size
  claim every later in week..stock.size { result <= spare(stock, later, week, holds) }
  claim any later in week..stock.size { result == spare(stock, later, week, holds) }

  spare(stock, tightest_week(stock, week, holds), week, holds)
}

// Returns the first of the weeks from this one onward that limit its room.
pub fn tightest_week(stock: [Int], week: Int, holds: Load) -> Int {
  require 0 <= week < stock.size
  claim week <= result < stock.size
  claim every later in week..stock.size {
    spare(stock, result, week, holds) <= spare(stock, later, week, holds)
  }

  var tightest = week
  for later in week..stock.size {
    if spare(stock, later, week, holds) < spare(stock, tightest, week, holds) { tightest = later }
  }

  tightest
}

// Returns what a week can spare for a shipment that `loads` by then. A short week lets it keep what
// it holds, which makes nothing worse, unless it's leaving that week to load ahead of the others.
fn spare(stock: [Int], week: Int, loads: Int, holds: Load) -> Int {
  if loads < week and week == holds.week { return max(0, stock[week] + holds.trays) }
  max(0, stock[week]) + holds.taken_by(week)
}

pub fn first_short_week(stock: [Int]) -> Size? {
  claim if result is some(week) { week < stock.size and stock[week] < 0 }
  claim every earlier in 0..(result else stock.size) { stock[earlier] >= 0 }

  stock.find_where(trays => trays < 0)
}

// Returns how short the shortest week is, or 0 if none is short.
pub fn worst_shortage(stock: [Int]) -> Int {
  claim result >= 0 and every trays in stock { trays + result >= 0 }
  claim result == 0 or any trays in stock { trays + result == 0 }

  max(0, -(stock.min() else 0))
}

// Returns the trays by which a week's stock is below both zero and every earlier week's. So a tray
// that leaves several weeks short is only missing from the first.
pub fn missing(stock: [Int], week: Int) -> Int {
  require 0 <= week < stock.size
  claim result >= 0
  claim every trays: Int {
    if trays > 0 {
      (trays <= result)
        == (stock[week] + trays <= 0
          and every earlier in 0..week { stock[week] + trays <= stock[earlier] })
    }
  }

  lowest_before = min(0, stock[..week].min() else 0)
  max(0, lowest_before - stock[week])
}

// Whether a change has made no week short, and no short week shorter.
pub fn is_no_shorter(before: [Int], after: [Int]) -> Bool {
  claim result
    == (before.size == after.size
      and every week in 0..after.size { after[week] >= 0 or after[week] >= before[week] })

  if before.size != after.size { return false }
  for week, trays in after {
    if trays < min(0, before[week]) { return false }
  }

  true
}

// Whether each week is exactly as short as it was, or still isn't short.
pub fn is_just_as_short(before: [Int], after: [Int]) -> Bool {
  claim result
    == (before.size == after.size
      and every week in 0..after.size { min(0, after[week]) == min(0, before[week]) })

  is_no_shorter(before, after) and is_no_shorter(after, before)
}

// Whether the sailings of each short week still have all the fruit that they had. Its closing stock
// can't show that alone, since it's the same if one of them loads a week sooner and is served
// first.
pub fn starves_nobody(before: [Int], after: [Int]) -> Bool {
  claim result
    == (is_no_shorter(before, after)
      and every week in 1..after.size { after[week] >= 0 or after[week - 1] >= before[week - 1] })

  if not is_no_shorter(before, after) { return false }
  for week in 1..after.size {
    if after[week] < 0 and after[week - 1] < before[week - 1] { return false }
  }

  true
}

// `room` is neither too generous nor too mean. A load fits in it exactly when it starves nobody.
pub proof fn room_is_exact(before: [Int], after: [Int], held: Load, wanted: Load) {
  require wanted.week < before.size and after.size == before.size
  require every week in 0..after.size {
    after[week] == before[week] + held.taken_by(week) - wanted.taken_by(week)
  }

  claim starves_nobody(before, after) == (wanted.trays <= room(before, wanted.week, held))
}

// However short the season is, there's room to cut a shipment or to delay it.
pub proof fn giving_way_fits(stock: [Int], held: Load, wanted: Load) {
  require held.week <= wanted.week < stock.size and wanted.trays <= held.trays
  claim wanted.trays <= room(stock, wanted.week, held)
}

// Giving up missing trays leaves none in stock that week, to be promised again. It changes no other
// week's missing trays, so each week gives up the same number whoever goes first.
pub proof fn missing_trays_come_off_once(before: [Int], after: [Int], given_up: Load) {
  require given_up.week < before.size and after.size == before.size
  require 0 < given_up.trays <= missing(before, given_up.week)
  require every week in 0..after.size { after[week] == before[week] + given_up.taken_by(week) }
  claim after[given_up.week] <= 0
  claim every week in 0..after.size {
    missing(after, week)
      == missing(before, week) - (if week == given_up.week { given_up.trays } else { 0 })
  }
}

// Between them, a season's first weeks are missing as many trays as the shortest of them is short.
pub proof fn missing_trays_add_up(stock: [Int], weeks: Int) {
  require 0 <= weeks <= stock.size
  claim range_list(0, weeks).sum(week => missing(stock, week)) == worst_shortage(stock[..weeks])

  if weeks > 0 { missing_trays_add_up(stock, weeks - 1) }
}

// While a week is short, there's a week to put right that's no later. No week is missing more than
// it loads, so its own shipments can always give that up.
pub proof fn a_shortfall_can_be_ended(packed: [Int], loaded: [Int], week: Int) {
  require packed.size == loaded.size and 0 <= week < packed.size
  require packed[week] >= 0 and loaded[week] >= 0

  spec stock = project(packed, loaded)
  claim if stock[week] < 0 {
    first_short_week(stock) is some(first) and first <= week and missing(stock, first) > 0
  }

  claim missing(stock, week) <= loaded[week]
}
