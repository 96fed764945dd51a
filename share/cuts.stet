// What a proposal asks of a shipment, and what a list of such cuts would do to the stock.
import ./booking { Trays }
import ./settling { all_off, off_by, off_in }
import ./stock
import ./supply { Supply }
import ./words

// `week` and `trays` are the shipment's when the cut was worked out, and `off` is what it loses.
pub data Cut { key shipment_id: Text, market_id: Text, week: Size, trays: Trays, off: Trays }
  where off <= trays

pub fn Cut.left(self) -> Int { @trays - @off }
pub fn Cut.cancels(self) -> Bool { @off == @trays }

pub fn total(cuts: [Cut]) -> Int {
  claim result == all_off(cuts)

  cuts.sum(it => it.off)
}

pub fn of_market(cuts: [Cut], market_id: Str) -> List<Cut> {
  cuts.filter(it => it.market_id == market_id)
}

// Returns each market that's asked for a cut, once.
pub fn market_ids(cuts: [Cut]) -> List<Text> {
  var ids = List<Text>()
  for cut in cuts {
    if not ids.has(cut.market_id) { ids.push(cut.market_id) }
  }

  ids
}

pub fn taken_off(cuts: [Cut], week: Int) -> Int {
  claim result == off_in(cuts, week)

  cuts.sum(it => if it.week == week { Int(it.off) } else { 0 })
}

pub fn taken_off_ended_weeks(supply: Supply, cuts: [Cut]) -> Int {
  cuts.sum(it => if supply.has_ended(it.week) { Int(it.off) } else { 0 })
}

// Returns the trays that the cuts leave in stock at the end of a week.
fn freed_by(cuts: [Cut], week: Int) -> Int {
  claim result == off_by(cuts, week)

  cuts.sum(it => if it.week <= week { Int(it.off) } else { 0 })
}

// Returns the supply as it would be once the cuts were made.
pub fn applied(supply: Supply, cuts: [Cut]) -> Supply {
  claim result.calendar == supply.calendar and result.this_week == supply.this_week
  claim every week in 0..supply.stock.size {
    result.stock[week] == supply.stock[week] + off_by(cuts, week)
  }

  left = List.filled_by(supply.stock.size, week => supply.stock[week] + freed_by(cuts, week))
  Supply { ..supply, stock: left }
}

// Returns how short the season would be at its worst, once the cuts were made.
pub fn shortage_after(supply: Supply, cuts: [Cut]) -> Int {
  stock.worst_shortage(applied(supply, cuts).stock)
}

// How some cuts take too much. `at_sea` has a week that has ended.
pub type Excess = at_sea(Int) | not_needed

pub fn excess(supply: Supply, cuts: [Cut]) -> Excess? {
  claim (result is none)
    == (settling.spares_the_sea(supply, cuts) and settling.is_needed(supply.stock, cuts))

  for week in 0..supply.weeks_ended() {
    if taken_off(cuts, week) > stock.missing(supply.stock, week) { return Excess.at_sea(week) }
  }

  if relief(supply, cuts) < total(cuts) { :not_needed } else { none }
}

fn relief(supply: Supply, cuts: [Cut]) -> Int {
  stock.worst_shortage(supply.stock) - shortage_after(supply, cuts)
}

pub fn explain(supply: Supply, cuts: [Cut], why: Excess) -> Text {
  match why {
    :at_sea(week) => supply.explain_at_sea(week, taken_off(cuts, week))
    :not_needed => "It would take {words.trays(total(cuts))}, and lower the season's worst shortage by {words.trays_or_none(relief(supply, cuts))}."
  }
}
