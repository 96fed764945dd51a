// What a proposal asks of a shipment, and what a list of such cuts would do to the stock.
import ./booking { Trays }
import ./supply { Supply }

// `week` and `trays` are the shipment's when the cut was worked out, and `off` is what it loses.
pub data Cut { key shipment_id: Text, market_id: Text, week: Size, trays: Trays, off: Trays }
  where off <= trays

pub fn total(cuts: [Cut]) -> Int { cuts.sum(it => it.off) }

pub fn of_market(cuts: [Cut], market_id: Str) -> List<Cut> {
  cuts.filter(it => it.market_id == market_id)
}

// Returns each market that's asked for a cut, once.
pub fn market_ids(cuts: [Cut]) -> List<Text> {
  var ids = List<Text>()
  for cut in cuts {
    if not ids.has(cut.market_id) { ids.push(cut.market_id) }
  }

  ids
}

// Returns the trays that the cuts leave in stock at the end of a week.
pub fn freed_by(cuts: [Cut], week: Int) -> Int {
  cuts.sum(it => if it.week <= week { Int(it.off) } else { 0 })
}

// Returns the supply as it would be once the cuts were made.
pub fn applied(supply: Supply, cuts: [Cut]) -> Supply {
  stock = List.filled_by(supply.stock.size, week => supply.stock[week] + freed_by(cuts, week))
  Supply { ..supply, stock }
}
