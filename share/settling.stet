// What the cuts of a proposal have to achieve, for the claims about them. It's written from
// NOTES.md, and nothing here is built.
import ./cuts { Cut }
import ./stock { worst_shortage }
import ./supply { Supply }

pub spec fn all_off(cuts: [Cut]) -> Int { cuts.sum(it => Int(it.off)) }

pub spec fn off_in(cuts: [Cut], week: Int) -> Int {
  cuts.sum(it => if it.week == week { Int(it.off) } else { 0 })
}

pub spec fn off_by(cuts: [Cut], week: Int) -> Int {
  cuts.sum(it => if it.week <= week { Int(it.off) } else { 0 })
}

// Whether no week that has ended gives up more than it's missing.
pub spec fn spares_the_sea(supply: Supply, cuts: [Cut]) -> Bool {
  every week in 0..min(supply.this_week, supply.stock.size) {
    left = supply.stock[week] + off_in(cuts, week)
    off_in(cuts, week) <= 0
      or (left <= 0 and every earlier in 0..week { left <= supply.stock[earlier] })
  }
}

pub proof fn only_missing_trays_are_taken(supply: Supply, cuts: [Cut]) {
  require spares_the_sea(supply, cuts)
  claim every week in 0..min(supply.this_week, supply.stock.size) {
    off_in(cuts, week) <= stock.missing(supply.stock, week)
  }
}

// Whether the worst shortage falls by every tray that the cuts take. It does if each week then has
// as much as the worst week would with all of those trays, and that's not more than it needs.
pub spec fn is_needed(stock: [Int], cuts: [Cut]) -> Bool {
  cuts.is_empty() or any worst in stock {
    worst + all_off(cuts) <= 0
      and every week in 0..stock.size { stock[week] + off_by(cuts, week) >= worst + all_off(cuts) }
  }
}

pub proof fn needed_cuts_lower_the_worst_shortage(before: [Int], after: [Int], cuts: [Cut]) {
  require after.size == before.size and is_needed(before, cuts)
  require every week in 0..after.size { after[week] == before[week] + off_by(cuts, week) }
  claim worst_shortage(after) == worst_shortage(before) - all_off(cuts)
  claim stock.starves_nobody(before, after)

  prove every week: Int { 0 <= off_by(cuts, week) <= all_off(cuts) }
}

// Whether the cuts leave no week short, total just the worst shortage, and leave no stock in any
// week that they touch and that has ended.
pub spec fn settles(supply: Supply, cuts: [Cut]) -> Bool {
  (every week in 0..supply.stock.size { supply.stock[week] + off_by(cuts, week) >= 0 })
    and (cuts.is_empty() or any trays in supply.stock { trays + all_off(cuts) == 0 })
    and every cut in cuts {
      cut.week < supply.stock.size
        and (cut.week >= supply.this_week or supply.stock[cut.week] + off_by(cuts, cut.week) == 0)
    }
}

// Whichever market goes first takes nothing that's at sea or isn't needed, and the others' cuts
// then settle what's left. So the same holds for the next, until no cut is left and no week short.
pub proof fn markets_can_accept_in_any_order(
  before: Supply,
  after: Supply,
  cuts: [Cut],
  market_id: Text,
) {
  spec own = cuts.filter(it => it.market_id == market_id)
  spec others = cuts.filter(it => it.market_id != market_id)

  require settles(before, cuts)
  require after.this_week == before.this_week and after.stock.size == before.stock.size
  require every week in 0..after.stock.size {
    after.stock[week] == before.stock[week] + off_by(own, week)
  }

  claim spares_the_sea(before, own) and is_needed(before.stock, own)
  claim settles(after, others)

  prove all_off(cuts) == all_off(own) + all_off(others)
  prove every week: Int {
    off_by(cuts, week) == off_by(own, week) + off_by(others, week)
  }

  prove every week: Int {
    off_by(own, week) <= all_off(own) and off_by(others, week) <= all_off(others)
  }

  prove every week: Int {
    off_in(own, week) <= off_in(cuts, week) <= off_by(cuts, week)
  }

  prove every week: Int {
    every earlier: Int {
      earlier >= week or off_by(cuts, earlier) + off_in(cuts, week) <= off_by(cuts, week)
    }
  }

  prove every week: Int {
    off_in(cuts, week) <= 0 or any cut in cuts { cut.week == week }
  }
}
