// A market's answer to a proposal. Mutations take effect one at a time, so cuts that are found to
// be needed here are still needed when they're saved.
import calls { Seen }
import server/backend { Tx }
import ../share/cuts { Cut }
import ../share/settling { all_off, off_by }
import ../share/stock { worst_shortage }
import ../share/supply { Supply }
import ../share/words
import ./access
import ./cutting
import ./entitlements {
  are_made, asked_of, can_be_made, changes_no_shipment, may_answer, only_drops_notes_of,
  takes_nothing_at_sea,
}
import ./history
import ./state { Answer, Proposal, Reason, State }

// `seen` has the id of the proposal that the manager was shown.
export mutation accept(
  edit db: State,
  edit tx: Tx,
  season_id: Text,
  market_id: Text,
  seen: Seen<Text>,
) {
  spec shown = asked_of(old db, season_id, market_id)
  claim succeeds
    == (may_answer(old db, old tx.user_id, season_id, market_id, seen.value)
      and (old db).seasons.row(season_id) is some(row)
      and can_be_made(old db, season_id, (old db).supply(season_id, row, old tx.now), shown))
  claim if succeeds { are_made(old db, db, shown) }
  claim if succeeds { cutting.are_recorded(old db, db, shown) }
  claim if succeeds and db.proposals.row(season_id) is some(it) {
    it.answers.get(market_id) is some(:accepted)
  }

  // The proposal stays for the other markets, for just as long as a week is short.
  claim if succeeds { db.proposals.has(season_id) == db.has_shortfall(season_id) }

  spec stock_before = (old db).stock(season_id)
  claim if succeeds {
    every week in 0..stock_before.size {
      db.stock(season_id)[week] == stock_before[week] + off_by(shown, week)
    }
  }

  // No market gives up a tray that the season doesn't need.
  claim if succeeds {
    worst_shortage(db.stock(season_id)) == worst_shortage(stock_before) - all_off(shown)
  }

  // Nor one that's at sea.
  claim if succeeds { takes_nothing_at_sea(old db, old tx.now, season_id, shown) }

  // The proofs of the store's rules need these.
  claim if succeeds { cutting.have_come_off(old db, db, season_id, shown) }
  claim if succeeds { only_drops_notes_of(old db, db, market_id) }
  claim if succeeds { stock.starves_nobody(stock_before, db.stock(season_id)) }

  market = access.own_market(db, tx.user_id, market_id)
  (season, proposal) = (access.season(db, season_id), access.proposal(db, season_id, seen))
  asked = unanswered_cuts(proposal, market_id)
  if why_out_of_date(db, season_id, db.supply(season_id, season, tx.now), asked) is some(why) {
    fail calls.invalid("{market.name}'s cuts are out of date, so none was made. {why}")
  }

  proof entitlements.cuts_that_can_be_made_spare_the_sea(db, tx.now, season_id, season, asked)

  save(edit db, season_id, proposal, market_id, :accepted)
  history.record(edit db, edit tx, season.name, "accepted {describe(market.name, asked)}.")
  cutting.make_cuts(edit db, edit tx, season_id, asked)
  db.end_needless_proposal(season_id)

  proof settling.needed_cuts_lower_the_worst_shortage(stock_before, db.stock(season_id), asked)
}

// Everyone sees the reason, which may be blank.
export mutation decline(
  edit db: State,
  edit tx: Tx,
  season_id: Text,
  market_id: Text,
  seen: Seen<Text>,
  reason: Reason,
) {
  claim succeeds == may_answer(old db, old tx.user_id, season_id, market_id, seen.value)
  claim changes_no_shipment(old db, db)
  claim if succeeds {
    db.proposals.row(season_id) is some(it) and it.answers.get(market_id) == Answer.declined(reason)
  }

  market = access.own_market(db, tx.user_id, market_id)
  (season, proposal) = (access.season(db, season_id), access.proposal(db, season_id, seen))
  asked = unanswered_cuts(proposal, market_id)
  save(edit db, season_id, proposal, market_id, :declined(reason))
  text = "declined {describe(market.name, asked)}{history.because(reason)}."
  history.record(edit db, edit tx, season.name, text)
}

fn unanswered_cuts(proposal: Proposal, market_id: Str) -> List<Cut> {
  if proposal.answers.has(market_id) { fail calls.invalid("That market has already answered.") }
  asked = cuts.of_market(proposal.cuts, market_id)
  if asked.is_empty() {
    fail calls.invalid("That market isn't asked to cut anything.")
  }

  asked
}

fn save(edit db: State, season_id: Str, take proposal: Proposal, market_id: Str, answer: Answer) {
  proposal.answers[market_id] = answer
  db.proposals.put(season_id, proposal)
}

// Returns none if these cuts can all be made.
pub fn why_out_of_date(db: State, season_id: Str, supply: Supply, asked: [Cut]) -> Text? {
  claim (result is none) == can_be_made(db, season_id, supply, asked)

  if asked.first_where(it => not db.is_as_asked(season_id, it)) is some(cut) {
    change = if db.shipments.has(cut.shipment_id) { "changed" } else { "cancelled" }
    return "The shipment of {words.trays(cut.trays)} in {words.week(supply.calendar, cut.week)} has been {change}."
  }

  cuts.excess(supply, asked).map(excess => cuts.explain(supply, asked, excess))
}

fn describe(market: Str, asked: [Cut]) -> Text {
  "the proposal to cut {words.trays(cuts.total(asked))} from {market}"
}
