// A market's answer to a proposal. Mutations take effect one at a time, so cuts that are found to
// be needed here are still needed when they're saved.
import calls { Seen }
import server/backend { Tx }
import ../share/cuts { Cut }
import ../share/settling { off_in }
import ../share/supply { Supply }
import ../share/words
import ./access
import ./cutting
import ./entitlements { are_made, can_be_made }
import ./history
import ./state { Answer, Proposal, Reason, State }

// `seen` has the id of the proposal that the manager was shown.
export mutation accept(
  edit db: State,
  edit tx: Tx,
  season_id: Text,
  market_id: Text,
  seen: Seen<Text>,
) {
  market = access.own_market(db, tx.user_id, market_id)
  (season, proposal) = (access.season(db, season_id), access.proposal(db, season_id, seen))
  asked = unanswered_cuts(proposal, market_id)
  if why_out_of_date(db, season_id, db.supply(season_id, season, tx.now), asked) is some(why) {
    fail calls.invalid("{market.name}'s cuts are out of date, so none was made. {why}")
  }

  // So a week that has ended is short if it gives up any trays, and its shipments haven't sailed.
  prove every cut in asked { off_in(asked, cut.week) > 0 }
  prove every cut in asked {
    cut.week >= season.packing.size
      or not season.is_past(cut.week, tx.now)
      or db.is_short(season_id, cut.week)
  }

  save(edit db, season_id, proposal, market_id, :accepted)
  history.record(edit db, edit tx, season.name, "accepted {describe(market.name, asked)}.")
  cutting.make_cuts(edit db, edit tx, season_id, asked)
  db.end_needless_proposal(season_id)
}

// Everyone sees the reason, which may be blank.
export mutation decline(
  edit db: State,
  edit tx: Tx,
  season_id: Text,
  market_id: Text,
  seen: Seen<Text>,
  reason: Reason,
) {
  market = access.own_market(db, tx.user_id, market_id)
  (season, proposal) = (access.season(db, season_id), access.proposal(db, season_id, seen))
  asked = unanswered_cuts(proposal, market_id)
  save(edit db, season_id, proposal, market_id, :declined(reason))
  text = "declined {describe(market.name, asked)}{history.because(reason)}."
  history.record(edit db, edit tx, season.name, text)
}

fn unanswered_cuts(proposal: Proposal, market_id: Str) -> List<Cut> {
  if proposal.answers.has(market_id) { fail calls.invalid("That market has already answered.") }
  asked = cuts.of_market(proposal.cuts, market_id)
  if asked.is_empty() {
    fail calls.invalid("That market isn't asked to cut anything.")
  }

  asked
}

fn save(edit db: State, season_id: Str, take proposal: Proposal, market_id: Str, answer: Answer) {
  proposal.answers[market_id] = answer
  db.proposals.put(season_id, proposal)
}

// Returns none if these cuts can all be made.
pub fn why_out_of_date(db: State, season_id: Str, supply: Supply, asked: [Cut]) -> Text? {
  claim (result is none) == can_be_made(db, season_id, supply, asked)

  if asked.first_where(it => not db.is_as_asked(season_id, it)) is some(cut) {
    change = if db.shipments.has(cut.shipment_id) { "changed" } else { "cancelled" }
    return "The shipment of {words.trays(cut.trays)} in {words.week(supply.calendar, cut.week)} has been {change}."
  }

  cuts.excess(supply, asked).map(excess => cuts.explain(supply, asked, excess))
}

fn describe(market: Str, asked: [Cut]) -> Text {
  "the proposal to cut {words.trays(cuts.total(asked))} from {market}"
}
