// The planner's proposal for sharing out a shortfall. Nothing here changes a shipment.
import calls { Seen }
import server/backend { Staff, Tx }
import ../share/cuts { Cut }
import ../share/settling { settles }
import ../share/sharing
import ../share/words
import ./access
import ./entitlements { changes_no_shipment, is_unchanged }
import ./history
import ./plans
import ./proposal_mail
import ./state { Proposal, State }

// `spared` has markets' ids, and `seen` the cuts that were previewed. This replaces any proposal
// that the season has.
export mutation propose(
  _: Staff,
  edit db: State,
  edit tx: Tx,
  season_id: Text,
  spared: List<Text>,
  seen: Seen<List<Cut>>,
) {
  claim changes_no_shipment(old db, db)
  claim if succeeds {
    db.proposals.row(season_id) is some(it) and it.cuts == seen.value and it.answers.is_empty()
  }

  claim if succeeds {
    (old db).seasons.row(season_id) is some(row)
      and settles((old db).supply(season_id, row, old tx.now), seen.value)
  }

  claim if succeeds {
    every cut in seen.value {
      is_unchanged(db, season_id, cut) and not spared.has(cut.market_id)
    }
  }

  plan = plans.shown_to(tx.user_id, db, tx.now, season_id)
  found = match sharing.share_out(plan, spared) {
    :shared(found) => found
    :uncovered(week) => fail calls.invalid(sharing.explain_uncovered(plan.supply.calendar, week))
  }

  if found.is_empty() {
    fail calls.invalid("No week is short, so there's nothing to share out.")
  }

  seen.check_unchanged(found, message: "The cuts have changed. Check them, and propose again.")

  (proposal, replaced) =
    (Proposal { id: tx.new_id(), cuts: found }, db.proposals.get(season_id)?.id)
  if proposal.id == replaced { panic("an id is never given twice") }
  proposal_mail.queue(db, edit tx, season_id, proposal)
  db.proposals.put(season_id, proposal)
  ending = if replaced is none { "" } else { ", in place of the last proposal" }
  history.record(edit db, edit tx, plan.name, "proposed cutting {describe(db, found)}{ending}.")
}

// `seen` has the proposal's id, so that nobody withdraws a newer one by mistake.
export mutation withdraw(_: Staff, edit db: State, edit tx: Tx, season_id: Text, seen: Seen<Text>) {
  claim changes_no_shipment(old db, db)

  season = access.season(db, season_id)
  proposal = access.proposal(db, season_id, seen)
  db.proposals.remove(season_id)
  text = "withdrew the proposal to cut {words.trays(cuts.total(proposal.cuts))}."
  history.record(edit db, edit tx, season.name, text)
}

fn describe(db: State, found: [Cut]) -> Text {
  words.listed(cuts.market_ids(found).map(id => {
    "{words.trays(cuts.total(cuts.of_market(found, id)))} from {access.shipping_market(db, id).name}"
  }))
}
