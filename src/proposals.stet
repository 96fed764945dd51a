// The planner's proposal for sharing out a shortfall. Nothing here changes a shipment.
import calls { Seen }
import unicode
import server/backend { Now, Staff, Tx, User }
import ../share/cuts { Cut }
import ../share/settling { settles }
import ../share/sharing
import ../share/supply { Supply }
import ../share/words
import ./access
import ./answers
import ./entitlements { asked_of, can_be_made, changes_no_shipment, is_unchanged }
import ./history
import ./markets
import ./plans
import ./proposal_mail
import ./state { Answer, Proposal, State }

// `declined` has the market's own reason, which may be blank, and `out_of_date` has the app's.
pub type Standing = waiting | accepted | declined(Text) | out_of_date(Text)

// What one market is asked for.
pub data Ask {
  key market_id: Text,
  market: Text,
  managers: Text,
  is_mine: Bool,
  cuts: List<Cut>,
  standing: Standing,
}

// `left_short` is the worst shortage once every waiting market's cuts were made. After a change by
// hand, those may each be needed and yet be too much together, and then `all_can_accept` is false.
pub data ShownProposal { id: Text, asks: List<Ask>, left_short: Int, all_can_accept: Bool }

export query get(user: User, db: State, now: Now, season_id: Text) -> ShownProposal? {
  shown_to(user.id, db, now, season_id)
}

pub fn shown_to(user_id: Str, db: State, now: Moment, season_id: Str) -> ShownProposal? {
  // A manager is shown the cuts that accepting would make.
  claim if result is some(shown) {
    db.proposals.row(season_id)?.id == shown.id
      and every ask in shown.asks { ask.cuts == asked_of(db, season_id, ask.market_id) }
  }

  proposal = try db.proposals.get(season_id)
  supply = db.supply(season_id, try db.seasons.get(season_id), now)
  asks = cuts.market_ids(proposal.cuts).map(market_id => {
    asked = cuts.of_market(proposal.cuts, market_id)

    // A market can be deleted once it has cancelled its shipments.
    market = db.markets.get(market_id)
    Ask {
      market_id,
      market: market?.name else "A deleted market",
      managers: market.map(it => markets.manager_names(db, it)) else "",
      is_mine: db.manages(user_id, market_id),
      cuts: asked,
      standing: standing(db, season_id, supply, asked, proposal.answers.get(market_id)),
    }
  })

  waiting = asks.filter(it => it.standing is :waiting).flat_map(it => it.cuts)
  ShownProposal {
    id: proposal.id,
    asks: asks.sorted_by(it => unicode.lower(it.market)),
    left_short: cuts.shortage_after(supply, waiting),
    all_can_accept: cuts.excess(supply, waiting) is none,
  }
}

fn standing(db: State, season_id: Str, supply: Supply, asked: [Cut], answer: Answer?) -> Standing {
  claim (result is :waiting) == (answer is none and can_be_made(db, season_id, supply, asked))

  match answer {
    some(:accepted) => :accepted
    some(:declined(reason)) => :declined(reason.trim())
    none => {
      why = answers.why_out_of_date(db, season_id, supply, asked) else return :waiting
      :out_of_date(why)
    }
  }
}

// `spared` has markets' ids, and `seen` the cuts that were previewed. This replaces any proposal
// that the season has.
export mutation propose(
  _: Staff,
  edit db: State,
  edit tx: Tx,
  season_id: Text,
  spared: List<Text>,
  seen: Seen<List<Cut>>,
) {
  claim changes_no_shipment(old db, db)
  claim if succeeds {
    db.proposals.row(season_id) is some(it) and it.cuts == seen.value and it.answers.is_empty()
  }

  claim if succeeds {
    (old db).seasons.row(season_id) is some(row)
      and settles((old db).supply(season_id, row, old tx.now), seen.value)
  }

  claim if succeeds {
    every cut in seen.value {
      is_unchanged(db, season_id, cut) and not spared.has(cut.market_id)
    }
  }

  plan = plans.shown_to(tx.user_id, db, tx.now, season_id)
  found = match sharing.share_out(plan, spared) {
    :shared(found) => found
    :uncovered(week) => fail calls.invalid(sharing.explain_uncovered(plan.supply.calendar, week))
  }

  if found.is_empty() {
    fail calls.invalid("No week is short, so there's nothing to share out.")
  }

  seen.check_unchanged(found, message: "The cuts have changed. Check them, and propose again.")

  (proposal, replaced) =
    (Proposal { id: tx.new_id(), cuts: found }, db.proposals.get(season_id)?.id)
  if proposal.id == replaced { panic("an id is never given twice") }
  proposal_mail.queue(db, edit tx, season_id, proposal)
  db.proposals.put(season_id, proposal)
  ending = if replaced is none { "" } else { ", in place of the last proposal" }
  history.record(edit db, edit tx, plan.name, "proposed cutting {describe(db, found)}{ending}.")
}

// `seen` has the proposal's id, so that nobody withdraws a newer one by mistake.
export mutation withdraw(_: Staff, edit db: State, edit tx: Tx, season_id: Text, seen: Seen<Text>) {
  claim changes_no_shipment(old db, db)

  season = access.season(db, season_id)
  proposal = access.proposal(db, season_id, seen)
  db.proposals.remove(season_id)
  text = "withdrew the proposal to cut {words.trays(cuts.total(proposal.cuts))}."
  history.record(edit db, edit tx, season.name, text)
}

fn describe(db: State, found: [Cut]) -> Text {
  words.listed(cuts.market_ids(found).map(id => {
    "{words.trays(cuts.total(cuts.of_market(found, id)))} from {access.shipping_market(db, id).name}"
  }))
}
