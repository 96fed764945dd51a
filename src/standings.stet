// A season's proposal and how each market stands, which everyone who is signed in may read.
import unicode
import server/backend { Now, User }
import ../share/cuts { Cut }
import ../share/supply { Supply }
import ./answers
import ./entitlements { asked_of, can_be_made }
import ./state { Answer, State }

// `declined` has the market's own reason, which may be blank, and `out_of_date` has the app's.
pub type Standing = waiting | accepted | declined(Text) | out_of_date(Text)

// What one market is asked for.
pub data Ask {
  key market_id: Text,
  market: Text,
  is_mine: Bool,
  cuts: List<Cut>,
  standing: Standing,
}

// `left_short` is the worst shortage once every waiting market's cuts were made. After a change by
// hand, those may each be needed and yet be too much together, and then `all_can_accept` is false.
pub data ShownProposal { id: Text, asks: List<Ask>, left_short: Int, all_can_accept: Bool }

export query get(user: User, db: State, now: Now, season_id: Text) -> ShownProposal? {
  shown_to(user.id, db, now, season_id)
}

pub fn shown_to(user_id: Str, db: State, now: Moment, season_id: Str) -> ShownProposal? {
  // A manager is shown the cuts that accepting would make.
  claim if result is some(shown) {
    db.proposals.row(season_id)?.id == shown.id
      and every ask in shown.asks { ask.cuts == asked_of(db, season_id, ask.market_id) }
  }

  proposal = try db.proposals.get(season_id)
  supply = db.supply(season_id, try db.seasons.get(season_id), now)
  asks = cuts.market_ids(proposal.cuts).map(market_id => {
    asked = cuts.of_market(proposal.cuts, market_id)

    // A market can be deleted once it has cancelled its shipments.
    market = db.markets.get(market_id)
    Ask {
      market_id,
      market: market?.name else "A deleted market",
      is_mine: db.manages(user_id, market_id),
      cuts: asked,
      standing: standing(db, season_id, supply, asked, proposal.answers.get(market_id)),
    }
  })

  waiting = asks.filter(it => it.standing is :waiting).flat_map(it => it.cuts)
  ShownProposal {
    id: proposal.id,
    asks: asks.sorted_by(it => unicode.lower(it.market)),
    left_short: cuts.shortage_after(supply, waiting),
    all_can_accept: cuts.excess(supply, waiting) is none,
  }
}

fn standing(db: State, season_id: Str, supply: Supply, asked: [Cut], answer: Answer?) -> Standing {
  claim (result is :waiting) == (answer is none and can_be_made(db, season_id, supply, asked))

  match answer {
    some(:accepted) => :accepted
    some(:declined(reason)) => :declined(reason.trim())
    none => {
      why = answers.why_out_of_date(db, season_id, supply, asked) else return :waiting
      :out_of_date(why)
    }
  }
}
