// The tests behind `State.rules` that take more than a line. Each compares the State before a
// change with the State after it.
import time { Date }
import ../share/stock
import ./state { Market, Shipment, State }
import ./today

// A table can only be compared with itself as it was earlier in the same change.
spec fn are_of_one_change(before: State, after: State) -> Bool {
  after.shipments.has_same_origin(before.shipments) and after.notes.has_same_origin(before.notes)
}

pub fn seasons_keep_their_weeks(before: State, after: State) -> Bool {
  after.seasons.all_changes(before.seasons, (_, old_season, new_season) => {
    (some(was), some(now)) = (old_season, new_season) else return true
    now.starts == was.starts and now.packing.size >= was.packing.size
  })
}

pub fn only_own_shipments(before: State, after: State, user_id: Str) -> Bool {
  after.shipments.all_old_rows(before.shipments, it => before.manages(user_id, it.market_id))
    and after.shipments.all_new_values(
      before.shipments,
      it => it.market_id,
      id => before.manages(user_id, id),
    )
}

pub fn only_own_notes(before: State, after: State, user_id: Str) -> Bool {
  after.notes.all_old_rows(before.notes, it => before.manages(user_id, it.owner))
    and after.notes.all_new_values(before.notes, it => it.owner, id => before.manages(user_id, id))
    and after.history.all_new_values(
      before.history,
      it => it.note?.owner,
      owner => { before.manages(user_id, owner else return true) },
    )
}

// An invariant ties `loaded` to the shipments, so no shipment can take trays without changing it.
pub fn nobody_is_starved(before: State, after: State) -> Bool {
  after.loaded.all_changes(before.loaded, ((season_id, _), _, _) => {
    stock.starves_nobody(before.stock(season_id), after.stock(season_id))
  })
}

pub fn the_past_is_kept(before: State, after: State, now: Moment) -> Bool {
  after.shipments.all_changes(before.shipments, (_, was, shipment) => {
    if was is some(saved) and before.has_sailed(saved, now) { return false }
    planned = shipment else return true
    not before.week_has_ended(planned, now) or was?.slot() == planned.slot()
  })
}

// The rest of what a past week loaded is at sea, so it mustn't be promised again.
pub fn only_missing_trays_come_off(before: State, after: State, now: Moment) -> Bool {
  after.loaded.all_changes(before.loaded, ((season_id, week), was, trays) => {
    season = before.seasons.get(season_id) else return true
    has_ended = 0 <= week < min(season.week_at(now), season.packing.size)
    not has_ended or (was else 0) - (trays else 0) <= stock.missing(before.stock(season_id), week)
  })
}

// A shipment that only changes in size keeps the sailing time that it was planned with.
pub fn new_dates_use_the_markets_time(before: State, after: State) -> Bool {
  after.shipments.all_new_values(
    before.shipments,
    it => (it.market_id, it.booking.arrives, it.booking.sailing_days),
    ((market_id, _, days)) => after.markets.get(market_id)?.sailing_days == days,
  )
}

// A shipment at sea goes by one of these. A time holds from one change to the next, so it's enough
// to compare the days of the changes, and today.
pub fn past_sailing_times_stay(before: State, after: State, now: Moment) -> Bool {
  after.markets.all_changes(before.markets, (_, old_market, new_market) => {
    (some(was), some(market)) = (old_market, new_market) else return true
    keeps_times_through(was, market, today.in_new_zealand(now))
  })
}

fn keeps_times_through(was: Market, now: Market, last: Date) -> Bool {
  claim result == every day: Date {
    day.day_number() > last.day_number() or now.days_before(day) == was.days_before(day)
  }

  now.days_before(last) == was.days_before(last)
    and (was.earlier_times + now.earlier_times).all(it => {
      it.until.day_number() > last.day_number()
        or now.days_before(it.until) == was.days_before(it.until)
    })
}

// A manager's change ends a proposal too, if it leaves no week short.
pub fn only_planners_propose(before: State, after: State, is_planner: Bool) -> Bool {
  is_planner or after.proposals.all_changes(before.proposals, (season_id, was, proposal) => {
    if proposal is none { not after.has_shortfall(season_id) } else { was?.id == proposal?.id }
  })
}

// A manager accepts a proposal by its id.
pub fn proposals_keep_their_cuts(before: State, after: State) -> Bool {
  after.proposals.all_changes(before.proposals, (_, old_proposal, new_proposal) => {
    (some(was), some(now)) = (old_proposal, new_proposal) else return true
    now.id != was.id or now.cuts == was.cuts
  })
}

pub fn markets_answer_once(before: State, after: State, user_id: Str) -> Bool {
  after.proposals.all_changes(before.proposals, (_, old_proposal, new_proposal) => {
    now = new_proposal else return true
    was = old_proposal else return now.answers.is_empty()
    if now.id != was.id { return now.answers.is_empty() }
    was.answers.all((market_id, answer) => now.answers.get(market_id) == answer)
      and now.answers.all((market_id, _) => {
        was.answers.has(market_id) or before.manages(user_id, market_id)
      })
  })
}

// Weeks that are added with nothing packed in them aren't a new estimate.
pub fn proposals_follow_their_shortages(before: State, after: State) -> Bool {
  after.seasons.all_changes(before.seasons, (id, old_season, new_season) => {
    (some(was), some(now)) = (old_season, new_season) else return true
    is_unchanged =
      now.packing == List.filled_by(now.packing.size, week => was.packing.get(week) else 0)
    if is_unchanged or stock.is_just_as_short(before.stock(id), after.stock(id)) {
      after.proposals.get(id)?.id == before.proposals.get(id)?.id
    } else {
      not after.proposals.has(id)
    }
  })
}

pub fn needless_proposals_end(before: State, after: State) -> Bool {
  after.loaded.all_changes(before.loaded, ((season_id, _), _, _) => {
    ended_shortfall = before.has_shortfall(season_id) and not after.has_shortfall(season_id)
    not (ended_shortfall and after.proposals.has(season_id))
  })
}

// Whether each week's total has changed by as much as its shipments have.
pub spec fn totals_follow(before: State, after: State) -> Bool {
  after.loaded.has_same_origin(before.loaded)
    and after.shipments.has_same_origin(before.shipments)
    and every slot: (Text, Int) {
      after.shipments.sum_change(before.shipments, it => if it.slot() == slot {
        Int(it.booking.trays)
      } else {
        0
      }) == (after.loaded.row(slot) else 0) - (before.loaded.row(slot) else 0)
    }
}

pub fn weeks_add_up(before: State, after: State) -> Bool {
  claim if totals_follow(before, after) { result }

  after.shipments.totals_match(
    before.shipments,
    key: shipment => shipment.slot(),
    amount: shipment => shipment.booking.trays,
    totals: after.loaded,
    totals_before: before.loaded,
    total: trays => trays,
  )
}

pub fn shipments_are_counted_back(before: State, after: State) -> Bool {
  claim if result and are_of_one_change(before, after) {
    every id: Text {
      if after.shipments.row(id) is some(it) {
        before.shipments.row(id) == it or after.is_in_its_week(it)
      }
    }
  }

  after.shipments.all_new_values(before.shipments, it => it, it => is_counted_back(after, it))
}

pub fn is_counted_back(db: State, shipment: Shipment) -> Bool {
  db.seasons.get(shipment.season_id) is some(season)
    and shipment.week == shipment.booking.loading_week(season.calendar())
    and shipment.week < season.packing.size
}

pub fn nothing_is_orphaned(before: State, after: State) -> Bool {
  State { seasons, markets, shipments, .. } = after
  shipments.all_new_values(before.shipments, it => it.market_id, id => markets.has(id))
    and markets.all_changes(
      before.markets,
      (id, _, _) => markets.has(id) or shipments.count_by(it => it.market, id) == 0,
    )
    and seasons.all_changes(
      before.seasons,
      (id, _, _) => seasons.has(id) or shipments.count_by(it => it.season, id) == 0,
    )
}

// Either a note or its shipment may be the row that changed.
pub fn notes_follow_their_shipments(before: State, after: State) -> Bool {
  claim if result and are_of_one_change(before, after) and before.notes_match_shipments() {
    after.notes_match_shipments()
  }

  after.notes.all_changes(before.notes, (id, _, _) => note_matches(after, id))
    and after.shipments.all_changes(before.shipments, (id, _, _) => note_matches(after, id))
}

pub fn note_matches(db: State, id: Str) -> Bool {
  note = db.notes.get(id) else return true
  db.shipments.get(id)?.market_id == note.owner
}
