// Planning, changing and cancelling shipments. Mutations take effect one at a time, so trays that
// are found to be free here are still free when they're saved.
import calls { Edit, Seen }
import server/backend { Tx }
import server/private_rows { Private }
import ../share/booking { Booking, Note, ShipmentDetails }
import ../share/stock { Load, no_load }
import ../share/words
import ./access
import ./entitlements {
  can_become, changeable, is_current, is_free, is_open, is_saved, may_give_up,
}
import ./history
import ./state { Market, Shipment, State }

// Returns the new shipment's id.
export mutation add(
  edit db: State,
  edit tx: Tx,
  season_id: Text,
  market_id: Text,
  details: ShipmentDetails,
) -> Text {
  // The store's rules would all hold if every call were refused, so these say which ones are saved.
  claim succeeds
    == ((old db).manages(old tx.user_id, market_id)
      and is_current(old db, market_id, details.booking)
      and is_open(old db, old tx.now, season_id, details.booking)
      and is_free(old db, season_id, details.booking, no_load))
  claim if succeeds {
    is_saved(db, result, season_id, market_id, details)
      and db.shipments.differs_only_at(old db.shipments, result)
      and db.notes.differs_only_at(old db.notes, result)
  }

  claim if succeeds {
    history.gained_a_line(old db, db, Private(market_id, details.note))
  }

  ShipmentDetails { booking, note } = details
  market = access.own_market(db, tx.user_id, market_id)
  check_sailing_time(market, booking)
  week = find_room(db, tx.now, season_id, booking, no_load)
  (id, shipment) = (tx.new_id(), Shipment { season_id, market_id, week, booking })
  db.add_shipment(id, shipment)
  db.notes.insert(id, Private(market_id, note))
  record(edit db, edit tx, id, season_id, "planned {market.name}'s {describe(shipment)}.")
  id
}

export mutation update(
  edit db: State,
  edit tx: Tx,
  id: Text,
  change: Edit<ShipmentDetails>,
) -> ShipmentDetails {
  claim every wanted: ShipmentDetails {
    if changeable(old db, old tx.user_id, old tx.now, id) is some(was)
        and identical(change, Edit.of(details_of(old db, old tx.user_id, id, was), wanted)) {
      succeeds == can_become(old db, old tx.now, was, wanted.booking)
        and (fails or is_saved(db, id, was.season_id, was.market_id, wanted))
    }
  }

  claim if succeeds and (old db).is_valid() {
    changeable(old db, old tx.user_id, old tx.now, id) is not none
  }

  claim if succeeds {
    db.shipments.differs_only_at(old db.shipments, id)
      and db.notes.differs_only_at(old db.notes, id)
  }

  // Its line has the note as this save leaves it, and a note alone gets no line.
  claim if succeeds {
    if db.shipments.row(id) == old db.shipments.row(id) {
      identical(db.history, old db.history)
    } else {
      history.gained_a_line(old db, db, db.notes.row(id))
    }
  }

  saved = access.own_open_shipment(db, tx.user_id, tx.now, id)
  details = change.over(details_of(db, tx.user_id, id, saved))

  // The note is saved first, so that the history gets the new one.
  db.notes.put(id, Private(saved.market_id, details.note))
  if details.booking != saved.booking { rebook(edit db, edit tx, id, saved, details.booking) }
  details
}

fn rebook(edit db: State, edit tx: Tx, id: Str, saved: Shipment, booking: Booking) {
  market = access.market(db, saved.market_id)

  // A shipment that only changes in size keeps its old sailing time, so that it can always be cut.
  if booking != (Booking { ..saved.booking, trays: booking.trays }) {
    check_sailing_time(market, booking)
  }

  week = find_room(db, tx.now, saved.season_id, booking, saved.load())
  replace_with(edit db, edit tx, id, saved, market, Shipment { ..saved, week, booking })
  db.end_needless_proposal(saved.season_id)
}

export mutation cancel(edit db: State, edit tx: Tx, id: Text, seen: Seen<ShipmentDetails>) {
  claim succeeds
    == (changeable(old db, old tx.user_id, old tx.now, id) is some(was)
      and seen.value == details_of(old db, old tx.user_id, id, was)
      and may_give_up(old db, old tx.now, was.season_id, was.week, was.booking.trays))
  claim if succeeds {
    not db.shipments.has(id)
      and db.shipments.differs_only_at(old db.shipments, id)
      and db.notes.differs_only_at(old db.notes, id)
  }

  claim if succeeds { history.gained_a_line(old db, db, old db.notes.row(id)) }

  saved = access.own_open_shipment(db, tx.user_id, tx.now, id)
  seen.check_unchanged(details_of(db, tx.user_id, id, saved))
  check_can_leave(db, tx.now, saved)
  remove(edit db, edit tx, id, saved, access.market(db, saved.market_id))
  db.end_needless_proposal(saved.season_id)
}

// These two check nothing, so they're for a change that's known to be allowed.
pub fn replace_with(
  edit db: State,
  edit tx: Tx,
  id: Str,
  saved: Shipment,
  market: Market,
  shipment: Shipment,
) {
  db.remove_shipment(id)
  db.add_shipment(id, shipment)
  record(edit db, edit tx, id, saved.season_id, describe_change(market, saved, shipment))
}

pub fn remove(edit db: State, edit tx: Tx, id: Str, saved: Shipment, market: Market) {
  // This comes first, while there's still a note to copy.
  record(edit db, edit tx, id, saved.season_id, "cancelled {market.name}'s {describe(saved)}.")
  db.remove_shipment(id)
  db.notes.remove(id)
}

fn details_of(db: State, user_id: Str, id: Str, saved: Shipment) -> ShipmentDetails {
  // The claims above take this to be what an up-to-date screen shows.
  claim result.booking == saved.booking and result.note == access.note(db, user_id, id)

  ShipmentDetails { booking: saved.booking, note: access.note(db, user_id, id) }
}

// The page sends the sailing time that it showed, so nobody gets a week that they didn't expect.
fn check_sailing_time(market: Market, booking: Booking) {
  if booking.sailing_days != market.sailing_days {
    fail calls.invalid(
      "The sailing to {market.name} now takes {words.days(market.sailing_days)}. Check the loading week, and try again."
    )
  }
}

fn check_can_leave(db: State, now: Moment, saved: Shipment) {
  supply = db.supply(saved.season_id, access.season(db, saved.season_id), now)
  if not supply.can_leave(saved.load()) {
    fail calls.invalid(
      "That wasn't cancelled. {supply.explain_at_sea(saved.week, saved.booking.trays)}"
    )
  }
}

// Returns the booking's loading week, or refuses it with the reason why it doesn't fit.
fn find_room(db: State, now: Moment, season_id: Str, booking: Booking, holds: Load) -> Size {
  claim if succeeds {
    db.seasons.has(season_id) and is_free(db, season_id, booking, holds)
  }

  // `update`'s claim takes a long search without this.
  claim if db.seasons.row(season_id) is some(season) and holds.week < season.packing.size {
    stays_put = holds.trays > 0 and season.week_of(booking) == holds.week
    given_up = holds.trays - (if stays_put { booking.trays } else { 0 })
    succeeds
      == ((stays_put or is_open(db, now, season_id, booking))
        and may_give_up(db, now, season_id, holds.week, given_up)
        and is_free(db, season_id, booking, holds))
  }

  supply = db.supply(season_id, access.season(db, season_id), now)
  if supply.misfit(booking, holds) is some(misfit) {
    fail calls.invalid("That wasn't saved. {supply.explain(misfit, booking, holds)}")
  }

  booking.loading_week(supply.calendar)
}

fn describe(shipment: Shipment) -> Text {
  Booking { arrives, trays, .. } = shipment.booking
  "{words.trays(trays)} (loading in week {shipment.week + 1}, arriving {words.day(arrives)})"
}

fn describe_change(market: Market, was: Shipment, now: Shipment) -> Text {
  text = "changed {market.name}'s {describe(was)} to {describe(now)}."
  (old_days, days) = (was.booking.sailing_days, now.booking.sailing_days)
  if days == old_days { return text }
  "{text} Its sailing now takes {words.days(days)}, and not {old_days}."
}

// The line gets the note that the shipment has at this point.
fn record(edit db: State, edit tx: Tx, id: Str, season_id: Str, text: Str) {
  claim succeeds == (old db).seasons.has(season_id)

  season = access.season(db, season_id)
  history.record(edit db, edit tx, season.name, text, note: db.notes.get(id))
}
