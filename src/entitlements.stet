// What a manager is entitled to, for the claims in shipments.stet and answers.stet. It's written
// from NOTES.md, and on purpose calls none of the code that decides whether a booking fits.
import server/private_rows { Private }
import ../share/booking { Booking, ShipmentDetails }
import ../share/cuts { Cut }
import ../share/settling { is_needed, off_in, spares_the_sea }
import ../share/stock { Load, no_load }
import ../share/supply { Supply }
import ./state { Season, Shipment, State }

pub spec fn is_current(db: State, market_id: Str, booking: Booking) -> Bool {
  db.markets.row(market_id)?.sailing_days == booking.sailing_days
}

// Whether it loads in a week of the season that hasn't ended.
pub spec fn is_open(db: State, now: Moment, season_id: Str, booking: Booking) -> Bool {
  season = db.seasons.row(season_id) else return false
  week = season.week_of(booking)
  0 <= week < season.packing.size and not season.is_past(week, now)
}

// Whether each week from its loading onward has in stock all that it needs beyond what it `holds`.
// If it's brought forward, the week that it leaves mustn't be left short.
pub spec fn is_free(db: State, season_id: Str, booking: Booking, holds: Load) -> Bool {
  season = db.seasons.row(season_id) else return false
  every week in max(0, season.week_of(booking))..season.packing.size {
    needs = booking.trays - (if week >= holds.week { holds.trays } else { 0 })
    goes_ahead = week == holds.week and season.week_of(booking) < week
    (needs <= 0 and not goes_ahead)
      or needs <= season.packing[..week + 1].sum() - db.loaded_by(season_id, week)
  }
}

// Returns the shipment if it's this user's, and hasn't sailed.
pub spec fn changeable(db: State, user_id: Str, now: Moment, id: Str) -> Shipment? {
  shipment = try db.shipments.row(id)
  season = try db.seasons.row(shipment.season_id)
  has_sailed =
    season.is_past(shipment.week, now) and not db.is_short(shipment.season_id, shipment.week)
  if db.manages(user_id, shipment.market_id) and not has_sailed { shipment } else { none }
}

// Whether this many trays may come off a shipment's week. If that has ended, its stock mustn't rise
// above zero, or above any earlier week's.
pub spec fn may_give_up(db: State, now: Moment, season_id: Str, week: Int, trays: Int) -> Bool {
  season = db.seasons.row(season_id) else return false
  if trays <= 0 or not season.is_past(week, now) { return true }
  left = season.packing[..week + 1].sum() - db.loaded_by(season_id, week) + trays
  left <= 0 and every earlier in 0..week {
    left <= season.packing[..earlier + 1].sum() - db.loaded_by(season_id, earlier)
  }
}

pub spec fn can_become(db: State, now: Moment, saved: Shipment, wanted: Booking) -> Bool {
  season = db.seasons.row(saved.season_id) else return false
  keeps_dates =
    wanted.arrives == saved.booking.arrives and wanted.sailing_days == saved.booking.sailing_days
  stays_put = season.week_of(wanted) == saved.week and saved.week < season.packing.size
  given_up = saved.booking.trays - (if stays_put { wanted.trays } else { 0 })
  wanted == saved.booking
    or ((keeps_dates or is_current(db, saved.market_id, wanted))
      and (stays_put or is_open(db, now, saved.season_id, wanted))
      and may_give_up(db, now, saved.season_id, saved.week, given_up)
      and is_free(db, saved.season_id, wanted, Load {
        week: saved.week,
        trays: saved.booking.trays,
      }))
}

pub spec fn is_saved(
  db: State,
  id: Str,
  season_id: Str,
  market_id: Str,
  details: ShipmentDetails,
) -> Bool {
  shipment = db.shipments.row(id) else return false
  shipment.season_id == season_id
    and shipment.market_id == market_id
    and shipment.booking == details.booking
    and identical(db.notes.row(id), some(Private(market_id, details.note)))
}

pub spec fn asked_of(db: State, season_id: Str, market_id: Str) -> [Cut] {
  proposal = db.proposals.row(season_id) else return []
  proposal.cuts.filter(it => it.market_id == market_id)
}

// Whether this is the season's proposal, and it asks this user's market, which hasn't answered.
pub spec fn may_answer(
  db: State,
  user_id: Str,
  season_id: Str,
  market_id: Str,
  proposal_id: Str,
) -> Bool {
  proposal = db.proposals.row(season_id) else return false
  db.seasons.has(season_id)
    and db.manages(user_id, market_id)
    and proposal.id == proposal_id
    and not proposal.answers.has(market_id)
    and not asked_of(db, season_id, market_id).is_empty()
}

pub spec fn changes_no_shipment(before: State, after: State) -> Bool {
  identical(after.shipments, before.shipments)
    and identical(after.loaded, before.loaded)
    and identical(after.notes, before.notes)
}

// Whether each shipment is as it was when it was asked, and the cuts take no tray that's at sea or
// that the season doesn't need.
pub spec fn can_be_made(db: State, season_id: Str, supply: Supply, asked: [Cut]) -> Bool {
  (every cut in asked { is_unchanged(db, season_id, cut) })
    and spares_the_sea(supply, asked)
    and is_needed(supply.stock, asked)
}

pub spec fn is_unchanged(db: State, season_id: Str, cut: Cut) -> Bool {
  shipment = db.shipments.row(cut.shipment_id) else return false
  shipment.season_id == season_id
    and shipment.market_id == cut.market_id
    and shipment.week == cut.week
    and shipment.booking.trays == cut.trays
}

// Whether a shipment has lost just its cut and kept its dates and its note, or has gone with its
// note if the cut was all of it.
pub spec fn is_cut(before: State, after: State, cut: Cut) -> Bool {
  id = cut.shipment_id
  was = before.shipments.row(id) else return false
  now = after.shipments.row(id)
    else return cut.off == was.booking.trays and after.notes.row(id) is none
  now.booking.trays == was.booking.trays - cut.off
    and now == (Shipment { ..was, booking: Booking { ..was.booking, trays: now.booking.trays } })
    and identical(after.notes.row(id), before.notes.row(id))
}

// Whether all of these cuts have been made, and no other shipment or note has changed.
pub spec fn are_made(before: State, after: State, asked: [Cut]) -> Bool {
  (every cut in asked { is_cut(before, after, cut) }) and every id: Text {
    (any cut in asked { cut.shipment_id == id })
      or (after.shipments.row(id) == before.shipments.row(id)
        and identical(after.notes.row(id), before.notes.row(id)))
  }
}

// Whether each note is as it was, unless it was this market's and has gone.
pub spec fn only_drops_notes_of(before: State, after: State, market_id: Str) -> Bool {
  every id: Text {
    identical(after.notes.row(id), before.notes.row(id))
      or (after.notes.row(id) is none and before.notes.row(id)?.owner == market_id)
  }
}

// Whether none of the cuts' shipments has sailed, and no week that has ended gives up more than
// it's missing.
pub spec fn takes_nothing_at_sea(db: State, now: Moment, season_id: Str, asked: [Cut]) -> Bool {
  (every cut in asked {
    db.shipments.row(cut.shipment_id) is some(it) and not db.has_sailed(it, now)
  })
    and if db.seasons.row(season_id) is some(season) {
      every week in 0..season.packing.size {
        not season.is_past(week, now)
          or off_in(asked, week) <= stock.missing(db.stock(season_id), week)
      }
    }
}

pub proof fn cuts_that_can_be_made_spare_the_sea(
  db: State,
  now: Moment,
  season_id: Str,
  season: Season,
  asked: [Cut],
) {
  spec supply = db.supply(season_id, season, now)

  require db.seasons.row(season_id) == season and can_be_made(db, season_id, supply, asked)

  claim takes_nothing_at_sea(db, now, season_id, asked)

  settling.only_missing_trays_are_taken(supply, asked)
  prove every week in 0..season.packing.size {
    not season.is_past(week, now) or off_in(asked, week) <= stock.missing(db.stock(season_id), week)
  }

  // So a week that has ended is short if it gives up any trays, and its shipments haven't sailed.
  prove every cut in asked { off_in(asked, cut.week) > 0 }
  prove every cut in asked {
    cut.week >= season.packing.size
      or not season.is_past(cut.week, now)
      or db.is_short(season_id, cut.week)
  }
}

// A new shipment is entitled to just the trays that a plan shows as free.
pub proof fn what_is_shown_as_free_is_free(
  db: State,
  now: Moment,
  season_id: Str,
  shown: Supply,
  booking: Booking,
) {
  require db.is_supply_of(shown, season_id, now) and is_open(db, now, season_id, booking)
  claim is_free(db, season_id, booking, no_load)
    == (booking.trays <= stock.free(shown.stock, booking.loading_week(shown.calendar)))
}

// However short the season is, and whatever has happened to the sailing time, a shipment can be
// cut, cancelled, or put off to any week of its season that hasn't ended. Once its own week has
// ended, that's so just if the week is missing the trays that it gives up.
pub proof fn a_shipment_can_always_give_way(
  db: State,
  now: Moment,
  id: Text,
  saved: Shipment,
  wanted: Booking,
) {
  require db.is_valid() and db.shipments.row(id) == saved
  require wanted.trays <= saved.booking.trays

  spec has_ended = db.seasons.row(saved.season_id) is some(row) and row.is_past(saved.week, now)
  claim every trays: Int {
    has_ended or may_give_up(db, now, saved.season_id, saved.week, trays)
  }

  claim can_become(db, now, saved, Booking { ..saved.booking, trays: wanted.trays })
    == may_give_up(db, now, saved.season_id, saved.week, saved.booking.trays - wanted.trays)

  spec sails_no_sooner = wanted.arrives.day_number() - wanted.sailing_days
    >= saved.booking.arrives.day_number() - saved.booking.sailing_days
  claim if sails_no_sooner
      and is_current(db, saved.market_id, wanted)
      and is_open(db, now, saved.season_id, wanted) {
    can_become(db, now, saved, wanted)
      == may_give_up(db, now, saved.season_id, saved.week, saved.booking.trays)
  }
}

// In a week that has ended, a manager is entitled to give up just the trays that a plan shows as
// missing. While there are any, none of that week's shipments has sailed.
pub proof fn what_is_shown_as_missing_can_come_off(
  db: State,
  now: Moment,
  shown: Supply,
  user_id: Text,
  id: Text,
  saved: Shipment,
  trays: Int,
) {
  require db.is_valid() and db.shipments.row(id) == saved and db.manages(user_id, saved.market_id)
  require db.is_supply_of(shown, saved.season_id, now) and saved.week < shown.this_week
  require trays > 0
  claim (changeable(db, user_id, now, id) == saved
      and may_give_up(db, now, saved.season_id, saved.week, trays))
    == (trays <= stock.missing(shown.stock, saved.week))
}
