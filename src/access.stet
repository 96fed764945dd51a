// Who may do what. Everyone who is signed in may read the plan, and an export that takes `Staff` is
// only for planners and admins.
import calls { Seen }
import server/private_rows { Private }
import ../share/booking { Note }
import ./rules
import ./state { Market, Proposal, Season, Shipment, State }

pub fn season(db: State, id: Str) -> Season {
  db.seasons.get(id) else fail calls.not_found("There's no such season. It may have been deleted.")
}

pub fn market(db: State, id: Str) -> Market {
  db.markets.get(id) else fail calls.not_found("There's no such market. It may have been deleted.")
}

// Returns a season's proposal, if it's still the one whose id was `seen`.
pub fn proposal(db: State, season_id: Str, seen: Seen<Text>) -> Proposal {
  found = db.proposals.get(season_id) else fail calls.not_found("That proposal has ended.")
  seen.check_unchanged(found.id, message: "That proposal has been replaced. Check the new one.")
  found
}

// For an id that comes from a saved shipment, whose market is proved to exist.
pub fn shipping_market(db: State, id: Str) -> Market {
  db.markets.get(id) else panic("a shipment's market exists")
}

// For an id that's known to be saved. A rule's proof starts from any rows at all, so this tests
// what the invariants have already made sure of.
pub fn sound_shipment(db: State, id: Str) -> Shipment {
  shipment = db.shipments.get(id) else panic("the shipment exists")
  if not rules.is_counted_back(db, shipment) or not rules.note_matches(db, id) {
    panic("a shipment is in its week, and its note belongs to its market")
  }

  shipment
}

// No role stands in for being one of a market's managers, not even an admin's.
pub fn own_market(db: State, user_id: Str, id: Str) -> Market {
  found = market(db, id)
  if not db.manages(user_id, id) {
    fail calls.forbidden("Only {found.name}'s managers can plan or change its shipments.")
  }

  found
}

// Returns a shipment that this user may still change or cancel.
pub fn own_open_shipment(db: State, user_id: Str, now: Moment, id: Str) -> Shipment {
  shipment = db.shipments.get(id) else fail calls.not_found("That shipment has been cancelled.")
  _ = own_market(db, user_id, shipment.market_id)
  if db.notes.get(id) is some(stored) and stored.owner != shipment.market_id {
    panic("a note belongs to its shipment's market")
  }

  if db.has_sailed(shipment, now) {
    fail calls.invalid("That shipment has sailed, so it can't be changed.")
  }

  shipment
}

// Returns a shipment's note, which is blank for anyone outside its market.
pub fn note(db: State, user_id: Str, shipment_id: Str) -> Note {
  claim result.is_empty()
    or (db.notes.row(shipment_id) is some(row) and db.manages(user_id, row.owner))
  claim if db.is_valid() and not result.is_empty() {
    db.shipments.row(shipment_id) is some(shipment) and db.manages(user_id, shipment.market_id)
  }

  claim if db.notes.row(shipment_id) is some(row) and db.manages(user_id, row.owner) {
    identical(row, Private(row.owner, result))
  }

  read_note(db, user_id, db.notes.get(shipment_id))
}

// Opens a shipment's note or a history line's, for whoever manages its market now.
pub fn read_note(db: State, user_id: Str, saved: Private<Note>?) -> Note {
  claim if saved is some(it) and db.manages(user_id, it.owner) {
    identical(it, Private(it.owner, result))
  } else {
    result.is_empty()
  }

  stored = saved else return ""
  if not db.manages(user_id, stored.owner) { return "" }
  stored.read(private_rows.read_as(stored.owner)) else panic("it's being read as its owner")
}
