// Proves that what a private note says makes no difference to what anyone outside its market is
// sent, even in a refusal. Nothing calls this code. Add a function for each new query.
import calls { Edit, Seen }
import server/backend { Now, Tx, User }
import server/members { Members }
import server/private_rows { Private }
import ../share/booking { Note, ShipmentDetails }
import ./access
import ./history
import ./markets
import ./plans
import ./seasons
import ./shipments
import ./standings
import ./state { Entry, State }

// Something else that a note might have said. `line_id` picks a line of the history whose note says
// it too.
pub data OtherNote { shipment_id: Text, line_id: Text?, text: Note }

type Outcome<T, E> = replied(T) | refused(E)

fn outcome<T, E>(call: fn() -> T fails E) -> Outcome<T, E> {
  :replied(call() catch refusal { return :refused(refusal) })
}

fn dry_run<T, E>(db: State, tx: Tx, call: fn(edit State, edit Tx) -> T fails E) -> Outcome<T, E> {
  var trial = copy db, trial_tx = copy tx

  // allow(lost-edit): Only the reply is compared.
  outcome(() => call(edit trial, edit trial_tx))
}

// Returns the State with the other note, unless this user manages its market.
fn behind_the_back_of(user_id: Str, db: State, other: OtherNote) -> State {
  claim identical(result, State { ..db, notes: result.notes, history: result.history })
  claim if other.line_id is none { identical(result.history, db.history) }
  claim if db.notes_match_shipments() {
    every id: Text {
      access.note(result, user_id, id) == access.note(db, user_id, id)
    }
  }

  var changed = copy db
  if db.shipments.get(other.shipment_id) is some(shipment)
      and not db.manages(user_id, shipment.market_id) {
    changed.notes.put(other.shipment_id, Private(shipment.market_id, other.text))
  }

  if other.line_id is some(line_id)
      and db.history.get(line_id) is some(line)
      and line.note is some(note)
      and not db.manages(user_id, note.owner) {
    changed.history.put(line_id, Entry { ..line, note: Private(note.owner, other.text) })
  }

  changed
}

pub fn plans_hide_notes(
  db: State,
  other: OtherNote,
  user: User,
  now: Now,
  id: Text,
) -> ProofOnly<Bool> fails nothing {
  proved require db.is_valid()
  claim result

  changed = behind_the_back_of(user.id, db, other)
  before = outcome(() => plans.get(user, db, now, id))
  after = outcome(() => plans.get(user, changed, now, id))
  proof_only(identical(before, after))
}

pub fn proposals_hide_notes(
  db: State,
  other: OtherNote,
  user: User,
  now: Now,
  id: Text,
) -> ProofOnly<Bool> fails nothing {
  claim result

  changed = behind_the_back_of(user.id, db, other)
  before = outcome(() => standings.get(user, db, now, id))
  after = outcome(() => standings.get(user, changed, now, id))
  proof_only(identical(before, after))
}

pub fn seasons_hide_notes(db: State, other: OtherNote, user: User, now: Now) -> ProofOnly<Bool>
    fails nothing {
  claim result

  changed = behind_the_back_of(user.id, db, other)
  before = outcome(() => seasons.list(user, db, now))
  after = outcome(() => seasons.list(user, changed, now))
  proof_only(identical(before, after))
}

pub fn markets_hide_notes(db: State, other: OtherNote, user: User) -> ProofOnly<Bool>
    fails nothing {
  claim result

  changed = behind_the_back_of(user.id, db, other)
  before = outcome(() => markets.list(user, db))
  after = outcome(() => markets.list(user, changed))
  proof_only(identical(before, after))
}

pub fn managers_hide_notes(
  db: State,
  other: OtherNote,
  user: User,
  accounts: Members,
) -> ProofOnly<Bool> fails nothing {
  claim result

  changed = behind_the_back_of(user.id, db, other)
  before = markets.managers_shown_to(user, db, accounts)
  after = markets.managers_shown_to(user, changed, accounts)
  proof_only(identical(before, after))
}

// A proof can't tell which lines are on a page, so `history.list` has a claim for their own notes.
pub fn history_hides_notes(db: State, other: OtherNote, user: User, page: Text?) -> ProofOnly<Bool>
    fails nothing {
  proved require other.line_id is none
  claim result

  changed = behind_the_back_of(user.id, db, other)
  before = outcome(() => history.list(user, db, page))
  after = outcome(() => history.list(user, changed, page))
  proof_only(identical(before, after))
}

// An Edit or a Seen carries a guess at a note, so a right one mustn't be answered differently.
pub fn changing_hides_notes(
  db: State,
  other: OtherNote,
  tx: Tx,
  id: Text,
  guess: Edit<ShipmentDetails>,
) -> ProofOnly<Bool> fails nothing {
  proved require db.is_valid()
  claim result

  changed = behind_the_back_of(tx.user_id, db, other)
  before =
    dry_run(db, tx, (trial, trial_tx) => shipments.update(edit trial, edit trial_tx, id, guess))
  after = dry_run(
    changed,
    tx,
    (trial, trial_tx) => shipments.update(edit trial, edit trial_tx, id, guess),
  )
  proof_only(identical(before, after))
}

pub fn cancelling_hides_notes(
  db: State,
  other: OtherNote,
  tx: Tx,
  id: Text,
  guess: Seen<ShipmentDetails>,
) -> ProofOnly<Bool> fails nothing {
  proved require db.is_valid()
  claim result

  changed = behind_the_back_of(tx.user_id, db, other)
  before =
    dry_run(db, tx, (trial, trial_tx) => shipments.cancel(edit trial, edit trial_tx, id, guess))
  after = dry_run(
    changed,
    tx,
    (trial, trial_tx) => shipments.cancel(edit trial, edit trial_tx, id, guess),
  )
  proof_only(identical(before, after))
}
