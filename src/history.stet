// Who changed what, and when. Everyone may read it, so nothing private goes in a line's text.
import server/backend { Tx, User }
import server/private_rows { Private }
import ../share/booking { Note }
import ./access
import ./account
import ./state { Entry, State }

// `note` is blank unless the line is about one of the reader's own markets' shipments.
pub data Change { key id: Text, at: Moment, author: Text, subject: Text, text: Text, note: Note }

// `next` is what to pass as `before` for the following page, if there is one.
pub data Changes { items: List<Change>, next: Text? }

const page_size = 50

// Gives the newest first.
export query list(user: User, db: State, before: Text?) -> Changes {
  // A line's note is the one that was saved with it, so nothing about its shipment comes into it.
  claim if succeeds {
    every change in result.items {
      db.history.row(change.id) is some(line)
        and change.subject == line.subject
        and change.text == line.text
        and if line.note is some(saved) and db.manages(user.id, saved.owner) {
          identical(saved, Private(saved.owner, change.note))
        } else {
          change.note.is_empty()
        }
    }
  }

  page = db.history.all().reversed().page(before else "", page_size, (id, entry) => Change {
    id,
    at: entry.at,
    author: account.name_of(db, entry.author_id),
    subject: entry.subject,
    text: entry.text,
    note: access.read_note(db, user.id, entry.note),
  })

  Changes { items: page.items, next: page.next }
}

pub fn record(edit db: State, edit tx: Tx, subject: Str, text: Str, note: Private<Note>? = none) {
  db.history.insert(tx.new_id(), Entry { at: tx.now, author_id: tx.user_id, subject, text, note })
}

// Returns someone's reason as it ends a line, if they gave one.
pub fn because(reason: Str) -> Text {
  if reason.is_blank() { "" } else { " (“{reason.trim()}”)" }
}

// Whether the history has at most gained some lines of this author's.
pub spec fn only_grew(before: State, after: State, author_id: Str) -> Bool {
  after.history.size() >= before.history.size() and every id: Text {
    after.history.row(id) == before.history.row(id)
      or (before.history.row(id) is none and after.history.row(id)?.author_id == author_id)
  }
}

// Whether the history has gained just one line, which has this note, and is otherwise as it was.
pub spec fn gained_a_line(before: State, after: State, note: Private<Note>?) -> Bool {
  after.history.size() == before.history.size() + 1
    and (any id: Text { is_new_line(before, after, id, note) })
    and every id: Text {
      identical(after.history.row(id), before.history.row(id))
        or is_new_line(before, after, id, note)
    }
}

pub spec fn is_new_line(before: State, after: State, id: Text, note: Private<Note>?) -> Bool {
  before.history.row(id) is none and after.history.row(id) is some(it) and identical(it.note, note)
}
