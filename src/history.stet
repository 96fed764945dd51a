// Who changed what, and when. Everyone may read it, so nothing private goes in it.
import server/backend { Tx, User }
import ./account
import ./state { Entry, State }

pub data Change { key id: Text, at: Moment, author: Text, subject: Text, text: Text }

// `next` is what to pass as `before` for the following page, if there is one.
pub data Changes { items: List<Change>, next: Text? }

const page_size = 50

// Gives the newest first.
export query list(_user: User, db: State, before: Text?) -> Changes {
  page = db.history.all().reversed().page(before else "", page_size, (id, entry) => Change {
    id,
    at: entry.at,
    author: account.name_of(db, entry.author_id),
    subject: entry.subject,
    text: entry.text,
  })

  Changes { items: page.items, next: page.next }
}

pub fn record(edit db: State, edit tx: Tx, subject: Str, text: Str) {
  db.history.insert(tx.new_id(), Entry { at: tx.now, author_id: tx.user_id, subject, text })
}

// Returns someone's reason as it ends a line, if they gave one.
pub fn because(reason: Str) -> Text {
  if reason.is_blank() { "" } else { " (“{reason.trim()}”)" }
}

// Whether the history has at most gained some lines of this author's.
pub spec fn only_grew(before: State, after: State, author_id: Str) -> Bool {
  after.history.size() >= before.history.size() and every id: Text {
    after.history.row(id) == before.history.row(id)
      or (before.history.row(id) is none and after.history.row(id)?.author_id == author_id)
  }
}
