// Mails each manager a request for the cuts that a proposal asks of their markets.
import json { Json }
import server/backend { Tx }
import server/jobs
import ../share/calendar { Calendar }
import ../share/cuts { Cut }
import ../share/words
import ./manager_mail { Letter, Outbox }
import ./standings
import ./state { Proposal, State, database }

data Request { manager_id: Text, season_id: Text, proposal_id: Text }

Request is Json { is_saved = true }

data Requests {}

Requests is jobs.Queue {
  name = "cut_requests"
  Value = Request
}

// The queue counts jobs by their owner, so each manager has one for each proposal.
fn Request.owner(self) -> Text { "{@manager_id} {@proposal_id}" }

pub fn queue(db: State, edit tx: Tx, season_id: Str, proposal: Proposal) {
  for manager_id in manager_mail.managers_of(db, cuts.market_ids(proposal.cuts)) {
    request = Request { manager_id, season_id, proposal_id: proposal.id }
    Requests {}.add(edit tx, request.owner(), request)
  }
}

// Asks a market's new managers about each proposal that's waiting for it.
pub fn queue_for_market(db: State, edit tx: Tx, market_id: Str, manager_ids: [Text]) {
  for season_id in db.proposals.all().keys() {
    shown = standings.shown_to(tx.user_id, db, tx.now, season_id) else continue
    if not shown.asks.any(it => it.market_id == market_id and it.standing is :waiting) { continue }
    for manager_id in manager_ids {
      request = Request { manager_id, season_id, proposal_id: shown.id }
      manager_mail.requeue(Requests {}, edit tx, request.owner(), request)
    }
  }
}

// Runs until the server stops.
pub fn send_queued() {
  outbox = manager_mail.open_outbox() else return
  Requests {}.run_calls(
    database,
    :one_peer,
    job => try_sending(outbox, job.value),
    options: manager_mail.keep_trying,
  )
}

// This reads the proposal afresh at each try, so nobody is asked for cuts that they can't accept.
fn try_sending(outbox: Outbox, job: Request) {
  if compose(database.state(), Clock.now(), job) is some(letter) { outbox.send(letter) }
}

// Returns none if the proposal has ended, or if none of the reader's markets is waiting.
fn compose(db: State, now: Moment, job: Request) -> Letter? {
  Request { manager_id, season_id, proposal_id } = job
  season = try db.seasons.get(season_id)
  shown = try standings.shown_to(manager_id, db, now, season_id)
  waiting = shown.asks.filter(it => it.is_mine and it.standing is :waiting)
  if shown.id != proposal_id or waiting.is_empty() { return none }

  lines = waiting.flat_map(ask => ask.cuts.map(cut => line(season.calendar(), ask.market, cut)))
  text = """
    {season.name} is short of fruit, and your supply planner proposes sharing that out.

    You're asked to accept or decline these cuts. Nothing is trimmed unless you accept.
    {lines.join("\n")}
    """

  Letter { manager_id, season_id, subject: "You're asked to cut your shipments", text }
}

fn line(calendar: Calendar, market: Str, cut: Cut) -> Text {
  outcome: Text = if cut.cancels() {
    "which cancels it"
  } else {
    "leaving {cut.left().with_commas()}"
  }

  "- {market}, {words.trays(cut.trays)}, loading in {words.week(calendar, cut.week)}: {cut.off.with_commas()} off, {outcome}"
}
