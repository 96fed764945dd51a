// Mails a warning to the managers whose shipments a lower estimate affects, since most of them are
// asleep when it's saved.
import error
import json { Json }
import server/backend { Tx }
import server/jobs
import ../share/plan { Packed, Plan }
import ../share/shortfall
import ../share/stock
import ../share/words
import ./manager_mail { Letter, Outbox }
import ./plans
import ./state { State, database }

data Warning { manager_id: Text, season_id: Text }

Warning is Json { is_saved = true }

data Warnings {}

Warnings is jobs.Queue {
  name = "shortfall_warnings"
  Value = Warning
}

// The queue counts jobs by their owner, so each manager has one for each season.
fn Warning.owner(self) -> Text { "{@manager_id} {@season_id}" }

// A warning that's already waiting will have the new figures, so it isn't queued again.
pub fn queue(db: State, edit tx: Tx, plan: Plan) {
  for manager_id in manager_mail.managers_of(db, plan.affected().map(it => it.market_id)) {
    warning = Warning { manager_id, season_id: plan.id }
    if Warnings {}.count_for(tx, warning.owner()) == 0 {
      Warnings {}.add(edit tx, warning.owner(), warning)
    }
  }
}

// Warns a market's new managers of each season in which it has an affected shipment.
pub fn queue_for_market(db: State, edit tx: Tx, market_id: Str, manager_ids: [Text]) {
  for season_id, weeks in loading_weeks(db, market_id) {
    projected = db.stock(season_id)
    if not weeks.any(week => shortfall.affects(projected, week)) { continue }
    for manager_id in manager_ids {
      warning = Warning { manager_id, season_id }
      manager_mail.requeue(Warnings {}, edit tx, warning.owner(), warning)
    }
  }
}

// Returns the weeks in which a market loads, by season id. That's far less to read than each plan.
fn loading_weeks(db: State, market_id: Str) -> Map<Text, Set<Int>> {
  var weeks = Map<Text, Set<Int>>()
  for row in db.shipments.all_with_key(it => it.market, market_id) {
    (season_id, week) = row.value().slot()
    weeks.get_or_insert(season_id, Set()).add(week)
  }

  weeks
}

// Runs until the server stops.
pub fn send_queued() {
  outbox = manager_mail.open_outbox() else return
  Warnings {}.run(
    database,
    :one_peer,
    job => try_sending(outbox, job.value),
    repeat_if_fallen,
    options: manager_mail.keep_trying,
  )
}

// This reads the plan afresh at each try, so a warning that's no longer true isn't sent. It returns
// the estimate that it went by.
fn try_sending(outbox: Outbox, job: Warning) -> List<Packed> {
  db = database.state()
  season = db.seasons.get(job.season_id) else return []
  if compose(db, Clock.now(), job) is some(letter) { outbox.send(letter) }
  season.packing
}

// A fall while the mail was on its way queued nothing, and isn't in that mail.
fn repeat_if_fallen(edit db: State, edit tx: Tx, job: Warning, estimate: List<Packed>) {
  season = db.seasons.get(job.season_id) else return
  weeks = season.packing.size
  packed = List.filled_by(weeks, week => estimate.get(week) else 0)  // It may have been lengthened.
  without_fall = stock.project(packed, db.loading(job.season_id, weeks))
  if not stock.is_no_shorter(without_fall, db.stock(job.season_id)) {
    Warnings {}.add(edit tx, job.owner(), job)
  }
}

// Returns none if none of the reader's shipments is affected.
fn compose(db: State, now: Moment, job: Warning) -> Letter? {
  Warning { manager_id, season_id } = job
  plan = plans.shown_to(manager_id, db, now, season_id) catch _ {
    fail error.other("the plan can't be read")
  }

  (short, calendar) = (try plan.shortfall(), plan.supply.calendar)
  lines = plan.affected().filter(it => it.is_mine).map(it => {
    "- {it.market}, {words.trays(it.booking.trays)}, loading in {words.week(calendar, it.week)}"
  })

  if lines.is_empty() { return none }
  text = """
    The estimate for {plan.name} has fallen. {short.headline(calendar)}

    These shipments of yours load in a short week. Nothing has been trimmed.
    {lines.join("\n")}
    """

  Letter { manager_id, season_id, subject: "A lower crop estimate affects your shipments", text }
}
