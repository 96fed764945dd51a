// The planner's estimate of what will be packed.
import calls { Edit }
import server/backend { Staff, Tx }
import ../share/calendar { max_weeks }
import ../share/plan { Packing, WeekEstimate, by_week }
import ../share/stock
import ../share/words
import ./access
import ./history
import ./plans
import ./shortfall_mail
import ./state { Reason, Season, State }

// The crop is what it is, so this is saved even if it leaves the season short.
export mutation revise(
  _: Staff,
  edit db: State,
  edit tx: Tx,
  id: Text,
  change: Edit<List<WeekEstimate>>,
  reason: Reason,
) -> List<WeekEstimate> {
  // However low it is, an estimate from a screen that's up to date is saved as it was typed.
  claim every typed: Packing {
    if (old db).seasons.row(id) is some(was)
        and typed.size == was.packing.size
        and identical(change, Edit.of(by_week(was.packing), by_week(typed))) {
      succeeds and db.seasons.row(id) == (Season { ..was, packing: typed })
    }
  }

  // The proposal is kept whole, with its answers, exactly when no week's shortage changes.
  claim if succeeds {
    if every week in 0..max_weeks { db.shortage(id, week) == (old db).shortage(id, week) } {
      identical(db.proposals.row(id), old db.proposals.row(id))
    } else {
      not db.proposals.has(id)
    }
  }

  season = access.season(db, id)
  saved = by_week(season.packing)
  weeks = change.over(saved)
  if weeks == saved { return weeks }
  if weeks.map(it => it.week) != saved.map(it => it.week) {
    fail calls.invalid("Give a number for each week of the season, in order.")
  }

  stock_before = db.stock(id)
  packing: Packing = weeks.map(it => it.trays)
  db.seasons.put(id, Season { ..season, packing })
  var text = describe(season.packing, packing, reason)
  revised = plans.shown_to(tx.user_id, db, tx.now, id)
  if revised.shortfall() is some(short) {
    text.add(" {short.headline(season.calendar())}")
    is_worse = not stock.is_no_shorter(stock_before, db.stock(id))
    if is_worse { shortfall_mail.queue(db, edit tx, revised) }
  }

  if db.proposals.has(id) and not stock.is_just_as_short(stock_before, db.stock(id)) {
    db.proposals.remove(id)
    text.add(" That ended the proposal.")
  }

  history.record(edit db, edit tx, season.name, text)
  weeks
}

fn describe(before: Packing, after: Packing, reason: Str) -> Text {
  var changed = 0
  for week, trays in after {
    if trays != before[week] { changed += 1 }
  }

  why = history.because(reason)
  crop = "{before.sum().with_commas()} to {words.trays(after.sum())}"
  "revised {changed.with_noun("week", "weeks")} of the estimate, taking the crop from {crop}{why}."
}
