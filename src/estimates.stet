// The planner's estimate of what will be packed.
import calls { Edit }
import server/backend { Staff, Tx }
import ../share/plan { Packing }
import ../share/words
import ./access
import ./history
import ./state { Season, State }

pub type Reason = Text where it.char_count() <= 200, "Keep the reason to 200 characters."

// The crop is what it is, so this is saved even if it leaves the season short.
export mutation revise(
  _: Staff,
  edit db: State,
  edit tx: Tx,
  id: Text,
  change: Edit<Packing>,
  reason: Reason,
) -> Packing {
  season = access.season(db, id)
  packing = change.over(season.packing)
  if packing.size != season.packing.size {
    fail calls.invalid("Give a number for each week of the season.")
  }

  if packing == season.packing { return packing }

  db.seasons.put(id, Season { ..season, packing })
  history.record(edit db, edit tx, season.name, describe(season.packing, packing, reason))
  packing
}

fn describe(before: Packing, after: Packing, reason: Str) -> Text {
  var changed = 0
  for week, trays in after {
    if trays != before[week] { changed += 1 }
  }

  why: Text = if reason.is_blank() { "" } else { " (“{reason.trim()}”)" }
  crop = "{before.sum().with_commas()} to {words.trays(after.sum())}"
  "revised {changed.with_noun("week", "weeks")} of the estimate, taking the crop from {crop}{why}."
}
