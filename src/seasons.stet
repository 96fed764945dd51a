// The seasons, each of which is one pool of fruit.
import calls { Edit, Seen }
import unicode
import server/backend { Now, Staff, Tx, User }
import ../share/calendar { Calendar, Monday, WeekCount }
import ../share/plan { Packing }
import ../share/supply { Supply }
import ./access
import ./history
import ./state { Name, Season, State }

pub data ListedSeason { key id: Text, name: Text, supply: Supply, crop: Int, promised: Int }
pub data SeasonDetails { name: Name, weeks: WeekCount }

// Gives the seasons that are under way, then those to come, and then those that have ended.
export query list(_user: User, db: State, now: Now) -> List<ListedSeason> {
  claim succeeds and result.size == db.seasons.size()
  claim if succeeds {
    every it in result { db.is_supply_of(it.supply, it.id, now) }
  }

  listed = db.seasons.all().to_list().map(((id, season)) => ListedSeason {
    id,
    name: season.name,
    supply: db.supply(id, season, now),
    crop: season.packing.sum(),
    promised: db.loading(id, season.packing.size).sum(),
  })

  listed.sorted_by(
    it => (it.supply.first_open_week() is none, it.supply.this_week < 0, it.supply.this_week.abs())
  )
}

// Returns the new season's id. Nothing is packed in it yet.
export mutation add(
  _: Staff,
  edit db: State,
  edit tx: Tx,
  name: Name,
  starts: Monday,
  weeks: WeekCount,
) -> Text {
  id = tx.new_id()
  check_name_is_free(db, id, name)
  db.seasons.insert(id, Season { name, starts, packing: List.filled(weeks, 0) })
  history.record(edit db, edit tx, name, "started the season {name}.")
  id
}

// Renames a season, or adds weeks in which nothing is packed yet.
export mutation update(
  _: Staff,
  edit db: State,
  edit tx: Tx,
  id: Text,
  change: Edit<SeasonDetails>,
) -> SeasonDetails {
  // This warns nobody, so it mustn't change the estimate.
  claim if succeeds {
    (old db).seasons.row(id) is some(before)
      and db.seasons.row(id) is some(after)
      and every week in 0..after.packing.size {
        after.packing[week] == (before.packing.get(week) else 0)
      }
  }

  saved = access.season(db, id)
  was = SeasonDetails { name: saved.name, weeks: saved.packing.size }
  details = change.over(was)
  if details == was { return details }
  if details.weeks < was.weeks {
    fail calls.invalid("A season can be made longer, but not shorter.", field: "weeks")
  }

  check_name_is_free(db, id, details.name)
  packing: Packing = List.filled_by(details.weeks, week => saved.packing.get(week) else 0)
  db.seasons.put(id, Season { ..saved, name: details.name, packing })
  history.record(edit db, edit tx, details.name, "changed {describe(was)} to {describe(details)}.")
  details
}

// `seen` keeps one planner from deleting an estimate that another has just entered.
export mutation delete(_: Staff, edit db: State, edit tx: Tx, id: Text, seen: Seen<Packing>) {
  season = access.season(db, id)
  seen.check_unchanged(season.packing)
  if db.shipments.count_by(it => it.season, id) > 0 {
    fail calls.invalid("{season.name} has shipments, so it can't be deleted.")
  }

  db.seasons.remove(id)
  history.record(edit db, edit tx, season.name, "deleted the season {season.name}.")
}

fn describe(details: SeasonDetails) -> Text {
  "{details.name} ({details.weeks.with_noun("week", "weeks")})"
}

fn check_name_is_free(db: State, id: Str, name: Str) {
  if db.seasons.find(it => it.name, unicode.name_key(name)) is some((other_id, _))
      and other_id != id {
    fail calls.invalid("There's already a season with that name.", field: "name")
  }
}
