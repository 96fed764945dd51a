// The seasons, each of which is one pool of fruit.
import calls
import unicode
import server/backend { Staff, Tx, User }
import ../share/calendar { Calendar, Monday, WeekCount }
import ./history
import ./state { Name, Season, State }

pub data ListedSeason { key id: Text, name: Text, calendar: Calendar }

// Gives the latest season first.
export query list(_user: User, db: State) -> List<ListedSeason> {
  listed = db.seasons.all()
    .to_list()
    .map(((id, season)) => ListedSeason { id, name: season.name, calendar: season.calendar() })
  listed.sorted_by(season => -season.calendar.starts.day_number())
}

// Returns the new season's id. Nothing is packed in it yet.
export mutation add(
  _: Staff,
  edit db: State,
  edit tx: Tx,
  name: Name,
  starts: Monday,
  weeks: WeekCount,
) -> Text {
  id = tx.new_id()
  check_name_is_free(db, id, name)
  db.seasons.insert(id, Season { name, starts, packing: List.filled(weeks, 0) })
  history.record(edit db, edit tx, name, "started the season {name}.")
  id
}

fn check_name_is_free(db: State, id: Str, name: Str) {
  if db.seasons.find(it => it.name, unicode.name_key(name)) is some((other_id, _))
      and other_id != id {
    fail calls.invalid("There's already a season with that name.", field: "name")
  }
}
