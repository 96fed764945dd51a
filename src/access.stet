// Who may do what. Everyone who is signed in may read the plan, and an export that takes `Staff` is
// only for planners and admins.
import calls
import ./state { Market, State }

pub fn market(db: State, id: Str) -> Market {
  db.markets.get(id) else fail calls.not_found("There's no such market. It may have been deleted.")
}
