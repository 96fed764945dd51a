// The server's routes.
import server/backend
import server/http
import ./account
import ./account_mail
import ./answers
import ./estimates
import ./history
import ./markets
import ./people
import ./plans
import ./proposal_mail
import ./proposals
import ./reset
import ./seasons
import ./shipments
import ./shortfall_mail
import ./standings
import ./state { database }

pub fn config() -> http.Config {
  http.Config {
    logged_params: ["id"],  // The log shows each mutation's id, so it mustn't be a secret.
  }
}

// A file's add_routes serves its queries and mutations.
pub fn add(edit router: backend.Router) {
  account.add_routes(edit router)
  estimates.add_routes(edit router)
  history.add_routes(edit router)
  markets.add_routes(edit router)
  people.add_routes(edit router)
  plans.add_routes(edit router)
  reset.add_routes(edit router)
  seasons.add_routes(edit router)
  shipments.add_routes(edit router)
  standings.add_routes(edit router)

  // A proposal comes with every cut that was previewed, and the usual limit holds only 14,000.
  // Keep queries out of this group, since the page would poll them and not follow them.
  router.with(http.Options { max_body: 32_000_000 }, group => proposals.add_routes(edit group))

  // Accepting copies each cut's note into the history, which mustn't put a large proposal over the
  // usual limits.
  router.with(http.Options { memory: 1 << 30, cpu: 60s }, group => answers.add_routes(edit group))
  backend.add_sign_out(edit router, database)
  router.background(() => account_mail.send_links(database))
  router.background(() => shortfall_mail.send_queued())
  router.background(() => proposal_mail.send_queued())
}

// Says who sent each request.
pub fn identify(request: backend.Credentials) -> backend.Identity {
  backend.identify(request, database.members())
}
