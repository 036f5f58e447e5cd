// The server's routes.
import server/backend
import server/http
import ./account
import ./account_mail
import ./approvals
import ./changes
import ./comparisons
import ./deals
import ./endings
import ./handovers
import ./matches
import ./negotiation
import ./notices
import ./overview
import ./people
import ./reset
import ./sites
import ./state { database }
import ./thread
import ./trucks

pub fn config() -> http.Config {
  http.Config {
    logged_params: ["id"],  // The log shows each mutation's id, so it mustn't be a secret.
  }
}

// A file's add_routes serves its queries and mutations.
pub fn add(edit router: backend.Router) {
  account.add_routes(edit router)
  approvals.add_routes(edit router)
  changes.add_routes(edit router)
  comparisons.add_routes(edit router)
  deals.add_routes(edit router)
  endings.add_routes(edit router)
  handovers.add_routes(edit router)
  matches.add_routes(edit router)
  negotiation.add_routes(edit router)
  overview.add_routes(edit router)
  people.add_routes(edit router)
  reset.add_routes(edit router)
  sites.add_routes(edit router)
  thread.add_routes(edit router)
  trucks.add_routes(edit router)
  backend.add_sign_out(edit router, database)
  router.background(() => account_mail.send_links(database))
  router.background(() => notices.send_all())
}

// Says who sent each request.
pub fn identify(request: backend.Credentials) -> backend.Identity {
  backend.identify(request, database.members())
}
