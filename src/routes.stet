// The server's routes.
import server/backend
import server/http
import ./account
import ./account_mail
import ./errands
import ./history
import ./households
import ./invitations
import ./not_today
import ./outings
import ./places
import ./plan
import ./reset
import ./runs
import ./state { database }

// To keep one user from filling the server, add `calls_per_tenant` (`stet doc OVERLOAD`).
pub fn config() -> http.Config {
  http.Config {
    max_body: 2_200_000,    // "Claim all" sends back up to 500 errands, of up to 4.2 KB each.
    logged_params: ["id"],  // The log shows each mutation's id, so it mustn't be a secret.
  }
}

// A file's add_routes serves its queries and mutations.
pub fn add(edit router: backend.Router) {
  account.add_routes(edit router)
  errands.add_routes(edit router)
  history.add_routes(edit router)
  households.add_routes(edit router)
  invitations.add_routes(edit router)
  not_today.add_routes(edit router)
  outings.add_routes(edit router)
  places.add_routes(edit router)
  plan.add_routes(edit router)
  reset.add_routes(edit router)
  runs.add_routes(edit router)
  backend.add_sign_out(edit router, database)
  router.background(() => account_mail.send_codes(database))
  router.background(() => account_mail.send_links(database))
}

// Says who sent each request.
pub fn identify(request: backend.Credentials) -> backend.Identity {
  backend.identify(request, database.members())
}
