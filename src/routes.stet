// The server's routes.
import server/backend
import server/http
import ./account
import ./account_mail
import ./board
import ./bookings
import ./calendar
import ./changes
import ./depots
import ./keeping
import ./people
import ./plan
import ./reset
import ./run_log
import ./runs
import ./sample
import ./state { database }
import ./trailers

// To keep one user from filling the server, add `calls_per_tenant` (`stet doc OVERLOAD`).
pub fn config() -> http.Config {
  http.Config {
    logged_params: ["id"],  // The log shows each mutation's id, so it mustn't be a secret.
  }
}

// A file's add_routes serves its queries and mutations.
pub fn add(edit router: backend.Router) {
  account.add_routes(edit router)
  board.add_routes(edit router)
  bookings.add_routes(edit router)
  calendar.add_routes(edit router)
  changes.add_routes(edit router)
  depots.add_routes(edit router)
  keeping.add_routes(edit router)
  people.add_routes(edit router)
  plan.add_routes(edit router)
  reset.add_routes(edit router)
  run_log.add_routes(edit router)
  runs.add_routes(edit router)
  sample.add_routes(edit router)
  trailers.add_routes(edit router)
  backend.add_sign_out(edit router, database)
  router.background(() => account_mail.send_links(database))
}

// Says who sent each request.
pub fn identify(request: backend.Credentials) -> backend.Identity {
  backend.identify(request, database.members())
}
