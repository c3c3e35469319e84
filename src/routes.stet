// The server's routes.
import server/backend
import server/http
import ./account
import ./account_mail
import ./contest
import ./download
import ./links
import ./networks
import ./people
import ./reset
import ./rides
import ./standings
import ./state { database }
import ./stops
import ./strikes
import ./teams
import ./tips
import ./trips
import ./undoing

// To keep one user from filling the server, add `calls_per_tenant` (`stet doc OVERLOAD`).
pub fn config() -> http.Config {
  http.Config {
    max_body: 32_768,       // The longest fair call has two passwords of 4,096 bytes.
    logged_params: ["id"],  // The log shows each mutation's id, so it mustn't be a secret.
  }
}

// A file's add_routes serves its queries and mutations.
pub fn add(edit router: backend.Router) {
  account.add_routes(edit router)
  contest.add_routes(edit router)
  download.add_routes(edit router)
  links.add_routes(edit router)
  networks.add_routes(edit router)
  people.add_routes(edit router)
  reset.add_routes(edit router)
  rides.add_routes(edit router)
  standings.add_routes(edit router)
  stops.add_routes(edit router)
  strikes.add_routes(edit router)
  teams.add_routes(edit router)
  tips.add_routes(edit router)
  trips.add_routes(edit router)
  undoing.add_routes(edit router)
  backend.add_sign_out(edit router, database)
  router.background(() => account_mail.send_codes(database))
  router.background(() => account_mail.send_links(database))
}

// Says who sent each request.
pub fn identify(request: backend.Credentials) -> backend.Identity {
  backend.identify(request, database.members())
}
