// The server's routes.
import server/backend
import server/http
import ./account
import ./account_mail
import ./cabinet
import ./crew_days
import ./logbook
import ./nights
import ./observatory
import ./people
import ./reset
import ./schedule
import ./state { database }
import ./swaps

// To keep one user from filling the server, add `calls_per_tenant` (`stet doc OVERLOAD`).
pub fn config() -> http.Config {
  http.Config {
    // Reading a search takes time that grows with its square. The page's largest request is the
    // log's with every filter picked, and this has room for 1,500 of them.
    max_body: 64 << 10,
    logged_params: ["id"],  // The log shows each mutation's id, so it mustn't be a secret.
  }
}

// A file's add_routes serves its queries and mutations.
pub fn add(edit router: backend.Router) {
  account.add_routes(edit router)
  cabinet.add_routes(edit router)
  crew_days.add_routes(edit router)
  logbook.add_routes(edit router)
  nights.add_routes(edit router)
  observatory.add_routes(edit router)
  people.add_routes(edit router)
  reset.add_routes(edit router)
  schedule.add_routes(edit router)
  swaps.add_routes(edit router)
  backend.add_sign_out(edit router, database)
  router.background(() => account_mail.send_links(database))
}

// Says who sent each request.
pub fn identify(request: backend.Credentials) -> backend.Identity {
  backend.identify(request, database.members())
}
