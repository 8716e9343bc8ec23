// The server's routes.
import server/backend
import server/http
import ./account
import ./account_mail
import ./closing
import ./hotels
import ./measures
import ./months
import ./people
import ./reports
import ./reset
import ./review
import ./scorecards
import ./seasons
import ./state { database }
import ./tables

// To keep one user from filling the server, add `calls_per_tenant` (`stet doc OVERLOAD`).
pub fn config() -> http.Config {
  http.Config {
    logged_params: ["id"],  // The log shows each mutation's id, so it mustn't be a secret.
  }
}

// A file's add_routes serves its queries and mutations.
pub fn add(edit router: backend.Router) {
  account.add_routes(edit router)
  closing.add_routes(edit router)
  hotels.add_routes(edit router)
  measures.add_routes(edit router)
  months.add_routes(edit router)
  people.add_routes(edit router)
  reports.add_routes(edit router)
  reset.add_routes(edit router)
  review.add_routes(edit router)
  scorecards.add_routes(edit router)
  seasons.add_routes(edit router)
  tables.add_routes(edit router)
  backend.add_sign_out(edit router, database)
  router.background(() => account_mail.send_links(database))
}

// Says who sent each request.
pub fn identify(request: backend.Credentials) -> backend.Identity {
  backend.identify(request, database.members())
}
