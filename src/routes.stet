// The server's routes.
import server/backend
import server/http
import ./account
import ./account_mail
import ./guide
import ./lines
import ./matching
import ./months
import ./people
import ./processors
import ./reset
import ./review
import ./state { database }

// To keep one user from filling the server, add `calls_per_tenant` (`stet doc OVERLOAD`).
pub fn config() -> http.Config {
  http.Config {
    logged_params: ["id", "period"],  // The log shows these, so they mustn't be secrets.
  }
}

// A file's add_routes serves its queries and mutations.
pub fn add(edit router: backend.Router) {
  account.add_routes(edit router)
  guide.add_routes(edit router)
  lines.add_routes(edit router)
  matching.add_routes(edit router)
  months.add_routes(edit router)
  people.add_routes(edit router)
  processors.add_routes(edit router)
  reset.add_routes(edit router)
  review.add_routes(edit router)
  backend.add_sign_out(edit router, database)
  router.background(() => account_mail.send_codes(database))
  router.background(() => account_mail.send_links(database))
}

// Says who sent each request.
pub fn identify(request: backend.Credentials) -> backend.Identity {
  backend.identify(request, database.members())
}
