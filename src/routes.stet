// The server's routes.
import server/backend
import server/http
import ./account
import ./account_mail
import ./explaining
import ./importing
import ./lists
import ./notices
import ./parts
import ./people
import ./reset
import ./sample
import ./state { database }

pub fn config() -> http.Config {
  http.Config {
    logged_params: ["id"],  // The log shows each mutation's id, so it mustn't be a secret.
    calls_per_tenant: 16,   // A reply can be megabytes, and is held in memory until it's read.
  }
}

// A file's add_routes serves its queries and mutations.
pub fn add(edit router: backend.Router) {
  account.add_routes(edit router)
  explaining.add_routes(edit router)
  importing.add_routes(edit router)
  lists.add_routes(edit router)
  notices.add_routes(edit router)
  parts.add_routes(edit router)
  people.add_routes(edit router)
  reset.add_routes(edit router)
  sample.add_routes(edit router)
  backend.add_sign_out(edit router, database)
  router.background(() => account_mail.send_codes(database))
  router.background(() => account_mail.send_links(database))
}

// Says who sent each request.
pub fn identify(request: backend.Credentials) -> backend.Identity {
  backend.identify(request, database.members())
}
