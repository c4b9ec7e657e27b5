// The server's routes.
import server/backend
import server/http
import ./account
import ./account_mail
import ./catalogs
import ./gardens
import ./people
import ./regions
import ./releases
import ./reset
import ./sample
import ./state { database }
import ./varieties

pub fn config() -> http.Config {
  http.Config {
    logged_params: ["id"],  // The log shows each mutation's id, so it mustn't be a secret.
  }
}

// A file's add_routes serves its queries and mutations.
pub fn add(edit router: backend.Router) {
  account.add_routes(edit router)
  catalogs.add_routes(edit router)
  gardens.add_routes(edit router)
  people.add_routes(edit router)
  regions.add_routes(edit router)
  releases.add_routes(edit router)
  reset.add_routes(edit router)
  sample.add_routes(edit router)
  varieties.add_routes(edit router)
  backend.add_sign_out(edit router, database)
  router.background(() => account_mail.send_codes(database))
  router.background(() => account_mail.send_links(database))
}

// Says who sent each request.
pub fn identify(request: backend.Credentials) -> backend.Identity {
  backend.identify(request, database.members())
}
