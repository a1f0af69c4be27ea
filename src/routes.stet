// The server's routes.
import server/backend
import server/http
import ./account
import ./account_mail
import ./calendar
import ./campaigns
import ./cancellation_mail
import ./gaps
import ./people
import ./preview
import ./quote
import ./regions
import ./requests
import ./reset
import ./state { database }
import ./time_zone
import ./withdrawals

pub fn config() -> http.Config {
  http.Config {
    logged_params: ["id"],  // The log shows each mutation's id, so it mustn't be a secret.
  }
}

// A file's add_routes serves its queries and mutations.
pub fn add(edit router: backend.Router) {
  account.add_routes(edit router)
  calendar.add_routes(edit router)
  campaigns.add_routes(edit router)
  gaps.add_routes(edit router)
  people.add_routes(edit router)
  preview.add_routes(edit router)
  quote.add_routes(edit router)
  regions.add_routes(edit router)
  requests.add_routes(edit router)
  reset.add_routes(edit router)
  time_zone.add_routes(edit router)
  withdrawals.add_routes(edit router)
  backend.add_sign_out(edit router, database)
  router.background(() => account_mail.send_codes(database))
  router.background(() => account_mail.send_links(database))
  router.background(() => cancellation_mail.send_all())
}

// Says who sent each request.
pub fn identify(request: backend.Credentials) -> backend.Identity {
  backend.identify(request, database.members())
}
