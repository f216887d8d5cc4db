// The server's routes.
import server/backend
import server/http
import ./account
import ./account_mail
import ./bookings
import ./call_list
import ./call_sheet
import ./critics
import ./history
import ./holds
import ./invitations
import ./people
import ./performances
import ./prospects
import ./reset
import ./reviews
import ./ring_backs
import ./sample
import ./shows
import ./state { database }

// To keep one user from filling the server, add `calls_per_tenant` (`stet doc OVERLOAD`).
pub fn config() -> http.Config {
  http.Config {
    logged_params: ["id"],  // The log shows each mutation's id, so it mustn't be a secret.
  }
}

// A file's add_routes serves its queries and mutations.
pub fn add(edit router: backend.Router) {
  account.add_routes(edit router)
  bookings.add_routes(edit router)
  call_list.add_routes(edit router)
  call_sheet.add_routes(edit router)
  critics.add_routes(edit router)
  history.add_routes(edit router)
  holds.add_routes(edit router)
  invitations.add_routes(edit router)
  people.add_routes(edit router)
  performances.add_routes(edit router)
  prospects.add_routes(edit router)
  reset.add_routes(edit router)
  reviews.add_routes(edit router)
  ring_backs.add_routes(edit router)
  sample.add_routes(edit router)
  shows.add_routes(edit router)
  backend.add_sign_out(edit router, database)
  router.background(() => account_mail.send_codes(database))
  router.background(() => account_mail.send_links(database))
}

// Says who sent each request.
pub fn identify(request: backend.Credentials) -> backend.Identity {
  backend.identify(request, database.members())
}
