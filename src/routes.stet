// The server's routes.
import server/backend
import server/http
import ./account
import ./account_mail
import ./beds
import ./exchange
import ./matches
import ./messages
import ./notices
import ./offers
import ./people
import ./request_lists
import ./requests
import ./reset
import ./state { database }
import ./wanted

pub fn config() -> http.Config {
  http.Config {
    logged_params: ["id"],  // The log shows each mutation's id, so it mustn't be a secret.
  }
}

// A file's add_routes serves its queries and mutations.
pub fn add(edit router: backend.Router) {
  account.add_routes(edit router)
  beds.add_routes(edit router)
  messages.add_routes(edit router)
  notices.add_routes(edit router)
  offers.add_routes(edit router)
  people.add_routes(edit router)
  request_lists.add_routes(edit router)
  requests.add_routes(edit router)
  reset.add_routes(edit router)
  wanted.add_routes(edit router)
  backend.add_sign_out(edit router, database)
  router.background(() => account_mail.send_codes(database))
  router.background(() => account_mail.send_links(database))
  router.background(() => exchange.close_queued())
  router.background(() => matches.drop_given_up())
  router.background(() => matches.match_queued())
  router.background(() => matches.send_queued())
  router.background(() => notices.drop_given_up())
  router.background(() => notices.send_queued())
}

// Says who sent each request.
pub fn identify(request: backend.Credentials) -> backend.Identity {
  backend.identify(request, database.members())
}
