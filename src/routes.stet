// The server's routes.
import server/backend
import server/http
import ./account
import ./account_mail
import ./bidding
import ./board
import ./closing
import ./cooks
import ./costing
import ./history
import ./meal_detail
import ./passing_on
import ./people
import ./posting
import ./reset
import ./seating
import ./standings
import ./state { database }
import ./striking
import ./voting

// To keep one user from filling the server, add `calls_per_tenant` (`stet doc OVERLOAD`).
pub fn config() -> http.Config {
  http.Config {
    logged_params: ["id"],  // The log shows each mutation's id, so it mustn't be a secret.
  }
}

// A file's add_routes serves its queries and mutations.
pub fn add(edit router: backend.Router) {
  account.add_routes(edit router)
  bidding.add_routes(edit router)
  board.add_routes(edit router)
  closing.add_routes(edit router)
  cooks.add_routes(edit router)
  costing.add_routes(edit router)
  history.add_routes(edit router)
  meal_detail.add_routes(edit router)
  passing_on.add_routes(edit router)
  people.add_routes(edit router)
  posting.add_routes(edit router)
  reset.add_routes(edit router)
  seating.add_routes(edit router)
  standings.add_routes(edit router)
  striking.add_routes(edit router)
  voting.add_routes(edit router)
  backend.add_sign_out(edit router, database)
  router.background(() => account_mail.send_codes(database))
  router.background(() => account_mail.send_links(database))
}

// Says who sent each request.
pub fn identify(request: backend.Credentials) -> backend.Identity {
  backend.identify(request, database.members())
}
