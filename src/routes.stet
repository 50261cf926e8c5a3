// The server's routes.
import server/backend
import server/http
import ./account
import ./account_mail
import ./activity
import ./balances
import ./households
import ./invitations
import ./orders
import ./own_classes
import ./packages
import ./people
import ./requests
import ./reset
import ./state { database }
import ./takes
import ./trades

pub fn config() -> http.Config {
  http.Config {
    logged_params: ["order_id"],  // The log says which order each mutation was for.
  }
}

// A file's add_routes serves its queries and mutations.
pub fn add(edit router: backend.Router) {
  account.add_routes(edit router)
  activity.add_routes(edit router)
  balances.add_routes(edit router)
  households.add_routes(edit router)
  invitations.add_routes(edit router)
  orders.add_routes(edit router)
  own_classes.add_routes(edit router)
  packages.add_routes(edit router)
  people.add_routes(edit router)
  requests.add_routes(edit router)
  reset.add_routes(edit router)
  takes.add_routes(edit router)
  trades.add_routes(edit router)
  backend.add_sign_out(edit router, database)
  router.background(() => account_mail.send_codes(database))
  router.background(() => account_mail.send_links(database))
}

// Says who sent each request.
pub fn identify(request: backend.Credentials) -> backend.Identity {
  backend.identify(request, database.members())
}
