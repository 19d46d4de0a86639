// The server's routes.
import server/backend
import server/http
import ./account
import ./account_mail
import ./collection
import ./contacts
import ./decisions
import ./descriptions
import ./desk
import ./desk_bags
import ./handover
import ./ledger
import ./mix_ups
import ./my_bags
import ./news
import ./people
import ./reports
import ./reset
import ./review
import ./state { database }

pub fn config() -> http.Config {
  http.Config {
    calls_per_tenant: 32,   // at once, so that one user can't fill the server
    logged_params: ["id"],  // The log shows each mutation's id, so it mustn't be a secret.
  }
}

// A file's add_routes serves its queries and mutations.
pub fn add(edit router: backend.Router) {
  account.add_routes(edit router)
  collection.add_routes(edit router)
  contacts.add_routes(edit router)
  decisions.add_routes(edit router)
  descriptions.add_routes(edit router)
  desk.add_routes(edit router)
  desk_bags.add_routes(edit router)
  handover.add_routes(edit router)
  ledger.add_routes(edit router)
  mix_ups.add_routes(edit router)
  my_bags.add_routes(edit router)
  people.add_routes(edit router)
  reports.add_routes(edit router)
  reset.add_routes(edit router)
  review.add_routes(edit router)
  backend.add_sign_out(edit router, database)
  router.background(() => account_mail.send_codes(database))
  router.background(() => account_mail.send_links(database))
  router.background(() => news.send_all())
}

// Says who sent each request.
pub fn identify(request: backend.Credentials) -> backend.Identity {
  backend.identify(request, database.members())
}
