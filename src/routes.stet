// The server's routes.
import server/backend
import server/http
import ./account
import ./account_mail
import ./council
import ./drafts
import ./funds
import ./links
import ./payees
import ./people
import ./proposals
import ./reset
import ./seats
import ./state { database }
import ./vote_mail
import ./voting

pub fn config() -> http.Config {
  http.Config {
    logged_params: ["id"],  // The log shows each mutation's id, so it mustn't be a secret.
  }
}

// A file's add_routes serves its queries and mutations.
pub fn add(edit router: backend.Router) {
  account.add_routes(edit router)
  council.add_routes(edit router)
  drafts.add_routes(edit router)
  funds.add_routes(edit router)
  links.add_routes(edit router)
  payees.add_routes(edit router)
  people.add_routes(edit router)
  proposals.add_routes(edit router)
  reset.add_routes(edit router)
  seats.add_routes(edit router)
  voting.add_routes(edit router)
  backend.add_sign_out(edit router, database)
  router.background(() => account_mail.send_links(database))
  router.background(() => vote_mail.send_all())
}

// Says who sent each request.
pub fn identify(request: backend.Credentials) -> backend.Identity {
  backend.identify(request, database.members())
}
