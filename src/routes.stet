// The server's routes.
import server/backend
import server/http
import server/verbs { Verbs }
import ./account
import ./account_mail
import ./answers
import ./batch
import ./breakdowns
import ./city
import ./counts
import ./decisions
import ./figures
import ./notices
import ./people
import ./queue
import ./requests
import ./reset
import ./review
import ./sample
import ./state { database }

pub fn config() -> http.Config {
  http.Config {
    logged_params: ["id"],  // The log shows each mutation's id, so it mustn't be a secret.
  }
}

// A file's add_routes serves its queries and mutations.
pub fn add(edit router: backend.Router) {
  account.add_routes(edit router)
  answers.add_routes(edit router)
  batch.add_routes(edit router)
  breakdowns.add_routes(edit router)
  city.add_routes(edit router)
  counts.add_routes(edit router)
  decisions.add_routes(edit router)
  figures.add_routes(edit router)
  people.add_routes(edit router)
  queue.add_routes(edit router)
  requests.add_routes(edit router)
  reset.add_routes(edit router)
  review.add_routes(edit router)
  sample.add_routes(edit router)
  router.read("GET /answers.csv", answers.download)
  backend.add_sign_out(edit router, database)
  router.background(() => account_mail.send_codes(database))
  router.background(() => account_mail.send_links(database))
  router.background(() => notices.send_all())
}

// Says who sent each request.
pub fn identify(request: backend.Credentials) -> backend.Identity {
  backend.identify(request, database.members())
}
