// The server's routes.
import server/backend
import server/http
import ./account
import ./account_mail
import ./counts
import ./lines
import ./moderation
import ./people
import ./reset
import ./results
import ./rides
import ./sample
import ./state { database }
import ./studies
import ./study_results
import ./surveys

pub fn config() -> http.Config {
  http.Config {
    logged_params: ["id", "survey_id", "stop"],  // The log shows these, so never list a ticket.
  }
}

// A file's add_routes serves its queries and mutations.
pub fn add(edit router: backend.Router) {
  account.add_routes(edit router)
  counts.add_routes(edit router)
  lines.add_routes(edit router)
  moderation.add_routes(edit router)
  people.add_routes(edit router)
  reset.add_routes(edit router)
  results.add_routes(edit router)
  rides.add_routes(edit router)
  sample.add_routes(edit router)
  studies.add_routes(edit router)
  study_results.add_routes(edit router)
  surveys.add_routes(edit router)
  backend.add_sign_out(edit router, database)
  router.background(() => account_mail.send_links(database))
}

// Says who sent each request.
pub fn identify(request: backend.Credentials) -> backend.Identity {
  backend.identify(request, database.members())
}
