// The server's routes.
import server/backend
import server/http
import ./account
import ./account_mail
import ./apprentices
import ./home
import ./job_form
import ./job_list
import ./job_report
import ./jobs
import ./people
import ./progress
import ./ratings
import ./reset
import ./sign_offs
import ./state { database }
import ./styles

pub fn config() -> http.Config {
  http.Config {
    logged_params: ["id"],  // The log shows each mutation's id, so it mustn't be a secret.

    // This is twice the largest form. A table's query of 1 MB would take 20 seconds to read.
    max_body: 16 << 10,
  }
}

// A file's add_routes serves its queries and mutations.
pub fn add(edit router: backend.Router) {
  account.add_routes(edit router)
  apprentices.add_routes(edit router)
  home.add_routes(edit router)
  job_form.add_routes(edit router)
  job_list.add_routes(edit router)
  job_report.add_routes(edit router)
  jobs.add_routes(edit router)
  people.add_routes(edit router)
  progress.add_routes(edit router)
  ratings.add_routes(edit router)
  reset.add_routes(edit router)
  sign_offs.add_routes(edit router)
  styles.add_routes(edit router)
  backend.add_sign_out(edit router, database)
  router.background(() => account_mail.send_links(database))
}

// Says who sent each request.
pub fn identify(request: backend.Credentials) -> backend.Identity {
  backend.identify(request, database.members())
}
