// The server's routes.
import server/backend
import server/http
import server/jobs
import ./account
import ./account_mail
import ./bids
import ./closing
import ./drafts
import ./groups
import ./ledger
import ./notice_sending
import ./people
import ./reset
import ./rounds
import ./schedule
import ./state { database }
import ./steps

pub fn config() -> http.Config {
  http.Config {
    logged_params: ["id"],  // The log shows each mutation's id, so it mustn't be a secret.
  }
}

// A file's add_routes serves its queries and mutations.
pub fn add(edit router: backend.Router) {
  account.add_routes(edit router)
  bids.add_routes(edit router)
  closing.add_routes(edit router)
  drafts.add_routes(edit router)
  groups.add_routes(edit router)
  ledger.add_routes(edit router)
  people.add_routes(edit router)
  reset.add_routes(edit router)
  rounds.add_routes(edit router)
  schedule.add_routes(edit router)
  steps.add_routes(edit router)
  backend.add_sign_out(edit router, database)
  router.background(() => account_mail.send_links(database))
  notice_sending.start(edit router)
  router.background(
    () => jobs.when_due(database, db => db.rounds.times(it => it.deadline), closing.close_if_due)
  )
}

// Says who sent each request.
pub fn identify(request: backend.Credentials) -> backend.Identity {
  backend.identify(request, database.members())
}
