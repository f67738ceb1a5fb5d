// The server's routes.
import server/backend
import server/http
import server/verbs { Verbs }
import ./account
import ./account_mail
import ./asking
import ./attachments
import ./board
import ./breaks
import ./claimants
import ./clarifying
import ./desk
import ./following
import ./helpers
import ./helping
import ./history
import ./home
import ./more_time
import ./notices
import ./onboarding
import ./people
import ./preferences
import ./replies
import ./reset
import ./state { database }
import ./teams
import ./withdrawing

pub fn config() -> http.Config {
  http.Config {
    logged_params: ["id"],  // The log shows each mutation's id, so it mustn't be a secret.
  }
}

// A file's add_routes serves its queries and mutations.
pub fn add(edit router: backend.Router) {
  account.add_routes(edit router)
  asking.add_routes(edit router)
  board.add_routes(edit router)
  breaks.add_routes(edit router)
  claimants.add_routes(edit router)
  clarifying.add_routes(edit router)
  desk.add_routes(edit router)
  following.add_routes(edit router)
  helpers.add_routes(edit router)
  helping.add_routes(edit router)
  history.add_routes(edit router)
  home.add_routes(edit router)
  more_time.add_routes(edit router)
  onboarding.add_routes(edit router)
  people.add_routes(edit router)
  preferences.add_routes(edit router)
  replies.add_routes(edit router)
  reset.add_routes(edit router)
  teams.add_routes(edit router)
  withdrawing.add_routes(edit router)
  router.stream("GET /files/:line_id/:number/:place", attachments.send)
  backend.add_sign_out(edit router, database)
  router.background(() => account_mail.send_codes(database))
  router.background(() => account_mail.send_links(database))
  breaks.add_jobs(edit router)
  notices.add_jobs(edit router)
}

// Says who sent each request.
pub fn identify(request: backend.Credentials) -> backend.Identity {
  backend.identify(request, database.members())
}
