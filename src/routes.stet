// The server's routes.
import server/backend
import server/http
import server/jobs
import ./account
import ./account_mail
import ./appealing
import ./freezing
import ./home
import ./inbox
import ./moderating
import ./overturning
import ./people
import ./posting
import ./profiles
import ./reading
import ./reporting
import ./reset
import ./revising
import ./sponsors
import ./standing
import ./state { database }
import ./vouching

// To keep one user from filling the server, add `calls_per_tenant` (`stet doc OVERLOAD`).
pub fn config() -> http.Config {
  http.Config {
    logged_params: ["id"],  // The log shows each mutation's id, so it mustn't be a secret.
  }
}

// A file's add_routes serves its queries and mutations.
pub fn add(edit router: backend.Router) {
  account.add_routes(edit router)
  appealing.add_routes(edit router)
  home.add_routes(edit router)
  inbox.add_routes(edit router)
  moderating.add_routes(edit router)
  overturning.add_routes(edit router)
  people.add_routes(edit router)
  posting.add_routes(edit router)
  profiles.add_routes(edit router)
  reading.add_routes(edit router)
  reporting.add_routes(edit router)
  reset.add_routes(edit router)
  revising.add_routes(edit router)
  sponsors.add_routes(edit router)
  vouching.add_routes(edit router)
  backend.add_sign_out(edit router, database)
  router.background(
    () => jobs.when_due(
      database,
      db => db.graduations.times(it => it.due),
      standing.graduate_or_reschedule,
    )
  )
  router.background(
    () => jobs.when_due(database, db => db.vouches.times(it => it.thaws), freezing.thaw_if_due)
  )
  router.background(() => account_mail.send_codes(database))
  router.background(() => account_mail.send_links(database))
}

// Says who sent each request.
pub fn identify(request: backend.Credentials) -> backend.Identity {
  backend.identify(request, database.members())
}
