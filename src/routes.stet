// The server's routes.
import server/backend
import server/http
import server/jobs
import ./account
import ./account_mail
import ./alert_mail
import ./alerts
import ./check_ins
import ./desk
import ./editors
import ./false_alarms
import ./history
import ./notes
import ./reading
import ./reminders
import ./reset
import ./search
import ./silence
import ./state { database }

pub fn config() -> http.Config {
  http.Config {
    logged_params: ["id"],  // The log shows each mutation's id, so it mustn't be a secret.
  }
}

// A file's add_routes serves its queries and mutations.
pub fn add(edit router: backend.Router) {
  account.add_routes(edit router)
  check_ins.add_routes(edit router)
  desk.add_routes(edit router)
  editors.add_routes(edit router)
  history.add_routes(edit router)
  notes.add_routes(edit router)
  reading.add_routes(edit router)
  reset.add_routes(edit router)
  search.add_routes(edit router)
  silence.add_routes(edit router)
  backend.add_sign_out(edit router, database)
  router.background(() => account_mail.send_codes(database))
  router.background(() => account_mail.send_links(database))
  router.background(
    () => jobs.when_due(database, db => db.alarms.times(it => it.due), alerts.catch_up)
  )
  router.background(() => reminders.keep_on_schedule())
  router.background(() => false_alarms.keep_undoing())
  router.background(() => alert_mail.send_queued())
}

// Says who sent each request.
pub fn identify(request: backend.Credentials) -> backend.Identity {
  backend.identify(request, database.members())
}
