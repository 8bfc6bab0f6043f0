// An HTTP service that finds the keys that were dialed in call recordings. Any number of copies can
// share the database. NOTES.md has the rules that must always hold.

import cores
import settings
import system
import server/config
import server/db { Db }
import server/http
import server/session
import server/session_sql
import ./accounts
import ./database
import ./lines
import ./recordings
import ./worker

// Only these write rows. Each route here is added by `writes.add`, and a new one has to be as well.
claim never uses Db.write except [
  lines.add_line,
  lines.tune_line,
  lines.delete_line,
  recordings.add_recording,
  recordings.correct_recording,
  recordings.delete_recording,
  recordings.rerun_recording,
  recordings.rerun_line,
  worker.save,
]

// A result is stored only by `save`, which checks that its run and its label are still the latest.
claim never uses worker.store except [worker.save]

fn add_routes(edit router: http.Router<Text>) {
  // Any other route takes a tester who's signed in.
  claim before http.Router.adds(_, route, _) {
    route.entry is :credential or route.text is "POST /signup" | "POST /login" | "GET /healthz"
  }

  accounts.add_routes(edit router)
  lines.add_routes(edit router)
  recordings.add_routes(edit router)
  router.background(worker.work)
  router.health("/healthz", () => true)
}

// HOSTS lists the names that the server answers to, and DATABASE_URL names the database.
fn main() {
  system.private_file_modes()
  host = settings.host("HOST") else "127.0.0.1"
  port = settings.port("PORT") else 8080
  http_config = http.Config { max_body: 65_536 }

  // Check the settings first, since a migration can't be undone.
  http_config.validate(host)

  // Writes are kept apart by access.Writer's lock. If they were serializable instead, uploads that
  // conflict over a quota would each send their audio to the database again and again.
  var opened = db.open_from_settings(db.all_read_committed())
  opened.migrate<database.Migrations>()

  cores.each(config.core_count(port), _ => {
    with Db = opened, session.Sessions = session_sql.in_db() {
      http.serve(host, port, http_config, accounts.identify, http.json_errors, add_routes)
    }
  })
}
