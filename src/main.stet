// Finds relief drivers for diverted trains. Any number of copies can share the database.
// NOTES.md lists the rules that must always hold, and README.md says what checks each.

import cores
import keys
import settings
import system
import tzdata
import zone { Zone }
import server/config
import server/db { Db }
import server/http
import ./access
import ./accounts
import ./database
import ./diversions
import ./duties
import ./network
import ./training
import ./travel

fn add_routes(edit router: http.Router<Text>) {
  network.add_routes(edit router)
  accounts.add_routes(edit router)
  training.add_routes(edit router)
  duties.add_routes(edit router)
  travel.add_routes(edit router)
  diversions.add_routes(edit router)
  router.health("/healthz", () => true)
}

// HOSTS lists the names that the server answers to, and DATABASE_URL names the database.
pub fn main() {
  system.private_file_modes()  // so that this machine's other users can't read what it saves
  host = settings.host("HOST") else "127.0.0.1"
  port = settings.port("PORT") else 8080
  admin_token = Keys.get("ADMIN_TOKEN") else fail config.invalid("ADMIN_TOKEN", "it isn't set")
  if not keys.has_min_size(admin_token, 16) {
    fail config.invalid("ADMIN_TOKEN", "it's under 16 bytes, so it could be guessed")
  }

  time_zone = settings.parsed("TIME_ZONE", tzdata.load, "a time zone, such as Europe/Paris")
    else Zone.new_utc()
  http_config = http.Config { max_body: 65_536, staff_role: Int(access.Role.admin) }

  // Check the settings first, since a migration can't be undone.
  http_config.validate(host)

  // Transactions behave as if they ran one at a time, across all copies of the server. So what a
  // handler has checked is still true when it commits.
  var opened = db.open_from_settings(db.all_serializable())
  opened.idle_transaction_timeout = diversions.planning_limit  // It's idle while a plan is made.

  // A plan that keeps conflicting with others gets to run alone, but only if it fits in this pause.
  opened.max_write_pause = diversions.planning_limit
  opened.migrate<database.Migrations>()

  // Up to four cores serve requests. They share what's created above, and the database's
  // connections.
  cores.each(config.core_count(port), _ => {
    with Db = opened, settings.Given = settings.give(time_zone) {
      http.serve(
        host,
        port,
        http_config,
        request => access.sign_in(request, admin_token),
        http.json_errors,
        add_routes,
      )
    }
  })
}
