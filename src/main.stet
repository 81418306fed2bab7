// A service that explains how a quarter's sales pipeline changed, and forecasts its sales. Any
// number of copies can share the database. NOTES.md lists the rules that must always hold.

import cores
import keys
import settings
import system
import server/config
import server/db { Db }
import server/http
import server/slots
import ./access { Login, Role }
import ./accounts
import ./database
import ./deals
import ./history
import ./manager_forecasts
import ./reports
import ./teams

// These read every deal that a report covers. Whichever route calls them has to wait for its turn,
// so that reports can't take all of the database's connections.
claim before history.spans inside slots.run_when_free { true }
claim before history.cohorts inside slots.run_when_free { true }
claim before history.holdings inside slots.run_when_free { true }

// A token can end during that wait, so the caller is checked in the snapshot that they're shown.
claim before history.spans inside db.snapshot { access.employee_of returned _ }
claim before history.cohorts inside db.snapshot { access.employee_of returned _ }
claim before history.holdings inside db.snapshot { access.employee_of returned _ }

fn add_routes(edit router: http.Router<Login>) {
  teams.add_routes(edit router)
  accounts.add_routes(edit router)
  deals.add_routes(edit router)
  manager_forecasts.add_routes(edit router)
  reports.add_routes(edit router)
  router.health("/healthz", () => true)
}

// HOSTS lists the names that the server answers to, and DATABASE_URL names the database.
pub fn main() {
  system.private_file_modes()  // so that this machine's other users can't read what it saves
  host = settings.host("HOST") else "127.0.0.1"
  port = settings.port("PORT") else 8080
  admin_token = Keys.get("ADMIN_TOKEN") else fail config.invalid("ADMIN_TOKEN", "it isn't set")
  if not keys.has_min_size(admin_token, 16) {
    fail config.invalid("ADMIN_TOKEN", "it's under 16 bytes, so it could be guessed")
  }

  min_finished_deals = settings.int("MIN_FINISHED_DEALS", min: 1) else 10
  http_config = http.Config { max_body: 65_536, staff_role: Int(Role.director) }

  // Check the settings first, since a migration can't be undone.
  http_config.validate(host)

  // Transactions behave as if they ran one at a time, across all copies of the server. So what a
  // handler has checked is still true when it commits.
  var opened = db.open_from_settings(db.all_serializable())
  opened.migrate<database.Migrations>()

  // Up to four cores serve requests. They share what's created above, and the database's
  // connections.
  cores.each(config.core_count(port), _ => {
    with Db = opened, settings.Given = settings.give(reports.Policy { min_finished_deals }) {
      http.serve(
        host,
        port,
        http_config,
        request => access.sign_in(request, admin_token),
        http.json_errors,
        add_routes,
      )
    }
  })
}
