// The street pitch lottery: an HTTP service on Postgres. Any number of copies can share the
// database. database.stet has the tables, and access.stet says who may do what. NOTES.md lists the
// rules that must always hold.

import cores
import keys
import settings
import system
import server/config
import server/db { Db }
import server/http
import server/slots { SlotTable, Slots }
import ./access { Standing, User }
import ./accounts
import ./audits
import ./database
import ./draws
import ./entries
import ./permits
import ./pitches
import ./queues { Queues }
import ./reports
import ./streets
import ./vendors
import ./weeks

fn add_routes(edit router: http.Router<User>) {
  accounts.add_routes(edit router)
  vendors.add_routes(edit router)
  permits.add_routes(edit router)
  pitches.add_routes(edit router)
  weeks.add_routes(edit router)
  entries.add_routes(edit router)
  draws.add_routes(edit router)
  audits.add_routes(edit router)
  streets.add_routes(edit router)
  reports.add_routes(edit router)
  router.health("/healthz", () => true)
}

// HOSTS lists the names that the server answers to, and DATABASE_URL names the database.
fn main() {
  system.private_file_modes()  // so that this machine's other users can't read what it saves
  host = settings.host("HOST") else "127.0.0.1"
  port = settings.port("PORT") else 8080
  admin_token = Keys.get("ADMIN_TOKEN") else fail config.invalid("ADMIN_TOKEN", "it isn't set")
  if not keys.has_min_size(admin_token, 16) {
    fail config.invalid("ADMIN_TOKEN", "it's under 16 bytes, so it could be guessed")
  }

  // The longest menu is about 120 KB, if each of its characters is sent as a JSON escape.
  http_config = http.Config {
    max_body: 256 << 10,
    max_running: queues.max_running,
    staff_role: Int(Standing.auditor),
  }

  // Check the settings first, since a migration can't be undone.
  http_config.validate(host)

  // A serializable draw that takes seconds is rolled back again and again by next week's entries.
  // So writes take locks instead, and each of these keeps some rule true: a week's row (see
  // deadlines.stet), the tables that a draw or a fill reads (`lock_market` in access.stet), the row
  // of a vendor, permit or pitch that's being edited, and the locks in locks.stet.
  var opened = db.open_from_settings(db.all_read_committed())

  // A large city's draw computes for longer than the usual 3 s between two of its statements.
  opened.idle_transaction_timeout = 60s
  opened.migrate<database.Migrations>()

  // Up to four cores serve requests. They share what's created above, and the database's
  // connections.
  with Slots = SlotTable.new() {
    cores.each(config.core_count(port), _ => {
      with Db = opened {
        http.serve(
          host,
          port,
          http_config,
          request => access.sign_in(request, admin_token),
          http.json_errors,
          add_routes,
          order: Queues { max_body: http_config.max_body },
        )
      }
    })
  }
}
