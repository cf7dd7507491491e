// Hidden Figures Stay Hidden: an HTTP service that keeps withheld statistics from being worked out
// by subtraction. NOTES.md lists the rules that must always hold. Any number of copies can share
// the database.

import cores
import keys
import settings
import system
import server/config
import server/db { Db, Tx }
import server/http
import ./access { Role }
import ./accounts
import ./clearance
import ./database
import ./drafts
import ./guard_routes
import ./later_marks
import ./load_routes
import ./mark_check { new_marks }
import ./mark_routes
import ./releases
import ./review
import ./stat_tables
import ./table_routes

// Whichever route publishes, it saves the clearance of a draft that it read in the same
// transaction.
claim before releases.publish(_, _, draft, cleared) inside db.change {
  (last drafts.fetch returned fetched and identical(fetched, draft))
    and any clearance.clear(checked) returned some(passed) {
      identical(checked, draft.proposal) and identical(passed, cleared)
    }
}

claim never uses access.writable_releases except [releases.publish]

// Whichever route adds marks, it checked them against releases that it read in the same
// transaction.
claim before later_marks.save(_, _, table_id, cells) inside db.change {
  any stat_tables.fetch_state(_, _, asked) returned table {
    asked == table_id
      and any new_marks(checked, _) returned added { identical(checked, table) and added == cells }
  }
}

claim never uses access.writable_marks except [later_marks.save]

fn add_routes(edit router: http.Router<Text>) {
  accounts.add_routes(edit router)

  // These work on a whole table at a time, and a large one takes longer than the usual limit.
  router.with(http.Options { cpu: 10s }, group => {
    load_routes.add_routes(edit group)
    table_routes.add_routes(edit group)
    guard_routes.add_routes(edit group)
    mark_routes.add_routes(edit group)
    drafts.add_routes(edit group)
    review.add_routes(edit group)
    releases.add_routes(edit group)
  })

  releases.add_public_routes(edit router)
  router.health("/healthz", () => true)
}

// HOSTS lists the names that the server answers to, and DATABASE_URL names the database.
fn main() {
  system.private_file_modes()  // so that this machine's other users can't read what it saves
  host = settings.host("HOST") else "127.0.0.1"
  port = settings.port("PORT") else 8080
  admin_token = Keys.get("ADMIN_TOKEN") else fail config.invalid("ADMIN_TOKEN", "it isn't set")
  if not keys.has_min_size(admin_token, 16) {
    fail config.invalid("ADMIN_TOKEN", "it's under 16 bytes, so it could be guessed")
  }

  http_config = http.Config { max_body: 65_536, staff_role: Int(Role.admin) }

  // Check the settings first, since a migration can't be undone.
  http_config.validate(host)

  // Transactions behave as if they ran one at a time, across all copies of the server. So what a
  // handler has checked is still true when it commits.
  var opened = db.open_from_settings(db.all_serializable())
  opened.migrate<database.Migrations>()

  // Up to four cores serve requests. They share what's created above, and the database's
  // connections.
  cores.each(config.core_count(port), _ => {
    with Db = opened {
      http.serve(
        host,
        port,
        http_config,
        request => access.sign_in(request, admin_token),
        http.json_errors,
        add_routes,
      )
    }
  })
}
