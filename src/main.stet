// A service that tells quilters how much of each fabric to buy. Any number of copies can share the
// database. NOTES.md has the rules that must always hold.

import cores
import settings
import system
import server/auth { Owner }
import server/config
import server/db { Db }
import server/http
import server/session
import server/session_sql
import server/tables
import ./accounts
import ./database
import ./design_routes
import ./health
import ./saved

// Only the library's sign-in can make a `SignedIn`, and it gives a handler just its own caller's.
spec fn is_caller(quilter: Owner) -> Bool {
  any http.SignedIn.owner(_) returned owner { identical(owner, quilter) }
}

// Designs are only ever read or written for a request, and as that request's own quilter. These two
// limit a statement to one quilter's rows, and package.stet rules out other ways to their tables.
claim before tables.OfMember.readable(quilter, _) inside http.run_route { is_caller(quilter) }
claim before tables.OfMember.writable(quilter, _) inside http.run_route { is_caller(quilter) }

// Only a route that takes an `Editor` changes designs, so none escapes that caller's rate limit.
claim before tables.OfMember.writable(_, _) inside http.run_route {
  design_routes.Editor.admit returned _
}

// So that no route saves a design except through the version check in src/saved.stet.
claim never uses Db.write except [saved.update, saved.next_id]

fn add_routes(edit router: http.Router<Text>) {
  accounts.add_routes(edit router)
  design_routes.add_routes(edit router)
  router.health("/healthz", health.can_reach_database)
}

// HOSTS lists the names that the server answers to, and DATABASE_URL names the database.
fn main() {
  system.private_file_modes()  // so that this machine's other users can't read what it saves
  host = settings.host("HOST") else "127.0.0.1"
  port = settings.port("PORT") else 8080
  http_config = http.Config { max_body: 65_536 }

  // Check the settings first, since a migration can't be undone.
  http_config.validate(host)

  // Transactions behave as if they ran one at a time, across all copies of the server. So what a
  // handler has checked is still true when it commits.
  var opened = db.open_from_settings(db.all_serializable())
  opened.migrate<database.Migrations>()

  cores.each(config.core_count(port), _ => {
    with Db = opened, session.Sessions = session_sql.in_db() {
      http.serve(host, port, http_config, accounts.identify_caller, http.coded_errors, add_routes)
    }
  })
}
