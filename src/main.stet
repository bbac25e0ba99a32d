// A service that tells a freelancer what each client really pays. Any number of copies can share
// the database. database.stet has the tables, access.stet says who may do what, and rules/ has the
// arithmetic. NOTES.md lists the rules that must always hold.

import cores
import error
import keys
import settings
import system
import server/config
import server/db { Db }
import server/http
import ./access { Identity, Role }
import ./clients
import ./contracts
import ./database
import ./entries
import ./freelancers
import ./quota
import ./reports
import ./tokens
import ./usage

fn add_routes(edit router: http.Router<Identity>) {
  freelancers.add_routes(edit router)
  clients.add_routes(edit router)
  tokens.add_routes(edit router)
  contracts.add_routes(edit router)
  entries.add_routes(edit router)
  usage.add_routes(edit router)
  reports.add_routes(edit router)
  router.health("/healthz", () => true)
}

// Gives the database's refusal of overlapping entries words of its own.
fn error_reply(request: http.Request, failure: error.Error) -> http.Response {
  if failure.cause is :duplicate(name) and name == "entries_never_overlap" {
    return http.json_errors(
      request,
      error.conflict("That time is logged already.", code: "overlap"),
    )
  }

  http.json_errors(request, failure)
}

// HOSTS lists the names that the server answers to, and DATABASE_URL names the database.
fn main() {
  system.private_file_modes()  // so that this machine's other users can't read what it saves
  host = settings.host("HOST") else "127.0.0.1"
  port = settings.port("PORT") else 8080
  admin_token = Keys.get("ADMIN_TOKEN") else fail config.invalid("ADMIN_TOKEN", "it isn't set")
  if not keys.has_min_size(admin_token, 16) {
    fail config.invalid("ADMIN_TOKEN", "it's under 16 bytes, so it could be guessed")
  }

  write_limit = quota.write_limit()
  http_config = http.Config { max_body: 65_536, staff_role: Int(Role.admin) }

  // Check the settings first, since a migration can't be undone.
  http_config.validate(host)

  // Transactions behave as if they ran one at a time, across all copies of the server. So what a
  // handler has checked is still true when it commits.
  var opened = db.open_from_settings(db.all_serializable())
  opened.migrate<database.Migrations>()

  // Up to four cores serve requests. They share what's created above, and the database's
  // connections.
  cores.each(config.core_count(port), _ => {
    with Db = opened, settings.Given = settings.give(write_limit) {
      http.serve(
        host,
        port,
        http_config,
        request => access.sign_in(request, admin_token),
        error_reply,
        add_routes,
      )
    }
  })
}
