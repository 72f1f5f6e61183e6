// The latency coordinate registry. Any number of copies can share the database.
// NOTES.md lists the rules that must always hold.

import cores
import keys
import settings
import system
import server/config
import server/db { Db, Tx }
import server/http
import ./api_keys
import ./callers { Bearer, Role }
import ./database
import ./frozen
import ./heartbeats
import ./purge
import ./removal
import ./request_steps
import ./rounds
import ./samples
import ./searches
import ./lookup
import ./endpoints
import ./labels
import ./turns { Turns }

fn add_routes(edit router: http.Router<Bearer>) {
  api_keys.add_routes(edit router)
  labels.add_routes(edit router)
  endpoints.add_routes(edit router)
  heartbeats.add_routes(edit router)
  lookup.add_routes(edit router)
  samples.add_routes(edit router)
  router.background(searches.watch_abandoned)
  router.background(rounds.run)
  router.background(frozen.run)
  router.background(purge.run)
  router.background(removal.run)
  router.health("/healthz", () => true)
}

// HOSTS lists the names that the server answers to, and DATABASE_URL names the database.
fn main() {
  system.private_file_modes()  // so that this machine's other users can't read what it saves
  host = settings.host("HOST") else "127.0.0.1"
  port = settings.port("PORT") else 8080
  admin_token = Keys.get("ADMIN_TOKEN") else fail config.invalid("ADMIN_TOKEN", "it isn't set")
  if not keys.has_min_size(admin_token, 16) {
    fail config.invalid("ADMIN_TOKEN", "it's under 16 bytes, so it could be guessed")
  }

  schedule = rounds.schedule_from_settings()
  line = turns.line_from_settings()
  http_config = http.Config { max_body: 65_536, staff_role: Int(Role.operator) }

  // Check the settings first, since a migration can't be undone.
  http_config.validate(host)

  // Transactions behave as if they ran one at a time, across all copies of the server. So what a
  // handler has checked is still true when it commits.
  var opened = db.open_from_settings(db.all_serializable())
  opened.migrate<database.Migrations>()

  // Up to four cores serve requests. They share what's created above, and the database's
  // connections. Each has its own copy of anything that's created inside this call.
  with Turns = line {
    cores.each(config.core_count(port), _ => {
      with Db = opened, settings.Given = settings.give(schedule) {
        http.serve(
          host,
          port,
          http_config,
          request => callers.sign_in(request, admin_token),
          http.json_errors,
          order: request_steps.Steps {},
          add_routes,
        )
      }
    })
  }
}
