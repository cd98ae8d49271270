// A reef survey database that lumps and splits species names. Any number of copies can share the
// database. AGENTS.md says where things are, and NOTES.md lists the rules that must always hold.

import cores
import keys
import settings
import system
import server/config
import server/db { Db, Tx }
import server/http
import ./access { Role, User }
import ./accounts
import ./checklists
import ./database
import ./history
import ./places
import ./reviews
import ./revisions
import ./site_lists
import ./species
import ./surveys
import ./withdrawals

fn add_routes(edit router: http.Router<User>) {
  accounts.add_routes(edit router)
  places.add_routes(edit router)
  species.add_routes(edit router)
  surveys.add_routes(edit router)
  revisions.add_routes(edit router)
  withdrawals.add_routes(edit router)
  reviews.add_routes(edit router)
  history.add_routes(edit router)
  site_lists.add_routes(edit router)
  checklists.add_routes(edit router)
  router.health("/healthz", () => true)
}

// HOSTS lists the names that the server answers to, and DATABASE_URL names the database.
pub fn main() {
  system.private_file_modes()  // so that this machine's other users can't read what it saves
  host = settings.host("HOST") else "127.0.0.1"
  port = settings.port("PORT") else 8080
  admin_token = Keys.get("ADMIN_TOKEN") else fail config.invalid("ADMIN_TOKEN", "it isn't set")
  if not keys.has_min_size(admin_token, 16) {
    fail config.invalid("ADMIN_TOKEN", "it's under 16 bytes, so it could be guessed")
  }

  http_config = http.Config { max_body: 1 << 20, staff_role: Int(Role.admin) }

  // Check the settings first, since a migration can't be undone.
  http_config.validate(host)

  // Writes to species and sightings wait for one lock (access.take_turn). Under serializable, a
  // long revision would start again whenever a survey came in.
  var opened =
    db.open_from_settings(db.all_read_committed(), plain: db.plain_of<database.Migrations>)
  opened.migrate<database.Migrations>()

  // Up to four cores serve requests. They share what's created above, and the database's
  // connections. Each has its own copy of anything that's created inside this call.
  cores.each(config.core_count(port), _ => {
    with Db = opened {
      http.serve(
        host,
        port,
        http_config,
        request => access.sign_in(request, admin_token),
        http.json_errors,
        add_routes,
      )
    }
  })
}
