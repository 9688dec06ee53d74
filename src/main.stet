// Lines of Teaching records who taught each part of a craft, and finds who can carry it on.
// NOTES.md lists the rules that must always hold. Any number of copies can share the database.

import cores
import keys
import settings
import system
import server/config
import server/db { Db }
import server/http
import ./access { Role }
import ./admissions
import ./at_risk
import ./crafts
import ./database
import ./lessons
import ./lines
import ./people
import ./permissions
import ./skills
import ./variations

fn add_routes(edit router: http.Router<Text>) {
  people.add_routes(edit router)
  crafts.add_routes(edit router)
  skills.add_routes(edit router)
  admissions.add_routes(edit router)

  // These follow every line in a skill. For one at its quota, that comes near the usual limit.
  router.with(http.Options { cpu: 5s }, group => {
    variations.add_routes(edit group)
    lessons.add_routes(edit group)
    permissions.add_routes(edit group)
    lines.add_routes(edit group)
    at_risk.add_routes(edit group)
  })

  router.health("/healthz", () => true)
}

// HOSTS lists the names that the server answers to, and DATABASE_URL names the database.
fn main() {
  system.private_file_modes()  // so that this machine's other users can't read what it saves
  host = settings.host("HOST") else "127.0.0.1"
  port = settings.port("PORT") else 8080
  elder_token = Keys.get("ELDER_TOKEN") else fail config.invalid("ELDER_TOKEN", "it isn't set")
  if not keys.has_min_size(elder_token, 16) {
    fail config.invalid("ELDER_TOKEN", "it's under 16 bytes, so it could be guessed")
  }

  http_config = http.Config { max_body: 65_536, staff_role: Int(Role.elder) }

  // Check the settings first, since a migration can't be undone.
  http_config.validate(host)

  // Transactions behave as if they ran one at a time, across all copies of the server. So what a
  // handler has checked is still true when it commits.
  var opened = db.open_from_settings(db.all_serializable())
  opened.migrate<database.Migrations>()

  // Up to four cores serve requests. They share what's created above, and the database's
  // connections. Each has its own copy of anything that's created inside this call.
  cores.each(config.core_count(port), _ => {
    with Db = opened {
      http.serve(
        host,
        port,
        http_config,
        request => access.sign_in(request, elder_token),
        http.json_errors,
        add_routes,
      )
    }
  })
}
