// Oldest Cost First: costs each sale from the oldest purchases, and explains the corrections that
// late paperwork causes. Any number of copies can share the database. NOTES.md lists the rules.

import cores
import keys
import settings
import system
import server/config
import server/db { Db, Tx }
import server/http
import server/kept_replies
import ./access { Role }
import ./accounts
import ./amendments
import ./catalog
import ./corrections
import ./database
import ./entries
import ./months
import ./on_hand

fn add_routes(edit router: http.Router<Text>) {
  accounts.add_routes(edit router)
  amendments.add_routes(edit router)
  catalog.add_routes(edit router)
  corrections.add_routes(edit router)
  entries.add_routes(edit router)
  months.add_routes(edit router)
  on_hand.add_routes(edit router)
  kept_replies.delete_when_expired(edit router)
  router.health("/healthz", () => true)
}

// HOSTS lists the names that the server answers to, and DATABASE_URL names the database.
pub fn main() {
  system.private_file_modes()  // so that this machine's other users can't read what it saves
  host = settings.host("HOST") else "127.0.0.1"
  port = settings.port("PORT") else 8080
  admin_token = Keys.get("ADMIN_TOKEN") else fail config.invalid("ADMIN_TOKEN", "it isn't set")
  if not keys.has_min_size(admin_token, 16) {
    fail config.invalid("ADMIN_TOKEN", "it's under 16 bytes, so it could be guessed")
  }

  // A request has the usual 30 s, unless queueing.stet adds its route.
  http_config = http.Config { max_body: 65_536, staff_role: Int(Role.admin) }

  // Check the settings first, since a migration can't be undone.
  http_config.validate(host)

  // Changes to the books take a lock (access.take_turn). Serializable transactions wouldn't do, as
  // one could still post to a month after the accountant had been told that it's closed.
  var opened = db.open_from_settings(db.all_read_committed())
  opened.migrate<database.Migrations>()
  with Db = opened { catalog.add_missing_keys() }

  // Up to four cores serve requests. They share what's created above, and the database's
  // connections. Each has its own copy of anything that's created inside this call.
  cores.each(config.core_count(port), _ => {
    with Db = opened {
      http.serve(
        host,
        port,
        http_config,
        request => access.sign_in(request, admin_token),
        http.json_errors,
        add_routes,
      )
    }
  })
}
