// A mailing list service on Postgres. Any number of copies can share the database. database.stet
// has the tables, and access.stet says who may do what. NOTES.md lists what must never happen.

import cores
import keys
import settings
import system
import server/config
import server/db { Db, Tx }
import server/http
import ./access
import ./audiences
import ./database
import ./import_previews
import ./imports
import ./inquiries
import ./lists
import ./memberships
import ./people
import ./previews
import ./refusals

fn add_routes(edit router: http.Router<access.Bearer>) {
  // Every route raises `max_body`. On one that doesn't, a token that ends during a slow body gets
  // 503 from the library, and not 401.
  router.with(http.Options { max_body: 64 << 10 }, group => people.add_routes(edit group))

  // A definition may name 100,000 people, and expanding a thousand large lists can take longer than
  // the usual CPU limit (test/largest.py).
  router.with(http.Options { max_body: 2 << 20, cpu: 3s }, group => {
    lists.add_routes(edit group)
    previews.add_routes(edit group)
    memberships.add_routes(edit group)
    audiences.add_routes(edit group)
    inquiries.add_routes(edit group)
  })

  // The largest import has a million attributes.
  router.with(http.Options { max_body: 8 << 20, cpu: 3s }, group => {
    imports.add_routes(edit group)
    import_previews.add_routes(edit group)
  })

  router.health("/healthz", () => true)
}

// HOSTS lists the names that the server answers to, and DATABASE_URL names the database.
fn main() {
  system.private_file_modes()  // so that this machine's other users can't read what it saves
  host = settings.host("HOST") else "127.0.0.1"
  port = settings.port("PORT") else 8080
  admin_token = Keys.get("ADMIN_TOKEN") else fail config.invalid("ADMIN_TOKEN", "it isn't set")
  if not keys.has_min_size(admin_token, 16) {
    fail config.invalid("ADMIN_TOKEN", "it's under 16 bytes, so it could be guessed")
  }

  http_config = http.Config { max_body: 32 << 10 }

  // Check the settings first, since a migration can't be undone.
  http_config.validate(host)

  // Transactions behave as if they ran one at a time, across all copies of the server. So what a
  // handler has checked is still true when it commits. package.stet lists the exceptions.
  var opened = db.open_from_settings(db.all_serializable())
  opened.migrate<database.Migrations>()

  // Up to four cores serve requests. They share what's created above, and the database's
  // connections. Each has its own copy of anything that's created inside this call.
  cores.each(config.core_count(port), _ => {
    with Db = opened {
      http.serve(
        host,
        port,
        http_config,
        request => access.sign_in(request, admin_token),
        refusals.respond,
        add_routes,
      )
    }
  })
}
