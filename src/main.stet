// A bookshop's service that fills reading groups' orders from secondhand dealers, and keeps each
// group on one edition. Any number of copies of it can share the database.
//
// line.stet, order.stet and sourcing.stet have the rules, and store.stet applies them to the rows.
// database.stet has the tables, database_rules.stet has what they're checked for, and access.stet
// says who may reach which rows. Each module in `add_routes` has the routes for one subject.

import cores
import keys
import settings
import system
import server/config
import server/db { Db, Tx }
import server/http
import ./access { Role }
import ./accounts
import ./arrivals
import ./catalog
import ./database
import ./groups
import ./lines
import ./offers
import ./orders
import ./returns
import ./spares
import ./store
import ./switches

fn add_routes(edit router: http.Router<Text>) {
  accounts.add_routes(edit router)
  catalog.add_routes(edit router)
  groups.add_routes(edit router)
  offers.add_routes(edit router)
  lines.add_routes(edit router)
  orders.add_routes(edit router)
  arrivals.add_routes(edit router)
  spares.add_routes(edit router)
  returns.add_routes(edit router)
  switches.add_routes(edit router)
  router.background(store.watch_deadlines)
  router.health("/healthz", () => true)
}

// HOSTS lists the names that the server answers to, and DATABASE_URL names the database.
pub fn main() {
  system.private_file_modes()  // so that this machine's other users can't read what it saves
  host = settings.host("HOST") else "127.0.0.1"
  port = settings.port("PORT") else 8080
  admin_token = Keys.get("ADMIN_TOKEN") else fail config.invalid("ADMIN_TOKEN", "it isn't set")
  if not keys.has_min_size(admin_token, 16) {
    fail config.invalid("ADMIN_TOKEN", "it's under 16 bytes, so it could be guessed")
  }

  http_config = http.Config { max_body: 65_536, staff_role: Int(Role.bookseller) }

  // Check the settings first, since a migration can't be undone.
  http_config.validate(host)

  // Groups compete for the same offers, so changes take turns by locking a row, and don't retry.
  var opened = db.open_from_settings(db.all_read_committed())
  opened.migrate<database.Migrations>()

  // Up to four cores serve requests. They share what's created above, and the database's
  // connections. Each has its own copy of anything that's created inside this call.
  cores.each(config.core_count(port), _ => {
    with Db = opened {
      http.serve(
        host,
        port,
        http_config,
        request => access.sign_in(request, admin_token),
        http.json_errors,
        add_routes,
      )
    }
  })
}
