// A seabird colony's records, as an HTTP API on Postgres. Any number of copies can share the
// database. database.stet has the tables, and access.stet says who may do what. The *_routes
// modules are the API, and conclusions.stet works out every report from the records.
//
// What must never happen, and what stops it:
// - A reading identifies a bird when another fits too. birds.stet and register.stet claim it can't.
// - Replacing a band adds a bird. `replace_band` claims that it never writes to their table.
// - Replacing a band loses a bird's history. The database only lets a correction alter or remove a
//   band, and replacement.stet proves that one more band leaves the earlier sightings as they were.
// - An unconfirmed death or replacement costs its bird a sighting. Both routes refuse one if
//   `find_lost` finds any, and scenes/generated.tests compares the sightings before and after.
// - A pair is called separated when one may have died, or a bird has two partners in a season.
//   `conclude` claims that neither happens.
// - A pair is missed or made up, or a chick is its own parent. `conclude` rules those out too.
// - A chick is a partner, an occupant or a parent in its own season or the next. `conclude` claims
//   that none is.
// - A ruled burrow has a partner, an occupant or a parent that the ruling doesn't name, or that
//   wasn't found there as an adult. `conclude` claims that it has none.
// - A ruling pairs birds that weren't found in its burrow as adults, or overrides a rival when it's
//   stale or names fewer than two. `conclude` claims that none does.
// - Two rulings give a bird two partners. Neither makes a pair, and scenes/rivals.tests sends both
//   at once.
// - A ruling blocks a change to the records. Its status isn't saved, and its residents have no
//   foreign key. scenes/rulings.tests takes away their sightings and their bands.
// - A correction moves a dead bird's latest band, and leaves the wrong bird dead. `correct_band`
//   refuses that, and scenes/corrections.tests tries each band and each way to move it.
// - A report rests on a record that has been corrected. No conclusion is saved for reports to use.
// - A conclusion changes and the warden isn't told. `find_affected` claims that it lists each one,
//   and scenes/generated.tests compares that with the reports before and after.
// - A write misses another that's saved meanwhile, or is saved after its token has ended. Each
//   caller that can write takes the lock in write_lock.stet before it reads anything, and
//   package.stet forbids routes that write without one. scenes/overlaps.tests tries each pair of
//   writes.
// - A volunteer changes a band, a death or a ruling. access.stet only gives those rows to a warden,
//   and scenes/access.tests tries each route.
// - A token is sent a record that was entered after it ended. package.stet only lets a route read
//   in a snapshot that has found the token, and scenes/overlaps.tests tries each report.
// - A warden gets a token for another warden's account, or adds a warden. access.stet only lets the
//   admin write those rows, and scenes/accounts.tests tries every two steps that a warden could
//   take.
// - A token works after it was revoked or replaced. access.stet's callers read it again in the
//   route's transaction, and package.stet forbids the library's, which don't. The admin's is a
//   setting, so the routes refuse to change it. scenes/accounts.tests tries each kind of account.

import cores
import keys
import settings
import system
import server/config
import server/db { Db, Tx }
import server/http
import ./access { Bearer, Role }
import ./account_routes
import ./bird_routes
import ./burrow_routes
import ./check_routes
import ./correction_routes
import ./database
import ./report_routes
import ./ruling_routes
import ./waits
import ./write_queue

fn add_routes(edit router: http.Router<Bearer>) {
  // A write that's added or renamed has to be given its queue.
  claim before http.Router.adds(_, route, _) {
    not route.writes or write_queue.queue_of(route.text) is not none
  }

  account_routes.add_routes(edit router)
  burrow_routes.add_routes(edit router)
  bird_routes.add_routes(edit router)
  check_routes.add_routes(edit router)
  report_routes.add_routes(edit router)
  correction_routes.add_routes(edit router)
  ruling_routes.add_routes(edit router)
  router.health("/healthz", () => true)
}

// HOSTS lists the names that the server answers to, and DATABASE_URL names the database.
pub fn main() {
  system.private_file_modes()  // so that this machine's other users can't read what it saves
  host = settings.host("HOST") else "127.0.0.1"
  port = settings.port("PORT") else 8080
  admin_token = Keys.get("ADMIN_TOKEN") else fail config.invalid("ADMIN_TOKEN", "it isn't set")
  if not keys.has_min_size(admin_token, 16) {
    fail config.invalid("ADMIN_TOKEN", "it's under 16 bytes, so it could be guessed")
  }

  http_config = http.Config {
    max_body: 65_536,
    time_limit: waits.per_request,
    staff_role: Int(Role.warden),
  }

  // Check the settings first, since a migration can't be undone.
  http_config.validate(host)

  // Each write begins by waiting for its turn, and has to see what was saved while it waited. A
  // serializable transaction wouldn't.
  var opened = db.open_from_settings(db.all_read_committed())
  opened.idle_transaction_timeout = waits.idle_transaction
  opened.migrate<database.Migrations>()

  // Up to four cores serve requests. They share what's created above, and the database's
  // connections. Each has its own copy of anything that's created inside this call
  // (`stet doc SERVICE.cores`).
  cores.each(config.core_count(port), _ => {
    with Db = opened {
      http.serve(
        host,
        port,
        http_config,
        request => access.sign_in(request, admin_token),
        http.json_errors,
        add_routes,
        order: write_queue.WriteQueue { max_body: http_config.max_body },
      )
    }
  })
}
