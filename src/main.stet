// A seabird colony's records, as an HTTP API on Postgres. Any number of copies can share the
// database. database.stet has the tables, and access.stet says who may do what. The *_routes
// modules are the API, and conclusions.stet works out every report from the records.
//
// What must never happen, and what stops it. The numbers are those of the rules in NOTES.md, and
// `conclude` has its claims under the same numbers.
// 1. A reading identifies a bird when another fits too. `find_match` and `conclude` claim it can't.
// 2. Replacing a band adds a bird, or loses its history. `replace_band` claims that it never writes
//    to the birds' table, the database only lets a correction alter or remove a band, and
//    proofs/replacement.stet shows that one more band leaves the earlier sightings as they were.
// 3. A pair is called separated when one may have died. `conclude` claims that none is.
// 4. A bird has two partners in a season, even by two rulings. `conclude` claims that none has, and
//    scenes/rivals.tests sends both rulings at once.
// 5. A chick is a partner, an occupant or a parent in its own season or the next, or is its own
//    parent. `conclude` claims that none is.
// 6. A ruled burrow has a partner, an occupant or a parent that isn't a resident found there, or a
//    ruling beats a rival when it's stale or names fewer than two. `conclude` rules those out.
// 7. A pair is missed or made up. `conclude` claims that the pairs are just those in the records.
// 8. A ruling blocks a change to the records. Its status isn't saved, and its residents have no
//    foreign key. scenes/rulings.tests takes away their sightings and their bands.
// 9. An unconfirmed death or replacement costs its bird a sighting. Both routes refuse one if
//    `find_lost` finds any, and scenes/generated.tests compares the sightings before and after.
// 10. A report rests on a record that has been corrected, or the warden isn't told what changed. No
//     conclusion is saved for reports to use. `find_affected` claims that it lists each change, and
//     scenes/generated.tests compares that with the reports before and after.
// 11. A write misses another that's saved meanwhile. Each takes the lock in write_lock.stet before
//     it reads anything, and package.stet forbids routes that write without it.
//     scenes/overlaps.tests tries each pair of writes.
// 12. A volunteer changes a band, a death or a ruling. access.stet only gives those rows to a
//     warden, and scenes/access.tests tries each route.
// 13. A warden gets a token for another warden's account, or adds a warden. access.stet only lets
//     the admin write those rows, and scenes/accounts.tests tries every two steps that one could
//     take.
// 14. A token that was revoked or replaced still writes, or is sent later records. access.stet
//     reads it again once a write has the lock, and in each snapshot, and package.stet forbids the
//     ways around that. The admin's is a setting, so the routes refuse to change it.
//     scenes/accounts.tests tries each kind of account, and scenes/overlaps.tests tries slow writes
//     and each report.
//
// Nor may a correction move a dead bird's latest band, and leave the wrong bird dead.
// `correct_band` refuses that, and scenes/corrections.tests tries each way to move each band.

import cores
import keys
import settings
import system
import server/config
import server/db { Db, Tx }
import server/http
import ./access { Bearer, Role }
import ./account_routes
import ./bird_routes
import ./burrow_routes
import ./check_routes
import ./correction_routes
import ./database
import ./report_routes
import ./ruling_routes
import ./waits
import ./write_queue

fn add_routes(edit router: http.Router<Bearer>) {
  // A write that's added or renamed has to be given its queue.
  claim before http.Router.adds(_, route, _) {
    not route.writes or write_queue.queue_of(route.text) is not none
  }

  account_routes.add_routes(edit router)
  burrow_routes.add_routes(edit router)
  bird_routes.add_routes(edit router)
  check_routes.add_routes(edit router)
  report_routes.add_routes(edit router)
  correction_routes.add_routes(edit router)
  ruling_routes.add_routes(edit router)
  router.health("/healthz", () => true)
}

// HOSTS lists the names that the server answers to, and DATABASE_URL names the database.
pub fn main() {
  system.private_file_modes()  // so that this machine's other users can't read what it saves
  host = settings.host("HOST") else "127.0.0.1"
  port = settings.port("PORT") else 8080
  admin_token = Keys.get("ADMIN_TOKEN") else fail config.invalid("ADMIN_TOKEN", "it isn't set")
  if not keys.has_min_size(admin_token, 16) {
    fail config.invalid("ADMIN_TOKEN", "it's under 16 bytes, so it could be guessed")
  }

  http_config = http.Config {
    max_body: 65_536,
    time_limit: waits.per_request,
    staff_role: Int(Role.warden),
  }

  // Check the settings first, since a migration can't be undone.
  http_config.validate(host)

  // Each write begins by waiting for its turn, and has to see what was saved while it waited. A
  // serializable transaction wouldn't.
  var opened = db.open_from_settings(db.all_read_committed())
  opened.idle_transaction_timeout = waits.idle_transaction
  opened.migrate<database.Migrations>()

  // Up to four cores serve requests. They share what's created above, and the database's
  // connections. Each has its own copy of anything that's created inside this call
  // (`stet doc SERVICE.cores`).
  cores.each(config.core_count(port), _ => {
    with Db = opened {
      http.serve(
        host,
        port,
        http_config,
        request => access.sign_in(request, admin_token),
        http.json_errors,
        add_routes,
        order: write_queue.WriteQueue { max_body: http_config.max_body },
      )
    }
  })
}
