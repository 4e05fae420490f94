// Writes take turns, across all copies of the server, by one lock that each holds until it commits.
// Postgres grants it in order of arrival, so a flow of checks can't keep a warden waiting.
import error
import sql { Sql }
import server/db { Tx }
import server/http
import server/slots
import ./access { Bearer }

// Advisory locks belong to the whole database, which another schema may share.
const colony: Sql = "hashtext(current_schema() || ' colony')"

// A caller is also admitted in a snapshot, as for a reply, and that has no need to wait.
const is_writing: Sql = "current_setting('transaction_read_only') = 'off'"

pub fn lock_alone(edit tx: Tx) {
  _ = tx.one<Text>("select pg_advisory_xact_lock({colony})::text where {is_writing}")
}

pub fn lock_with_other_checks(edit tx: Tx) {
  _ = tx.one<Text>("select pg_advisory_xact_lock_shared({colony})::text where {is_writing}")
}

// A write that's waiting for the lock holds a connection, so a crowd would leave none for reads.
// They queue here first. Each kind of record has its own queue, so that a burst of rulings doesn't
// keep a check or a revocation waiting until its end.
pub data WriteQueue { max_body: Size }

pub WriteQueue is http.Order<Bearer> {
  fn answer(
    self,
    edit arrived: http.Arrived<Bearer>,
    steps: http.OrderSteps<Bearer>,
  ) -> http.Response {
    arrived.require_path()
    route = arrived.require_route()
    if not route.writes { return arrived.run(steps, route) }
    bearer = arrived.caller() else return arrived.run(steps, route)

    // A slow client mustn't hold its turn while it sends. `run` refuses a body that can't be read.
    arrived.read_body(steps, @max_body) catch _ {}

    kind: Text = arrived.pattern(route).split('/').get(1) else panic("a route begins with a slash")
    queue_for(kind, bearer, () => arrived.run(steps, route)) catch e {
      // After a long wait, `run` refuses a token that has ended with a 503.
      if e.status == 503 and e.had_no_effect() { bearer.check_current() }
      fail e
    }
  }
}

// Eight checks leave room in the pool's 16 connections for the other queues, and for reads.
fn queue_for(
  kind: Str,
  bearer: Bearer,
  run: fn() -> http.Response fails error.Error,
) -> http.Response {
  at_once = if kind == "checks" { 8 } else { 1 }

  // If wardens shared this one, they could put off their own revocation by filling it.
  queue = if kind == "accounts" { "accounts by {bearer.account}" } else { "{kind}" }

  // The request's own time limit ends the wait.
  slots.run_when_free("writes to {queue}", () => at_once, forever, run)
    else fail error.unavailable("Too many writes are waiting.", code: "busy")
}
