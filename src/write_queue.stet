// A write that's waiting for the lock in write_lock.stet holds a connection, so a crowd would leave
// none for reads. They queue here first, in each copy of the server.
import error
import server/http
import server/slots
import ./access { Bearer }

// Each kind of record has its own queue, so that a burst of rulings doesn't keep a check or a
// revocation waiting until its end. Eight checks at once leave room in the pool's 16 connections
// for the other queues, and for reads. If wardens shared the queue for accounts, they could put off
// their own revocation by filling it.
pub table Queue | at_once: Int | is_per_caller: Bool {
  accounts      | 1            | true
  burrows       | 1            | false
  birds         | 1            | false
  checks        | 8            | false
  bands         | 1            | false
  rulings       | 1            | false
}

// Every route that writes has to be here, as it's written where it's added. main.stet claims so.
pub table queue_of(route: Str) -> Queue? {
  "POST /accounts"               => :accounts
  "POST /accounts/:id/token"     => :accounts
  "DELETE /accounts/:id/token"   => :accounts
  "POST /burrows"                => :burrows
  "POST /birds"                  => :birds
  "POST /birds/:id/replacements" => :birds
  "POST /birds/:id/death"        => :birds
  "DELETE /birds/:id/death"      => :birds
  "POST /checks"                 => :checks
  "DELETE /checks/:id"           => :checks
  "POST /bands/:id/corrections"  => :bands
  "POST /bands/:id/withdrawal"   => :bands
  "POST /rulings"                => :rulings
  "DELETE /rulings/:id"          => :rulings
  else                           => none
}

pub data WriteQueue { max_body: Size }

pub WriteQueue is http.Order<Bearer> {
  fn answer(
    self,
    edit arrived: http.Arrived<Bearer>,
    steps: http.OrderSteps<Bearer>,
  ) -> http.Response {
    arrived.require_path()
    route = arrived.require_route()
    if not route.writes { return arrived.run(steps, route) }
    bearer = arrived.caller() else return arrived.run(steps, route)

    // A slow client mustn't hold its turn while it sends. `run` refuses a body that can't be read.
    arrived.read_body(steps, @max_body) catch _ {}

    queue = queue_of("{route.method} {arrived.pattern(route)}")
      else panic("every route that writes has a queue")
    queue.run_in_turn(bearer, () => arrived.run(steps, route)) catch e {
      // After a long wait, `run` refuses a token that has ended with a 503.
      if e.status == 503 and e.had_no_effect() { bearer.check_current() }
      fail e
    }
  }
}

fn Queue.run_in_turn(
  self,
  bearer: Bearer,
  run: fn() -> http.Response fails error.Error,
) -> http.Response {
  key = if @is_per_caller { "writes to {@name} by {bearer.account}" } else { "writes to {@name}" }

  // `waits.per_request` ends the wait, since a route's own time limit only begins in `run`.
  slots.run_when_free(key, () => @at_once, forever, run)
    else fail error.unavailable("Too many writes are waiting.", code: "busy")
}
