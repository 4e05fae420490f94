// Requests that overlap. A statement takes none of a scene's time, so `while_saving` holds a write
// up to stand for one that's slow in a large colony.
import json
import keys
import sql
import tasks
import server/db { Db }
import server/scenarios { Reply, TestClient }
import server/test_db
import /src/database
import /src/main
import ./helpers { add_burrows, band_bird, correct, enter_check, report, rule, see, warden }

with scenarios
with Keys, keys.KeyChecks = helpers.fake_keys()

// The first write to reach its commit takes lock 2, and waits there while the test has lock 1.
const hold_at_commit: Sql = """
  create function hold() returns trigger language plpgsql as $$ begin
    if pg_try_advisory_xact_lock(2) then perform pg_advisory_xact_lock(1); end if;
    return null;
  end $$;
  do $$ declare name text; begin
    foreach name in array
        array['account', 'band', 'bird', 'burrow', 'burrow_check', 'correction', 'ruling'] loop
      execute format('create constraint trigger hold after insert or update or delete on %I
        initially deferred for each row execute function hold()', name);
    end loop;
  end $$
  """

fn with_server(scene: fn()) {
  test_db.run(main.main, database.Migrations.steps, inserts: [hold_at_commit], scene)
}

// Sends `slow`, which has read all that it needs by the time that `meanwhile` begins, and isn't
// saved until `delay` later.
fn while_saving<T: Owned>(
  slow: concurrent fn() -> Reply,
  meanwhile: concurrent fn() -> T,
  delay: Duration = 2s,
) -> (Reply, T) {
  (_, reply, result) = tasks.all(
    () => hold("select pg_advisory_xact_lock(1)", 2s + delay),
    () => after(1s, slow),
    () => after(2s, meanwhile),
  )
  (reply, result)
}

fn hold(lock: sql.Statement, time: Duration) {
  var connection = test_db.of_scene()
  connection.idle_transaction_timeout = none
  with db.Pool = db.new_pool(), Db = connection {
    db.transaction_no_retry(tx => {
      tx.execute(lock)
      scenarios.wait(time)
    })
  }
}

fn after<T: Owned>(time: Duration, step: fn() -> T) -> T {
  scenarios.wait(time)
  step()
}

// ## A pair that's made while a correction or a ruling is being saved

// The write that completes the pair.
type LastWrite =
  | check
  | banding
  | replacement
  | third_withdrawn
  | ruling_withdrawn
  | death_withdrawn

// Leaves XA, which is bird 1, one write short of a pair in X.
fn prepare(last: LastWrite) {
  add_burrows(["X"])
  for number in ["XA", "XB", "XD"] { _ = band_bird(number, "2020-01-01") }
  see("X", "2021-11-01", ["XA"])
  match last {
    :check | :banding | :replacement => return
    :third_withdrawn => see("X", "2021-11-03", ["XD"])
    :ruling_withdrawn => expect rule("X", 2021, []).status() == 201
    :death_withdrawn => {
      death = `{"date":"2020-02-01","is_confirmed":true}`
      expect warden().post("/birds/2/death", death).status() == 201
    }
  }

  see("X", "2021-11-02", ["XB"])
}

fn make_pair(last: LastWrite) -> Reply {
  band = `{"number":"XE","date":"2021-11-02","burrow":"X"}`
  match last {
    :check => enter_check(warden(), "X", "2021-11-02", ["XB"])
    :banding => warden().post("/birds", band)
    :replacement => warden().post("/birds/2/replacements", band)
    :third_withdrawn => warden().delete("/checks/2")
    :ruling_withdrawn => warden().delete("/rulings/1")
    :death_withdrawn => warden().delete("/birds/2/death")
  }
}

// Returns the reply to `slow`, which has to list any pair that was reported meanwhile.
fn remove_pair(last: LastWrite, slow: concurrent fn() -> Reply) -> Reply {
  prepare(last)
  expect report("/pairings?burrow=X") == "[]"
  (made, reported) = while_saving(slow, () => {
    expect make_pair(last).status() < 300
    report("/pairings?burrow=X")
  })

  expect made.status() == 201 and report("/pairings?burrow=X") == "[]"
  expect reported == "[]" or made.json_at("affected.pairings.removed") == reported
  made
}

test "a correction doesn't remove a pair without saying so, whichever write made the pair" {
  last = each(LastWrite.all)
  with_server(() => {
    made = remove_pair(last, () => correct(1, `"number":"XC"`))
    expect warden().get("/corrections/1").body == made.body
  })
}

test "a ruling doesn't remove a pair without saying so" {
  with_server(() => _ = remove_pair(:check, () => rule("X", 2021, [1])))
}

// ## A sighting that's entered while a death or a replacement is being saved

// The path and the body of each, for bird 1.
const endings: List<(Text, Text)> = [
  ("/birds/1/death", `{"date":"2020-01-01"}`),
  ("/birds/1/replacements", `{"number":"S1","date":"2020-01-01"}`),
]

fn read_s0() -> Reply { enter_check(warden(), "P", "2021-11-01", ["S0"]) }

test "an unconfirmed death or replacement is refused, or else a later reading is unmatched" {
  (path, body) = each(endings)
  is_check_first = each(false, true)
  with_server(() => {
    add_burrows(["P"])
    _ = band_bird("S0")
    (entry, seen) = if is_check_first {
      (first, second) = while_saving(read_s0, () => warden().post(path, body))
      (second, first)
    } else {
      while_saving(() => warden().post(path, body), read_s0)
    }

    expect seen.status() == 201
    if seen.text_at("sightings.0.identity.status") == "unmatched" {
      expect entry.status() == 201
    } else {
      expect entry.status() == 409 and entry.text_at("code") == "seen_later"
    }
  })
}

// ## A token that ends while its warden's write is being saved

test "a warden's write is saved before their token's end is answered, or not at all" {
  (path, body) = each(endings + [("/bands/1/corrections", `{"reason":"A slip.","number":"S1"}`)])
  method = each("DELETE", "POST")
  with_server(() => {
    (_, hemi) = (band_bird("S0"), helpers.add_account("hemi", "warden"))
    before = report("/birds")
    (entry, once_ended) = while_saving(
      () => hemi.post(path, body),
      () => {
        expect warden().call(method, "/accounts/2/token", "").status() < 300
        report("/birds")
      },
    )

    expect report("/birds") == once_ended
    expect (entry.status() == 401) == (once_ended == before)
  })
}

// ## Any two writes

data Write { by: Text, method: Text, path: Text, body: Text = "" }

fn post(by: Str, path: Str, body: Str = "") -> Write { Write { by, method: "POST", path, body } }
fn delete(by: Str, path: Str) -> Write { Write { by, method: "DELETE", path } }

// One for each route that writes. Most of them change what several of the others would do.
const writes: List<Write> = [
  post("ann", "/checks", `{"burrow":"X","date":"2021-11-02","readings":["XB"]}`),
  delete("ann", "/checks/2"),
  post("hemi", "/burrows", `{"name":"Y"}`),
  post("hemi", "/birds", `{"number":"XC","date":"2021-11-02","burrow":"X"}`),
  post("hemi", "/birds/2/replacements", `{"number":"XE","date":"2021-01-01"}`),
  post("hemi", "/birds/2/death", `{"date":"2020-12-01"}`),
  delete("hemi", "/birds/3/death"),
  post("hemi", "/bands/1/corrections", `{"reason":"A slip.","number":"XC"}`),
  post("hemi", "/bands/2/withdrawal", `{"reason":"Not fitted."}`),
  post("hemi", "/rulings", `{"burrow":"X","season":2021,"residents":[1],"reason":"Seen."}`),
  delete("hemi", "/rulings/1"),
  post("hemi", "/accounts", `{"name":"bo","role":"volunteer"}`),
  post("admin", "/accounts/3/token"),
  delete("hemi", "/accounts/2/token"),
]

// Returns who may send them.
fn set_up() -> List<TestClient> {
  (ann, hemi) = (helpers.add_account("ann"), helpers.add_account("hemi", "warden"))
  add_burrows(["X"])
  for number in ["XA", "XB", "XD"] { _ = band_bird(number, "2020-01-01") }
  expect helpers.record_death(3, "2020-02-01").status() == 201
  expect enter_check(ann, "X", "2020-11-01", ["XA", "XB"]).status() == 201
  expect enter_check(ann, "X", "2021-11-01", ["XA", "XD"]).status() == 201
  expect rule("X", 2020, []).status() == 201
  [warden(), ann, hemi]
}

fn Write.send(self, people: [TestClient]) -> Reply {
  client = people.first_where(it => it.name == @by) else panic("`set_up` has each sender")
  client.call(@method, @path, @body)
}

// These have no check's id, since two checks may be numbered in either order.
fn look() -> List<Text> {
  ["/birds", "/occupancy", "/pairings", "/burrows", "/accounts"].map(path => report(path))
}

data Outcome { first: Reply, second: Reply, after_second: List<Text>, at_end: List<Text> }

// What the reply says of the write's effects, without its ids and times.
fn told(reply: Reply) -> (Int, Text?) {
  field = ["code", "affected", "sightings"].first_where(name => reply.contains("\"{name}\":"))
  (reply.status(), field.map(name => reply.json_at(name)))
}

// A token that ends while its request is under way gets a code of its own, which says whether the
// write was saved.
fn is_told_alike(reply: Reply, alone: Reply) -> Bool {
  if reply.contains("token_revoked") { return (reply.status(), alone.status()) == (401, 401) }
  if reply.contains("already_done") { return alone.status() == 201 }
  told(reply) == told(alone)
}

fn Outcome.is_like(self, other: Outcome) -> Bool {
  is_told_alike(@first, other.first)
    and is_told_alike(@second, other.second)
    and (@after_second, @at_end) == (other.after_second, other.at_end)
}

// When the first write comes, given that the second is answered before the look that follows it.
type Timing = at_start | before_look | at_end

fn one_at_a_time(first: Write, second: Write, timing: Timing) -> Outcome {
  on_new_server(people => {
    early: Reply? = if timing == :at_start { first.send(people) } else { none }
    second_reply = second.send(people)
    between: Reply? = if timing == :before_look { first.send(people) } else { early }
    after_second = look()
    Outcome {
      first: between else first.send(people),
      second: second_reply,
      after_second,
      at_end: look(),
    }
  })
}

fn on_new_server(scene: fn([TestClient]) -> Outcome) -> Outcome {
  var outcome: Outcome? = none
  with_server(() => outcome = scene(set_up()))
  outcome else panic("the scene has run")
}

test "two writes that overlap are answered, seen and saved as if they came one at a time" {
  set_time_limit(10m)
  (first, second) = (each(writes), each(writes))
  outcome = on_new_server(people => {
    (reply, (second_reply, after_second)) =
      while_saving(() => first.send(people), () => (second.send(people), look()))
    Outcome { first: reply, second: second_reply, after_second, at_end: look() }
  })

  expect Timing.all.any(timing => outcome.is_like(one_at_a_time(first, second, timing)))
}

// ## Waiting for a turn

fn time_of(step: fn()) -> Duration {
  began = Clock.monotonic()
  step()
  Clock.monotonic() - began
}

// Holds the lock as another copy of the server would.
fn hold_write_lock(time: Duration) {
  hold("select pg_advisory_xact_lock(hashtext(current_schema() || ' colony'))", time)
}

// Sends the write every five seconds while the lock is held. Returns the seconds that each waited
// for its 503.
fn waits_for_refusal(write: Write, count: Size) -> List<Int> {
  (people, before) = (set_up().map(client => client.with_timeout(5m)), look())
  (_, waits) = tasks.all(
    () => hold_write_lock(4m),
    () => tasks.map_index(count, i => {
      after(1s + 5s * i, () => time_of(() => expect write.send(people).status() == 503))
    }),
  )

  expect look() == before
  waits.map(waited => waited.seconds())
}

const whole_colony_paths: List<Text> = [
  "/birds/2/replacements", "/birds/2/death", "/bands/1/corrections", "/bands/2/withdrawal",
  "/rulings",
]

test "a write waits two minutes for the lock, or one if it may load the whole colony" {
  write = each(writes)
  limit = if whole_colony_paths.has(write.path) { 60 } else { 120 }
  with_server(() => expect waits_for_refusal(write, 1) == [limit])
}

fn write_to(path: Str) -> Write {
  writes.first_where(write => write.path == path) else panic("each route has a write")
}

test "time in a queue counts toward those two minutes, and not toward the one" {
  (path, waits) = each(("/burrows", [120, 120]), ("/rulings", [60, 115]))
  with_server(() => expect waits_for_refusal(write_to(path), 2) == waits)
}

// Three leave the queue in time, a minute apart. The library chooses which, once they're so late.
test "a write gives up after two minutes in its queue" {
  with_server(() => {
    waits = waits_for_refusal(write_to("/rulings"), 4)
    expect waits.count(seconds => seconds == 120) == 1 and waits.all(seconds => seconds < 180)
  })
}

test "a crowd of checks outlasts a slow correction, and holds up no read meanwhile" {
  with_server(() => {
    prepare(:check)
    (made, (_, read_time)) = while_saving(
      () => correct(1, `"number":"XC"`),
      () => tasks.all(
        () => tasks.map_index(30, _ => see("X", "2021-11-02", ["XB"])),
        () => after(1s, () => time_of(() => expect report("/pairings") == "[]")),
      ),
      delay: 45s,
    )

    expect made.status() == 201 and read_time < 1s
    expect warden().get("/checks").int_at("items.size") == 31
  })
}

test "a check and a revocation aren't kept waiting by a warden's queue of rulings" {
  with_server(() => {
    hemi = helpers.add_account("hemi", "warden")
    add_burrows(["X"])
    _ = while_saving(
      () => rule("X", 2020, []),
      () => tasks.all(
        () => tasks.map_index(20, i => {
          body = json.object().text("burrow", "X").put("season", 2000 + i).text("reason", "None.")
          expect hemi.post("/rulings", body.put("residents", List<Int>()).finish()).status() == 401
        }),
        () => after(1s, () => see("X", "2021-11-02", [])),
        () => after(1s, () => expect warden().delete("/accounts/2/token").status() == 204),
      ),
      delay: 45s,
    )
  })
}

test "a warden can't put off their revocation by a queue of writes to the accounts" {
  with_server(() => {
    hemi = helpers.add_account("hemi", "warden")
    add_burrows(["X"])
    _ = while_saving(
      () => rule("X", 2020, []),
      () => tasks.all(
        () => tasks.map_index(20, _ => hemi.post("/accounts", `{"name":"bo","role":"volunteer"}`)),
        () => after(1s, () => expect warden().delete("/accounts/2/token").status() == 204),
      ),
    )

    // Only the first was already waiting for the lock.
    expect warden().get("/accounts").int_at("items.size") == 3
  })
}

test "a write whose body is slow to arrive holds up no other" {
  with_server(() => {
    _ = tasks.all(
      () => expect warden().with_slow_body(10s).post("/burrows", `{"name":"X"}`).status() == 201,
      () => after(1s, () => expect time_of(() => add_burrows(["Y"])) < 1s),
    )
  })
}

test "the queue keeps the usual order of refusals" {
  with_server(() => {
    (stranger, ann) = (scenarios.anonymous(), helpers.add_account("ann"))
    too_large = " ".repeat(70_000)
    expect stranger.post("/birds/%zz/death", too_large).status() == 400
    expect stranger.post("/nests", too_large).status() == 404
    expect stranger.post("/burrows", too_large).status() == 401
    expect ann.post("/burrows", too_large).status() == 403
    expect warden().post("/burrows", too_large).status() == 413
  })
}

// ## A token that ends while its reports are waiting

const reports: List<Text> = [
  "/sightings", "/pairings", "/partnerships", "/partner-changes", "/occupancy", "/chicks",
  "/unsettled", "/rulings",
]

test "a report that's waiting when its token ends gets 401, and one that has begun has no news" {
  path = each(reports)

  // By 40 s, those that were waiting have given up, and the library has ended those that had begun.
  (delay, finished) = each((5s, 2), (40s, 0))
  with_server(() => {
    ann = helpers.add_account("ann")
    add_burrows(["X9"])
    (_, _) = (band_bird("XA"), band_bird("XB"))

    // Two begin, and are held up as they read the last table.
    (_, replies, _) = tasks.all(
      () => hold("lock table ruling", delay),
      () => after(1s, () => tasks.map_index(8, _ => ann.get("{path}?burrow=X9"))),
      () => after(2s, () => {
        expect warden().delete("/accounts/2/token").status() == 204
        see("X9", "2021-11-01", ["XA", "XB"])
      }),
    )

    expect replies.count(reply => reply.status() == 401) == 8 - finished
    expect replies.count(reply => reply.status() == 200 and reply.json_at("items") == "[]")
      == finished
  })
}
