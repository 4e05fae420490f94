// Helpers for the tests that run the real server beside an empty database, on a simulated network
// and clock. That clock starts on 2027-03-01, which is in the season of 2026.
import json
import keys { FakeKeys }
import server/db { Schema }
import server/scenarios { Reply, TestClient, as_user }
import server/test_db
import /src/database
import /src/main
import /src/unsettled { Unsettled }

// ## The server and its callers

const admin_token: Str = "the admin's token for tests"

// The test database accepts any client, so its password is empty.
pub fn fake_keys() -> FakeKeys {
  FakeKeys.with_keys([("DATABASE_URL", "".bytes), ("ADMIN_TOKEN", admin_token.bytes)])
}

pub fn with_server(scene: fn()) { test_db.run(main.main, database.Migrations.steps, scene) }

pub fn with_token(name: Str, token: Str) -> TestClient {
  as_user(name).with_header("authorization", "Bearer {token}")
}

pub fn warden() -> TestClient { with_token("admin", admin_token) }

pub fn add_account(name: Str, role: Str = "volunteer") -> TestClient {
  body = json.object().text("name", name).text("role", role).finish()
  id = warden().post("/accounts", body).int_at("id")
  with_token(name, warden().post("/accounts/{id}/token", "").text_at("token"))
}

// ## Entering records

pub fn add_burrows(names: [Str]) {
  for name in names {
    expect warden().post("/burrows", json.object().text("name", name).finish()).status() == 201
  }
}

pub fn banding(number: Str, date: Str) -> Text {
  json.object().text("number", number).text("date", date).finish()
}

// Returns the new bird's id.
pub fn band_bird(number: Str, date: Str = "2015-11-01") -> Int {
  warden().post("/birds", banding(number, date)).int_at("id")
}

pub fn band_birds(numbers: [Str]) {
  for number in numbers { _ = band_bird(number) }
}

// Returns the chick's id. The usual date is in the season of 2020.
pub fn band_chick(number: Str, burrow: Str, date: Str = "2021-03-01") -> Int {
  body = json.object().text("number", number).text("date", date).text("burrow", burrow)
  added = warden().post("/birds", body.put("is_chick", true).finish())
  expect added.status() == 201
  added.int_at("id")
}

pub fn replace_band(bird: Int, number: Str, date: Str) -> Reply {
  warden().post("/birds/{bird}/replacements", banding(number, date))
}

pub fn record_death(bird: Int, date: Str) -> Reply {
  warden().post("/birds/{bird}/death", json.object().text("date", date).finish())
}

pub fn correct(band: Int, fields: Str) -> Reply {
  warden().post("/bands/{band}/corrections", `{"reason":"See the field book.",` + fields + "}")
}

pub fn withdraw_band(band: Int) -> Reply {
  warden().post("/bands/{band}/withdrawal", `{"reason":"Not fitted."}`)
}

pub fn enter_check(client: TestClient, burrow: Str, date: Str, readings: [Str]) -> Reply {
  body = json.object().text("burrow", burrow).text("date", date).put("readings", readings)
  client.post("/checks", body.finish())
}

pub fn see(burrow: Str, date: Str, readings: [Str]) {
  expect enter_check(warden(), burrow, date, readings).status() == 201
}

pub fn rule(
  burrow: Str,
  season: Int,
  residents: [Int],
  reason: Str = "They fed the chick.",
) -> Reply {
  body = json.object().text("burrow", burrow).put("season", season).put("residents", residents)
  warden().post("/rulings", body.text("reason", reason).finish())
}

// Makes a ruling for the birds that have worn those numbers, and returns its id.
pub fn rule_for(burrow: Str, season: Int, numbers: [Str]) -> Int {
  made = rule(burrow, season, numbers.map(number => bird_with(number)))
  expect made.status() == 201
  made.int_at("id")
}

// ## Reading them back

pub fn report(path: Str) -> Text { warden().get(path).json_at("items") }

// The id of the bird that has worn that number.
pub fn bird_with(number: Str) -> Int { warden().get("/birds?number={number}").int_at("items.0.id") }

// The id of that bird's first band.
pub fn first_band_of(number: Str) -> Int {
  warden().get("/birds?number={number}").int_at("items.0.bands.0.id")
}

// Two birds, as a report lists them.
pub fn both(one: Str, other: Str) -> Text { "[{bird_with(one)},{bird_with(other)}]" }

// One field of the only item in a report.
pub fn only(path: Str, field: Str) -> Text {
  reply = warden().get(path)
  expect reply.int_at("items.size") == 1
  reply.json_at("items.0.{field}").trim_chars("\"")
}

// The identity of the last reading in the latest check of that burrow.
pub fn last_identity(burrow: Str) -> Text {
  seen = warden().get("/sightings?burrow={burrow}")
  seen.json_at("items.{seen.int_at("items.size") - 1}.identity")
}

pub fn identified(bird: Int) -> Text { "\{\"status\":\"identified\",\"bird\":{bird}}" }

pub fn unsettled_items(query: Str = "") -> List<Unsettled> {
  json.decode(report("/unsettled?{query}"))
}

// Each unsettled item's burrow, season, reason and ruling.
pub fn reasons(query: Str = "") -> Text {
  unsettled_items(query)
    .map(it => "{it.burrow} {it.season} {it.reason} {it.ruling.map(id => "{id}") else "null"}")
    .join("; ")
}

// A correction's `affected.rulings`, if it changed the status of just that one.
pub fn new_status(ruling: Int, status: Str) -> Text {
  "[{json.object().put("id", ruling).text("status", status).finish()}]"
}

pub const no_change: Str = `{"removed":[],"added":[]}`

// The lists that a ruling's `affected` has, as does a correction's.
pub const affected_lists: List<Text> = [
  "pairings", "partnerships", "partner_changes", "occupancy", "chicks",
]

pub fn expect_no_effect(ruling: Reply) {
  expect ruling.status() == 201
  for list in affected_lists { expect ruling.json_at("affected.{list}") == no_change }
}

// The names of the fields of a reply's `affected`, in order.
pub fn affected_fields(reply: Reply) -> List<Text> {
  json.decode<Map<Text, json.RawJson>>(reply.json_at("affected")).keys()
}
