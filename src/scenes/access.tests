// These find the routes by themselves, so they cover any that are added later.
import json
import keys
import server/access_test { Customer }
import server/request_search
import server/scenarios
import server/test_db
import ./helpers { add_account, enter_check, record_death, replace_band, with_server }

with scenarios
with Keys, keys.KeyChecks = helpers.fake_keys()

fn set_up(name: Str) -> Customer {
  (keeper, volunteer) = (add_account("{name} warden", "warden"), add_account(name))
  tag = name.first_bytes(6)
  helpers.add_burrows([tag])
  (bird, dead) = (helpers.band_bird("{tag}1"), helpers.band_bird("{tag}2"))
  band = replace_band(bird, "{tag}3", "2020-10-01").int_at("bands.1.id")
  _ = record_death(dead, "2021-01-01")
  _ = keeper.post("/bands/{band}/corrections", `{"reason":"A slip.","date":"2020-10-02"}`)
  for client in [keeper, volunteer] {
    _ = enter_check(client, tag, "2020-11-01", ["{tag}2", "{tag}3"])
  }

  first_band = keeper.get("/birds/{bird}").int_at("bands.0.id")
  as_chick = `{"reason":"A slip.","is_chick":true,"is_new_bird":false}`
  _ = keeper.post("/bands/{first_band}/corrections", as_chick)
  helpers.add_burrows(["{tag}-2"])
  ruling = json.object().text("burrow", tag).put("season", 2020).put("residents", [bird, dead])
  _ = keeper.post("/rulings", ruling.text("reason", "They fed the chick.").finish())
  for list in ["/burrows", "/corrections"] {
    _ = volunteer.get("{list}?after={volunteer.get("{list}?limit=1").text_at("next")}")
  }

  _ = volunteer.get("/sightings?bird={bird}")
  _ = volunteer.get("/candidates?reading={tag}1&date=2020-01-01")
  Customer {
    people: [keeper, volunteer],
    never_changes: [
      ([volunteer], "select * from bird"),
      ([volunteer], "select * from band"),
      ([volunteer], "select * from burrow"),
      ([volunteer], "select * from correction"),
      ([volunteer], "select * from ruling"),
      ([volunteer], "select id, name, role, token_hash::text from account"),
      ([keeper], "select id, name from account where role = 'warden'"),
    ],
    refused: [(volunteer, "POST PUT PATCH DELETE /* except /checks/*"), (volunteer, "/accounts/*")],
  }
}

test "a volunteer changes nothing but checks, and a warden adds no warden" {
  set_time_limit(5m)
  access_test.run(with_server, set_up, [:shared("/*")], read_rows: test_db.rows)
}

test "no request gets a 500" (seed: request_search.Seed) {
  set_time_limit(5m)
  request_search.run(with_server, seed, set_up)
}
