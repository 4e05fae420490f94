// A warden settles one island's burrows, on one server. Each part goes on from the last.
import keys
import server/scenarios
import ./helpers {
  add_burrows, band_bird, band_birds, band_chick, bird_with, both, correct, expect_no_effect,
  first_band_of, no_change, only, reasons, report, rule, see, unsettled_items, warden, with_server,
  withdraw_band,
}

with scenarios
with Keys, keys.KeyChecks = helpers.fake_keys()

test "a warden's rulings lead to the right reports" {
  with_server(() => {
    add_burrows(["P", "Q", "R", "S", "T"])
    third_bird()
    visitor_ruled_out()
    refusals()
    stranger()
    former_partner_visits()
    rivals()
    death()
    corrected_residents()
  })
}

fn third_bird() {
  (a1, a2, v1) = (band_bird("A1"), band_bird("A2"), band_bird("V1"))
  for date in ["2020-11-01", "2020-12-01"] { see("P", date, ["A1"]) }
  for _ in 0..2 { see("P", "2020-11-10", ["A2"]) }
  for date in ["2020-11-15", "2020-11-20"] { see("P", date, ["V1"]) }
  _ = band_chick("C1", "P")
  expect helpers.replace_band(a2, "A9", "2022-01-01").status() == 201

  expect report("/pairings") == "[]" and reasons() == "P 2020 third_bird null"
  expect unsettled_items()[0].adults
      .map(it => "{it.bird} {it.number} {it.days} {it.first_seen} {it.last_seen}")
    == [
      "{a1} A1 2 2020-11-01 2020-12-01",
      "{v1} V1 2 2020-11-15 2020-11-20",
      "{a2} A9 1 2020-11-10 2020-11-10",
    ]
}

fn visitor_ruled_out() {
  made = rule("P", 2020, [bird_with("A2"), bird_with("A1")])
  expect made.status() == 201 and made.text_at("status") == "standing"
  expect made.json_at("residents") == both("A1", "A2")
  expect made.json_at("affected.pairings")
    == `{"removed":[],"added":[{"season":2020,"birds":[1,2],"burrows":["P"],"since":"2020-11-10"}]}`
  expect made.text_at("affected.partnerships.added.0.ending") == "open"
  expect made.json_at("affected.partner_changes") == no_change
  expect made.int_at("affected.occupancy.removed.size") == 1
  expect made.int_at("affected.occupancy.removed.0.bird") == bird_with("V1")
  expect made.json_at("affected.chicks.removed.0.likely_parents") == "[]"
  expect made.json_at("affected.chicks.added")
    == `[{"chick":4,"season":2020,"burrow":"P","likely_parents":[1,2],"other_adults":[]}]`
  expect reasons() == ""
    and warden().get("/sightings?bird={bird_with("V1")}").int_at("items.size") == 2
}

fn refusals() {
  a1 = bird_with("A1")
  again = rule("P", 2020, [a1])
  expect again.status() == 409 and again.text_at("code") == "already_ruled"
  see("P", "2021-07-05", ["C1"])
  for id in [bird_with("C1"), a1, 999] {
    absent = rule("P", 2021, [id])
    expect absent.status() == 409 and absent.text_at("code") == "not_found_there"
  }

  expect rule("P", 2021, [a1, bird_with("A2"), bird_with("V1")]).status() == 400
  expect rule("P", 2021, [a1, a1]).status() == 400
  expect rule("P", 2021, [], " ").status() == 400 and rule("P", 2999, []).status() == 400

  ann = helpers.add_account("ann")
  body = `{"burrow":"P","season":2021,"residents":[],"reason":"Seen."}`
  expect ann.post("/rulings", body).status() == 403 and ann.delete("/rulings/1").status() == 403
  expect ann.get("/unsettled").status() == 200 and ann.get("/rulings").int_at("items.size") == 1
}

fn stranger() {
  band_birds(["B1", "B2", "W1", "W2"])
  see("Q", "2020-11-01", ["B1", "B2"])
  see("Q", "2020-11-05", ["W?"])
  expect reasons() == "Q 2020 stranger null"
  expect rule("Q", 2020, [bird_with("B1"), bird_with("B2")]).status() == 201
  expect only("/pairings?burrow=Q", "birds") == both("B1", "B2")
  expect warden().get("/sightings?burrow=Q").text_at("items.2.identity.status") == "ambiguous"
}

fn former_partner_visits() {
  b2 = bird_with("B2")
  see("Q", "2021-11-01", ["B1", "W1"])
  expect rule("Q", 2021, [bird_with("B1"), bird_with("W1")]).int_at("id") == 3
  expect only("/partnerships?bird={b2}", "ending") == "unknown"
  see("Q", "2021-12-01", ["B2"])
  expect only("/pairings?burrow=Q&season=2021", "birds") == both("B1", "W1")
  expect only("/partnerships?bird={b2}", "ending") == "separated"
  expect only("/occupancy?bird={b2}", "seasons") == "[2020]"
}

fn rivals() {
  band_birds(["D1", "D2", "D3"])
  see("R", "2020-11-01", ["D1", "D2"])
  see("S", "2020-11-02", ["D1", "D3"])
  expect reasons() == "R 2020 rival null; S 2020 rival null"
  id = rule("S", 2020, []).int_at("id")
  expect only("/pairings?burrow=R", "birds") == both("D1", "D2")
  expect report("/occupancy?burrow=S") == "[]" and reasons() == ""

  expect warden().delete("/rulings/{id}").status() == 204
  expect report("/pairings?burrow=R") == "[]"
  expect reasons() == "R 2020 rival null; S 2020 rival null"
  expect only("/rulings?status=withdrawn", "id") == "{id}"
  expect warden().delete("/rulings/{id}").status() == 404
}

fn death() {
  (e1, e2) = (band_bird("E1"), band_bird("E2"))
  see("T", "2020-10-01", ["E1"])
  see("T", "2020-11-01", ["E2"])
  expect helpers.record_death(e1, "2020-10-15").status() == 201
  expect reasons("burrow=T") == "T 2020 death null"
  made = rule("T", 2020, [e1, e2])
  expect_no_effect(made)
  expect reasons("burrow=T") == "T 2020 death {made.int_at("id")}"
}

fn corrected_residents() {
  (a1, v1, first_band) = (bird_with("A1"), bird_with("V1"), first_band_of("A2"))
  expect correct(first_band, `"number":"A7"`).json_at("affected.rulings")
    == `[{"id":1,"status":"stale"}]`
  expect report("/pairings?burrow=P") == "[]" and report("/occupancy?bird={v1}") == "[]"
  expect only("/chicks", "likely_parents") == "[{a1}]"
  expect reasons("burrow=P") == "P 2020 stale_ruling 1"
  expect unsettled_items("burrow=P")[0].adults.map(it => Int(it.bird)) == [a1, v1]
  expect reasons("bird={v1}") == "P 2020 stale_ruling 1" and reasons("bird={bird_with("A7")}") == ""

  expect correct(first_band, `"number":"A2"`).json_at("affected.rulings")
    == `[{"id":1,"status":"standing"}]`
  expect only("/pairings?burrow=P", "birds") == both("A1", "A2")

  expect withdraw_band(first_band_of("W1")).status() == 201
  expect only("/rulings?status=stale", "id") == "3"
  expect report("/pairings?burrow=Q&season=2021") == "[]"
  expect only("/partnerships?bird={bird_with("B2")}", "ending") == "open"
}
