// Any adult that a ruling doesn't name is a visitor, which counts for nothing in that burrow.
import keys
import server/scenarios
import ./helpers {
  add_burrows, band_bird, band_birds, band_chick, bird_with, both, correct, first_band_of,
  new_status, no_change, only, reasons, replace_band, report, rule, rule_for, see, unsettled_items,
  warden, with_server, withdraw_band,
}

with scenarios
with Keys, keys.KeyChecks = helpers.fake_keys()

// In 2020, P has A1, A2, their chick and the visitor V1. A2 has had a new band since.
fn visited_pair() {
  add_burrows(["P"])
  band_birds(["A1", "A2", "V1"])
  for date in ["2020-11-01", "2020-12-01"] { see("P", date, ["A1"]) }
  see("P", "2020-11-10", ["A2"])
  for date in ["2020-11-15", "2020-11-20"] { see("P", date, ["V1"]) }
  _ = band_chick("C1", "P")
  expect replace_band(bird_with("A2"), "A9", "2022-01-01").status() == 201
}

test "a visitor is no occupant and unsettles no pair, but keeps its sightings" {
  with_server(() => {
    visited_pair()
    made = rule("P", 2020, [bird_with("A2"), bird_with("A1")])
    expect made.status() == 201 and made.text_at("status") == "standing"
    expect made.json_at("residents") == both("A1", "A2")
    expect made.json_at("affected.pairings")
      == `{"removed":[],"added":[{"season":2020,"birds":[1,2],"burrows":["P"],"since":"2020-11-10"}]}`
    expect made.text_at("affected.partnerships.added.0.ending") == "open"
    expect made.json_at("affected.partner_changes") == no_change
    expect made.int_at("affected.occupancy.removed.size") == 1
    expect made.int_at("affected.occupancy.removed.0.bird") == bird_with("V1")
    expect made.json_at("affected.chicks.removed.0.likely_parents") == "[]"
    expect made.json_at("affected.chicks.added")
      == `[{"chick":4,"season":2020,"burrow":"P","likely_parents":[1,2],"other_adults":[]}]`
    expect reasons() == ""
    expect warden().get("/sightings?bird={bird_with("V1")}").int_at("items.size") == 2
  })
}

test "a visitor is still one while the ruling is stale" {
  with_server(() => {
    visited_pair()
    id = rule_for("P", 2020, ["A1", "A2"])
    (a1, v1, first_band) = (bird_with("A1"), bird_with("V1"), first_band_of("A2"))
    expect correct(first_band, `"number":"A7"`).json_at("affected.rulings")
      == new_status(id, "stale")
    expect report("/pairings?burrow=P") == "[]" and report("/occupancy?bird={v1}") == "[]"
    expect only("/chicks", "likely_parents") == "[{a1}]"
    expect reasons("burrow=P") == "P 2020 stale_ruling {id}"
    expect unsettled_items("burrow=P")[0].adults.map(it => Int(it.bird)) == [a1, v1]
    expect reasons("bird={v1}") == "P 2020 stale_ruling {id}"
    expect reasons("bird={bird_with("A7")}") == ""

    expect correct(first_band, `"number":"A2"`).json_at("affected.rulings")
      == new_status(id, "standing")
    expect only("/pairings?burrow=P", "birds") == both("A1", "A2")
  })
}

test "an ambiguous reading is no stranger where there's a ruling, and stays ambiguous" {
  with_server(() => {
    add_burrows(["Q"])
    band_birds(["B1", "B2", "W1", "W2"])
    see("Q", "2020-11-01", ["B1", "B2"])
    see("Q", "2020-11-05", ["W?"])
    expect reasons() == "Q 2020 stranger null"

    _ = rule_for("Q", 2020, ["B1", "B2"])
    expect only("/pairings?burrow=Q", "birds") == both("B1", "B2") and reasons() == ""
    expect warden().get("/sightings?burrow=Q").text_at("items.2.identity.status") == "ambiguous"
  })
}

// B1 is ruled to be with B2 in Q in 2020, and with W1 in 2021. Returns the later ruling's id.
fn rule_for_new_partner() -> Int {
  add_burrows(["Q"])
  band_birds(["B1", "B2", "W1"])
  see("Q", "2020-11-01", ["B1", "B2"])
  _ = rule_for("Q", 2020, ["B1", "B2"])
  see("Q", "2021-11-01", ["B1", "W1"])
  rule_for("Q", 2021, ["B1", "W1"])
}

test "a former partner that's entered after the ruling is a visitor, and so was alive" {
  with_server(() => {
    (_, b2) = (rule_for_new_partner(), bird_with("B2"))
    expect only("/partnerships?bird={b2}", "ending") == "unknown"
    see("Q", "2021-12-01", ["B2"])
    expect only("/pairings?burrow=Q&season=2021", "birds") == both("B1", "W1") and reasons() == ""
    expect only("/partnerships?bird={b2}", "ending") == "separated"
    expect only("/occupancy?bird={b2}", "seasons") == "[2020]"
  })
}

test "a visitor doesn't take the place of a resident whose only band is withdrawn" {
  with_server(() => {
    id = rule_for_new_partner()
    see("Q", "2021-12-01", ["B2"])
    expect withdraw_band(first_band_of("W1")).status() == 201
    expect only("/rulings?status=stale", "id") == "{id}"
    expect report("/pairings?burrow=Q&season=2021") == "[]"
    expect only("/partnerships?bird={bird_with("B2")}", "ending") == "open"
  })
}
