// A bird that makes two couples in a season, and what a ruling does to each of them.
import keys
import tasks
import server/scenarios
import ./helpers {
  add_burrows, affected_fields, affected_lists, band_bird, band_birds, band_chick, bird_with, both,
  correct, expect_no_effect, first_band_of, new_status, no_change, only, reasons, report, rule,
  rule_for, see, warden, with_server,
}

with scenarios
with Keys, keys.KeyChecks = helpers.fake_keys()

// In 2020, A1 makes a couple with A2 in P, and with A3 in Q.
fn two_couples() {
  add_burrows(["P", "Q"])
  band_birds(["A1", "A2", "A3"])
  see("Q", "2020-10-20", ["A1", "A3"])
  see("P", "2020-11-01", ["A1", "A2"])
}

// Each has a chick in its burrow. A4 hasn't been seen, and R and S haven't been checked.
fn two_couples_with_chicks() {
  two_couples()
  add_burrows(["R", "S"])
  _ = band_bird("A4")
  _ = band_chick("C1", "P")
  _ = band_chick("C2", "Q")
}

test "a ruling's two residents are a pair, though one makes another couple" {
  with_server(() => {
    two_couples_with_chicks()
    expect report("/pairings") == "[]" and reasons() == "P 2020 rival null; Q 2020 rival null"

    made = rule("P", 2020, [bird_with("A1"), bird_with("A2")])
    expect made.json_at("affected.pairings")
      == `{"removed":[],"added":[{"season":2020,"birds":[1,2],"burrows":["P"],"since":"2020-11-01"}]}`
    expect made.json_at("affected.partnerships.added") == report("/partnerships")
    expect only("/partnerships", "ending") == "open"
    expect made.json_at("affected.chicks.removed")
      == `[{"chick":5,"season":2020,"burrow":"P","likely_parents":[],"other_adults":[1,2]}]`
    expect made.json_at("affected.chicks.added")
      == `[{"chick":5,"season":2020,"burrow":"P","likely_parents":[1,2],"other_adults":[]}]`
    expect made.json_at("affected.occupancy") == no_change
  })
}

test "a couple that loses to a ruled pair still occupies its burrow, and has no chick" {
  with_server(() => {
    two_couples_with_chicks()
    _ = rule_for("P", 2020, ["A1", "A2"])
    expect reasons() == "Q 2020 rival null"
    for (number, burrow) in [("A1", "P"), ("A1", "Q"), ("A3", "Q")] {
      expect only("/occupancy?bird={bird_with(number)}&burrow={burrow}", "seasons") == "[2020]"
    }

    expect only("/chicks?burrow=Q", "likely_parents") == "[]"
    expect only("/chicks?burrow=Q", "other_adults") == both("A1", "A3")
  })
}

test "a couple that loses to a ruled pair still counts against a further couple" {
  with_server(() => {
    two_couples_with_chicks()
    _ = rule_for("P", 2020, ["A1", "A2"])
    see("R", "2020-11-05", ["A3", "A4"])
    expect reasons() == "Q 2020 rival null; R 2020 rival null"
    expect only("/pairings", "birds") == both("A1", "A2")
  })
}

test "a ruled pair has every burrow where it's a couple, until the ruling is withdrawn" {
  with_server(() => {
    two_couples_with_chicks()
    id = rule_for("P", 2020, ["A1", "A2"])
    see("R", "2020-11-05", ["A3", "A4"])
    see("S", "2020-10-05", ["A1", "A2"])
    expect report("/pairings")
      == `[{"season":2020,"birds":[1,2],"burrows":["P","S"],"since":"2020-10-05"}]`
    expect reasons() == "Q 2020 rival null; R 2020 rival null"

    expect warden().delete("/rulings/{id}").status() == 204
    expect report("/pairings") == "[]" and only("/chicks?burrow=P", "likely_parents") == "[]"
    expect reasons() == "P 2020 rival null; Q 2020 rival null; R 2020 rival null; S 2020 rival null"
  })
}

test "a ruling that one burrow had no residents leaves the other's couple a pair, until it's withdrawn" {
  with_server(() => {
    two_couples()
    id = rule_for("Q", 2020, [])
    expect only("/pairings?burrow=P", "birds") == both("A1", "A2")
    expect report("/occupancy?burrow=Q") == "[]" and reasons() == ""

    expect warden().delete("/rulings/{id}").status() == 204
    expect report("/pairings?burrow=P") == "[]"
    expect reasons() == "P 2020 rival null; Q 2020 rival null"
    expect only("/rulings?status=withdrawn", "id") == "{id}"
    expect warden().delete("/rulings/{id}").status() == 404
  })
}

test "a ruling that gives a bird a second partner undoes the pair, until either is withdrawn" {
  with_server(() => {
    two_couples()
    pairs = rule("P", 2020, [1, 2]).json_at("affected.pairings.added")
    second = rule("Q", 2020, [1, 3])
    expect second.status() == 201 and second.text_at("status") == "standing"
    expect second.json_at("affected.pairings.removed") == pairs and report("/pairings") == "[]"
    expect reasons() == "P 2020 rival 1; Q 2020 rival 2"

    expect warden().delete("/rulings/1").status() == 204
    expect only("/pairings", "birds") == "[1,3]" and reasons() == "P 2020 rival null"
  })
}

test "of two such rulings that are made at once, the later is told that it undid the pair" {
  with_server(() => {
    two_couples()
    made = simulate(only: [], () => tasks.map_index(2, i => rule(["P", "Q"][i], 2020, [1, 2 + i])))
    expect made.all(reply => reply.status() == 201) and report("/pairings") == "[]"
    told = made.map(reply => {
      (reply.int_at("affected.pairings.removed.size"), reply.int_at("affected.pairings.added.size"))
    })

    expect told.sorted() == [(0, 1), (1, 0)]
  })
}

// B1 is with B2 in T in 2019, and with B3 in 2020, when B3 is also with B4 in U.
fn new_partner_with_rival() {
  add_burrows(["T", "U"])
  band_birds(["B1", "B2", "B3", "B4"])
  see("T", "2019-11-01", ["B1", "B2"])
  see("T", "2020-11-01", ["B1", "B3"])
  see("U", "2020-11-02", ["B3", "B4"])
}

test "a ruled pair ends the last partnership, and is a change of partner" {
  with_server(() => {
    new_partner_with_rival()
    expect only("/partnerships?bird={bird_with("B2")}", "ending") == "open"

    _ = rule_for("T", 2020, ["B1", "B3"])
    expect only("/pairings?season=2020", "birds") == both("B1", "B3")
    expect only("/partnerships?bird={bird_with("B2")}", "ending") == "unknown"
    expect ["bird", "season", "former_partner", "new_partner", "cause"].map(
      field => only("/partner-changes", field)
    ) == ["{bird_with("B1")}", "2020", "{bird_with("B2")}", "{bird_with("B3")}", "unknown"]
  })
}

test "a correction that makes the ruling stale undoes its pair, and the opposite one restores it" {
  with_server(() => {
    new_partner_with_rival()
    id = rule_for("T", 2020, ["B1", "B3"])
    (first_band, pairs, changes) =
      (first_band_of("B3"), report("/pairings?season=2020"), report("/partner-changes"))
    away = correct(first_band, `"number":"B7"`)
    expect away.json_at("affected.rulings") == new_status(id, "stale")
    expect away.json_at("affected.pairings.removed") == pairs
    expect away.json_at("affected.partner_changes.removed") == changes
    expect only("/partnerships?bird={bird_with("B2")}", "ending") == "open"

    back = correct(first_band, `"number":"B3"`)
    expect back.json_at("affected.rulings") == new_status(id, "standing")
    expect back.json_at("affected.pairings.added") == pairs
    expect back.json_at("affected.partner_changes.added") == changes
  })
}

test "a ruling whose one resident died before the other turned up is no rival" {
  with_server(() => {
    add_burrows(["V", "W"])
    (e1, e2, _) = (band_bird("E1"), band_bird("E2"), band_bird("E3"))
    see("V", "2020-10-01", ["E1"])
    see("V", "2020-11-01", ["E2"])
    expect helpers.record_death(e1, "2020-10-15").status() == 201
    see("W", "2020-11-02", ["E2", "E3"])
    expect only("/pairings?bird={e2}", "birds") == both("E2", "E3")

    made = rule("V", 2020, [e1, e2])
    expect_no_effect(made)
    expect reasons("burrow=V") == "V 2020 death {made.int_at("id")}"
    expect only("/pairings?bird={e2}", "birds") == both("E2", "E3")
  })
}

test "a ruling with a lone resident is no rival" {
  with_server(() => {
    add_burrows(["V", "W"])
    band_birds(["E2", "E3"])
    see("V", "2021-11-01", ["E2"])
    see("W", "2021-11-02", ["E2", "E3"])
    expect_no_effect(rule("V", 2021, [bird_with("E2")]))
    expect only("/pairings?burrow=W&season=2021", "birds") == both("E2", "E3")
  })
}

test "stray visits make a faithful pair separated, until a warden rules" {
  with_server(() => {
    add_burrows(["P", "Q"])
    band_birds(["A1", "A2", "A3", "A4"])
    for year in 2019..=2021 { see("P", "{year}-11-01", ["A1", "A2"]) }
    see("P", "2020-12-01", ["A4"])
    see("Q", "2020-10-20", ["A1"])
    see("Q", "2021-01-20", ["A3"])
    expect partnerships() == ["[1,2] [2019] separated", "[1,3] [2020] unknown", "[1,2] [2021] open"]
    expect reasons() == "P 2020 third_bird null"

    made = rule("P", 2020, [bird_with("A1"), bird_with("A2")])
    expect affected_fields(made) == affected_lists
    expect made.int_at("affected.partner_changes.removed.size") == 2
    expect partnerships() == ["[1,2] [2019,2020,2021] open"] and reasons() == "Q 2020 rival null"
  })
}

// Each partnership's birds, seasons and ending.
fn partnerships() -> List<Text> {
  listed = warden().get("/partnerships")
  List.filled_by(listed.int_at("items.size"), at => {
    (birds, seasons) = (listed.json_at("items.{at}.birds"), listed.json_at("items.{at}.seasons"))
    "{birds} {seasons} {listed.text_at("items.{at}.ending")}"
  })
}
