// Making, refusing, listing and withdrawing rulings, and what makes one stale. What one does to the
// reports is in visitors.tests and rivals.tests.
import json
import keys
import tasks
import server/scenarios
import ./helpers {
  add_account, add_burrows, affected_fields, affected_lists, band_bird, band_birds, band_chick,
  banding, correct, enter_check, first_band_of, new_status, only, reasons, report, rule, rule_for,
  see, warden, with_server, withdraw_band,
}

with scenarios
with Keys, keys.KeyChecks = helpers.fake_keys()

// Birds 1, 2 and 3 are found in A1 in 2020.
fn crowd() {
  add_burrows(["A1", "A2"])
  band_birds(["E100", "E101", "E102"])
  see("A1", "2020-11-01", ["E100", "E101", "E102"])
}

test "a ruling settles a burrow, and says what it affected" {
  with_server(() => {
    crowd()
    made = rule("a1", 2020, [2, 1])
    expect made.status() == 201
      and made.body.starts_with(
        `{"id":1,"burrow":"A1","season":2020,"residents":[1,2],"reason":"They fed the chick.","made_by":1,`
      )

    expect made.text_at("made_at").starts_with("2027-03-01")
      and made.text_at("status") == "standing"
    expect made.json_at("affected.pairings.added") == report("/pairings")
    expect made.json_at("affected.pairings.added.0.birds") == "[1,2]"
    expect made.int_at("affected.occupancy.removed.0.bird") == 3
    expect report("/unsettled") == "[]"

    // A correction's report takes it into account.
    expect correct(1, `"number":"E900"`).int_at("affected.pairings.removed.size") == 1
  })
}

test "a ruling gets the first refusal that applies, which changes nothing" {
  with_server(() => {
    crowd()
    expect rule("A1", 2020, [1]).status() == 201
    for residents in ["[1,2,3]", "[1,1]", "null", `["1"]`] {
      body = `{"burrow":"A1","season":2020,"reason":"Seen.","residents":` + "{residents}}"
      expect warden().post("/rulings", body).status() == 400
    }

    for reason in ["", " ", "\t\n", "\u{a0}", "\u{0}"] {
      expect rule("A1", 2021, [], reason).status() == 400
    }

    expect rule("A1", 2020, [9], " ").status() == 400
    expect rule("A3", 2020, [9]).text_at("code") == "unknown_burrow"
    expect rule("A1", 2027, [9]).text_at("field") == "season"
    expect rule("A1", 2020, [9]).text_at("code") == "already_ruled"
    expect rule("A1", 2021, [1]).text_at("code") == "not_found_there"
    expect rule("A2", 2020, [1]).text_at("code") == "not_found_there"
    expect rule("A1", 2026, []).int_at("id") == 2
  })
}

test "a ruling is a conflict if there's one already, or a resident wasn't there as an adult" {
  with_server(() => {
    crowd()
    chick = band_chick("C1", "A1")
    see("A1", "2021-07-05", ["C1"])
    expect rule("A1", 2020, [1, 2]).status() == 201

    again = rule("A1", 2020, [1])
    expect again.status() == 409 and again.text_at("code") == "already_ruled"
    for id in [chick, 1, 999] {
      absent = rule("A1", 2021, [id])
      expect absent.status() == 409 and absent.text_at("code") == "not_found_there"
    }

    // These aren't conflicts, since no records could make them right.
    expect rule("A1", 2021, [1, 2, 3]).status() == 400 and rule("A1", 2021, [1, 1]).status() == 400
    expect rule("A1", 2999, []).status() == 400
    expect ids("") == [1]
  })
}

test "a bird is found where it's banded, but not by an ambiguous reading" {
  with_server(() => {
    crowd()
    see("A2", "2021-11-01", ["E10?"])
    _ = warden().post("/birds", `{"number":"F1","date":"2021-11-01","burrow":"A2"}`)
    expect rule("A2", 2021, [1, 4]).text_at("code") == "not_found_there"
    expect rule("A2", 2021, [4]).status() == 201
  })
}

test "of two rulings that are made at once for a burrow's season, one is refused" {
  with_server(() => {
    crowd()
    made = simulate(only: [], () => tasks.map_index(2, i => rule("A1", 2020, [1, 2 + i])))
    expect made.map(reply => reply.status()).sorted() == [201, 409]
    for reply in made {
      if reply.status() == 201 {
        expect reply.json_at("affected.pairings.added") == report("/pairings")
      } else {
        expect reply.text_at("code") == "already_ruled"
      }
    }
  })
}

test "a ruling is saved once, and a retry is told what it affected, whatever fails" {
  with_server(() => {
    crowd()
    client = warden().with_header("idempotency-key", "k")
    body = `{"burrow":"A1","season":2020,"residents":[1,2],"reason":"Seen."}`
    _ = simulate(() => client.post("/rulings", body))
    expect client.post("/rulings", body).json_at("affected.pairings.added.0.birds") == "[1,2]"
  })
}

fn ids(query: Str) -> List<Int> {
  listed = warden().get("/rulings?{query}")
  List.filled_by(listed.int_at("items.size"), at => listed.int_at("items.{at}.id"))
}

test "a withdrawn ruling stays on record, counts for nothing, and makes way for another" {
  with_server(() => {
    crowd()
    before = (report("/unsettled"), report("/occupancy"))
    made = rule("A1", 2020, [1, 2])
    (whole, _) = made.body.cut_text(`,"affected"`)
    expect report("/rulings") == "[{whole}}]"

    expect warden().delete("/rulings/1").status() == 204
    expect (report("/unsettled"), report("/occupancy")) == before
    expect report("/rulings") == "[{whole.replace("standing", "withdrawn")}}]"
    for id in [1, 2] { expect warden().delete("/rulings/{id}").status() == 404 }
    expect rule("A1", 2020, [2, 3]).json_at("affected.pairings.added.0.birds") == "[2,3]"
  })
}

test "a ruling is stale for as long as a resident isn't found there, and blocks no change" {
  with_server(() => {
    crowd()
    expect rule("A1", 2020, [1, 2]).status() == 201
    death = `{"date":"2020-10-01","is_confirmed":true}`
    expect warden().post("/birds/1/death", death).status() == 201
    expect ids("status=stale") == [1] and rule("A1", 2020, [2]).text_at("code") == "already_ruled"
    expect warden().delete("/birds/1/death").status() == 204
    expect ids("status=standing") == [1]

    expect warden().delete("/checks/1").status() == 204
    expect report("/unsettled")
      == `[{"season":2020,"burrow":"A1","ruling":1,"adults":[],"reason":"stale_ruling"}]`
    see("A1", "2021-06-30", ["E100", "E101"])
    expect ids("status=standing") == [1] and report("/unsettled") == "[]"
  })
}

test "rulings are listed by id, and found by burrow, season and status" {
  with_server(() => {
    crowd()
    (_, _, _) = (rule("A2", 2021, []), rule("A1", 2021, []), rule("A1", 2020, [1]))
    _ = warden().delete("/rulings/2")
    expect ids("") == [1, 2, 3] and ids("burrow=a1") == [2, 3] and ids("season=2021") == [1, 2]
    expect ids("status=standing") == [1, 3] and ids("status=stale").is_empty()
    expect ids("burrow=A1&season=2021&status=withdrawn") == [2]
    expect warden().get("/rulings?status=open").status() == 400
  })
}

test "a volunteer can read the rulings, and can't make or withdraw one" {
  with_server(() => {
    crowd()
    (_, ann) = (rule("A1", 2020, [1, 2]), add_account("ann"))
    before = report("/rulings")
    body = `{"burrow":"A2","season":2020,"residents":[],"reason":"Seen."}`
    expect ann.post("/rulings", body).status() == 403 and ann.delete("/rulings/1").status() == 403
    expect ann.get("/rulings").json_at("items") == before and ann.get("/unsettled").status() == 200
  })
}

test "a correction lists each ruling whose status it changed, and no other" {
  with_server(() => {
    crowd()
    for season in [2021, 2022, 2023] { see("A1", "{season}-11-01", ["E100", "E101"]) }
    for season in [2023, 2022, 2021] { expect rule("A1", season, [1]).status() == 201 }
    (_, _) = (rule("A1", 2020, [2]), warden().delete("/rulings/2"))
    expect correct(1, `"number":"E900"`).json_at("affected.rulings")
      == `[{"id":1,"status":"stale"},{"id":3,"status":"stale"}]`
    expect correct(1, `"number":"E901"`).json_at("affected.rulings") == "[]"

    // As a chick of 2020, it's an adult from 2022.
    made = correct(1, `"number":"E100","date":"2020-10-01","is_chick":true`)
    expect made.json_at("affected.rulings") == `[{"id":1,"status":"standing"}]`
    expect warden().get("/corrections/3").body == made.body

    gone = withdraw_band(2)
    expect gone.json_at("affected.rulings") == `[{"id":4,"status":"stale"}]`
    expect warden().get("/rulings").json_at("items.3.residents") == "[2]"
  })
}

test "a ruling doesn't follow a band that's moved to another bird" {
  with_server(() => {
    add_burrows(["P"])
    (d1, d2, _) = (band_bird("D1"), band_bird("D2"), band_bird("D7", "2019-11-01"))
    see("P", "2020-11-01", ["D7", "D2"])
    _ = band_chick("D8", "P")
    id = rule_for("P", 2020, ["D7", "D2"])

    made = correct(first_band_of("D7"), "\"bird\":{d1}")
    expect affected_fields(made)[..4] == ["rulings", "birds_before", "birds_after", "sightings"]
    expect affected_fields(made)[4..] == affected_lists
    expect made.int_at("affected.birds_before") == 4 and made.int_at("affected.birds_after") == 3
    expect made.json_at("affected.rulings") == new_status(id, "stale")
    expect report("/pairings") == "[]" and only("/chicks", "likely_parents") == "[{d2}]"
    expect reasons() == "P 2020 stale_ruling {id}"
  })
}

test "a late banding can make a ruling stale, and doesn't say so" {
  with_server(() => {
    add_burrows(["P"])
    band_birds(["J11", "K11"])
    see("P", "2020-11-01", ["J1?", "K11"])
    _ = rule_for("P", 2020, ["J11", "K11"])

    late = warden().post("/birds", banding("J12", "2016-11-01"))
    expect late.status() == 201 and not late.contains("affected")
    expect only("/rulings", "status") == "stale" and report("/pairings") == "[]"
  })
}

test "a volunteer who withdraws their check can make a ruling stale" {
  with_server(() => {
    add_burrows(["P"])
    band_birds(["N1", "N2"])
    ann = add_account("ann")
    path = "/checks/{enter_check(ann, "P", "2020-11-01", ["N1", "N2"]).int_at("id")}"
    _ = rule_for("P", 2020, ["N1", "N2"])

    expect ann.delete(path).status() == 204
    expect only("/rulings", "status") == "stale" and report("/pairings") == "[]"
    expect warden().get(path).status() == 404
  })
}

test "a ruling's reason may be long but not blank, and a correction's blank but not long" {
  with_server(() => {
    add_burrows(["P"])
    _ = band_bird("E100")
    (band, long) = (first_band_of("E100"), "a".repeat(1001))
    for (reason, status) in [(" ", 201), (long[..], 400)] {
      body = json.object().text("number", "E{status}").text("reason", reason).finish()
      expect warden().post("/bands/{band}/corrections", body).status() == status
    }

    expect rule("P", 2020, [], " ").status() == 400 and rule("P", 2020, [], long).status() == 201
  })
}
