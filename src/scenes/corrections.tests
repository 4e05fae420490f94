import keys
import tasks
import server/scenarios { Reply }
import ./helpers {
  add_burrows, band_bird, band_birds, band_chick, correct, record_death, replace_band, report, see,
  warden, with_server, withdraw_band,
}

with scenarios
with Keys, keys.KeyChecks = helpers.fake_keys()

test "a replacement that was entered as a new bird is put right, and a change of partner goes" {
  with_server(() => {
    add_burrows(["A1"])
    (_, _, _) = (band_bird("E100"), band_bird("E101"), band_bird("E200", "2020-10-01"))
    see("A1", "2019-11-01", ["E100", "E101"])
    see("A1", "2020-11-01", ["E100", "E200"])
    _ = band_chick("C1", "A1", "2021-02-01")

    made = correct(3, `"bird":2`)
    expect made.status() == 201
      and made.int_at("before.bird") == 3
      and made.int_at("after.bird") == 2
    expect made.int_at("affected.birds_before") == 4 and made.int_at("affected.birds_after") == 3
    expect made.int_at("affected.sightings.size") == 1
    expect made.json_at("affected.sightings.0.candidates") == `{"removed":[3],"added":[2]}`
    expect made.json_at("affected.pairings.added.0.birds") == "[1,2]"
    expect made.int_at("affected.partnerships.removed.size") == 2
    expect made.json_at("affected.partnerships.added.0.seasons") == "[2019,2020]"
    expect made.int_at("affected.partner_changes.removed.0.new_partner") == 3
    expect made.json_at("affected.occupancy.added.0.seasons") == "[2019,2020]"
    expect made.json_at("affected.chicks.removed.0.likely_parents") == "[1,3]"
    expect made.json_at("affected.chicks.added.0.likely_parents") == "[1,2]"
    expect report("/partner-changes") == "[]" and warden().get("/birds/3").status() == 404

    // The opposite correction makes a bird again, and the first one's report stays as it was.
    expect correct(3, `"is_new_bird":true`).int_at("affected.partner_changes.added.0.new_partner")
      == 5
    expect warden().get("/corrections/1").body == made.body
    expect warden().get("/corrections?band=3").int_at("items.size") == 2
    expect report("/corrections?band=1") == "[]"
  })
}

test "a corrected number can take away the evidence of a separation, though it's another bird's" {
  with_server(() => {
    add_burrows(["A1", "A2"])
    band_birds(["E100", "E101", "E102", "E555"])
    see("A1", "2019-11-01", ["E100", "E101"])
    see("A1", "2020-11-01", ["E100", "E102"])
    see("A2", "2020-11-01", ["*01"])
    made = correct(4, `"number":"E501"`)
    expect made.text_at("affected.sightings.0.after.status") == "ambiguous"
    expect made.text_at("affected.partnerships.removed.0.ending") == "separated"
    expect made.text_at("affected.partnerships.added.0.ending") == "unknown"
  })
}

test "a correction changes only the fields that it gives" {
  with_server(() => {
    add_burrows(["A1"])
    _ = band_bird("E100")
    expect correct(1, `"burrow":"A1","is_chick":true`).int_at("affected.chicks.added.size") == 1
    expect correct(1, `"date":"2016-02-01"`).json_at("after")
      == `{"bird":1,"number":"E100","date":"2016-02-01","burrow":"A1","is_chick":true}`
    expect correct(1, `"burrow":null`).json_at("after.burrow") == "null"
  })
}

test "a withdrawn replacement leaves the old band on, and a bird goes with its last band" {
  with_server(() => {
    add_burrows(["A1"])
    _ = replace_band(band_bird("E100"), "E200", "2020-10-01")
    see("A1", "2020-11-01", ["E100"])
    made = withdraw_band(2)
    expect made.json_at("after") == "null" and made.int_at("affected.sightings.0.after.bird") == 1
    expect withdraw_band(2).status() == 404
    expect withdraw_band(1).int_at("affected.birds_after") == 0
    expect warden().get("/census").body == `{"birds":0,"dead":0,"bands":0}`
  })
}

test "a correction that would make a bird's record impossible changes nothing" {
  with_server(() => {
    _ = replace_band(band_bird("E100"), "E200", "2020-10-01")
    _ = record_death(band_bird("E101"), "2018-01-01")
    before = report("/birds")
    expect correct(1, `"number":"E101"`).text_at("code") == "number_taken"
    expect correct(1, `"number":"e-100"`).text_at("code") == "no_change"
    expect correct(3, `"is_new_bird":true`).text_at("code") == "no_change"
    expect correct(1, `"date":"2020-10-01"`).text_at("error").contains("on one day")
    expect correct(1, `"date":"2030-01-01"`).text_at("field") == "date"
    expect correct(1, `"burrow":"A1"`).text_at("code") == "unknown_burrow"
    expect correct(1, `"bird":9`).text_at("code") == "unknown_bird"
    expect correct(1, `"bird":2,"is_new_bird":true`).status() == 400
    expect correct(2, `"bird":2`).text_at("error").contains("after its death")
    expect correct(2, `"is_chick":true`).text_at("error").contains("as a chick")
    expect withdraw_band(3).text_at("code") == "has_death"
    expect correct(9, `"bird":1`).status() == 404
    expect report("/birds") == before and report("/corrections") == "[]"
  })
}

test "a dead bird's earlier band can be split off, and its latest can't be moved" {
  with_server(() => {
    (bird, other) = (band_bird("K1", "2010-01-01"), band_bird("M510"))
    replaced = replace_band(bird, "K2", "2018-01-01")
    (earlier, latest) = (replaced.int_at("bands.0.id"), replaced.int_at("bands.1.id"))
    expect record_death(bird, "2022-01-01").status() == 201

    for fields in [`"is_new_bird":true`, "\"bird\":{other}"] {
      refused = correct(latest, fields)
      expect refused.status() == 409 and refused.text_at("code") == "has_death"
    }

    expect report("/corrections") == "[]" and warden().get("/census").int_at("birds") == 2

    expect correct(earlier, `"is_new_bird":true`).status() == 201
    expect warden().get("/census").int_at("birds") == 3
    expect warden().get("/birds?number=K1").json_at("items.0.died_on") == "null"
    expect warden().get("/birds?number=K2").text_at("items.0.died_on") == "2022-01-01"
  })
}

// Gives a new bird some bands, and returns their ids in order of date. A third is entered late.
fn band_many_times(tag: Int, count: Int) -> (Int, List<Int>) {
  bird = band_bird("E{tag}X0", "2010-01-01")
  for year in [2018, 2014][..count - 1] { _ = replace_band(bird, "E{tag}X{year}", "{year}-01-01") }
  found = warden().get("/birds/{bird}")
  (bird, List.filled_by(count, at => found.int_at("bands.{at}.id")))
}

test "no correction parts a death from the band that the bird wore last, and any other may be made" {
  set_time_limit(120s)
  (count, is_dead) = (each(1..4), each(true, false))
  with_server(() => {
    var tag = 0
    for at in 0..count {
      for destination in ["own", "other", "new"] {
        // These keep the band's place among the others, or make it the first or the last.
        for date in ["{[2010, 2014, 2018][at + 3 - count]}-06-01", "2005-01-01", "2020-01-01"] {
          tag += 1
          (bird, bands) = band_many_times(tag, count)
          if is_dead { _ = record_death(bird, "2022-01-01") }
          other = band_bird("F{tag}", "2000-01-01")
          move = match destination {
            "own" => "\"bird\":{bird}"
            "other" => "\"bird\":{other}"
            else => `"is_new_bird":true`
          }

          before = warden().get("/birds/{bird}")
          made = correct(bands[at], "{move},\"date\":\"{date}\"")
          wearer = warden().get("/birds?number={before.text_at("bands.{count - 1}.number")}")
          expect wearer.json_at("items.0.died_on") == before.json_at("died_on")

          leaves = destination == "other" or (destination == "new" and count > 1)
          if is_dead and at == count - 1 and leaves {
            expect made.status() == 409 and made.text_at("code") == "has_death"
            expect wearer.json_at("items.0") == before.body
          } else {
            expect made.status() == 201
          }
        }
      }
    }
  })
}

test "corrections that are made at once each report their own effects" {
  with_server(() => {
    add_burrows(["A1"])
    (_, _) = (band_bird("E100"), band_bird("E101"))
    see("A1", "2020-11-01", ["E200", "E201"])
    made =
      simulate(only: [], () => tasks.map_index(2, i => correct(i + 1, "\"number\":\"E20{i}\"")))
    for i, reply in made {
      expect reply.int_at("affected.sightings.size") == 1
      expect reply.int_at("affected.sightings.0.after.bird") == i + 1
    }

    // It takes both to make the pair, so whichever is second has to report it.
    expect made.sum(reply => reply.int_at("affected.pairings.added.size")) == 1
  })
}

test "a correction is saved once, with its report, whatever fails" {
  with_server(() => {
    (_, _) = (band_bird("E100"), band_bird("E200", "2020-10-01"))
    client = warden().with_header("idempotency-key", "k")
    body = `{"reason":"It was a replacement.","bird":1}`
    _ = simulate(() => client.post("/bands/2/corrections", body))
    expect client.post("/bands/2/corrections", body).int_at("affected.birds_before") == 2
    expect warden().get("/corrections").int_at("items.size") == 1
    expect warden().get("/census").int_at("birds") == 1
  })
}

test "a volunteer can read a correction, and can't make one" {
  with_server(() => {
    (_, ann) = (band_bird("E100"), helpers.add_account("ann"))
    expect ann.post("/bands/1/corrections", `{"reason":"A slip.","number":"E101"}`).status() == 403
    expect correct(1, `"number":"E101"`).body == ann.get("/corrections/1").body
  })
}
