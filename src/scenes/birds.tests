import keys
import tasks
import server/scenarios
import ./helpers {
  add_account, add_burrows, band_bird, banding, record_death, replace_band, report, see, warden,
  with_server,
}

with scenarios
with Keys, keys.KeyChecks = helpers.fake_keys()

test "a banded bird can be found by its id, its number or part of that" {
  with_server(() => {
    add_burrows(["A1"])
    ann = add_account("ann")
    chick = `{"number":"e-100","date":"2020-02-01","burrow":"a1","is_chick":true}`
    added = warden().post("/birds", chick)
    expect added.status() == 201
    expect added.json_at("bands.0")
      == `{"id":1,"number":"E100","fitted_on":"2020-02-01","burrow":"A1","is_chick":true}`
    expect band_bird("E101", "2021-01-01") == 2

    expect ann.get("/birds/1").body == added.body and ann.get("/birds/3").status() == 404
    expect ann.get("/birds").int_at("items.size") == 2
    expect ann.get("/birds?number=E-101").int_at("items.0.id") == 2
    expect ann.get("/census").body == `{"birds":2,"dead":0,"bands":2}`
    expect ann.get("/candidates?reading=E10%3F&date=2020-12-31").body
      == `{"identity":{"status":"identified","bird":1},"candidates":[1]}`
    expect ann.get("/candidates?reading=E1*&date=2021-01-01").body
      == `{"identity":{"status":"ambiguous"},"candidates":[1,2]}`
  })
}

test "a banding that's refused adds no bird" {
  with_server(() => {
    _ = band_bird("E100")
    expect warden().post("/birds", banding("e 100", "2020-01-01")).text_at("code") == "number_taken"
    expect warden().post("/birds", banding("E10?", "2020-01-01")).text_at("field") == "number"
    expect warden().post("/birds", banding("E101", "2027-03-02")).text_at("field") == "date"
    expect warden().post("/birds", banding("E101", "0020-01-01")).text_at("field") == "date"
    nowhere = `{"number":"E101","date":"2020-01-01","burrow":"Z9"}`
    expect warden().post("/birds", nowhere).text_at("code") == "unknown_burrow"
    expect add_account("ann").post("/birds", banding("E101", "2020-01-01")).status() == 403
    expect warden().get("/census").int_at("birds") == 1
  })
}

test "when two wardens enter one banding at once, there's one bird" {
  with_server(() => {
    wardens = [warden(), add_account("hemi", "warden")]
    statuses = simulate(only: [], () => {
      tasks.map_index(2, i => wardens[i].post("/birds", banding("E100", "2020-01-01")).status())
    })

    expect statuses.sorted() == [201, 409]
    expect warden().get("/census").int_at("birds") == 1
  })
}

fn candidates(reading: Str, date: Str) -> Text {
  warden().get("/candidates?reading={reading}&date={date}").json_at("candidates")
}

test "a bird is one bird through all of its bands" {
  with_server(() => {
    bird = band_bird("E100", "1990-11-01")
    expect replace_band(bird, "E300", "2020-11-01").status() == 201
    expect replace_band(bird, "E200", "2005-11-01").text_at("bands.1.number") == "E200"
    expect warden().get("/census").body == `{"birds":1,"dead":0,"bands":3}`
    expect candidates("E200", "2010-01-01") == "[1]" and candidates("E100", "2010-01-01") == "[]"
    expect warden().get("/birds?number=E100").int_at("items.0.bands.size") == 3
    expect warden().post("/birds", banding("E300", "2020-11-01")).status() == 409
  })
}

test "a late replacement keeps the bird's bands, and its sightings from outside the new band's time" {
  with_server(() => {
    add_burrows(["A1"])
    bird = band_bird("E100", "2010-11-01")
    bands = replace_band(bird, "E300", "2020-11-01")
    for date in ["2015-10-31", "2015-11-01", "2015-11-02"] { see("A1", date, ["E100"]) }
    for number in ["E200", "E300"] { see("A1", "2020-11-01", [number]) }
    checks = report("/checks")
    expect identified_checks(bird) == [1, 2, 3, 5]

    expect replace_band(bird, "E200", "2015-11-01").text_at("code") == "seen_later"
    confirmed = `{"number":"E200","date":"2015-11-01","is_confirmed":true}`
    replaced = warden().post("/birds/{bird}/replacements", confirmed)
    expect replaced.json_at("bands.0") == bands.json_at("bands.0")
    expect replaced.json_at("bands.2") == bands.json_at("bands.1")
    expect report("/checks") == checks and identified_checks(bird) == [1, 2, 4, 5]
  })
}

fn identified_checks(bird: Int) -> List<Int> {
  seen = warden().get("/sightings?bird={bird}")
  List.filled_by(seen.int_at("items.size"), at => seen.int_at("items.{at}.check_id"))
}

test "a replacement has to fall within the bird's banded life" {
  with_server(() => {
    (bird, _) = (band_bird("E100", "2010-11-01"), band_bird("E101"))
    expect record_death(bird, "2020-01-01").text_at("died_on") == "2020-01-01"
    expect replace_band(bird, "E200", "2010-10-31").text_at("code") == "not_yet_banded"
    expect replace_band(bird, "E200", "2010-11-01").text_at("error").contains("on one day")
    expect replace_band(bird, "E200", "2020-01-02").text_at("error").contains("after its death")
    expect replace_band(bird, "E101", "2016-01-01").text_at("code") == "number_taken"
    expect replace_band(9, "E200", "2016-01-01").status() == 404
    expect warden().get("/census").body == `{"birds":2,"dead":1,"bands":2}`
  })
}

test "a death ends a bird's sightings, until it's withdrawn" {
  with_server(() => {
    bird = band_bird("E100", "2010-11-01")
    expect record_death(bird, "2010-10-31").status() == 409
    expect record_death(bird, "2030-01-01").status() == 400
    expect record_death(bird, "2020-01-01").status() == 201
    expect record_death(bird, "2021-01-01").text_at("code") == "already_dead"
    expect candidates("E100", "2020-01-02") == "[]"
    expect warden().delete("/birds/{bird}/death").status() == 204
    expect warden().delete("/birds/{bird}/death").status() == 404
    expect candidates("E100", "2020-01-02") == "[1]"
  })
}

test "of a death and a later replacement that are sent at once, only one is saved" {
  with_server(() => {
    bird = band_bird("E100")
    statuses = simulate(only: [], () => tasks.map_index(2, i => {
      if i == 0 { return record_death(bird, "2020-01-01").status() }
      replace_band(bird, "E200", "2021-01-01").status()
    }))

    expect statuses.sorted() == [201, 409]
  })
}
