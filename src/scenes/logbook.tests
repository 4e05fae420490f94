// A warden's entries on one server, with what each should lead to. Each part goes on from the last.
import keys
import server/scenarios
import ./helpers {
  add_burrows, band_bird, band_chick, bird_with, correct, record_death, replace_band, report, see,
  warden, with_server,
}

with scenarios
with Keys, keys.KeyChecks = helpers.fake_keys()

test "a warden's logbook leads to the right reports" {
  with_server(() => {
    add_burrows(["U", "V", "X", "Y", "Z"])
    late_chick()
    late_chick_half_read()
    mistyped_death()
    mistyped_replacement()
    replacement_that_still_fits()
    dead_bird_split()
    season_with_no_news()
  })
}

// The identity of the last reading in the latest check of that burrow.
fn last_identity(burrow: Str) -> Text {
  seen = warden().get("/sightings?burrow={burrow}")
  seen.json_at("items.{seen.int_at("items.size") - 1}.identity")
}

fn identified(bird: Int) -> Text { "\{\"status\":\"identified\",\"bird\":{bird}}" }

// The only pair in that burrow and season.
fn pair_in(burrow: Str, season: Int) -> Text {
  pairs = warden().get("/pairings?burrow={burrow}&season={season}")
  expect pairs.int_at("items.size") == 1
  pairs.json_at("items.0.birds")
}

fn late_chick() {
  (h1, h2) = (band_bird("H1"), band_bird("H2"))
  see("Z", "2020-12-01", ["H1", "H2"])
  h3 = band_chick("H3", "Z", "2021-06-20")
  see("Z", "2021-07-05", ["H1", "H3"])
  expect last_identity("Z") == identified(h3)
  see("Z", "2021-11-01", ["H2"])

  expect pair_in("Z", 2020) == "[{h1},{h2}]" and pair_in("Z", 2021) == "[{h1},{h2}]"
  expect report("/partnerships")
    == `[{"birds":[1,2],"first_season":2020,"last_season":2021,"seasons":[2020,2021],"ending":"open"}]`
  expect report("/pairings?bird={h3}") == "[]" and report("/occupancy?bird={h3}") == "[]"
  expect report("/chicks")
    == `[{"chick":3,"season":2020,"burrow":"Z","likely_parents":[1,2],"other_adults":[]}]`
}

fn late_chick_half_read() {
  (h1, h2, h3, j3) = (bird_with("H1"), bird_with("H2"), bird_with("H3"), band_bird("J3"))
  half_read = helpers.enter_check(warden(), "Z", "2021-07-08", ["?3"])
  expect half_read.text_at("sightings.0.identity.status") == "ambiguous"
  expect half_read.json_at("sightings.0.candidates") == "[{h3},{j3}]"
  expect pair_in("Z", 2021) == "[{h1},{h2}]"

  see("Y", "2022-07-01", ["H3", "J3"])
  expect pair_in("Y", 2022) == "[{h3},{j3}]"
}

fn mistyped_death() {
  (e101, _, _) = (band_bird("E101"), band_bird("E102"), band_bird("F200"))
  for year in 2020..=2022 { see("X", "{year}-11-01", ["E101", "F200"]) }
  see("U", "2022-11-05", ["E10?"])

  refused = record_death(e101, "2020-12-01")
  expect refused.status() == 409 and refused.text_at("code") == "seen_later"
  expect refused.text_at("error").contains("2 sightings")
  expect refused.text_at("error").contains("check 7, of burrow X on 2021-11-01")
  expect warden().get("/birds/{e101}").json_at("died_on") == "null"
  expect warden().get("/pairings?bird={e101}").int_at("items.size") == 3
}

fn mistyped_replacement() {
  e101 = bird_with("E101")
  expect record_death(e101, "2022-11-01").status() == 201
  expect last_identity("U") == identified(bird_with("E102"))
  expect warden().delete("/birds/{e101}/death").status() == 204

  refused = replace_band(e101, "G900", "2021-11-01")
  expect refused.status() == 409 and refused.text_at("code") == "seen_later"
  expect refused.text_at("error").contains("1 sighting ")
  expect refused.text_at("error").contains("check 8, of burrow X on 2022-11-01")

  confirmed = `{"number":"G900","date":"2021-11-01","is_confirmed":true}`
  expect warden().post("/birds/{e101}/replacements", confirmed).status() == 201
  expect warden().get("/checks/8").text_at("sightings.0.identity.status") == "unmatched"
  expect warden().get("/census").int_at("birds") == 7
}

fn replacement_that_still_fits() {
  m510 = band_bird("M510")
  see("U", "2023-11-01", ["M5*"])
  expect replace_band(m510, "M520", "2022-01-01").status() == 201
  expect last_identity("U") == identified(m510)
}

fn dead_bird_split() {
  bird = band_bird("K1", "2010-01-01")
  replaced = replace_band(bird, "K2", "2018-01-01")
  (k1, k2) = (replaced.int_at("bands.0.id"), replaced.int_at("bands.1.id"))
  expect record_death(bird, "2022-01-01").status() == 201

  for fields in [`"is_new_bird":true`, "\"bird\":{bird_with("M510")}"] {
    refused = correct(k2, fields)
    expect refused.status() == 409 and refused.text_at("code") == "has_death"
  }

  expect report("/corrections") == "[]" and warden().get("/census").int_at("birds") == 9

  expect correct(k1, `"is_new_bird":true`).status() == 201
  expect warden().get("/census").int_at("birds") == 10
  expect warden().get("/birds?number=K1").json_at("items.0.died_on") == "null"
  expect warden().get("/birds?number=K2").text_at("items.0.died_on") == "2022-01-01"
}

fn season_with_no_news() {
  (l1, l2) = (band_bird("L1"), band_bird("L2"))
  for year in [2019, 2021] { see("V", "{year}-11-01", ["L1", "L2"]) }

  partnerships = warden().get("/partnerships?bird={l1}&season=2020")
  expect partnerships.int_at("items.size") == 1
  expect partnerships.json_at("items.0.birds") == "[{l1},{l2}]"
  expect partnerships.json_at("items.0.seasons") == "[2019,2021]"

  periods = warden().get("/occupancy?burrow=V&season=2020")
  expect periods.int_at("items.size") == 2
  expect periods.int_at("items.0.bird") == l1 and periods.int_at("items.1.bird") == l2

  for season in [2018, 2022] {
    expect report("/partnerships?bird={l1}&season={season}") == "[]"
    expect report("/occupancy?burrow=V&season={season}") == "[]"
  }

  expect report("/pairings?burrow=V&season=2020") == "[]"
}
