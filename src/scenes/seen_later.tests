// A death or a replacement that would cost its bird a sighting has to be confirmed.
import keys
import tasks
import server/scenarios
import ./helpers {
  add_account, add_burrows, band_bird, band_birds, bird_with, enter_check, identified,
  last_identity, record_death, replace_band, see, warden, with_server,
}

with scenarios
with Keys, keys.KeyChecks = helpers.fake_keys()

// E101 is with F200 in X from 2020 to 2022, and a later reading in U could be E101 or E102. Returns
// the ids of the checks of X, by season.
fn three_seasons() -> Map<Int, Int> {
  add_burrows(["U", "X"])
  band_birds(["E101", "E102", "F200"])
  var checks = Map<Int, Int>()
  for year in 2020..=2022 {
    checks[year] = enter_check(warden(), "X", "{year}-11-01", ["E101", "F200"]).int_at("id")
  }

  see("U", "2022-11-05", ["E10?"])
  checks
}

test "a death that later sightings contradict is refused, and changes nothing" {
  with_server(() => {
    (checks, bird) = (three_seasons(), bird_with("E101"))
    refused = record_death(bird, "2020-12-01")
    expect refused.status() == 409 and refused.text_at("code") == "seen_later"
    expect refused.text_at("error").contains("2 sightings")
    expect refused.text_at("error").contains("check {checks[2021]}, of burrow X on 2021-11-01")
    expect warden().get("/birds/{bird}").json_at("died_on") == "null"
    expect warden().get("/pairings?bird={bird}").int_at("items.size") == 3
  })
}

test "a death on the day of the last sighting is accepted, despite a later ambiguous reading" {
  with_server(() => {
    (_, bird) = (three_seasons(), bird_with("E101"))
    expect record_death(bird, "2022-11-01").status() == 201
    expect last_identity("U") == identified(bird_with("E102"))

    // Withdrawing it gives that reading back to both birds, and needs no confirming.
    expect warden().delete("/birds/{bird}/death").status() == 204
    expect last_identity("U") == `{"status":"ambiguous"}`
  })
}

test "a replacement that a later sighting contradicts is refused until it's confirmed" {
  with_server(() => {
    (checks, bird) = (three_seasons(), bird_with("E101"))
    refused = replace_band(bird, "G900", "2021-11-01")
    expect refused.status() == 409 and refused.text_at("code") == "seen_later"
    expect refused.text_at("error").contains("1 sighting ")
    expect refused.text_at("error").contains("check {checks[2022]}, of burrow X on 2022-11-01")

    confirmed = `{"number":"G900","date":"2021-11-01","is_confirmed":true}`
    expect warden().post("/birds/{bird}/replacements", confirmed).status() == 201
    lost = warden().get("/checks/{checks[2022]}")
    expect lost.text_at("sightings.0.identity.status") == "unmatched"
    expect warden().get("/census").int_at("birds") == 3
  })
}

test "a replacement needs no confirming if the later reading fits the new number too" {
  with_server(() => {
    add_burrows(["U"])
    bird = band_bird("M510")
    see("U", "2023-11-01", ["M5*"])
    expect replace_band(bird, "M520", "2022-01-01").status() == 201
    expect last_identity("U") == identified(bird)
  })
}

test "a refusal counts each sighting that's lost, and names the earliest check that stands" {
  with_server(() => {
    add_burrows(["A1", "12-B"])
    (bird, _) = (band_bird("E100"), band_bird("E101"))
    see("A1", "2022-11-01", ["E100", "*00"])
    see("A1", "2021-01-01", ["E100"])
    expect warden().delete("/checks/2").status() == 204
    see("A1", "2021-01-02", ["E10?", "E101"])
    see("12-B", "2021-11-01", ["E100"])
    see("A1", "2021-11-01", ["E100"])
    see("A1", "2020-11-01", ["E100"])

    message = "The bird would lose 4 sightings after that date."
      + " The earliest is in check 4, of burrow 12-B on 2021-11-01."
      + " If the entry is right, send it with is_confirmed."
    expect record_death(bird, "2020-11-01").text_at("error") == message
    expect replace_band(bird, "F211", "2020-11-01").text_at("error") == message
    unconfirmed = `{"date":"2020-11-01","is_confirmed":false}`
    expect warden().post("/birds/{bird}/death", unconfirmed).text_at("error") == message
    expect warden().get("/census").body == `{"birds":2,"dead":0,"bands":2}`
  })
}

test "confirming overrides no other refusal, and isn't asked for if one applies" {
  with_server(() => {
    add_burrows(["A1"])
    (bird, ann) = (band_bird("E100"), add_account("ann"))
    see("A1", "2022-11-01", ["E100"])
    for ending in ["}", `,"is_confirmed":true}`] {
      for (route, fields, word) in [
        ("death", `{"date":"1899-11-01"`, "from 1900"),
        ("death", `{"date":"2014-11-01"`, "after its death"),
        ("replacements", `{"number":"E200","date":"2014-11-01"`, "not_yet_banded"),
        ("replacements", `{"number":"E200","date":"2015-11-01"`, "on one day"),
        ("replacements", `{"number":"E100","date":"2020-11-01"`, "number_taken"),
        ("replacements", `{"number":"E200","date":"2020-11-01","burrow":"Z9"`, "unknown_burrow"),
      ] {
        expect warden().post("/birds/{bird}/{route}", fields + ending).contains(word)
        expect ann.post("/birds/{bird}/{route}", fields + ending).status() == 403
      }
    }

    expect warden().get("/census").body == `{"birds":1,"dead":0,"bands":1}`
  })
}

test "of two deaths at once that leave a reading no candidate, the second is refused" {
  with_server(() => {
    add_burrows(["A1"])
    flock = [band_bird("E100"), band_bird("E101")]
    see("A1", "2022-11-01", ["E10?"])
    statuses = simulate(only: [], () => {
      tasks.map_index(2, i => record_death(flock[i], "2020-01-01").status())
    })

    expect statuses.sorted() == [201, 409]
    expect warden().get("/census").int_at("dead") == 1
  })
}
