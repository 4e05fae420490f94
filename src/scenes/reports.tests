import keys
import server/scenarios
import ./helpers {
  add_burrows, band_bird, band_birds, both, only, record_death, replace_band, report, see, warden,
  with_server,
}

with scenarios
with Keys, keys.KeyChecks = helpers.fake_keys()

test "a bird's sightings follow it through a new band" {
  with_server(() => {
    add_burrows(["A1", "A2"])
    (_, _) = (band_bird("E100"), band_bird("E101"))
    _ = replace_band(1, "E200", "2021-10-01")
    see("A2", "2021-11-01", ["E2*", "E10?"])
    see("A1", "2020-11-01", ["E100", "E10?"])
    see("A1", "2020-11-02", ["E100"])
    expect warden().delete("/checks/3").status() == 204

    seen = warden().get("/sightings?bird=1")
    expect seen.int_at("items.size") == 2
    expect seen.text_at("items.0.reading") == "E100" and seen.text_at("items.1.reading") == "E2*"
    expect warden().get("/sightings?season=2020").text_at("items.1.identity.status") == "ambiguous"
    expect warden().get("/sightings?burrow=A2").int_at("items.1.identity.bird") == 2
    expect report("/sightings?burrow=A2&season=2020") == "[]"
    expect warden().get("/sightings").status() == 400
  })
}

test "a bird that's banded in a burrow is paired with the one that's seen there" {
  with_server(() => {
    add_burrows(["A1", "A2"])
    _ = warden().post("/birds", `{"number":"E100","date":"2020-11-01","burrow":"A1"}`)
    _ = band_bird("E101")
    see("A1", "2020-12-01", ["*01"])
    expect report("/pairings?season=2020&bird=2&burrow=A1")
      == `[{"season":2020,"birds":[1,2],"burrows":["A1"],"since":"2020-12-01"}]`
    for filter in ["season=2021", "bird=3", "burrow=A2"] {
      expect report("/pairings?{filter}") == "[]"
    }
  })
}

test "a pair isn't separated until the bird that was left turns up alive" {
  with_server(() => {
    add_burrows(["A1", "A2"])
    band_birds(["E100", "E101", "E102"])
    see("A1", "2019-11-01", ["E100", "E101"])
    _ = replace_band(1, "E200", "2020-10-01")
    see("A1", "2020-11-01", ["E200", "E101"])
    see("A1", "2021-11-01", ["E200", "E102"])
    expect report("/partnerships?bird=2")
      == `[{"birds":[1,2],"first_season":2019,"last_season":2020,"seasons":[2019,2020],"ending":"unknown"}]`

    see("A2", "2024-11-01", ["*01"])
    expect warden().get("/partnerships?season=2020").text_at("items.0.ending") == "separated"
    expect warden().get("/partnerships?season=2021").text_at("items.0.ending") == "open"
  })
}

test "a change of partner says what became of the last one" {
  with_server(() => {
    add_burrows(["A1"])
    band_birds(["E100", "E101", "E102"])
    see("A1", "2019-11-01", ["E100", "E101"])
    _ = record_death(2, "2020-03-01")
    see("A1", "2021-11-01", ["E100", "E102"])
    expect report("/partner-changes?bird=1&season=2021")
      == `[{"bird":1,"season":2021,"new_partner":3,"former_partner":2,"last_season_together":2019,"cause":"death"}]`
    expect report("/partner-changes?bird=3") == "[]"
  })
}

test "a new band doesn't begin a new period in a burrow" {
  with_server(() => {
    add_burrows(["A1"])
    _ = replace_band(band_bird("E100"), "E200", "2020-10-01")
    see("A1", "2019-11-01", ["E100"])
    see("A1", "2020-11-01", ["E200"])
    expect report("/occupancy?burrow=A1")
      == `[{"bird":1,"burrow":"A1","first_seen":"2019-11-01","last_seen":"2020-11-01","seasons":[2019,2020]}]`
    expect report("/occupancy?season=2021") == "[]"
  })
}

test "a season with no news finds a partnership and a period of occupancy, but no pairing" {
  with_server(() => {
    add_burrows(["V"])
    (l1, l2) = (band_bird("L1"), band_bird("L2"))
    for year in [2019, 2021] { see("V", "{year}-11-01", ["L1", "L2"]) }

    expect only("/partnerships?bird={l1}&season=2020", "birds") == both("L1", "L2")
    expect only("/partnerships?bird={l1}&season=2020", "seasons") == "[2019,2021]"

    periods = warden().get("/occupancy?burrow=V&season=2020")
    expect periods.int_at("items.size") == 2
    expect periods.int_at("items.0.bird") == l1 and periods.int_at("items.1.bird") == l2

    for season in [2018, 2022] {
      expect report("/partnerships?bird={l1}&season={season}") == "[]"
      expect report("/occupancy?burrow=V&season={season}") == "[]"
    }

    expect report("/pairings?burrow=V&season=2020") == "[]"
  })
}

test "a filter that's empty, or that a route lacks, is ignored" {
  with_server(() => {
    add_burrows(["P", "Q"])
    band_birds(["L1", "L2"])
    see("P", "2020-11-01", ["L1", "L2"])
    for path in ["/pairings?burrow=", "/pairings?burow=Q", "/partnerships?burrow=Q"] {
      expect only(path, "birds") == both("L1", "L2")
    }

    expect report("/pairings?burrow=NOPE") == "[]" and report("/partnerships?season=2021") == "[]"
    expect warden().get("/sightings?burrow=").status() == 400
  })
}
