// Chicks, their likely parents, and the two seasons in which they aren't adults.
import keys
import server/scenarios
import ./helpers {
  add_burrows, band_bird, band_birds, band_chick, both, enter_check, identified, last_identity,
  only, reasons, record_death, report, see, warden, with_server,
}

with scenarios
with Keys, keys.KeyChecks = helpers.fake_keys()

test "a chick is found by its own id or a parent's" {
  with_server(() => {
    add_burrows(["A1"])
    band_birds(["E100", "E101", "E102"])
    see("A1", "2020-11-01", ["E100", "E101"])
    _ = band_chick("C1", "A1", "2021-02-01")
    for filter in ["bird=4", "bird=2", "burrow=A1&season=2020"] {
      expect report("/chicks?{filter}")
        == `[{"chick":4,"season":2020,"burrow":"A1","likely_parents":[1,2],"other_adults":[]}]`
    }

    expect report("/chicks?bird=3") == "[]"
  })
}

// H1 and H2 are in Z in 2020 and 2021. Their chick H3 is banded so late that it's still there in
// the next season. Returns its id.
fn band_late_chick() -> Int {
  add_burrows(["Y", "Z"])
  band_birds(["H1", "H2"])
  see("Z", "2020-12-01", ["H1", "H2"])
  chick = band_chick("H3", "Z", "2021-06-20")
  see("Z", "2021-07-05", ["H1", "H3"])
  expect last_identity("Z") == identified(chick)
  see("Z", "2021-11-01", ["H2"])
  chick
}

test "a chick that stays into the next season is identified, and is no partner or occupant" {
  with_server(() => {
    chick = band_late_chick()
    for season in [2020, 2021] {
      expect only("/pairings?burrow=Z&season={season}", "birds") == both("H1", "H2")
    }

    expect report("/partnerships")
      == `[{"birds":[1,2],"first_season":2020,"last_season":2021,"seasons":[2020,2021],"ending":"open"}]`
    expect report("/pairings?bird={chick}") == "[]" and report("/occupancy?bird={chick}") == "[]"
    expect report("/chicks")
      == `[{"chick":3,"season":2020,"burrow":"Z","likely_parents":[1,2],"other_adults":[]}]`
  })
}

test "an ambiguous reading that could be last season's chick doesn't unsettle its parents" {
  with_server(() => {
    (chick, other) = (band_late_chick(), band_bird("J3"))
    half_read = enter_check(warden(), "Z", "2021-07-08", ["?3"])
    expect half_read.text_at("sightings.0.identity.status") == "ambiguous"
    expect half_read.json_at("sightings.0.candidates") == "[{chick},{other}]"
    expect only("/pairings?burrow=Z&season=2021", "birds") == both("H1", "H2")
  })
}

test "a chick can be a partner from the first day of its third season" {
  with_server(() => {
    (_, _) = (band_late_chick(), band_bird("J3"))
    see("Y", "2022-07-01", ["H3", "J3"])
    expect only("/pairings?burrow=Y&season=2022", "birds") == both("H3", "J3")
  })
}

test "a bird that died early in the season, or came late, can be a likely parent" {
  with_server(() => {
    add_burrows(["P", "Q"])
    (_, g2, g3) = (band_bird("G1"), band_bird("G2"), band_bird("G3"))
    see("P", "2020-07-05", ["G1", "G2"])
    expect record_death(g2, "2020-07-10").status() == 201
    _ = band_chick("C1", "P", "2021-03-01")
    expect only("/chicks?burrow=P", "likely_parents") == both("G1", "G2")

    _ = band_chick("C2", "Q", "2021-02-01")
    see("Q", "2021-06-25", ["G3"])
    expect only("/chicks?burrow=Q", "likely_parents") == "[{g3}]" and reasons() == ""
  })
}
