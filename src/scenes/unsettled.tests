// The list of burrows that need a warden's eye. rivals.tests has those that are listed as `rival`.
import keys
import server/scenarios
import ./helpers {
  add_burrows, band_bird, band_birds, band_chick, both, expect_no_effect, only, reasons,
  record_death, replace_band, report, rule, see, unsettled_items, with_server,
}

with scenarios
with Keys, keys.KeyChecks = helpers.fake_keys()

test "an unsettled burrow is found by any of its adults" {
  with_server(() => {
    add_burrows(["A1", "A2"])
    band_birds(["E100", "E101", "F200", "F201"])
    see("A1", "2020-11-01", ["E100", "E101", "F20?"])
    see("A1", "2020-11-02", ["E101"])
    first = `{"bird":2,"number":"E101","first_seen":"2020-11-01","last_seen":"2020-11-02","days":2}`
    next = `{"bird":1,"number":"E100","first_seen":"2020-11-01","last_seen":"2020-11-01","days":1}`
    for filter in ["", "bird=1", "bird=2&burrow=a1&season=2020"] {
      expect report("/unsettled?{filter}")
        == `[{"season":2020,"burrow":"A1","ruling":null,"adults":[`
          + "{first},{next}"
          + `],"reason":"stranger"}]`
    }

    for filter in ["bird=3", "burrow=A2", "season=2021"] {
      expect report("/unsettled?{filter}") == "[]"
    }
  })
}

test "three adults unsettle a burrow, and are listed by their latest numbers, most days first" {
  with_server(() => {
    add_burrows(["P"])
    (a1, a2, v1) = (band_bird("A1"), band_bird("A2"), band_bird("V1"))
    for date in ["2020-11-01", "2020-12-01"] { see("P", date, ["A1"]) }
    for _ in 0..2 { see("P", "2020-11-10", ["A2"]) }
    for date in ["2020-11-15", "2020-11-20"] { see("P", date, ["V1"]) }
    _ = band_chick("C1", "P")
    expect replace_band(a2, "A9", "2022-01-01").status() == 201

    expect report("/pairings") == "[]" and reasons() == "P 2020 third_bird null"
    expect unsettled_items()[0].adults
        .map(it => "{it.bird} {it.number} {it.days} {it.first_seen} {it.last_seen}")
      == [
        "{a1} A1 2 2020-11-01 2020-12-01",
        "{v1} V1 2 2020-11-15 2020-11-20",
        "{a2} A9 1 2020-11-10 2020-11-10",
      ]
  })
}

test "a bird that died before the other turned up unsettles a burrow, even with a ruling for both" {
  with_server(() => {
    add_burrows(["T"])
    (e1, e2) = (band_bird("E1"), band_bird("E2"))
    see("T", "2020-10-01", ["E1"])
    see("T", "2020-11-01", ["E2"])
    expect record_death(e1, "2020-10-15").status() == 201
    expect reasons("burrow=T") == "T 2020 death null"

    made = rule("T", 2020, [e1, e2])
    expect_no_effect(made)
    expect reasons("burrow=T") == "T 2020 death {made.int_at("id")}"
  })
}

test "a full number that fits no bird raises no doubt, until its banding is entered" {
  with_server(() => {
    add_burrows(["P"])
    band_birds(["H1", "H2"])
    see("P", "2020-11-01", ["H1", "H9"])
    see("P", "2021-04-01", ["H2"])
    expect only("/pairings?season=2020", "birds") == both("H1", "H2") and reasons() == ""

    _ = band_bird("H9")
    expect report("/pairings") == "[]" and reasons() == "P 2020 third_bird null"
  })
}
