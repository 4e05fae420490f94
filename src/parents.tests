import ./conclusions { conclude }
import ./samples { seen }
import ./sightings { Check }

// Gives the likely parents and the other adults of a chick that's banded in A1 in the 2020 season.
fn parents_from(checks: [Check]) -> Text {
  flock = samples.adults() + [samples.chick(5, "C5", "A1", "2021-02-01")]
  [chick] = conclude(flock, checks, Map()).chicks else panic("there's one chick")
  "{chick.likely_parents} {chick.other_adults}"
}

test "a chick's likely parents are the pair in its burrow that season" {
  checks = [seen("A1", "2020-11-01", ["E11", "E12"]), seen("A1", "2021-11-01", ["E23", "E24"])]
  expect parents_from(checks) == "[1, 2] []"
  expect parents_from(checks[1..]) == "[] []"
}

test "a lone adult is a likely parent, unless it was paired elsewhere" {
  alone = seen("A1", "2020-11-01", ["E11"])
  expect parents_from([alone]) == "[1] []"
  expect parents_from([alone, seen("A2", "2020-12-01", ["E11", "E12"])]) == "[] [1]"
}

test "no parent is chosen from among three adults" {
  expect parents_from([seen("A1", "2020-11-01", ["E11", "E12", "E23"])]) == "[] [1, 2, 3]"
}

test "a chick isn't its own parent" {
  expect parents_from([seen("A1", "2021-03-01", ["C5"])]) == "[] []"
}

test "last season's chick isn't the parent of this season's" {
  flock = [samples.chick(5, "C5", "A1", "2021-06-20"), samples.chick(6, "C6", "A1", "2022-02-01")]
  chicks = conclude(flock, [seen("A1", "2021-07-05", ["C5"])], Map()).chicks
  expect chicks.map(chick => "{chick.season} {chick.likely_parents} {chick.other_adults}")
    == ["2020 [] []", "2021 [] []"]
}

test "a chick that was banded outside any burrow is listed without parents" {
  band = birds.Band { ..samples.band("C5", "2021-02-01"), is_chick: true }
  expect conclude([samples.bird(5, [band])], [], Map()).chicks == [
    Parentage {
      chick: BirdId(5),
      season: 2020,
      burrow: none,
      likely_parents: [],
      other_adults: [],
    },
  ]
}
