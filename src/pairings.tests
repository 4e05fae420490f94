import ./conclusions { conclude }
import ./samples { seen }
import ./sightings { Check }

fn pairs_from(checks: [Check]) -> Text {
  found = conclude(samples.adults(), checks, Map()).pairings
  found.map(pair => "{pair.season} {pair.birds} {pair.burrows} {pair.since}").join("; ")
}

fn taking_turns() -> List<Check> {
  [seen("A1", "2020-11-01", ["E12"]), seen("A1", "2021-01-10", ["E11"])]
}

test "two adults that take turns in a burrow are a pair" {
  expect pairs_from(taking_turns()) == "2020 [1, 2] [A1] 2021-01-10"
}

test "a bird isn't paired with itself, or across seasons or burrows" {
  expect pairs_from([seen("A1", "2020-11-01", ["E11", "E?1"])]) == ""
  expect pairs_from([seen("A1", "2020-06-30", ["E11"]), seen("A1", "2020-07-01", ["E12"])]) == ""
  expect pairs_from([seen("A1", "2020-11-01", ["E11"]), seen("A2", "2020-11-01", ["E12"])]) == ""
}

test "a third bird leaves a burrow unsettled, even if it isn't identified" {
  expect pairs_from(taking_turns() + [seen("A1", "2020-12-01", [each("E23", "E2?")])]) == ""
}

test "a reading that could be a partner, or fits no bird, doesn't unsettle a pair" {
  checks = taking_turns() + [seen("A1", "2020-12-01", [each("E1?", "E*", "X99")])]
  expect pairs_from(checks) == "2020 [1, 2] [A1] 2021-01-10"
}

test "an ambiguous reading doesn't make a pair" {
  expect pairs_from([seen("A1", "2020-11-01", ["E11", "E1?"])]) == ""
}

test "a bird that makes two couples in a season is paired in neither" {
  expect pairs_from(taking_turns() + [seen("A2", "2020-12-01", ["E11", "E23"])]) == ""
}

test "a pair that uses two burrows is one pair" {
  checks = taking_turns() + [seen("A2", "2020-12-01", ["E11", "E12"])]
  expect pairs_from(checks) == "2020 [1, 2] [A1, A2] 2020-12-01"
}

test "a chick is neither a partner nor a third bird" {
  flock = samples.adults() + [samples.chick(5, "E25", "A1", "2021-02-01")]
  with_chick = seen("A1", "2021-03-01", ["E25", "E2?"])
  expect conclude(flock, [taking_turns()[0], with_chick], Map()).pairings.is_empty()
  expect conclude(flock, taking_turns() + [with_chick], Map()).pairings.size == 1
}

// Whether E11 and E12 are a pair, when they're found with E25, which was a chick in A1 in 2020.
fn is_pair_despite(reading: Str, burrow: Str, date: Str) -> Bool {
  flock = samples.adults() + [samples.chick(5, "E25", "A1", each("2020-07-01", "2021-06-30"))]
  conclude(flock, [seen(burrow, date, ["E11", "E12", reading])], Map()).pairings.size == 1
}

test "a chick is no adult in any burrow until the end of its second season" {
  burrow = each("A1", "A2")
  expect is_pair_despite("E25", burrow, "2022-06-30")
  expect not is_pair_despite("E25", burrow, "2022-07-01")
}

test "a reading that could be last season's chick is only excused in the chick's own burrow" {
  expect is_pair_despite("E2?", "A1", "2022-06-30")
  expect not is_pair_despite("E2?", "A2", "2022-06-30")
  expect not is_pair_despite("E2?", "A1", "2022-07-01")
}

test "a bird isn't paired with one that was first seen after its death" {
  var flock = samples.adults()
  flock[1].died_on = samples.day("2021-01-09")
  expect conclude(flock, taking_turns(), Map()).pairings.is_empty()
  flock[1].died_on = samples.day("2021-01-10")
  expect conclude(flock, taking_turns(), Map()).pairings.size == 1
}
