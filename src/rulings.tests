import ./conclusions { Conclusions, conclude }
import ./samples { ruled, seen }
import ./sightings { Check }

fn pairs_of(found: Conclusions) -> Text {
  found.pairings.map(pair => "{pair.season} {pair.birds} {pair.since}").join("; ")
}

// Bird 5 is a chick of A1 in 2020, when birds 1, 2 and 3 are found there.
fn crowded(rulings: Rulings) -> Conclusions {
  flock = samples.adults() + [samples.chick(5, "C5", "A1", "2021-02-01")]
  checks = [seen("A1", "2020-11-01", ["E11", "E12"]), seen("A1", "2020-12-01", ["E23"])]
  conclude(flock, checks, rulings)
}

fn told_of(residents: [Int]) -> Text {
  found = crowded(ruled("A1", 2020, residents))
  (occupants, chick) = (found.occupancy.map(period => period.bird), found.chicks[0])
  "{pairs_of(found)}|{occupants}|{chick.likely_parents} {chick.other_adults}"
}

test "a visitor is no partner, occupant, parent or other adult" {
  expect told_of([1, 2]) == "2020 [1, 2] 2020-11-01|[1, 2]|[1, 2] []"
  expect told_of([3]) == "|[3]|[3] []"
  expect told_of([]) == "|[]|[] []"
}

test "a resident that wasn't found there as an adult counts for nothing" {
  expect told_of([1, each(4, 5, 99)]) == "|[1]|[1] []"
}

test "a ruling is only about its own burrow and season" {
  expect crowded(each(ruled("A2", 2020, [1, 2]), ruled("A1", 2021, [1, 2]))) == crowded(Map())
}

test "an ambiguous reading is no stranger where there's a ruling" {
  checks = [seen("A1", "2020-11-01", ["E11", "E12", "E2?"])]
  expect pairs_of(conclude(samples.adults(), checks, ruled("A1", 2020, [1, 2])))
    == "2020 [1, 2] 2020-11-01"
}

test "a ruling doesn't force a pair on a dead bird" {
  var flock = samples.adults()
  checks = [seen("A1", "2020-11-01", ["E11"]), seen("A1", "2020-12-01", ["E12"])]
  flock[0].died_on = samples.day("2020-11-30")
  expect pairs_of(conclude(flock, checks, ruled("A1", 2020, [1, 2]))) == ""
}

// Bird 1 makes a couple with 2 in A1 and with 3 in A2, and 3 makes one with 4 in A3.
fn rival_checks() -> List<Check> {
  [
    seen("A1", "2020-11-01", ["E11"]),
    seen("A1", "2020-12-01", ["E12"]),
    seen("A2", "2020-11-01", ["E11", "E23"]),
    seen("A3", "2020-11-02", ["E23", "E24"]),
  ]
}

// The pairs, when those burrows have those residents in 2020.
fn pairs_given(
  residents: [(Str, List<Int>)],
  more: [Check] = [],
  flock: [Bird] = samples.adults(),
) -> Text {
  var rulings = Rulings()
  for (burrow, ids) in residents {
    for place, ruling in ruled(burrow, 2020, ids) { rulings[place] = ruling }
  }

  pairs_of(conclude(flock, rival_checks() + more, rulings))
}

test "two residents are a pair despite another couple, which still counts against a third" {
  expect pairs_given([]) == ""
  expect pairs_given([("A1", [1, 2])]) == "2020 [1, 2] 2020-12-01"
  expect pairs_given([("A2", [3, 1])]) == "2020 [1, 3] 2020-11-01"
  expect pairs_given([("A1", [1, 2]), ("A3", [3, 4])])
    == "2020 [3, 4] 2020-11-02; 2020 [1, 2] 2020-12-01"
}

test "a ruled pair dates from the first burrow where it's a couple, with a ruling there or not" {
  earlier = [seen("A4", "2020-10-01", ["E11", "E12"])]
  expect pairs_given([("A1", [1, 2])], earlier) == "2020 [1, 2] 2020-10-01"
  expect pairs_given([("A1", [1, 2]), ("A4", [1, 2])], earlier) == "2020 [1, 2] 2020-10-01"
}

test "two rulings that give a bird different partners make no pair" {
  expect pairs_given([("A1", [1, 2]), ("A2", [1, 3])]) == ""
  expect pairs_given([("A1", [1, 2]), ("A2", [1, 3]), ("A3", [3, 4])]) == ""
}

test "a ruling that's stale, or names one bird, counts for no couple and against none" {
  elsewhere = [seen("A4", "2020-10-01", ["E11"])]
  idle: List<Int> = each([1], [1, 2], [1, 3])
  expect pairs_given([("A4", idle)], elsewhere) == ""
  expect pairs_given([("A4", idle), ("A1", [1, 2])], elsewhere) == "2020 [1, 2] 2020-12-01"
}

test "nor does a ruling on a bird that was dead before the other turned up there" {
  var flock = samples.adults()
  flock[0].died_on = samples.day("2020-11-30")
  expect pairs_given([("A1", [1, 2]), ("A2", [1, 3])], [], flock) == "2020 [1, 3] 2020-11-01"
  expect pairs_given([("A1", [1, 2])], [seen("A4", "2020-10-01", ["E11", "E12"])], flock) == ""
}

test "a ruling doesn't settle the same couple in another season" {
  later = [seen("A1", "2021-11-01", ["E11", "E12"]), seen("A2", "2021-11-01", ["E11", "E23"])]
  expect pairs_given([("A1", [1, 2])], later) == "2020 [1, 2] 2020-12-01"
}

test "a visit shows that the bird was alive" {
  checks = [
    seen("A1", "2019-11-01", ["E11", "E12"]),
    seen("A1", "2020-11-01", ["E11", "E12", "E23"]),
  ]
  expect conclude(samples.adults(), checks, ruled("A1", 2020, [1, 3])).partnerships[0].ending
    == :separated
}

test "a season in which a bird only visited is one with no news of it" {
  burrow = each("A1", "A2")
  checks = [
    seen("A1", "2019-11-01", ["E11"]),
    seen(burrow, "2020-11-01", ["E11"]),
    seen("A1", "2021-11-01", ["E11"]),
  ]
  periods = conclude(samples.adults(), checks, ruled(burrow, 2020, [])).occupancy
  expect periods.map(period => "{period.burrow} {period.seasons}") == ["A1 [2019, 2021]"]
}
