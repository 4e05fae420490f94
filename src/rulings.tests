import ./conclusions { Conclusions, conclude }
import ./samples { ruled, seen }

fn pairs_of(found: Conclusions) -> Text {
  found.pairings.map(pair => "{pair.season} {pair.birds} {pair.since}").join("; ")
}

// Bird 5 is a chick of A1 in 2020, when birds 1, 2 and 3 are found there.
fn crowded(rulings: Rulings) -> Conclusions {
  flock = samples.adults() + [samples.chick(5, "C5", "A1", "2021-02-01")]
  checks = [seen("A1", "2020-11-01", ["E11", "E12"]), seen("A1", "2020-12-01", ["E23"])]
  conclude(flock, checks, rulings)
}

fn told_of(residents: [Int]) -> Text {
  found = crowded(ruled("A1", 2020, residents))
  (occupants, chick) = (found.occupancy.map(period => period.bird), found.chicks[0])
  "{pairs_of(found)}|{occupants}|{chick.likely_parents} {chick.other_adults}"
}

test "a visitor is no partner, occupant, parent or other adult" {
  expect told_of([1, 2]) == "2020 [1, 2] 2020-11-01|[1, 2]|[1, 2] []"
  expect told_of([3]) == "|[3]|[3] []"
  expect told_of([]) == "|[]|[] []"
}

test "a resident that wasn't found there as an adult counts for nothing" {
  expect told_of([1, each(4, 5, 99)]) == "|[1]|[1] []"
}

test "a ruling is only about its own burrow and season" {
  expect crowded(each(ruled("A2", 2020, [1, 2]), ruled("A1", 2021, [1, 2]))) == crowded(Map())
}

test "an ambiguous reading is no third bird where there's a ruling" {
  checks = [seen("A1", "2020-11-01", ["E11", "E12", "E2?"])]
  expect pairs_of(conclude(samples.adults(), checks, ruled("A1", 2020, [1, 2])))
    == "2020 [1, 2] 2020-11-01"
}

test "a ruling doesn't force a pair on a bird with another couple, or on a dead one" {
  var flock = samples.adults()
  checks = [seen("A1", "2020-11-01", ["E11"]), seen("A1", "2020-12-01", ["E12"])]
  rival = seen("A2", "2020-11-01", ["E11", "E23"])
  expect pairs_of(conclude(flock, checks + [rival], ruled("A1", 2020, [1, 2]))) == ""
  flock[0].died_on = samples.day("2020-11-30")
  expect pairs_of(conclude(flock, checks, ruled("A1", 2020, [1, 2]))) == ""
}

test "a visit shows that the bird was alive" {
  checks = [
    seen("A1", "2019-11-01", ["E11", "E12"]),
    seen("A1", "2020-11-01", ["E11", "E12", "E23"]),
  ]
  expect conclude(samples.adults(), checks, ruled("A1", 2020, [1, 3])).partnerships[0].ending
    == :separated
}

test "a season in which a bird only visited is one with no news of it" {
  burrow = each("A1", "A2")
  checks = [
    seen("A1", "2019-11-01", ["E11"]),
    seen(burrow, "2020-11-01", ["E11"]),
    seen("A1", "2021-11-01", ["E11"]),
  ]
  periods = conclude(samples.adults(), checks, ruled(burrow, 2020, [])).occupancy
  expect periods.map(period => "{period.burrow} {period.seasons}") == ["A1 [2019, 2021]"]
}
