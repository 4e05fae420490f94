import ./conclusions { conclude }
import ./samples { band, ruled, seen }
import ./sightings { Check }

fn listed(flock: [Bird], checks: [Check], rulings: Rulings = Map()) -> List<Unsettled> {
  find_unsettled(flock, rulings, conclude(flock, checks, rulings))
}

fn reasons(flock: [Bird], checks: [Check], rulings: Rulings = Map()) -> Text {
  listed(flock, checks, rulings).map(item => "{item.season} {item.burrow} {item.reason}").join("; ")
}

test "a burrow with a pair, or with fewer than two adults, is settled" {
  readings: List<Str> = each(["E11", "E12"], ["E11", "E2?"], ["E2?"])
  expect reasons(samples.adults(), [seen("A1", "2020-11-01", readings)]) == ""
}

test "the reason is the first that applies" {
  var flock = samples.adults()
  var checks: List<Check> = [
    seen("A2", "2020-11-01", ["E11", "E23"]),
    seen("A1", "2020-11-01", ["E11"]),
  ]
  checks.push(seen("A1", "2020-12-01", ["E12"]))
  expect reasons(flock, checks) == "2020 A1 rival; 2020 A2 rival"
  flock[0].died_on = samples.day("2020-11-15")
  expect reasons(flock, checks) == "2020 A1 death"
  checks.push(seen("A1", "2020-12-01", ["E2?"]))
  expect reasons(flock, checks) == "2020 A1 stranger"
  flock.push(samples.bird(5, [band("F5", "2010-01-01")]))
  checks.push(seen("A1", "2020-12-01", ["F5"]))
  expect reasons(flock, checks) == "2020 A1 third_bird"
}

test "a bird's days are the different dates of its bandings and sightings there that season" {
  var flock = samples.adults()
  flock[2].bands.push(birds.Band { ..band("F3", "2020-12-01"), burrow: samples.burrow_named("A1") })
  checks = [
    seen("A1", "2020-11-01", ["E11", "E12", "E23"]),
    seen("A1", "2020-11-01", ["E12", "E12"]),
    seen("A1", "2020-11-02", ["E1?"]),
    seen("A1", "2021-07-01", ["E12"]),
    seen("A2", "2020-11-03", ["E12"]),
  ]
  [item] = listed(flock, checks) else panic("one burrow is unsettled")
  expect item.adults.map(adult => "{adult.number} {adult.days} {adult.last_seen}")
    == ["F3 2 2020-12-01", "E11 1 2020-11-01", "E12 1 2020-11-01"]
}

test "a visitor is listed, but is never the reason" {
  var flock = samples.adults()
  checks = [seen("A1", "2020-11-01", ["E11", "E23", "E2?"]), seen("A1", "2020-12-01", ["E12"])]
  expect reasons(flock, checks, ruled("A1", 2020, [1, 2][..each(0..=2)])) == ""
  flock[0].died_on = samples.day("2020-11-15")
  [item] = listed(flock, checks, ruled("A1", 2020, [1, 2])) else panic("one burrow is unsettled")
  expect item.reason == :death and item.ruling == 1 and item.adults.size == 3
}

test "a stale ruling is listed in its turn, even if nothing is left of its burrow's season" {
  checks = [seen("A2", "2020-11-01", ["E11", "E12", "E23"])]
  expect reasons(samples.adults(), checks, ruled("A2", 2020, [1, 4])) == "2020 A2 stale_ruling"
  expect reasons(samples.adults(), checks, ruled("A1", 2020, [1]))
    == "2020 A1 stale_ruling; 2020 A2 third_bird"
  expect reasons(samples.adults(), [], ruled("A1", 2020, [])) == ""
}
