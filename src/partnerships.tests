import ./birds { Bird }
import ./conclusions { conclude }
import ./samples { seen }
import ./sightings { Check }

fn periods_from(checks: [Check], flock: [Bird] = samples.adults()) -> Text {
  found = conclude(flock, checks, Map()).partnerships
  found.map(pair => "{pair.birds} {pair.seasons} {pair.ending}").join("; ")
}

fn together(year: Int, one: Str, other: Str) -> Check { seen("A1", "{year}-11-01", [one, other]) }

// Bird 1 is with bird 2 in 2018, and with bird 3 from 2020-11-01.
fn ending_with(more: [Check], flock: [Bird] = samples.adults()) -> Ending {
  checks = [together(2018, "E11", "E12"), together(2020, "E11", "E23")] + more
  conclude(flock, checks, Map()).partnerships[0].ending
}

fn with_death(date: Str) -> List<Bird> {
  var flock = samples.adults()
  flock[1].died_on = samples.day(date)
  flock
}

test "a partnership lasts through seasons with no news" {
  checks = [together(2022, "E11", "E12"), together(2018, "E12", "E11")]
  expect periods_from(checks) == "[1, 2] [2018, 2022] open"
  expect periods_from(checks, with_death("2023-01-01")) == "[1, 2] [2018, 2022] death"
}

test "a pair that reunites has two partnerships" {
  checks = [
    together(2018, "E11", "E12"),
    together(2019, "E11", "E23"),
    together(2020, "E11", "E12"),
  ]
  expect periods_from(checks)
    == "[1, 2] [2018] separated; [1, 3] [2019] unknown; [1, 2] [2020] open"
}

test "a separation needs both birds alive once one has a new partner" {
  expect ending_with([]) == :unknown
  expect ending_with([seen("A2", "2020-06-30", ["E12"])]) == :unknown
  expect ending_with([seen("A2", "2020-07-01", ["E12"])]) == :unknown
  expect ending_with([seen("A2", "2020-10-31", ["E12"])]) == :unknown
  expect ending_with([seen("A2", "2020-11-01", ["E12"])]) == :separated
  expect ending_with([seen("A2", "2025-11-01", ["E1?"])]) == :unknown

  var rebanded = samples.adults()
  rebanded[1].bands.push(samples.band("E92", "2025-11-01"))
  expect ending_with([], rebanded) == :separated
}

test "a body that's found later doesn't show that the bird was alive" {
  expect ending_with([], with_death("2020-11-01")) == :death
  expect ending_with([], with_death("2024-01-01")) == :unknown
}

test "a bird that's widowed early in a season hasn't separated" {
  early = [seen("A2", "2020-09-01", ["E12"])]
  expect ending_with(early, with_death("2020-10-01")) == :death
  expect ending_with(early, with_death("2020-11-02")) == :unknown
  expect ending_with([seen("A2", "2020-11-02", ["E12"])], with_death("2020-11-02")) == :separated
}

fn changes_from(checks: [Check]) -> Text {
  found = conclude(samples.adults(), checks, Map()).partner_changes
  found
    .map(it => "{it.season} {it.bird}: {it.former_partner} to {it.new_partner}, {it.cause}")
    .join("; ")
}

test "each bird of a separated pair has its own change of partner" {
  checks = [
    together(2018, "E11", "E12"),
    together(2019, "E11", "E23"),
    together(2022, "E12", "E24"),
  ]
  expect changes_from(checks) == "2019 1: 2 to 3, separated; 2022 2: 1 to 4, separated"
}

test "a bird that waited for its partner to come back hasn't changed" {
  checks = [
    together(2018, "E11", "E12"),
    together(2019, "E11", "E23"),
    together(2020, "E11", "E12"),
  ]
  expect changes_from(checks) == "2019 1: 2 to 3, separated; 2020 1: 3 to 2, unknown"
}

test "a newcomer to a dead bird's burrow doesn't separate it from its partner" {
  checks = [
    together(2019, "E11", "E12"),
    seen("A1", "2020-09-01", ["E12"]),
    seen("A1", "2021-02-01", ["E23"]),
    seen("A2", "2021-11-01", ["E11"]),
  ]
  expect periods_from(checks, with_death("2020-10-01")) == "[1, 2] [2019] death"
}

// The third bird keeps that check from pairing birds 1 and 2 in 2020.
test "a bird that was last seen beside its partner isn't known to have outlived the pair" {
  expect ending_with([seen("A2", "2020-09-01", ["E11", "E12", "E24"])]) == :unknown
}

test "a bird that was last seen before its burrow's newcomer isn't known to have left its partner" {
  checks = [
    together(2019, "E11", "E12"),
    seen("A1", "2020-09-01", ["E12"]),
    seen("A1", "2021-02-01", ["E23"]),
    seen("A2", "2021-11-01", ["E11"]),
  ]
  expect conclude(samples.adults(), checks, Map()).partnerships[0].ending == :unknown
}
