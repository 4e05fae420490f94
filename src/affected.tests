import ./samples { band, seen }

fn checks() -> List<Check> {
  [seen("A1", "2020-11-01", ["E11", "E12"]), seen("A2", "2020-11-01", ["E*", "E24"])]
}

test "a band that's found to be another bird's changes who was paired" {
  var flock = samples.adults()
  swap(edit flock[1].bands, edit flock[2].bands)
  found = find_affected(checks(), samples.adults(), flock, Map())
  expect found.sightings.map(
    change => "{change.reading} {change.candidates.removed} {change.candidates.added}"
  ) == ["E12 [2] [3]"]
  changes = found.changes.value
  expect "{changes.pairings.removed[0].birds} {changes.pairings.added[0].birds}" == "[1, 2] [1, 3]"
  expect changes.partnerships.removed.size == 1 and changes.occupancy.added.size == 1
}

test "a sighting that gains a candidate is affected, even if it stays ambiguous" {
  flock = samples.adults() + [samples.bird(5, [band("E55", "2015-01-01")])]
  found = find_affected(checks(), samples.adults(), flock, Map())
  expect found.sightings.size == 1 and found.sightings[0].after == :ambiguous
  expect found.sightings[0].candidates == Difference { removed: [], added: [BirdId(5)] }
  expect found.birds_after == 5 and found.changes.value.pairings.removed.is_empty()
}

test "a change that no sighting depends on affects nothing" {
  var flock = samples.adults()
  flock[0].bands = [band("E11", "2011-11-01")]
  found = find_affected(checks(), samples.adults(), flock, Map())
  expect found == find_affected([], flock, flock, Map())
}
