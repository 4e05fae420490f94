// Small, busy colonies, each made from a seed.
import random { Rng }
import time { Date }
import ./birds { Band, Bird, BirdId }
import ./burrow { Burrow }
import ./rulings { Ruling, Rulings }
import ./samples
import ./sightings { Check }
import ./calendar

// Most birds are first banded long before these seasons, and outside any burrow.
pub const first_season = 2018
pub const last_season = 2022
pub const burrows: List<Text> = ["A", "B", "C"]

pub data Colony { flock: List<Bird>, checks: List<Check>, rulings: Rulings = Map() }

// There are few dates, so that many fall together, and they include each season's first and last.
pub fn some_date(edit rng: Rng) -> Date {
  season = first_season + rng.below(last_season - first_season + 1)
  samples.day(["{season}-07-01", "{season}-12-01", "{season + 1}-06-30"][rng.below(3)])
}

pub fn some_burrow(edit rng: Rng) -> Burrow { samples.burrow_named(burrows[rng.below(3)]) }

fn some_bird(edit rng: Rng, id: Int) -> Bird {
  var first = samples.band("E1{id}", "2010-01-01")
  if rng.below(3) == 0 {
    burrow = some_burrow(edit rng)
    first = Band { ..first, fitted_on: some_date(edit rng), burrow, is_chick: rng.below(2) == 0 }
  }

  var bird = samples.bird(id, [first])
  (replaced_on, died_on) = (some_date(edit rng), some_date(edit rng))
  if rng.below(3) == 0 and replaced_on > first.fitted_on {
    var next = samples.band("E2{7 - id}", "{replaced_on}")
    if rng.below(2) == 0 { next.burrow = some_burrow(edit rng) }
    bird.bands.push(next)
  }

  if rng.below(3) == 0 and bird.bands.all(band => band.fitted_on <= died_on) {
    bird.died_on = died_on
  }

  bird
}

fn some_reading(edit rng: Rng) -> Text {
  digit = 1 + rng.below(6)
  ["E1{digit}", "E1{digit}", "E1{digit}", "E2{digit}", "E?{digit}", "*{digit}", "E2*"][rng.below(7)]
}

pub fn some_colony(seed: u64) -> Colony {
  var rng = random.new(seed), colony = Colony { flock: [], checks: [] }
  for id in 1..=6 { colony.flock.push(some_bird(edit rng, id)) }
  for _ in 0..8 + rng.below(16) {
    (burrow, date) = (burrows[rng.below(3)], some_date(edit rng))
    readings = [some_reading(edit rng), some_reading(edit rng)]
    colony.checks.push(samples.seen(burrow, "{date}", [readings[0], readings[1]]))
  }

  colony
}

// Most are birds that were read in full there. Any other may be elsewhere, a chick or no bird.
pub fn some_residents(edit rng: Rng, colony: Colony, burrow: Burrow, season: Int) -> List<BirdId> {
  readings = colony.checks
    .filter(entry => entry.burrow == burrow and calendar.season_of(entry.date) == season)
    .flat_map(entry => entry.readings.map(reading => "{reading}"))
  var ids = (Set.of(readings.filter_map(text => text.strip_prefix("E1")?.to_int()))).keys()
  if rng.below(4) == 0 { ids.push_unique(1 + rng.below(7)) }
  rng.shuffle(edit ids)
  ids.first_items([0, 1, 2, 2, 2, 2][rng.below(6)]).map(id => BirdId(id))
}

// About a third of its burrows' seasons have a ruling.
pub fn some_ruled_colony(seed: u64) -> Colony {
  var colony = some_colony(seed), rng = random.new(~seed)
  for _ in 0..6 {
    place = (calendar.season_of(some_date(edit rng)), some_burrow(edit rng))
    if colony.rulings.has(place) { continue }
    residents = some_residents(edit rng, colony, place.1, place.0)
    colony.rulings[place] = Ruling { id: colony.rulings.size + 1, residents }
  }

  colony
}
