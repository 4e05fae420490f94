// A slow, plain version of the rules in README.md, which is compared with `conclude` on small
// colonies. It shares only the records' types with the code.
import random { Rng }
import time { Date }
import ./birds { Band, Bird, BirdId }
import ./conclusions { conclude }
import ./samples
import ./sightings { Check }

const first_season = 2018
const last_season = 2022
const burrows: List<Text> = ["A", "B", "C"]

data Colony { flock: List<Bird>, checks: List<Check> }

// There are few dates, so that many fall together, and they include each season's first and last.
fn some_date(edit rng: Rng) -> Date {
  season = first_season + rng.below(last_season - first_season + 1)
  samples.day(["{season}-07-01", "{season}-12-01", "{season + 1}-06-30"][rng.below(3)])
}

fn some_bird(edit rng: Rng, id: Int) -> Bird {
  var first = samples.band("E1{id}", "2010-01-01")
  if rng.below(3) == 0 {
    burrow = samples.burrow_named(burrows[rng.below(3)])
    first = Band { ..first, fitted_on: some_date(edit rng), burrow, is_chick: rng.below(2) == 0 }
  }

  var bird = samples.bird(id, [first])
  (replaced_on, died_on) = (some_date(edit rng), some_date(edit rng))
  if rng.below(3) == 0 and replaced_on > first.fitted_on {
    bird.bands.push(samples.band("E2{7 - id}", "{replaced_on}"))
  }

  if rng.below(3) == 0 and bird.bands.all(band => band.fitted_on <= died_on) {
    bird.died_on = died_on
  }

  bird
}

fn some_reading(edit rng: Rng) -> Text {
  digit = 1 + rng.below(6)
  ["E1{digit}", "E1{digit}", "E1{digit}", "E2{digit}", "E?{digit}", "*{digit}", "E2*"][rng.below(7)]
}

fn some_colony(seed: u64) -> Colony {
  var rng = random.new(seed), colony = Colony { flock: [], checks: [] }
  for id in 1..=6 { colony.flock.push(some_bird(edit rng, id)) }
  for _ in 0..8 + rng.below(16) {
    (burrow, date) = (burrows[rng.below(3)], some_date(edit rng))
    readings = [some_reading(edit rng), some_reading(edit rng)]
    colony.checks.push(samples.seen(burrow, "{date}", [readings[0], readings[1]]))
  }

  colony
}

fn season_of(date: Date) -> Int {
  if "{date}" < "{date.year}-07-01" { date.year - 1 } else { date.year }
}

fn fits(reading: [u8], number: [u8]) -> Bool {
  mark = reading.first() else return number.is_empty()
  if mark == '*' and fits(reading[1..], number) { return true }
  if number.is_empty() { return false }
  if mark == '*' { return fits(reading, number[1..]) }
  (mark == '?' or mark == number[0]) and fits(reading[1..], number[1..])
}

fn Colony.candidates(self, reading: Str, date: Date) -> List<BirdId> {
  var found = List<BirdId>()
  for bird in @flock {
    for at, band in bird.bands {
      until = bird.bands.get(at + 1)?.fitted_on else bird.died_on else date
      if band.fitted_on <= date <= until and fits(reading, "{band.number}") {
        found.push_unique(bird.id)
      }
    }
  }

  found
}

// A banding, or a reading with the birds that it could be.
data Encounter { burrow: Text, date: Date, could_be: List<BirdId> }
data Model { flock: List<Bird>, encounters: List<Encounter> }

fn Colony.model(self) -> Model {
  var encounters = List<Encounter>()
  for bird in @flock {
    for band in bird.bands {
      burrow = band.burrow.map(name => "{name}") else ""
      encounters.push(Encounter { burrow, date: band.fitted_on, could_be: [bird.id] })
    }
  }

  for entry in @checks {
    for reading in entry.readings {
      could_be = @candidates("{reading}", entry.date)
      if could_be.is_empty() { continue }
      encounters.push(Encounter { burrow: "{entry.burrow}", date: entry.date, could_be })
    }
  }

  Model { flock: @flock, encounters }
}

fn Model.bird(self, id: BirdId) -> Bird { @flock[Int(id) - 1] }

fn Model.is_chick(self, id: BirdId, season: Int) -> Bool {
  first = @bird(id).bands[0]
  first.is_chick and season_of(first.fitted_on) == season
}

fn Model.dates_in(self, id: BirdId, burrow: Str, season: Int) -> List<Date> {
  if @is_chick(id, season) { return [] }
  @encounters
    .filter(met => met.could_be == [id] and met.burrow == burrow and season_of(met.date) == season)
    .map(met => met.date)
    .sorted()
}

fn Model.adults(self, burrow: Str, season: Int) -> List<BirdId> {
  @flock.map(bird => bird.id).filter(id => not @dates_in(id, burrow, season).is_empty())
}

fn Model.couple(self, burrow: Str, season: Int) -> List<BirdId> {
  adults = @adults(burrow, season)
  has_stranger = @encounters.any(met => {
    met.burrow == burrow
      and season_of(met.date) == season
      and met.could_be.size > 1
      and not met.could_be.any(id => {
        is_home = @bird(id).bands[0].burrow == samples.burrow_named(burrow)
        adults.has(id) or (@is_chick(id, season) and is_home)
      })
  })

  had_died = adults.any(id => {
    @bird(id).died_on is some(died)
      and adults.any(other => died < @dates_in(other, burrow, season)[0])
  })

  if adults.size == 2 and not has_stranger and not had_died { adults } else { [] }
}

fn Model.pair(self, burrow: Str, season: Int) -> List<BirdId> {
  couple = @couple(burrow, season)
  others = burrows.map(other => @couple(other, season)).filter(other => other != couple)
  if others.any(other => other.any(id => couple.has(id))) { [] } else { couple }
}

data Mate { season: Int, since: Date, partner: BirdId }

fn Model.mates(self, id: BirdId) -> List<Mate> {
  var mates = List<Mate>()
  for season in first_season..=last_season {
    homes = burrows.filter(burrow => @pair(burrow, season).has(id))
    partner = @pair(homes.first() else continue, season).filter(other => other != id)[0]
    dates =
      homes.map(home => max(@dates_in(id, home, season)[0], @dates_in(partner, home, season)[0]))
    mates.push(Mate { season, since: dates.sorted()[0], partner })
  }

  mates
}

fn Model.ending(self, pair: [BirdId; 2], last_together: Int) -> Text {
  moves = pair.flat_map(id => {
    @mates(id).filter(mate => mate.season > last_together and not pair.has(mate.partner))
  })

  deaths = pair.filter_map(id => @bird(id).died_on)
  if moves.is_empty() {
    return if deaths.is_empty() { "open" } else { "death" }
  }

  first = moves.map(move => move.since).sorted()[0]
  if deaths.any(died => died <= first) { return "death" }
  are_alive = pair.all(id => {
    @encounters.any(met => met.could_be == [id] and season_of(met.date) >= season_of(first))
  })

  if are_alive { "separated" } else { "unknown" }
}

fn Model.partner_lines(self, id: BirdId) -> List<Text> {
  var lines = List<Text>(), seasons = List<Int>()
  mates = @mates(id)
  for at, mate in mates {
    lines.push("pairing {id} {mate.partner} {mate.season} {mate.since}")
    seasons.push(mate.season)
    next = mates.get(at + 1)
    theirs = @mates(mate.partner).first_where(later => later.season > mate.season)
    if next?.partner == mate.partner and theirs?.partner == id { continue }
    ending = @ending([id, mate.partner], mate.season)
    lines.push("partnership {id} {mate.partner} {seasons} {ending}")
    seasons = []
    if next is some(new) and new.partner != mate.partner {
      lines.push("change {id} {mate.partner} {mate.season} {new.partner} {new.season} {ending}")
    }
  }

  lines
}

fn Model.occupancy_lines(self, id: BirdId, burrow: Str) -> List<Text> {
  var periods: List<List<Date>> = [[]]
  for season in first_season..=last_season {
    dates = @dates_in(id, burrow, season)
    periods[periods.size - 1].extend(dates)
    is_elsewhere = burrows.any(other => @adults(other, season).has(id))
    if dates.is_empty() and (is_elsewhere or not @pair(burrow, season).is_empty()) {
      periods.push([])
    }
  }

  periods.filter_map(dates => "occupancy {id} {burrow} {try dates.first()} {try dates.last()}")
}

fn Model.parents(self, band: Band) -> List<BirdId> {
  (burrow, season) = ("{band.burrow else return []}", season_of(band.fitted_on))
  [only] = @adults(burrow, season) else return @pair(burrow, season)
  if @mates(only).any(mate => mate.season == season) { [] } else { [only] }
}

fn Model.lines(self) -> List<Text> {
  var lines = List<Text>()
  for bird in @flock {
    lines.append(@partner_lines(bird.id))
    for burrow in burrows { lines.append(@occupancy_lines(bird.id, burrow)) }
    if bird.bands[0].is_chick { lines.push("chick {bird.id} {@parents(bird.bands[0])}") }
  }

  lines.sorted()
}

fn lines_of(found: conclusions.Conclusions) -> List<Text> {
  var lines = List<Text>()
  for side in 0..2 {
    for pair in found.pairings {
      lines.push("pairing {pair.birds[side]} {pair.birds[1 - side]} {pair.season} {pair.since}")
    }

    for pair in found.partnerships {
      lines.push(
        "partnership {pair.birds[side]} {pair.birds[1 - side]} {pair.seasons} {pair.ending}"
      )
    }
  }

  for change in found.partner_changes {
    former = "{change.former_partner} {change.last_season_together}"
    lines.push("change {change.bird} {former} {change.new_partner} {change.season} {change.cause}")
  }

  for stay in found.occupancy {
    lines.push("occupancy {stay.bird} {stay.burrow} {stay.first_seen} {stay.last_seen}")
  }

  for chick in found.chicks { lines.push("chick {chick.chick} {chick.likely_parents}") }
  lines.sorted()
}

test "the conclusions agree with a plain model" {
  set_time_limit(120s)
  var kinds = Set<Text>()
  for seed in 0..400 {
    colony = some_colony(u64(seed))
    lines = lines_of(conclude(colony.flock, colony.checks))
    expect (seed, lines) == (seed, colony.model().lines())
    for line in lines {
      if line.starts_with("change") { kinds.add(line.words().last() else continue) }
    }
  }

  // The colonies are busy enough to reach each cause of a change of partner.
  expect kinds == Set.of(["separated", "death", "unknown"])
}

test "no bird is its own partner or parent, or breeds in the season that it hatched" (seed: u64) {
  colony = some_colony(seed)
  found = conclude(colony.flock, colony.checks)
  expect found.pairings.all(pair => pair.birds[0] != pair.birds[1])
  for chick in found.chicks {
    expect found.pairings.all(pair => pair.season > chick.season or not pair.birds.has(chick.chick))
    expect found.chicks.all(
      other => other.season > chick.season or not other.likely_parents.has(chick.chick)
    )
  }
}

test "the order in which checks were entered makes no difference" (seed: u64) {
  colony = some_colony(seed)
  expect lines_of(conclude(colony.flock, colony.checks))
    == lines_of(conclude(colony.flock, colony.checks.reversed()))
}
