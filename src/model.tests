// A slow, plain version of the rules in README.md, which is compared with `conclude` on small
// colonies. It shares only the records' types with the code.
import time { Date }
import ./affected { StatusChange }
import ./birds { Band, Bird, BirdId }
import ./colonies { Colony, burrows, first_season, last_season, some_colony, some_ruled_colony }
import ./conclusions { conclude }
import ./rulings { Ruling, Rulings }
import ./samples
import ./unsettled { Unsettled, find_unsettled }

fn season_of(date: Date) -> Int {
  if "{date}" < "{date.year}-07-01" { date.year - 1 } else { date.year }
}

fn fits(reading: [u8], number: [u8]) -> Bool {
  mark = reading.first() else return number.is_empty()
  if mark == '*' and fits(reading[1..], number) { return true }
  if number.is_empty() { return false }
  if mark == '*' { return fits(reading, number[1..]) }
  (mark == '?' or mark == number[0]) and fits(reading[1..], number[1..])
}

pub fn candidates(flock: [Bird], reading: Str, date: Date) -> List<BirdId> {
  var found = List<BirdId>()
  for bird in flock {
    for at, band in bird.bands {
      until = bird.bands.get(at + 1)?.fitted_on else bird.died_on else date
      if band.fitted_on <= date <= until and fits(reading, "{band.number}") {
        found.push_unique(bird.id)
      }
    }
  }

  found
}

// A banding, or a reading with the birds that it could be.
data Encounter { burrow: Text, date: Date, could_be: List<BirdId> }
data Model { flock: List<Bird>, encounters: List<Encounter>, rulings: Rulings }

fn Model.new(colony: Colony) -> Model {
  var encounters = List<Encounter>()
  for bird in colony.flock {
    for band in bird.bands {
      burrow = band.burrow.map(name => "{name}") else ""
      encounters.push(Encounter { burrow, date: band.fitted_on, could_be: [bird.id] })
    }
  }

  for entry in colony.checks {
    for reading in entry.readings {
      could_be = candidates(colony.flock, "{reading}", entry.date)
      if could_be.is_empty() { continue }
      encounters.push(Encounter { burrow: "{entry.burrow}", date: entry.date, could_be })
    }
  }

  Model { flock: colony.flock, encounters, rulings: colony.rulings }
}

fn Model.bird(self, id: BirdId) -> Bird {
  @flock.first_where(bird => bird.id == id) else panic("a bird of the colony")
}

fn Model.is_chick(self, id: BirdId, season: Int) -> Bool {
  first = @bird(id).bands[0]
  first.is_chick and season - season_of(first.fitted_on) is 0 | 1
}

fn Model.ruling(self, burrow: Str, season: Int) -> Ruling? {
  @rulings.get((season, samples.burrow_named(burrow)))
}

// When it was found there as an adult, even as a visitor.
fn Model.dates_found(self, id: BirdId, burrow: Str, season: Int) -> List<Date> {
  if @is_chick(id, season) { return [] }
  @encounters
    .filter(met => met.could_be == [id] and met.burrow == burrow and season_of(met.date) == season)
    .map(met => met.date)
    .sorted()
}

fn Model.dates_in(self, id: BirdId, burrow: Str, season: Int) -> List<Date> {
  if @ruling(burrow, season) is some(ruling) and not ruling.residents.has(id) { return [] }
  @dates_found(id, burrow, season)
}

fn Model.adults(self, burrow: Str, season: Int) -> List<BirdId> {
  @flock.map(bird => bird.id).filter(id => not @dates_in(id, burrow, season).is_empty())
}

fn Model.has_stranger(self, burrow: Str, season: Int) -> Bool {
  adults = @adults(burrow, season)
  @ruling(burrow, season) is none and @encounters.any(met => {
    met.burrow == burrow
      and season_of(met.date) == season
      and met.could_be.size > 1
      and not met.could_be.any(id => {
        is_home = @bird(id).bands[0].burrow == samples.burrow_named(burrow)
        adults.has(id) or (@is_chick(id, season) and is_home)
      })
  })
}

fn Model.had_died(self, burrow: Str, season: Int) -> Bool {
  adults = @adults(burrow, season)
  adults.any(id => {
    @bird(id).died_on is some(died)
      and adults.any(other => died < @dates_in(other, burrow, season)[0])
  })
}

fn Model.couple(self, burrow: Str, season: Int) -> List<BirdId> {
  adults = @adults(burrow, season)
  if adults.size != 2 or @has_stranger(burrow, season) or @had_died(burrow, season) { return [] }
  adults
}

// The two residents of each standing ruling, unless one was dead before the other turned up.
fn Model.ruled_couples(self, season: Int) -> List<List<BirdId>> {
  burrows.filter_map(burrow => {
    residents = (try @ruling(burrow, season)).residents
    if residents.size != 2 or not @are_found(residents, burrow, season) { return none }
    if @had_died(burrow, season) { none } else { some(residents.sorted()) }
  })
}

fn Model.pair(self, burrow: Str, season: Int) -> List<BirdId> {
  (couple, ruled) = (@couple(burrow, season), @ruled_couples(season))
  couples = if ruled.has(couple) { ruled } else { burrows.map(other => @couple(other, season)) }
  others = couples.filter(other => other != couple)
  if others.any(other => other.any(id => couple.has(id))) { [] } else { couple }
}

data Mate { season: Int, since: Date, partner: BirdId }

fn Model.mates(self, id: BirdId) -> List<Mate> {
  var mates = List<Mate>()
  for season in first_season..=last_season {
    homes = burrows.filter(burrow => @pair(burrow, season).has(id))
    partner = @pair(homes.first() else continue, season).filter(other => other != id)[0]
    dates =
      homes.map(home => max(@dates_in(id, home, season)[0], @dates_in(partner, home, season)[0]))
    mates.push(Mate { season, since: dates.sorted()[0], partner })
  }

  mates
}

fn Model.ending(self, pair: [BirdId; 2], last_together: Int) -> Text {
  moves = pair.flat_map(id => {
    @mates(id).filter(mate => mate.season > last_together and not pair.has(mate.partner))
  })

  deaths = pair.filter_map(id => @bird(id).died_on)
  if moves.is_empty() {
    return if deaths.is_empty() { "open" } else { "death" }
  }

  first = moves.map(move => move.since).sorted()[0]
  if deaths.any(died => died <= first) { return "death" }
  are_alive = pair.all(id => {
    @encounters.any(met => met.could_be == [id] and met.date >= first)
  })

  if are_alive { "separated" } else { "unknown" }
}

fn Model.partner_lines(self, id: BirdId) -> List<Text> {
  var lines = List<Text>(), seasons = List<Int>()
  mates = @mates(id)
  for at, mate in mates {
    lines.push("pairing {id} {mate.partner} {mate.season} {mate.since}")
    seasons.push(mate.season)
    next = mates.get(at + 1)
    theirs = @mates(mate.partner).first_where(later => later.season > mate.season)
    if next?.partner == mate.partner and theirs?.partner == id { continue }
    ending = @ending([id, mate.partner], mate.season)
    lines.push("partnership {id} {mate.partner} {seasons} {ending}")
    seasons = []
    if next is some(new) and new.partner != mate.partner {
      lines.push("change {id} {mate.partner} {mate.season} {new.partner} {new.season} {ending}")
    }
  }

  lines
}

fn Model.occupancy_lines(self, id: BirdId, burrow: Str) -> List<Text> {
  var periods: List<List<Date>> = [[]]
  for season in first_season..=last_season {
    dates = @dates_in(id, burrow, season)
    periods[periods.size - 1].extend(dates)
    is_elsewhere = burrows.any(other => @adults(other, season).has(id))
    if dates.is_empty() and (is_elsewhere or not @pair(burrow, season).is_empty()) {
      periods.push([])
    }
  }

  periods.filter_map(dates => {
    seasons = Set.of(dates.map(season_of)).keys()
    "occupancy {id} {burrow} {try dates.first()} {try dates.last()} {seasons}"
  })
}

fn Model.parents(self, band: Band) -> List<BirdId> {
  (burrow, season) = ("{band.burrow else return []}", season_of(band.fitted_on))
  [only] = @adults(burrow, season) else return @pair(burrow, season)
  if @mates(only).any(mate => mate.season == season) { [] } else { [only] }
}

fn Model.other_adults(self, band: Band) -> List<BirdId> {
  adults = @adults("{band.burrow else return []}", season_of(band.fitted_on))
  adults.filter(id => not @parents(band).has(id))
}

fn Model.lines(self) -> List<Text> {
  var lines = List<Text>()
  for bird in @flock {
    lines.append(@partner_lines(bird.id))
    for burrow in burrows { lines.append(@occupancy_lines(bird.id, burrow)) }
    first = bird.bands[0]
    if first.is_chick {
      lines.push("chick {bird.id} {@parents(first)} {@other_adults(first)}")
    }
  }

  lines.sorted()
}

pub fn expected_lines(colony: Colony) -> List<Text> { Model(colony).lines() }

pub fn lines_of(found: conclusions.Conclusions) -> List<Text> {
  var lines = List<Text>()
  for side in 0..2 {
    for pair in found.pairings {
      lines.push("pairing {pair.birds[side]} {pair.birds[1 - side]} {pair.season} {pair.since}")
    }

    for pair in found.partnerships {
      lines.push(
        "partnership {pair.birds[side]} {pair.birds[1 - side]} {pair.seasons} {pair.ending}"
      )
    }
  }

  for change in found.partner_changes {
    former = "{change.former_partner} {change.last_season_together}"
    lines.push("change {change.bird} {former} {change.new_partner} {change.season} {change.cause}")
  }

  for stay in found.occupancy {
    lines.push(
      "occupancy {stay.bird} {stay.burrow} {stay.first_seen} {stay.last_seen} {stay.seasons}"
    )
  }

  for chick in found.chicks {
    lines.push("chick {chick.chick} {chick.likely_parents} {chick.other_adults}")
  }

  lines.sorted()
}

fn Model.are_found(self, ids: [BirdId], burrow: Str, season: Int) -> Bool {
  ids.all(
    id => @flock.any(bird => bird.id == id) and not @dates_found(id, burrow, season).is_empty()
  )
}

pub fn expected_statuses(colony: Colony) -> List<StatusChange> {
  model = Model(colony)
  colony.rulings.map((place, ruling) => {
    stands = model.are_found(ruling.residents, "{place.1}", place.0)
    StatusChange { id: ruling.id, status: if stands { :standing } else { :stale } }
  })
}

fn Model.why_unsettled(self, burrow: Str, season: Int) -> Text? {
  if @ruling(burrow, season) is some(ruling) and not @are_found(ruling.residents, burrow, season) {
    return "stale_ruling"
  }

  adults = @adults(burrow, season)
  if adults.size < 2 or not @pair(burrow, season).is_empty() { return none }
  if adults.size >= 3 { return "third_bird" }
  if @has_stranger(burrow, season) { return "stranger" }
  if @had_died(burrow, season) { "death" } else { "rival" }
}

fn Model.adult_lines(self, burrow: Str, season: Int) -> List<Text> {
  var lines = List<Text>()
  for days in reverse 1..4 {  // A generated season has three dates.
    for bird in @flock {
      dates = Set.of(@dates_found(bird.id, burrow, season)).keys()
      if dates.size != days { continue }
      number = bird.bands[bird.bands.size - 1].number
      lines.push("{bird.id} {number} {dates[0]} {dates[days - 1]} {days}")
    }
  }

  lines
}

// These are in the order of the report.
pub fn expected_unsettled(colony: Colony) -> List<Text> {
  model = Model(colony)
  var lines = List<Text>()
  for season in first_season..=last_season {
    for burrow in burrows {
      reason = model.why_unsettled(burrow, season) else continue
      ruling = model.ruling(burrow, season)?.id else 0
      lines.push("{season} {burrow} {ruling} {model.adult_lines(burrow, season)} {reason}")
    }
  }

  lines
}

pub fn unsettled_lines_of(items: [Unsettled]) -> List<Text> {
  items.map(item => {
    adults = item.adults.map(it => "{it.bird} {it.number} {it.first_seen} {it.last_seen} {it.days}")
    "{item.season} {item.burrow} {item.ruling else 0} {adults} {item.reason}"
  })
}

test "the unsettled burrows agree with a plain model" {
  set_time_limit(120s)
  var reasons = Set<unsettled.Reason>()
  for seed in 0..400 {
    colony = some_ruled_colony(u64(seed))
    items = find_unsettled(
      colony.flock,
      colony.rulings,
      conclude(colony.flock, colony.checks, colony.rulings),
    )
    expect (seed, unsettled_lines_of(items)) == (seed, expected_unsettled(colony))
    reasons.extend(items.map(item => item.reason))
  }

  expect reasons == Set.of(unsettled.Reason.all)
}

test "the conclusions agree with a plain model" {
  set_time_limit(120s)
  has_rulings = each(false, true)
  var kinds = Set<Text>()
  for seed in 0..400 {
    colony = if has_rulings { some_ruled_colony(u64(seed)) } else { some_colony(u64(seed)) }
    lines = lines_of(conclude(colony.flock, colony.checks, colony.rulings))
    expect (seed, lines) == (seed, expected_lines(colony))
    for line in lines {
      if line.starts_with("change") { kinds.add(line.words().last() else continue) }
    }
  }

  // The colonies are busy enough to reach each cause of a change of partner.
  expect kinds == Set.of(["separated", "death", "unknown"])
}

// This also keeps the comparisons above from passing on colonies where no ruling meets a rival.
test "generated rulings settle rivals and contradict each other, and no bird gets two partners" {
  set_time_limit(120s)
  var outcomes = Set<Bool>()
  for seed in 0..400 {
    colony = some_ruled_colony(u64(seed))
    pairs = conclude(colony.flock, colony.checks, colony.rulings).pairings
    partners = pairs.flat_map(pair => pair.birds.map(id => (pair.season, id)))
    expect Set.of(partners).size == partners.size
    model = Model(colony)
    for season in first_season..=last_season {
      for two in model.ruled_couples(season) {
        others = burrows.map(burrow => model.couple(burrow, season)).filter(other => other != two)
        if not others.any(other => other.any(id => two.has(id))) { continue }
        outcomes.add(pairs.any(pair => pair.season == season and pair.birds[..] == two))
      }
    }
  }

  expect outcomes == Set.of([true, false])
}

test "no bird is its own partner, or grown before its third season" (seed: u64) {
  colony = each(some_colony(seed), some_ruled_colony(seed))
  found = conclude(colony.flock, colony.checks, colony.rulings)
  expect found.pairings.all(pair => pair.birds[0] != pair.birds[1])
  for chick in found.chicks {
    grown = samples.day("{chick.season + 2}-07-01")
    expect found.pairings.all(pair => pair.since >= grown or not pair.birds.has(chick.chick))
    expect found.occupancy.all(period => period.first_seen >= grown or period.bird != chick.chick)
    expect found.chicks.all(
      other => other.season > chick.season + 1 or not other.likely_parents.has(chick.chick)
    )
  }
}

test "the order in which checks were entered makes no difference" (seed: u64) {
  colony = each(some_colony(seed), some_ruled_colony(seed))
  expect lines_of(conclude(colony.flock, colony.checks, colony.rulings))
    == lines_of(conclude(colony.flock, colony.checks.reversed(), colony.rulings))
}
