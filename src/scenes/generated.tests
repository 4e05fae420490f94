// Generated colonies are entered through the API, and then given corrections, new bands, deaths and
// rulings. What the server says is compared with a plain model, and with its own earlier reports.
import format { Flat }
import json
import keys
import random { Rng }
import time { Date }
import server/scenarios { Reply }
import /src/affected { Affected, Changes, Difference, SightingChange, StatusChange }
import /src/birds { Band, Bird, BirdId }
import /src/calendar
import /src/colonies { Colony, some_colony, some_date }
import /src/conclusions { Conclusions }
import /src/model
import /src/rulings { Ruling }
import /src/samples
import /src/sightings { Sighting }
import ./helpers { report, warden, with_server }

with scenarios
with Keys, keys.KeyChecks = helpers.fake_keys()

fn banding(band: Band) -> json.Writer {
  body = json.object().put("number", band.number).put("date", band.fitted_on)
  body.put("burrow", band.burrow else return body)
}

fn enter(colony: Colony) {
  helpers.add_burrows(["A", "B", "C"])
  for bird in colony.flock {
    first = banding(bird.bands[0]).put("is_chick", bird.bands[0].is_chick)
    expect warden().post("/birds", first.finish()).status() == 201
    for band in bird.bands[1..] { expect replace(bird.id, band).status() == 201 }
    if bird.died_on is some(date) {
      expect helpers.record_death(Int(bird.id), "{date}").status() == 201
    }
  }

  for entry in colony.checks {
    readings = entry.readings.map(reading => "{reading}")
    helpers.see("{entry.burrow}", "{entry.date}", readings.map(reading => reading[..]))
  }
}

fn replace(bird: BirdId, band: Band) -> Reply {
  warden().post("/birds/{bird}/replacements", banding(band).put("is_confirmed", true).finish())
}

fn listed<T: json.Json + Owned>(path: Str) -> List<T> { json.decode<List<T>>(report(path)) }

data Served { flock: List<Bird>, found: Conclusions, statuses: List<StatusChange> }

// Reads the birds and every report, which have to be those that the plain model gives.
fn served(colony: Colony) -> Served {
  seen = colonies.burrows.flat_map(burrow => listed<Sighting>("/sightings?burrow={burrow}"))
  found = Conclusions {
    sightings: seen.sorted_by(sighting => (sighting.date, sighting.check_id)),
    pairings: listed("/pairings"),
    partnerships: listed("/partnerships"),
    partner_changes: listed("/partner-changes"),
    occupancy: listed("/occupancy"),
    chicks: listed("/chicks"),
    nests: [],
    ruled_nests: [],
    deaths: Map(),
  }

  flock = listed<Bird>("/birds")
  expect without_band_ids(flock) == without_band_ids(colony.flock)
  expect model.lines_of(found) == model.expected_lines(colony)
  expect model.unsettled_lines_of(listed("/unsettled")) == model.expected_unsettled(colony)
  expect seen.size == colony.checks.sum(entry => entry.readings.size)
  statuses = listed<StatusChange>("/rulings").filter(ruling => ruling.status != :withdrawn)
  expect statuses == model.expected_statuses(colony)
  Served { flock, found, statuses }
}

// Some are on record already, and most are like another that is.
fn some_number(edit rng: Rng) -> Text { "E{1 + rng.below(3)}{1 + rng.below(6)}" }

fn without_band_ids(flock: [Bird]) -> List<Bird> {
  flock.map(bird => Bird { ..bird, bands: bird.bands.map(band => Band { ..band, id: 0 }) })
}

// The birds as they'd be without one band, and with another on `wearer`. It's none if no colony
// could have those records.
fn edited(flock: [Bird], removed: Band?, added: Band?, wearer: BirdId) -> List<Bird>? {
  var after = copy flock
  if not after.any(bird => bird.id == wearer) { after.push(samples.bird(Int(wearer), [])) }
  for edit bird in after {
    bird.bands.retain(band => some(band) != removed)
    if bird.id == wearer and added is some(band) { bird.bands.push(band) }
    bird.bands.sort_by(band => band.fitted_on)
  }

  after.retain(bird => not bird.bands.is_empty() or bird.died_on is not none)
  numbers = after.flat_map(bird => bird.bands.map(band => "{band.number}"))
  if Set.of(numbers).size == numbers.size and after.all(is_possible) { after } else { none }
}

fn is_possible(bird: Bird) -> Bool {
  last = bird.bands.last() else return false
  last.fitted_on <= (bird.died_on else last.fitted_on) and every at in 1..bird.bands.size {
    bird.bands[at - 1].fitted_on < bird.bands[at].fitted_on and not bird.bands[at].is_chick
  }
}

// ## Filters

// Returns whether some partnership, and some period of occupancy, had a season with no news.
fn try_seasons(seed: u64) -> Bool {
  colony = some_colony(seed)
  enter(colony)
  all = served(colony).found
  for season in colonies.first_season - 1..=colonies.last_season + 1 {
    (first_day, last_day) = (samples.day("{season}-07-01"), samples.day("{season + 1}-06-30"))
    expect listed("/partnerships?season={season}") == all.partnerships.filter(pair => {
      pair.seasons.any(seen => seen <= season) and pair.seasons.any(seen => seen >= season)
    })

    expect listed("/occupancy?season={season}")
      == all.occupancy.filter(stay => stay.first_seen <= last_day and stay.last_seen >= first_day)
    expect listed("/sightings?season={season}")
      == all.sightings.filter(sighting => first_day <= sighting.date <= last_day)
    expect listed("/pairings?season={season}") == all.pairings.filter(pair => pair.season == season)
    expect listed("/chicks?season={season}") == all.chicks.filter(chick => chick.season == season)
    expect listed("/partner-changes?season={season}")
      == all.partner_changes.filter(change => change.season == season)
  }

  all.partnerships.any(pair => has_gap(pair.seasons))
    and all.occupancy.any(stay => has_gap(stay.seasons))
}

fn has_gap(seasons: [Int]) -> Bool {
  any at in 1..seasons.size { seasons[at] > seasons[at - 1] + 1 }
}

test "a season finds each period that it falls in, and anything else that's of that season" (
  seed: u64,
) {
  set_time_limit(120s)
  with_server(() => { _ = try_seasons(seed) })
}

// If the generator changes, this may need another seed.
test "generated periods last through seasons with no news" {
  set_time_limit(120s)
  with_server(() => { expect try_seasons(19) })
}

// ## Replacements

test "a replacement adds one band to its bird, and keeps the birds and their history" (seed: u64) {
  set_time_limit(120s)
  with_server(() => {
    var colony = some_colony(seed), rng = random.new(~seed)
    enter(colony)
    var before = served(colony)
    for _ in 0..4 {
      bird = before.flock[rng.below(before.flock.size)]
      var band = samples.band(some_number(edit rng), "{some_date(edit rng)}")
      if rng.below(2) == 0 { band.burrow = colonies.some_burrow(edit rng) }
      is_banded = bird.bands[0].fitted_on <= band.fitted_on
      expected = if is_banded { edited(before.flock, none, band, bird.id) } else { none }
      expect replace(bird.id, band).status() == if expected is none { 409 } else { 201 }
      if expected is some(flock) { colony.flock = flock }

      after = served(colony)
      expect warden().get("/census").int_at("birds") == before.flock.size
      expect after.sightings_before(band.fitted_on) == before.sightings_before(band.fitted_on)
      for at, was in before.flock {
        expect was.bands.all(worn => after.flock[at].bands.has(worn))
      }

      before = after
    }
  })
}

fn Served.sightings_before(self, date: Date) -> List<Sighting> {
  @found.sightings.filter(sighting => sighting.date < date)
}

// ## Entries that later sightings contradict

// A death or a replacement. `flock` has the birds that it would leave, if those are possible.
data Entry { path: Text, body: json.Writer, flock: List<Bird>? }

fn some_entry(edit rng: Rng, kind: Str, flock: [Bird], at: Int) -> Entry {
  (bird, date) = (flock[at], some_date(edit rng))
  path = "/birds/{bird.id}/{kind}"
  if kind == "death" {
    var after = copy flock
    after[at].died_on = date
    is_allowed = bird.died_on is none and is_possible(after[at])
    body = json.object().put("date", date)
    return Entry { path, body, flock: if is_allowed { after } else { none } }
  }

  band = samples.band(some_number(edit rng), "{date}")
  is_banded = bird.bands[0].fitted_on <= date
  after = if is_banded { edited(flock, none, band, bird.id) } else { none }
  Entry { path, body: banding(band), flock: after }
}

// They're in order of date, and then of check.
fn Served.sightings_of(self, id: BirdId) -> List<Sighting> {
  @found.sightings.filter(sighting => sighting.identity is :identified(known) and known.bird == id)
}

// Sends each entry unconfirmed, and confirms it if it's refused. Returns what became of each.
fn try_entries(seed: u64, kinds: [Str]) -> Set<Text> {
  var colony = some_colony(seed), rng = random.new(~seed), outcomes = Set<Text>()
  enter(colony)
  var before = served(colony)
  for kind in kinds {
    at = rng.below(before.flock.size)
    (id, entry) = (before.flock[at].id, some_entry(edit rng, kind, before.flock, at))
    reply = warden().post(entry.path, (copy entry.body).finish())
    confirmed = (copy entry.body).put("is_confirmed", true).finish()
    flock = entry.flock else {
      expect reply.status() == 409 and not reply.contains("seen_later")
      expect warden().post(entry.path, confirmed).body == reply.body
      outcomes.add("{kind} impossible")
      continue
    }

    lost = before.sightings_of(id).filter(sighting => {
      not model.candidates(flock, "{sighting.reading}", sighting.date).has(id)
    })

    if lost.first() is some(first) {
      expect reply.status() == 409 and reply.text_at("code") == "seen_later"
      expect reply.contains(" {lost.size} sighting")
      expect reply.contains("check {first.check_id}, of burrow {first.burrow} on {first.date}")
      expect listed<Bird>("/birds") == before.flock
      expect warden().post(entry.path, confirmed).status() == 201
    } else {
      expect reply.status() == 201
    }

    colony.flock = flock
    after = served(colony)
    (had, has) = (before.sightings_of(id), after.sightings_of(id))
    expect had.all(sighting => has.has(sighting)) == (reply.status() == 201)
    outcomes.add("{kind} {reply.status()}")
    before = after
  }

  outcomes
}

const entries: [Str] = ["replacements", "death", "replacements", "death", "replacements", "death"]

test "a death or a replacement only costs its bird a sighting once it's confirmed" (seed: u64) {
  set_time_limit(120s)
  with_server(() => { _ = try_entries(seed, entries) })
}

// If the generator changes, this may need another seed.
test "generated deaths and replacements are each accepted, contradicted and impossible" {
  set_time_limit(120s)
  with_server(() => { expect try_entries(2, entries + entries).size == 6 })
}

// ## Corrections

type Slip = number | date | burrow | chick | other_bird | new_bird | never_fitted

// `flock` has the birds that it should leave.
data Accepted { told: Affected, flock: List<Bird> }

fn outcome(reply: Reply, expected: List<Bird>?) -> Accepted? {
  expect reply.status() == if expected is none { 409 } else { 201 }
  Accepted { flock: try expected, told: json.decode<Affected>(reply.json_at("affected")) }
}

// Sends a correction of some band, which has to be accepted if it leaves records that are possible,
// unless it moves a dead bird's latest band.
fn correct(edit rng: Rng, slip: Slip, flock: [Bird], edit last_id: Int) -> Accepted? {
  bird = flock[rng.below(flock.size)]
  was = bird.bands[rng.below(bird.bands.size)]
  var band = copy was, wearer = bird.id, body = json.object().text("reason", "A slip.")
  match slip {
    :number => {
      band.number = samples.band(some_number(edit rng), "2010-01-01").number
      body = body.put("number", band.number)
    }
    :date => {
      band.fitted_on = some_date(edit rng)
      body = body.put("date", band.fitted_on)
    }
    :burrow => {
      burrow = colonies.some_burrow(edit rng)
      band = Band { ..band, burrow, fitted_on: some_date(edit rng) }
      body = body.put("burrow", burrow).put("date", band.fitted_on)
    }
    :chick => {
      band.is_chick = not band.is_chick
      body = body.put("is_chick", band.is_chick)
    }
    :other_bird => {
      wearer = flock[rng.below(flock.size)].id
      body = body.put("bird", wearer)
    }
    :new_bird => {
      if bird.bands.size > 1 {
        last_id += 1  // The id is used up even if the split is refused.
        wearer = BirdId(last_id)
      }

      body = body.put("is_new_bird", true)
    }
    :never_fitted => {
      reply = warden().post("/bands/{was.id}/withdrawal", body.finish())
      return outcome(reply, edited(flock, was, none, wearer))
    }
  }

  reply = warden().post("/bands/{was.id}/corrections", body.finish())
  if band == was and wearer == bird.id {
    expect reply.text_at("code") == "no_change"
    return none
  }

  if wearer != bird.id and bird.died_on is not none and bird.bands.last() == was {
    expect reply.text_at("code") == "has_death"
    return outcome(reply, none)
  }

  outcome(reply, edited(flock, was, band, wearer))
}

fn compared<T: Equal + Copy + Owned>(before: [T], after: [T]) -> Difference<T> {
  Difference {
    removed: before.filter(item => not after.has(item)),
    added: after.filter(item => not before.has(item)),
  }
}

fn expected_changes(was: Conclusions, now: Conclusions) -> Changes {
  Changes {
    pairings: compared(was.pairings, now.pairings),
    partnerships: compared(was.partnerships, now.partnerships),
    partner_changes: compared(was.partner_changes, now.partner_changes),
    occupancy: compared(was.occupancy, now.occupancy),
    chicks: compared(was.chicks, now.chicks),
  }
}

// What a warden would find by reading every report before and after.
fn expected_report(before: Served, after: Served) -> Affected {
  (was, now) = (before.found, after.found)
  var changes = List<SightingChange>()
  for at, sighting in was.sightings {
    candidates = compared(
      model.candidates(before.flock, "{sighting.reading}", sighting.date),
      model.candidates(after.flock, "{sighting.reading}", sighting.date),
    )
    if candidates.removed.is_empty() and candidates.added.is_empty() {
      expect now.sightings[at] == sighting
      continue
    }

    changes.push(SightingChange {
      check_id: sighting.check_id,
      burrow: sighting.burrow,
      date: sighting.date,
      reading: sighting.reading,
      before: sighting.identity,
      after: now.sightings[at].identity,
      candidates,
    })
  }

  Affected {
    birds_before: before.flock.size,
    birds_after: after.flock.size,
    sightings: changes,
    changes: Flat(expected_changes(was, now)),
    rulings: compared(before.statuses, after.statuses).added,
  }
}

// Returns the reports of those that were accepted.
fn try_corrections(seed: u64, slips: [Slip]) -> List<(Slip, Affected)> {
  colony = some_colony(seed)
  enter(colony)
  correct_entered(colony, seed, slips)
}

fn correct_entered(entered: Colony, seed: u64, slips: [Slip]) -> List<(Slip, Affected)> {
  var colony = copy entered, rng = random.new(~seed), made = List<(Slip, Affected)>()
  var before = served(colony), last_id = colony.flock.size
  for slip in slips {
    if before.flock.is_empty() { break }
    accepted = correct(edit rng, slip, before.flock, edit last_id)
    if accepted is some(done) { colony.flock = done.flock }
    after = served(colony)
    told = accepted?.told else continue
    expect told == expected_report(before, after)
    made.push((slip, told))
    before = after
  }

  made
}

test "a correction tells the warden just what changed in the reports" (seed: u64) {
  set_time_limit(120s)
  with_server(() => { _ = try_corrections(seed, Slip.all) })
}

fn has_both<T>(lists: [Difference<T>]) -> Bool {
  lists.any(list => not list.removed.is_empty()) and lists.any(list => not list.added.is_empty())
}

// This keeps the test above from passing on lists that are always empty. If the generator changes,
// it may need another seed.
test "generated corrections are of every kind, and both take from each list and add to it" {
  set_time_limit(120s)
  with_server(() => {
    made = try_corrections(11, Slip.all[..] + Slip.all)
    expect Set.of(made.map(one => one.0)) == Set.of(Slip.all)
    told = made.map(one => one.1)
    expect has_both(told.flat_map(it => it.sightings.map(change => change.candidates)))
    changes = told.map(it => it.changes.value)
    expect has_both(changes.map(it => it.pairings)) and has_both(changes.map(it => it.partnerships))
    expect has_both(changes.map(it => it.partner_changes))
    expect has_both(changes.map(it => it.occupancy)) and has_both(changes.map(it => it.chicks))
  })
}

// ## Rulings

// Sends a ruling on the burrow and season of some check, and returns what became of it. One that's
// in the way is withdrawn.
fn try_ruling(edit rng: Rng, edit colony: Colony, was: Conclusions) -> Text {
  entry = colony.checks[rng.below(colony.checks.size)]
  place = (calendar.season_of(entry.date), entry.burrow)
  residents = colonies.some_residents(edit rng, colony, place.1, place.0)
  reply = helpers.rule("{place.1}", place.0, residents.map(id => Int(id)))
  if colony.rulings.get(place) is some(earlier) {
    expect reply.text_at("code") == "already_ruled"
    expect warden().delete("/rulings/{earlier.id}").status() == 204
    colony.rulings.retain((other, _) => other != place)
    return "withdrawn"
  }

  alone = Colony { ..colony, rulings: Map.of_pairs([(place, Ruling { id: 0, residents })]) }
  if model.expected_statuses(alone)[0].status == :stale {
    expect reply.text_at("code") == "not_found_there"
    return "refused"
  }

  colony.rulings[place] = Ruling { id: reply.int_at("id"), residents }
  now = served(colony).found
  expect json.decode<Changes>(reply.json_at("affected")) == expected_changes(was, now)
  if now.pairings.size > was.pairings.size { "paired" } else { "made" }
}

// Makes some rulings and then corrects some bands. Returns what became of the rulings.
fn try_rulings(seed: u64) -> Set<Text> {
  var colony = some_colony(seed), rng = random.new(seed +% 1), outcomes = Set<Text>()
  enter(colony)
  for _ in 0..8 {
    before = served(colony)
    outcomes.add(try_ruling(edit rng, edit colony, before.found))
  }

  for made in correct_entered(colony, seed, Slip.all) {
    outcomes.extend(made.1.rulings.map(ruling => "{ruling.status}"))
  }

  outcomes
}

test "a ruling, and any correction after it, tells the warden just what changed" (seed: u64) {
  set_time_limit(120s)
  with_server(() => { _ = try_rulings(seed) })
}

// If the generator changes, this may need another seed.
test "generated rulings make pairs, and are refused, withdrawn and made stale" {
  set_time_limit(120s)
  with_server(() => {
    expect try_rulings(0).has_all(Set.of(["paired", "refused", "withdrawn", "stale"]))
  })
}
