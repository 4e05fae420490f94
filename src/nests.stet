// Who was in each burrow in each season, going by the sightings and by where bands were fitted.
part proofs/nests

import time { Date }
import ./birds { Band, Bird, BirdId }
import ./burrow { Burrow }
import ./calendar { Season, season_of }
import ./evidence { was_adult_on }
import ./sightings { Sighting }

pub data Stay { bird: BirdId, first_seen: Date, last_seen: Date }

// A nest's own birds are its adults and its chicks. This module knows nothing of rulings, so the
// adults include visitors until `rulings.without_visitors` makes it a ruled nest.
pub data Nest {
  season: Season,
  burrow: Burrow,
  adults: List<Stay> = [],     // in order of id
  chicks: List<BirdId> = [],   // those that were banded here, this season or last
  has_stranger: Bool = false,  // An ambiguous reading couldn't have been any of those birds.
}

// A burrow in one season.
pub type Place = (Season, Burrow)

pub fn Nest.place(self) -> Place { (@season, @burrow) }

pub spec fn has_by(adults: [Stay], id: BirdId, date: Date) -> Bool {
  any stay in adults { stay.bird == id and stay.first_seen <= date }
}

// The nest has each adult that was found there, from the first date that it was, and no other.
pub spec fn is_true(flock: [Bird], seen: [Sighting], nest: Nest) -> Bool {
  nest.adults.strictly_sorted((one, other) => one.bird < other.bird)
    and (every stay in nest.adults {
      season_of(stay.first_seen) == nest.season
        and was_adult_on(flock, seen, stay.bird, nest.burrow, stay.first_seen)
    })
    and (every id: BirdId {
      every date: Date {
        if season_of(date) == nest.season and was_adult_on(flock, seen, id, nest.burrow, date) {
          has_by(nest.adults, id, date)
        }
      }
    })
    and nest.has_stranger == evidence.had_stranger(flock, seen, nest.burrow, nest.season)
}

pub spec fn are_all_nests(flock: [Bird], seen: [Sighting], with_visitors: [Nest]) -> Bool {
  (every nest in with_visitors { is_true(flock, seen, nest) }) and every id: BirdId {
    every burrow: Burrow {
      every date: Date {
        if was_adult_on(flock, seen, id, burrow, date) {
          any nest in with_visitors { nest.burrow == burrow and nest.season == season_of(date) }
        }
      }
    }
  }
}

// They're in order of season, and then of burrow.
pub fn find_nests(flock: [Bird], seen: [Sighting]) -> List<Nest> {
  proved require birds.have_own_ids(flock)
  claim are_all_nests(flock, seen, result)

  by_id = Map.of(flock, bird => (bird.id, bird))
  var survey = Survey { flock, seen, nests: Map() }
  survey.add_bandings()
  survey.add_sightings(by_id)
  survey.add_strangers(by_id)
  proof adults_are_listed(flock, seen, survey.nests)
  var with_visitors = survey.nests.map((_, nest) => survey.in_order(nest))
  with_visitors.sort_by(nest => (nest.season, nest.burrow))
  with_visitors
}

type Nests = Map<Place, Nest>

// The nests so far. Nothing goes into one unless the records bear it out.
type Survey { flock: [Bird], seen: [Sighting], nests: Nests }
  claim every key, nest in @nests {
    key == (nest.season, nest.burrow) and is_borne_out(@flock, @seen, nest)
  }

fn Survey.add_bandings(edit self) {
  proved require birds.have_own_ids(@flock)
  claim has_bandings(@flock, @nests, @flock)

  for at, bird in @flock {
    for done, band in bird.bands {
      invariant has_bandings(@flock, @nests, @flock[..at])
      invariant every b in bird.bands[..done] { has_banding(@flock, @nests, bird.id, b) }

      burrow = band.burrow else continue
      if band.is_chick {
        season = season_of(band.fitted_on)
        @add_chick(bird.id, burrow, season)
        @add_chick(bird.id, burrow, season + 1)
      }

      if not is_chick_on(bird, band.fitted_on) { @add_adult(bird.id, burrow, band.fitted_on) }
    }
  }
}

fn Survey.add_sightings(edit self, by_id: Map<BirdId, Bird>) {
  proved require is_index(by_id, @flock)
  claim keeps_all(old @nests, @nests) and has_sightings(@flock, @nests, @seen)

  for at, sighting in @seen {
    invariant keeps_all(old @nests, @nests) and has_sightings(@flock, @nests, @seen[..at])

    :identified(known) = sighting.identity else continue
    if is_chick_on(by_id[known.bird], sighting.date) { continue }
    @add_adult(known.bird, sighting.burrow, sighting.date)
  }
}

// This comes last, since a stranger is a bird that's none of the nest's own.
fn Survey.add_strangers(edit self, by_id: Map<BirdId, Bird>) {
  proved require is_index(by_id, @flock), has_own_birds(@flock, @seen, @nests)
  claim has_own_birds(@flock, @seen, @nests) and has_strangers(@flock, @seen, @nests, @seen)

  for sighting in @seen {
    invariant has_own_birds(@flock, @seen, @nests)

    if sighting.identity == :ambiguous { @add_if_stranger(by_id, sighting) }
  }
}

fn Survey.add_adult(edit self, id: BirdId, burrow: Burrow, date: Date) {
  proved require was_adult_on(@flock, @seen, id, burrow, date)
  claim keeps_all(old @nests, @nests) and has_adult(@nests, id, burrow, date)

  nest_at(edit @nests, burrow, season_of(date)).add_adult(id, date)
}

fn Survey.add_chick(edit self, id: BirdId, burrow: Burrow, season: Season) {
  proved require evidence.is_chick_of(@flock, id, burrow, season)
  claim keeps_all(old @nests, @nests) and has_chick(@nests, id, burrow, season)

  nest_at(edit @nests, burrow, season).chicks.push(id)
}

fn Survey.add_if_stranger(edit self, by_id: Map<BirdId, Bird>, sighting: Sighting) {
  proved require is_index(by_id, @flock), has_own_birds(@flock, @seen, @nests)
  proved require @seen.has(sighting) and sighting.identity == :ambiguous
  claim keeps_all(old @nests, @nests) and has_strangers(@flock, @seen, @nests, [sighting])

  spec before = @nests
  edit nest = nest_at(edit @nests, sighting.burrow, season_of(sighting.date))
  proof own_birds_are_known(@flock, @seen, before, nest)
  if not nest.could_hold(by_id, sighting) {
    prove evidence.is_stranger(@flock, @seen, sighting)
    nest.has_stranger = true
  }
}

fn Survey.in_order(self, nest: Nest) -> Nest {
  proved require has_own_birds(@flock, @seen, @nests), has_strangers(@flock, @seen, @nests, @seen)
  proved require @nests.get((nest.season, nest.burrow)) == some(nest)
  claim is_true(@flock, @seen, result)
  claim result.season == nest.season and result.burrow == nest.burrow

  proof adults_are_listed(@flock, @seen, @nests)
  Nest { ..nest, adults: nest.adults.sorted_by(stay => stay.bird) }
}

fn nest_at(edit nests: Nests, burrow: Burrow, season: Season) -> edit Nest {
  nests.get_or_insert_by((season, burrow), () => Nest { season, burrow })
}

// A bird that's banded as a chick is a chick for all of that season and the next.
fn is_chick_on(bird: Bird, date: Date) -> Bool {
  bird.bands.any(band => band.is_chick and 0 <= season_of(date) - season_of(band.fitted_on) <= 1)
}

fn Nest.add_adult(edit self, bird: BirdId, date: Date) {
  claim has_by(@adults, bird, date)
  claim every stay in old @adults { has_by(@adults, stay.bird, stay.first_seen) }
  claim every stay in @adults {
    (stay.bird == bird and stay.first_seen == date)
      or any was in old @adults { was.bird == stay.bird and was.first_seen == stay.first_seen }
  }

  claim if (old @adults).all_distinct(stay => stay.bird) { @adults.all_distinct(stay => stay.bird) }

  edit stay = @adults.first_where(stay => stay.bird == bird) else {
    @adults.push(Stay { bird, first_seen: date, last_seen: date })
    return
  }

  stay.first_seen = min(stay.first_seen, date)
  stay.last_seen = max(stay.last_seen, date)
}

// Whether the sighting could be one of the nest's own birds.
fn Nest.could_hold(self, by_id: Map<BirdId, Bird>, sighting: Sighting) -> Bool {
  claim result == any id, bird in by_id {
    is_own_bird(self, id) and birds.is_candidate(bird, sighting.reading, sighting.date)
  }

  var own_birds = @adults.map(stay => stay.bird)
  own_birds.extend(@chicks)
  own_birds.any(id => by_id[id].could_be(sighting.reading, sighting.date))
}
