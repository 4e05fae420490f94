// A warden's word on who lived in a burrow in a season. Any other adult there was a visitor.
import json { Json }
import time { Date }
import ./birds { Bird, BirdId }
import ./burrow { Burrow }
import ./calendar { season_of }
import ./evidence { lived_on }
import ./nests { Nest, Place }
import ./sightings { Sighting }

// A resident is a bird that a ruling names.
pub data Ruling { id: Int, residents: List<BirdId> }

// Those that aren't withdrawn, in order of id.
pub type Rulings = Map<Place, Ruling>

// The nest has each adult that lived there, from the first date that it was found, and no other.
pub spec fn is_ruled_nest(flock: [Bird], seen: [Sighting], rulings: Rulings, nest: Nest) -> Bool {
  nest.adults.strictly_sorted((one, other) => one.bird < other.bird)
    and (every stay in nest.adults {
      season_of(stay.first_seen) == nest.season
        and lived_on(flock, seen, rulings, stay.bird, nest.burrow, stay.first_seen)
    })
    and (every id: BirdId {
      every date: Date {
        if season_of(date) == nest.season
            and lived_on(flock, seen, rulings, id, nest.burrow, date) {
          nests.has_by(nest.adults, id, date)
        }
      }
    })
    and nest.has_stranger
      == evidence.had_unruled_stranger(flock, seen, rulings, nest.burrow, nest.season)
}

pub spec fn are_all_ruled_nests(
  flock: [Bird],
  seen: [Sighting],
  rulings: Rulings,
  ruled_nests: [Nest],
) -> Bool {
  (every nest in ruled_nests { is_ruled_nest(flock, seen, rulings, nest) }) and every id: BirdId {
    every burrow: Burrow {
      every date: Date {
        if lived_on(flock, seen, rulings, id, burrow, date) {
          any nest in ruled_nests { nest.burrow == burrow and nest.season == season_of(date) }
        }
      }
    }
  }
}

// The ruled nests, which are all of the nests as they'd be if no visitor or stranger had come to
// one that has a ruling.
pub fn without_visitors(with_visitors: [Nest], rulings: Rulings) -> List<Nest> {
  claim every flock: List<Bird> {
    every seen: List<Sighting> {
      if nests.are_all_nests(flock, seen, with_visitors) {
        are_all_ruled_nests(flock, seen, rulings, result)
      }
    }
  }

  with_visitors.map(nest => as_ruled(nest, rulings))
}

// A ruling only takes birds away, so a resident that wasn't found there counts for nothing.
fn as_ruled(nest: Nest, rulings: Rulings) -> Nest {
  claim result.season == nest.season and result.burrow == nest.burrow
  claim every flock: List<Bird> {
    every seen: List<Sighting> {
      if nests.is_true(flock, seen, nest) { is_ruled_nest(flock, seen, rulings, result) }
    }
  }

  ruling = rulings.get(nest.place()) else return nest
  adults = nest.adults.filter(stay => ruling.residents.has(stay.bird))
  Nest { ..nest, adults, has_stranger: false }
}

pub type Status = standing | stale | withdrawn
pub Status is Json

// The adults that were found in each place, with the visitors.
pub type Roll { adults: Map<Place, List<BirdId>> }

pub spec fn is_roll_of(flock: [Bird], seen: [Sighting], roll: Roll) -> Bool {
  every place: Place {
    every id: BirdId {
      (roll.adults.get(place) is some(adults) and adults.has(id))
        == evidence.was_adult_in(flock, seen, id, place.1, place.0)
    }
  }
}

pub spec fn is_status(
  flock: [Bird],
  seen: [Sighting],
  place: Place,
  residents: [BirdId],
  status: Status,
) -> Bool {
  status
    == if evidence.is_stale(flock, seen, residents, place.1, place.0) { :stale } else { :standing }
}

pub fn Roll.new(with_visitors: [Nest]) -> Roll {
  claim every flock: List<Bird> {
    every seen: List<Sighting> {
      if nests.are_all_nests(flock, seen, with_visitors) { is_roll_of(flock, seen, result) }
    }
  }

  Roll { adults: Map.of(with_visitors, nest => (nest.place(), nest.adults.map(stay => stay.bird))) }
}

// The status of a ruling that isn't withdrawn.
pub fn Roll.status(self, place: Place, residents: [BirdId]) -> Status {
  claim every flock: List<Bird> {
    every seen: List<Sighting> {
      if is_roll_of(flock, seen, self) { is_status(flock, seen, place, residents, result) }
    }
  }

  are_there = residents.all(id => @adults.get(place) is some(adults) and adults.has(id))
  if are_there { :standing } else { :stale }
}
