// Who was in each burrow in each season, going by the sightings and by where bands were fitted.
import time { Date }
import ./birds { Bird, BirdId }
import ./burrow { Burrow }
import ./calendar { Season, season_of }
import ./sightings { Sighting }

pub data Stay { bird: BirdId, first_seen: Date, last_seen: Date }

pub data Nest {
  season: Season,
  burrow: Burrow,
  adults: List<Stay> = [],     // in order of id
  chicks: List<BirdId> = [],   // those that were banded here
  has_stranger: Bool = false,  // An ambiguous reading couldn't have been any of those birds.
}

type Nests = Map<(Season, Burrow), Nest>

fn nest_at(edit nests: Nests, burrow: Burrow, date: Date) -> edit Nest {
  season = season_of(date)
  nests.get_or_insert_by((season, burrow), () => Nest { season, burrow })
}

// A bird that's banded as a chick is a chick for all of that season.
fn is_chick_on(bird: Bird, date: Date) -> Bool {
  bird.bands.any(band => band.is_chick and season_of(band.fitted_on) == season_of(date))
}

fn Nest.add_adult(edit self, bird: BirdId, date: Date) {
  edit stay = @adults.first_where(stay => stay.bird == bird) else {
    @adults.push(Stay { bird, first_seen: date, last_seen: date })
    return
  }

  stay.first_seen = min(stay.first_seen, date)
  stay.last_seen = max(stay.last_seen, date)
}

// They're in order of season, and then of burrow.
pub fn find_nests(flock: [Bird], seen: [Sighting]) -> List<Nest> {
  by_id = Map.of(flock, bird => (bird.id, bird))
  var nests: Nests = Map()
  for bird in flock {
    for band in bird.bands {
      burrow = band.burrow else continue
      edit nest = nest_at(edit nests, burrow, band.fitted_on)
      if band.is_chick { nest.chicks.push(bird.id) }
      if not is_chick_on(bird, band.fitted_on) { nest.add_adult(bird.id, band.fitted_on) }
    }
  }

  for sighting in seen {
    :identified(known) = sighting.identity else continue
    if is_chick_on(by_id[known.bird], sighting.date) { continue }
    nest_at(edit nests, sighting.burrow, sighting.date).add_adult(known.bird, sighting.date)
  }

  for sighting in seen {
    if sighting.identity != :ambiguous { continue }
    edit nest = nest_at(edit nests, sighting.burrow, sighting.date)
    var residents = nest.adults.map(stay => stay.bird)
    residents.extend(nest.chicks)
    if not residents.any(id => by_id[id].could_be(sighting.reading, sighting.date)) {
      nest.has_stranger = true
    }
  }

  for _, edit nest in nests { nest.adults.sort_by(stay => stay.bird) }
  nests.values().sorted_by(nest => (nest.season, nest.burrow))
}
