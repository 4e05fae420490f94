// What's known of how long each bird lived.
import time { Date }
import ./birds { Bird, BirdId }
import ./calendar { Season, season_of }
import ./sightings { Sighting }

// Only a band's fitting or a sighting that identified the bird shows that it was alive. A death
// doesn't, since the body may have lain for years before it was found.
pub spec fn was_alive_in(flock: [Bird], seen: [Sighting], id: BirdId, season: Season) -> Bool {
  (any bird in flock {
    bird.id == id and any band in bird.bands { season_of(band.fitted_on) == season }
  })
    or any sighting in seen {
      sighting.identity is :identified(known)
        and known.bird == id
        and season_of(sighting.date) == season
    }
}

pub data Lives { last_alive: Map<BirdId, Season>, deaths: Map<BirdId, Date> }

pub fn find_lives(flock: [Bird], seen: [Sighting]) -> Lives {
  claim every id, season in result.last_alive { was_alive_in(flock, seen, id, season) }

  var last_alive = Map<BirdId, Season>(), deaths = Map<BirdId, Date>()
  for bird in flock {
    if bird.died_on is some(date) { deaths[bird.id] = date }
    for band in bird.bands {
      keep_latest(edit last_alive, bird.id, season_of(band.fitted_on))
    }
  }

  for sighting in seen {
    :identified(known) = sighting.identity else continue
    keep_latest(edit last_alive, known.bird, season_of(sighting.date))
  }

  Lives { last_alive, deaths }
}

fn keep_latest(edit last_alive: Map<BirdId, Season>, id: BirdId, season: Season) {
  if not (last_alive.get(id) is some(later) and later >= season) { last_alive[id] = season }
}
