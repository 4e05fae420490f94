// What's known of how long each bird lived.
import time { Date }
import ./birds { Bird, BirdId }
import ./calendar { Season, season_of }
import ./sightings { Sighting }

// Only a band's fitting or a sighting that identified the bird shows that it was alive. A death
// doesn't, since the body may have lain for years before it was found.
pub spec fn was_alive_in(flock: [Bird], seen: [Sighting], id: BirdId, season: Season) -> Bool {
  (any bird in flock {
    bird.id == id and any band in bird.bands { season_of(band.fitted_on) == season }
  })
    or any sighting in seen {
      sighting.identity is :identified(known)
        and known.bird == id
        and season_of(sighting.date) == season
    }
}

pub spec fn was_alive_from(flock: [Bird], seen: [Sighting], id: BirdId, season: Season) -> Bool {
  any later: Season { later >= season and was_alive_in(flock, seen, id, later) }
}

pub data Lives { last_alive: Map<BirdId, Season>, deaths: Map<BirdId, Date> }

pub spec fn are_deaths(flock: [Bird], deaths: Map<BirdId, Date>) -> Bool {
  (every id, date in deaths {
    any bird in flock { bird.id == id and bird.died_on == some(date) }
  })
    and every bird in flock {
      if bird.died_on is some(date) { deaths.get(bird.id) == some(date) }
    }
}

pub spec fn reaches(last_alive: Map<BirdId, Season>, id: BirdId, season: Season) -> Bool {
  last_alive.get(id) is some(last) and last >= season
}

pub fn find_lives(flock: [Bird], seen: [Sighting]) -> Lives {
  proved require birds.have_own_ids(flock)
  claim are_deaths(flock, result.deaths)
  claim every id, season in result.last_alive { was_alive_in(flock, seen, id, season) }
  claim every id: BirdId {
    every season: Season {
      reaches(result.last_alive, id, season) == was_alive_from(flock, seen, id, season)
    }
  }

  var last_alive = Map<BirdId, Season>(), deaths = Map<BirdId, Date>()
  for at, bird in flock {
    invariant are_deaths(flock[..at], deaths)
    invariant every id, season in last_alive { was_alive_in(flock, seen, id, season) }

    if bird.died_on is some(date) { deaths[bird.id] = date }
    for done, band in bird.bands {
      invariant every id, season in last_alive { was_alive_in(flock, seen, id, season) }
      invariant has_bandings(last_alive, flock[..at])
      invariant every b in bird.bands[..done] {
        reaches(last_alive, bird.id, season_of(b.fitted_on))
      }

      keep_latest(edit last_alive, bird.id, season_of(band.fitted_on))
    }
  }

  for at, sighting in seen {
    invariant has_bandings(last_alive, flock)
    invariant every s in seen[..at] {
      if s.identity is :identified(known) { reaches(last_alive, known.bird, season_of(s.date)) }
    }

    :identified(known) = sighting.identity else continue
    keep_latest(edit last_alive, known.bird, season_of(sighting.date))
  }

  Lives { last_alive, deaths }
}

spec fn has_bandings(last_alive: Map<BirdId, Season>, done: [Bird]) -> Bool {
  every bird in done {
    every band in bird.bands { reaches(last_alive, bird.id, season_of(band.fitted_on)) }
  }
}

fn keep_latest(edit last_alive: Map<BirdId, Season>, id: BirdId, season: Season) {
  if not (last_alive.get(id) is some(later) and later >= season) { last_alive[id] = season }
}
