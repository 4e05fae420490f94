// What's known of how long each bird lived.
import time { Date }
import ./birds { Bird, BirdId }
import ./evidence { was_alive_from, was_alive_on }
import ./sightings { Sighting }

pub data Lives { last_alive: Map<BirdId, Date>, deaths: Map<BirdId, Date> }

pub spec fn are_deaths(flock: [Bird], deaths: Map<BirdId, Date>) -> Bool {
  (every id, date in deaths {
    any bird in flock { bird.id == id and bird.died_on == some(date) }
  })
    and every bird in flock {
      if bird.died_on is some(date) { deaths.get(bird.id) == some(date) }
    }
}

pub spec fn reaches(last_alive: Map<BirdId, Date>, id: BirdId, date: Date) -> Bool {
  last_alive.get(id) is some(last) and last >= date
}

pub fn find_lives(flock: [Bird], seen: [Sighting]) -> Lives {
  proved require birds.have_own_ids(flock)
  claim are_deaths(flock, result.deaths)
  claim every id, date in result.last_alive { was_alive_on(flock, seen, id, date) }
  claim every id: BirdId {
    every date: Date {
      reaches(result.last_alive, id, date) == was_alive_from(flock, seen, id, date)
    }
  }

  var last_alive = Map<BirdId, Date>(), deaths = Map<BirdId, Date>()
  for at, bird in flock {
    invariant are_deaths(flock[..at], deaths)
    invariant every id, date in last_alive { was_alive_on(flock, seen, id, date) }

    if bird.died_on is some(date) { deaths[bird.id] = date }
    for done, band in bird.bands {
      invariant every id, date in last_alive { was_alive_on(flock, seen, id, date) }
      invariant has_bandings(last_alive, flock[..at])
      invariant every b in bird.bands[..done] { reaches(last_alive, bird.id, b.fitted_on) }

      keep_latest(edit last_alive, bird.id, band.fitted_on)
    }
  }

  for at, sighting in seen {
    invariant has_bandings(last_alive, flock)
    invariant every s in seen[..at] {
      if s.identity is :identified(known) { reaches(last_alive, known.bird, s.date) }
    }

    :identified(known) = sighting.identity else continue
    keep_latest(edit last_alive, known.bird, sighting.date)
  }

  Lives { last_alive, deaths }
}

spec fn has_bandings(last_alive: Map<BirdId, Date>, done: [Bird]) -> Bool {
  every bird in done {
    every band in bird.bands { reaches(last_alive, bird.id, band.fitted_on) }
  }
}

fn keep_latest(edit last_alive: Map<BirdId, Date>, id: BirdId, date: Date) {
  if not (last_alive.get(id) is some(later) and later >= date) { last_alive[id] = date }
}
