// What the records say about each burrow, in the terms that the claims use. None of this is built,
// and the code that it judges calls none of it.
import time { Date }
import ./birds { Band, Bird, BirdId }
import ./burrow { Burrow }
import ./calendar { Season, season_of }
import ./rulings { Rulings }
import ./sightings { Sighting }

// It was given a band there that day, or a sighting identified it.
pub spec fn was_found(
  flock: [Bird],
  seen: [Sighting],
  id: BirdId,
  burrow: Burrow,
  date: Date,
) -> Bool {
  (any bird in flock {
    bird.id == id
      and any band in bird.bands { band.burrow == some(burrow) and band.fitted_on == date }
  })
    or any sighting in seen {
      sighting.identity is :identified(known)
        and known.bird == id
        and sighting.burrow == burrow
        and sighting.date == date
    }
}

// Only a band's fitting or a sighting that identified the bird shows that it was alive. A death
// doesn't, since the body may have lain for years before it was found.
pub spec fn was_alive_on(flock: [Bird], seen: [Sighting], id: BirdId, date: Date) -> Bool {
  (any bird in flock {
    bird.id == id and any band in bird.bands { band.fitted_on == date }
  })
    or any sighting in seen {
      sighting.identity is :identified(known) and known.bird == id and sighting.date == date
    }
}

pub spec fn was_alive_from(flock: [Bird], seen: [Sighting], id: BirdId, date: Date) -> Bool {
  any later: Date { later >= date and was_alive_on(flock, seen, id, later) }
}

// It was fitted to a chick in that season or the one before.
spec fn marks_chick_in(band: Band, season: Season) -> Bool {
  band.is_chick and season - 1 <= season_of(band.fitted_on) <= season
}

pub spec fn is_chick_in(flock: [Bird], id: BirdId, season: Season) -> Bool {
  any bird in flock {
    bird.id == id and any band in bird.bands { marks_chick_in(band, season) }
  }
}

pub spec fn was_adult_on(
  flock: [Bird],
  seen: [Sighting],
  id: BirdId,
  burrow: Burrow,
  date: Date,
) -> Bool {
  was_found(flock, seen, id, burrow, date) and not is_chick_in(flock, id, season_of(date))
}

pub spec fn was_adult_in(
  flock: [Bird],
  seen: [Sighting],
  id: BirdId,
  burrow: Burrow,
  season: Season,
) -> Bool {
  any date: Date {
    season_of(date) == season and was_adult_on(flock, seen, id, burrow, date)
  }
}

// It's a chick in that season, and was banded as one in that burrow.
pub spec fn is_chick_of(flock: [Bird], id: BirdId, burrow: Burrow, season: Season) -> Bool {
  any bird in flock {
    bird.id == id
      and any band in bird.bands { marks_chick_in(band, season) and band.burrow == some(burrow) }
  }
}

// It can't have been one of the adults that were found there that season, or one of the burrow's
// chicks.
pub spec fn is_stranger(flock: [Bird], seen: [Sighting], sighting: Sighting) -> Bool {
  season = season_of(sighting.date)
  sighting.identity == :ambiguous and every bird in flock {
    if birds.is_candidate(bird, sighting.reading, sighting.date) {
      not was_adult_in(flock, seen, bird.id, sighting.burrow, season)
        and not is_chick_of(flock, bird.id, sighting.burrow, season)
    }
  }
}

pub spec fn had_stranger(flock: [Bird], seen: [Sighting], burrow: Burrow, season: Season) -> Bool {
  any sighting in seen {
    sighting.burrow == burrow
      and season_of(sighting.date) == season
      and is_stranger(flock, seen, sighting)
  }
}

// There's a ruling on that burrow and season, and it doesn't name the bird.
pub spec fn is_ruled_out(rulings: Rulings, id: BirdId, burrow: Burrow, season: Season) -> Bool {
  rulings.get((season, burrow)) is some(ruling) and not ruling.residents.has(id)
}

// It was there as an adult, and not as a visitor.
pub spec fn lived_on(
  flock: [Bird],
  seen: [Sighting],
  rulings: Rulings,
  id: BirdId,
  burrow: Burrow,
  date: Date,
) -> Bool {
  was_adult_on(flock, seen, id, burrow, date)
    and not is_ruled_out(rulings, id, burrow, season_of(date))
}

pub spec fn lived_in(
  flock: [Bird],
  seen: [Sighting],
  rulings: Rulings,
  id: BirdId,
  burrow: Burrow,
  season: Season,
) -> Bool {
  was_adult_in(flock, seen, id, burrow, season) and not is_ruled_out(rulings, id, burrow, season)
}

// A stranger only counts where there's no ruling.
pub spec fn had_unruled_stranger(
  flock: [Bird],
  seen: [Sighting],
  rulings: Rulings,
  burrow: Burrow,
  season: Season,
) -> Bool {
  had_stranger(flock, seen, burrow, season) and not rulings.has((season, burrow))
}

// Some resident that's named wasn't found there as an adult that season.
pub spec fn is_stale(
  flock: [Bird],
  seen: [Sighting],
  residents: [BirdId],
  burrow: Burrow,
  season: Season,
) -> Bool {
  any id in residents { not was_adult_in(flock, seen, id, burrow, season) }
}

// By that date, each of the two had been found living there that season.
pub spec fn had_both_by(
  flock: [Bird],
  seen: [Sighting],
  rulings: Rulings,
  pair: [BirdId; 2],
  burrow: Burrow,
  season: Season,
  date: Date,
) -> Bool {
  every id in pair {
    any day: Date {
      day <= date and season_of(day) == season and lived_on(flock, seen, rulings, id, burrow, day)
    }
  }
}

// They're two different adults, nobody else lived there, and neither died before both had turned
// up.
pub spec fn is_couple(
  flock: [Bird],
  seen: [Sighting],
  rulings: Rulings,
  pair: [BirdId; 2],
  burrow: Burrow,
  season: Season,
) -> Bool {
  pair[0] < pair[1]
    and (every id: BirdId {
      lived_in(flock, seen, rulings, id, burrow, season) == pair.has(id)
    })
    and not had_unruled_stranger(flock, seen, rulings, burrow, season)
    and every bird in flock {
      if pair.has(bird.id) and bird.died_on is some(died_on) {
        had_both_by(flock, seen, rulings, pair, burrow, season, died_on)
      }
    }
}

// They're a couple in some burrow, and neither is in another couple that season.
pub spec fn is_only_couple(
  flock: [Bird],
  seen: [Sighting],
  rulings: Rulings,
  pair: [BirdId; 2],
  season: Season,
) -> Bool {
  (any burrow: Burrow { is_couple(flock, seen, rulings, pair, burrow, season) })
    and every other: [BirdId; 2] {
      every burrow: Burrow {
        if is_couple(flock, seen, rulings, other, burrow, season) {
          other == pair or not (other.has(pair[0]) or other.has(pair[1]))
        }
      }
    }
}

// They're a couple in a burrow whose ruling names both, and no other bird.
pub spec fn is_ruled_couple(
  flock: [Bird],
  seen: [Sighting],
  rulings: Rulings,
  pair: [BirdId; 2],
  burrow: Burrow,
  season: Season,
) -> Bool {
  is_couple(flock, seen, rulings, pair, burrow, season)
    and rulings.get((season, burrow)) is some(ruling)
    and every id in ruling.residents { pair.has(id) }
}

// They're a ruled couple in some burrow, and neither is in another ruled couple that season.
pub spec fn is_only_ruled_couple(
  flock: [Bird],
  seen: [Sighting],
  rulings: Rulings,
  pair: [BirdId; 2],
  season: Season,
) -> Bool {
  (any burrow: Burrow { is_ruled_couple(flock, seen, rulings, pair, burrow, season) })
    and every other: [BirdId; 2] {
      every burrow: Burrow {
        if is_ruled_couple(flock, seen, rulings, other, burrow, season) {
          other == pair or not (other.has(pair[0]) or other.has(pair[1]))
        }
      }
    }
}

pub spec fn is_pair(
  flock: [Bird],
  seen: [Sighting],
  rulings: Rulings,
  pair: [BirdId; 2],
  season: Season,
) -> Bool {
  is_only_couple(flock, seen, rulings, pair, season)
    or is_only_ruled_couple(flock, seen, rulings, pair, season)
}

// Some ruling on that season stands, and names two birds.
pub spec fn has_two_residents(
  flock: [Bird],
  seen: [Sighting],
  rulings: Rulings,
  season: Season,
) -> Bool {
  any place, ruling in rulings {
    place.0 == season
      and ruling.residents.size >= 2
      and not is_stale(flock, seen, ruling.residents, place.1, season)
  }
}
