// What `conclude` claims of its result, with a name for each claim. None of this is built, and the
// code that it judges calls none of it.
part of conclusions

// ## Sightings

// A reading identifies a bird when exactly one fits it on its date, and only then.
spec fn identities_are_true(flock: [Bird], found: Conclusions) -> Bool {
  every sighting in found.sightings {
    register.is_identity(flock, sighting.reading, sighting.date, sighting.identity)
  }
}

// ## Pairings

// Nobody is paired with itself, with a chick, or in a burrow where it wasn't found that season.
spec fn pairs_are_adults_found_there(flock: [Bird], found: Conclusions) -> Bool {
  every pair in found.pairings {
    pair.birds[0] != pair.birds[1]
      and not pair.burrows.is_empty()
      and every burrow in pair.burrows {
        every bird in pair.birds {
          evidence.was_adult_in(flock, found.sightings, bird, burrow, pair.season)
        }
      }
  }
}

spec fn no_bird_has_two_partners(found: Conclusions) -> Bool {
  every one in found.pairings {
    every other in found.pairings { not pairings.are_rivals(one, other) }
  }
}

// ## Separations

spec fn was_alive_after(flock: [Bird], seen: [Sighting], bird: BirdId, season: Season) -> Bool {
  any date: Date {
    calendar.season_of(date) > season and evidence.was_alive_on(flock, seen, bird, date)
  }
}

spec fn had_died(flock: [Bird], id: BirdId, date: Date) -> Bool {
  any bird in flock {
    bird.id == id and bird.died_on is some(died_on) and died_on <= date
  }
}

// After their last season together, one of the two had a new partner. Neither had died by then, and
// both were alive on that day or a later one.
spec fn have_parted(
  flock: [Bird],
  seen: [Sighting],
  pairs: [Pairing],
  one: BirdId,
  other: BirdId,
  last_season: Season,
) -> Bool {
  any next in pairs {
    partnerships.is_move(next, one, other, last_season) and every bird in [one, other] {
      evidence.was_alive_from(flock, seen, bird, next.since)
        and not had_died(flock, bird, next.since)
    }
  }
}

// A pair is reported as separated when both were alive once one had a new partner, and only then.
spec fn separated_means_parted(flock: [Bird], found: Conclusions) -> Bool {
  (seen, pairs) = (found.sightings, found.pairings)
  (every pair in found.partnerships {
    (pair.ending == :separated)
      == have_parted(flock, seen, pairs, pair.birds[0], pair.birds[1], pair.last_season)
  })
    and every change in found.partner_changes {
      (change.cause == :separated) == have_parted(
        flock, seen, pairs, change.bird, change.former_partner, change.last_season_together,
      )
    }
}

// Whatever counts as a new partner, a bird that was never found again isn't called separated.
spec fn separated_birds_were_alive(flock: [Bird], found: Conclusions) -> Bool {
  seen = found.sightings
  (every pair in found.partnerships {
    if pair.ending == :separated {
      every bird in pair.birds { was_alive_after(flock, seen, bird, pair.last_season) }
    }
  })
    and every change in found.partner_changes {
      if change.cause == :separated {
        was_alive_after(flock, seen, change.bird, change.last_season_together)
          and was_alive_after(flock, seen, change.former_partner, change.last_season_together)
      }
    }
}

// ## Chicks

spec fn likely_parents_are_true(flock: [Bird], rulings: Rulings, found: Conclusions) -> Bool {
  every chick in found.chicks {
    parents.has_likely_parents(flock, found.sightings, rulings, found.pairings, chick)
  }
}

// No chick is its own parent, or the parent of another from its season.
spec fn no_chick_is_a_parent(found: Conclusions) -> Bool {
  every chick in found.chicks {
    every other in found.chicks {
      other.season != chick.season or not other.likely_parents.has(chick.chick)
    }
  }
}

spec fn is_reported_as_adult(found: Conclusions, id: BirdId, season: Season) -> Bool {
  (any pair in found.pairings { pair.season == season and pair.birds.has(id) })
    or (any period in found.occupancy { period.bird == id and period.seasons.has(season) })
    or any chick in found.chicks { chick.season == season and chick.likely_parents.has(id) }
}

// No bird is a partner, an occupant or a parent in the season of its chick's band, or the next.
spec fn no_chick_is_an_adult(flock: [Bird], found: Conclusions) -> Bool {
  every bird in flock {
    every band in bird.bands {
      if band.is_chick {
        not is_reported_as_adult(found, bird.id, calendar.season_of(band.fitted_on))
          and not is_reported_as_adult(found, bird.id, calendar.season_of(band.fitted_on) + 1)
      }
    }
  }
}

// ## Rulings

spec fn is_reported_there(found: Conclusions, id: BirdId, burrow: Burrow, season: Season) -> Bool {
  (any pair in found.pairings {
    pair.season == season and pair.burrows.has(burrow) and pair.birds.has(id)
  })
    or (any period in found.occupancy {
      period.bird == id and period.burrow == burrow and period.seasons.has(season)
    })
    or any chick in found.chicks {
      chick.season == season and chick.burrow == some(burrow) and chick.likely_parents.has(id)
    }
}

// Where there's a ruling, a partner, an occupant or a parent is named in it, and was found there as
// an adult.
spec fn only_residents_are_reported(flock: [Bird], rulings: Rulings, found: Conclusions) -> Bool {
  every place, ruling in rulings {
    every id: BirdId {
      if is_reported_there(found, id, place.1, place.0) {
        ruling.residents.has(id)
          and evidence.was_adult_in(flock, found.sightings, id, place.1, place.0)
      }
    }
  }
}

// A pair that would be none without a warden's word is named by a standing ruling on one of its
// burrows, where both were found as adults that season.
spec fn only_a_ruling_beats_a_rival(flock: [Bird], rulings: Rulings, found: Conclusions) -> Bool {
  every pair in found.pairings {
    evidence.is_only_couple(flock, found.sightings, rulings, pair.birds, pair.season)
      or pairings.has_ruling(flock, found.sightings, rulings, pair)
  }
}

// In a season where no standing ruling names two birds, the pairs are the couples with no rival.
spec fn unruled_pairs_are_sole_couples(
  flock: [Bird],
  rulings: Rulings,
  found: Conclusions,
) -> Bool {
  every season: Season {
    every two: [BirdId; 2] {
      if not evidence.has_two_residents(flock, found.sightings, rulings, season) {
        (any pair in found.pairings { pair.birds == two and pair.season == season })
          == evidence.is_only_couple(flock, found.sightings, rulings, two, season)
      }
    }
  }
}
