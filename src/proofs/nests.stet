// Why the nests are true to the records: nothing gets in that they don't bear out, and nothing that
// one pass has added is lost in a later one.
part of nests

spec fn is_index(by_id: Map<BirdId, Bird>, flock: [Bird]) -> Bool {
  (every bird in flock { by_id.get(bird.id) == some(bird) })
    and every id, bird in by_id { bird.id == id and flock.has(bird) }
}

spec fn is_borne_out(flock: [Bird], seen: [Sighting], nest: Nest) -> Bool {
  nest.adults.all_distinct(stay => stay.bird)
    and (every stay in nest.adults {
      season_of(stay.first_seen) == nest.season
        and was_adult_on(flock, seen, stay.bird, nest.burrow, stay.first_seen)
    })
    and (every id in nest.chicks { evidence.is_chick_of(flock, id, nest.burrow, nest.season) })
    and (if nest.has_stranger { evidence.had_stranger(flock, seen, nest.burrow, nest.season) })
}

spec fn keeps_all(before: Nests, after: Nests) -> Bool {
  every key, was in before {
    after.get(key) is some(nest)
      and (every stay in was.adults { has_by(nest.adults, stay.bird, stay.first_seen) })
      and (every id in was.chicks { nest.chicks.has(id) })
      and (nest.has_stranger or not was.has_stranger)
  }
}

spec fn has_adult(nests: Nests, id: BirdId, burrow: Burrow, date: Date) -> Bool {
  nests.get((season_of(date), burrow)) is some(nest) and has_by(nest.adults, id, date)
}

spec fn has_chick(nests: Nests, id: BirdId, burrow: Burrow, season: Season) -> Bool {
  nests.get((season, burrow)) is some(nest) and nest.chicks.has(id)
}

spec fn has_banding(flock: [Bird], nests: Nests, id: BirdId, band: Band) -> Bool {
  if band.burrow is some(burrow) {
    season = season_of(band.fitted_on)
    (if band.is_chick {
      has_chick(nests, id, burrow, season) and has_chick(nests, id, burrow, season + 1)
    }) and (evidence.is_chick_in(flock, id, season) or has_adult(nests, id, burrow, band.fitted_on))
  }
}

spec fn has_bandings(flock: [Bird], nests: Nests, done: [Bird]) -> Bool {
  every bird in done {
    every band in bird.bands { has_banding(flock, nests, bird.id, band) }
  }
}

spec fn has_sightings(flock: [Bird], nests: Nests, done: [Sighting]) -> Bool {
  every sighting in done {
    if sighting.identity is :identified(known) {
      evidence.is_chick_in(flock, known.bird, season_of(sighting.date))
        or has_adult(nests, known.bird, sighting.burrow, sighting.date)
    }
  }
}

spec fn has_own_birds(flock: [Bird], seen: [Sighting], nests: Nests) -> Bool {
  has_bandings(flock, nests, flock) and has_sightings(flock, nests, seen)
}

spec fn has_strangers(flock: [Bird], seen: [Sighting], nests: Nests, done: [Sighting]) -> Bool {
  every sighting in done {
    if evidence.is_stranger(flock, seen, sighting) {
      nests.get((season_of(sighting.date), sighting.burrow)) is some(nest) and nest.has_stranger
    }
  }
}

spec fn is_own_bird(nest: Nest, id: BirdId) -> Bool {
  nest.chicks.has(id) or any stay in nest.adults { stay.bird == id }
}

proof fn adults_are_listed(flock: [Bird], seen: [Sighting], nests: Nests) {
  require has_own_birds(flock, seen, nests)
  claim every id: BirdId {
    every burrow: Burrow {
      every date: Date {
        if was_adult_on(flock, seen, id, burrow, date) { has_adult(nests, id, burrow, date) }
      }
    }
  }
}

// The nest may be a new one, which isn't among the others yet.
proof fn own_birds_are_known(flock: [Bird], seen: [Sighting], nests: Nests, nest: Nest) {
  require has_own_birds(flock, seen, nests), is_borne_out(flock, seen, nest)
  require if nests.get((nest.season, nest.burrow)) is some(listed) { listed == nest }
  claim every bird in flock {
    is_own_bird(nest, bird.id)
      == (evidence.was_adult_in(flock, seen, bird.id, nest.burrow, nest.season)
        or evidence.is_chick_of(flock, bird.id, nest.burrow, nest.season))
  }
}
