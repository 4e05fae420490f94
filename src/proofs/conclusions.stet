// What each stage of `conclude` claims, put in the terms that the next one needs.
part of conclusions

proof fn pairs_are_a_history(flock: [Bird], seen: [Sighting], rulings: Rulings, pairs: [Pairing]) {
  require every pair in pairs { pairings.is_true(flock, seen, rulings, pair) }
  require pairings.is_by_date(pairs), pairs.all_distinct(pair => (pair.season, pair.birds))
  require every one in pairs {
    every other in pairs { not pairings.are_rivals(one, other) }
  }

  claim partnerships.is_history(pairs)
}

proof fn separations_are_true(
  flock: [Bird],
  seen: [Sighting],
  pairs: [Pairing],
  fates: Lives,
  all: [Partnership],
) {
  require lives.are_deaths(flock, fates.deaths)
  require every id: BirdId {
    every date: Date {
      lives.reaches(fates.last_alive, id, date) == evidence.was_alive_from(flock, seen, id, date)
    }
  }

  require every pair in all {
    partnerships.is_ending(pairs, fates, pair.birds, pair.last_season, pair.ending)
  }

  claim every pair in all {
    (pair.ending == :separated)
        == have_parted(flock, seen, pairs, pair.birds[0], pair.birds[1], pair.last_season)
      and (pair.ending == :separated)
        == have_parted(flock, seen, pairs, pair.birds[1], pair.birds[0], pair.last_season)
  }
}

proof fn visitors_are_left_out(flock: [Bird], rulings: Rulings, found: Conclusions) {
  require every pair in found.pairings {
    every burrow in pair.burrows {
      every id in pair.birds {
        evidence.lived_in(flock, found.sightings, rulings, id, burrow, pair.season)
      }
    }
  }

  require every stay in found.occupancy {
    every season in stay.seasons {
      evidence.lived_in(flock, found.sightings, rulings, stay.bird, stay.burrow, season)
    }
  }

  require every chick in found.chicks {
    every id in chick.likely_parents {
      chick.burrow is some(burrow)
        and evidence.lived_in(flock, found.sightings, rulings, id, burrow, chick.season)
    }
  }

  claim only_residents_are_reported(flock, rulings, found)
}
