// All that follows from the colony's records. None of it is saved, so none of it can go stale.
part proofs/conclusions

import time { Date }
import ./birds { Bird, BirdId }
import ./burrow { Burrow }
import ./calendar { Season }
import ./evidence
import ./lives { Lives }
import ./nests { Nest }
import ./occupancy { Occupancy }
import ./pairings { Pairing }
import ./parents { Parentage }
import ./partnerships { PartnerChange, Partnership }
import ./register { Register }
import ./rulings { Rulings, without_visitors }
import ./sightings { Check, Sighting }

pub data Conclusions {
  sightings: List<Sighting>,
  pairings: List<Pairing>,
  partnerships: List<Partnership>,
  partner_changes: List<PartnerChange>,
  occupancy: List<Occupancy>,
  chicks: List<Parentage>,

  // These aren't reports. They're kept for rulings' statuses and the list of unsettled burrows.
  nests: List<Nest>,        // with the visitors
  ruled_nests: List<Nest>,  // without them
  deaths: Map<BirdId, Date>,
}

spec fn was_alive_after(flock: [Bird], seen: [Sighting], bird: BirdId, season: Season) -> Bool {
  any date: Date {
    calendar.season_of(date) > season and evidence.was_alive_on(flock, seen, bird, date)
  }
}

spec fn had_died(flock: [Bird], id: BirdId, date: Date) -> Bool {
  any bird in flock {
    bird.id == id and bird.died_on is some(died_on) and died_on <= date
  }
}

// After their last season together, one of the two had a new partner. Neither had died by then, and
// both were alive on that day or a later one.
spec fn have_parted(
  flock: [Bird],
  seen: [Sighting],
  pairs: [Pairing],
  one: BirdId,
  other: BirdId,
  last_season: Season,
) -> Bool {
  any next in pairs {
    partnerships.is_move(next, one, other, last_season) and every bird in [one, other] {
      evidence.was_alive_from(flock, seen, bird, next.since)
        and not had_died(flock, bird, next.since)
    }
  }
}

spec fn is_reported_as_adult(found: Conclusions, id: BirdId, season: Season) -> Bool {
  (any pair in found.pairings { pair.season == season and pair.birds.has(id) })
    or (any period in found.occupancy { period.bird == id and period.seasons.has(season) })
    or any chick in found.chicks { chick.season == season and chick.likely_parents.has(id) }
}

spec fn is_reported_there(found: Conclusions, id: BirdId, burrow: Burrow, season: Season) -> Bool {
  (any pair in found.pairings {
    pair.season == season and pair.burrows.has(burrow) and pair.birds.has(id)
  })
    or (any period in found.occupancy {
      period.bird == id and period.burrow == burrow and period.seasons.has(season)
    })
    or any chick in found.chicks {
      chick.season == season and chick.burrow == some(burrow) and chick.likely_parents.has(id)
    }
}

pub fn conclude(flock: [Bird], checks: [Check], rulings: Rulings) -> Conclusions {
  require birds.are_in_order(flock)

  claim sightings.are_all_readings(result.sightings, checks)
  claim every sighting in result.sightings {
    register.is_identity(flock, sighting.reading, sighting.date, sighting.identity)
  }

  claim nests.are_all_nests(flock, result.sightings, result.nests)

  // The pairings are the pairs that the records give, each once, and all of them.
  claim pairings.are_all_pairs(flock, result.sightings, rulings, result.pairings)
  claim result.pairings.all_distinct(pair => (pair.season, pair.birds))

  // Nobody is paired with itself, with a chick, or in a burrow where it wasn't found that season.
  claim every pair in result.pairings {
    pair.birds[0] != pair.birds[1]
      and not pair.burrows.is_empty()
      and every burrow in pair.burrows {
        every bird in pair.birds {
          evidence.was_adult_in(flock, result.sightings, bird, burrow, pair.season)
        }
      }
  }

  claim every one in result.pairings {
    every other in result.pairings { not pairings.are_rivals(one, other) }
  }

  claim partnerships.are_all_partnerships(result.pairings, result.partnerships)
  claim partnerships.are_changes(result.partnerships, result.partner_changes)

  // Nothing is counted twice, and no partnership is just the later part of another.
  claim partnerships.are_apart(result.partnerships)
  claim result.partner_changes.all_distinct(change => (change.bird, change.season))
  claim result.chicks.all_distinct(chick => chick.chick)

  // A pair is reported as separated when both were alive once one had a new partner, and only then.
  claim every pair in result.partnerships {
    (pair.ending == :separated) == have_parted(
      flock,
      result.sightings,
      result.pairings,
      pair.birds[0],
      pair.birds[1],
      pair.last_season,
    )
  }

  claim every change in result.partner_changes {
    (change.cause == :separated) == have_parted(
      flock, result.sightings, result.pairings, change.bird, change.former_partner,
      change.last_season_together,
    )
  }

  // Whatever counts as a new partner, a bird that was never found again isn't called separated.
  claim every pair in result.partnerships {
    if pair.ending == :separated {
      every bird in pair.birds {
        was_alive_after(flock, result.sightings, bird, pair.last_season)
      }
    }
  }

  claim every change in result.partner_changes {
    if change.cause == :separated {
      was_alive_after(flock, result.sightings, change.bird, change.last_season_together)
        and was_alive_after(
          flock, result.sightings, change.former_partner, change.last_season_together,
        )
    }
  }

  claim parents.are_all_chicks(flock, result.chicks)
  claim every chick in result.chicks {
    parents.has_likely_parents(flock, result.sightings, rulings, result.pairings, chick)
  }

  // No chick is its own parent, or the parent of another from its season.
  claim every chick in result.chicks {
    every other in result.chicks {
      other.season != chick.season or not other.likely_parents.has(chick.chick)
    }
  }

  // No bird is a partner, an occupant or a parent in the season of its chick's band, or the next.
  claim every bird in flock {
    every band in bird.bands {
      if band.is_chick {
        not is_reported_as_adult(result, bird.id, calendar.season_of(band.fitted_on))
          and not is_reported_as_adult(result, bird.id, calendar.season_of(band.fitted_on) + 1)
      }
    }
  }

  // Where there's a ruling, a partner, an occupant or a parent is named in it, and was found there
  // as an adult.
  claim every place, ruling in rulings {
    every id: BirdId {
      if is_reported_there(result, id, place.1, place.0) {
        ruling.residents.has(id)
          and evidence.was_adult_in(flock, result.sightings, id, place.1, place.0)
      }
    }
  }

  // A pair that would be none without a warden's word is named by a standing ruling on one of its
  // burrows, where both were found as adults that season.
  claim every pair in result.pairings {
    evidence.is_only_couple(flock, result.sightings, rulings, pair.birds, pair.season)
      or pairings.has_ruling(flock, result.sightings, rulings, pair)
  }

  // In a season where no standing ruling names two birds, the pairs are the couples with no rival.
  claim every season: Season {
    every two: [BirdId; 2] {
      if not evidence.has_two_residents(flock, result.sightings, rulings, season) {
        (any pair in result.pairings { pair.birds == two and pair.season == season })
          == evidence.is_only_couple(flock, result.sightings, rulings, two, season)
      }
    }
  }

  known = Register(flock)
  seen = sightings.identify_all(known, checks)
  with_visitors = nests.find_nests(flock, seen)
  ruled_nests = without_visitors(with_visitors, rulings)
  fates = lives.find_lives(flock, seen)
  pairs = pairings.find_pairings(ruled_nests, fates.deaths, rulings)
  proof pairings.pairs_are_true(flock, seen, rulings, ruled_nests, fates.deaths, pairs)
  proof pairings.rulings_add_no_more(flock, seen, rulings, pairs)

  // Partnerships rest on each bird having at most one partner in a season.
  proof pairs_are_a_history(flock, seen, rulings, pairs)
  periods = partnerships.find_partnerships(pairs, fates)
  proof separations_are_true(flock, seen, pairs, fates, periods)
  chicks = parents.find_parents(flock, ruled_nests, pairs)
  prove every chick in chicks {
    parents.has_likely_parents(flock, seen, rulings, pairs, chick)
      and every id in chick.likely_parents {
        not evidence.is_chick_in(flock, id, chick.season)
          and chick.burrow is some(burrow)
          and evidence.lived_in(flock, seen, rulings, id, burrow, chick.season)
      }
  } by {
    parents.parents_are_true(flock, seen, rulings, ruled_nests, pairs, chick)
  }

  stays = occupancy.find_occupancy(ruled_nests, pairs)
  prove every stay in stays {
    every season in stay.seasons {
      evidence.lived_in(flock, seen, rulings, stay.bird, stay.burrow, season)
    }
  }

  prove every pair in pairs {
    every burrow in pair.burrows {
      every id in pair.birds {
        evidence.lived_in(flock, seen, rulings, id, burrow, pair.season)
      }
    }
  }

  Conclusions {
    sightings: seen,
    pairings: pairs,
    partnerships: periods,
    partner_changes: partnerships.find_changes(periods),
    occupancy: stays,
    chicks,
    nests: with_visitors,
    ruled_nests,
    deaths: fates.deaths,
  }
}
