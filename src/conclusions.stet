// All that follows from the colony's records. None of it is saved, so none of it can go stale.
part guarantees, proofs/conclusions

import time { Date }
import ./birds { Bird, BirdId }
import ./burrow { Burrow }
import ./calendar { Season }
import ./evidence
import ./lives { Lives }
import ./nests { Nest }
import ./occupancy { Occupancy }
import ./pairings { Pairing }
import ./parents { Parentage }
import ./partnerships { PartnerChange, Partnership }
import ./register { Register }
import ./rulings { Rulings, without_visitors }
import ./sightings { Check, Sighting }

pub data Conclusions {
  sightings: List<Sighting>,
  pairings: List<Pairing>,
  partnerships: List<Partnership>,
  partner_changes: List<PartnerChange>,
  occupancy: List<Occupancy>,
  chicks: List<Parentage>,

  // These aren't reports. They're kept for rulings' statuses and the list of unsettled burrows.
  nests: List<Nest>,        // with the visitors
  ruled_nests: List<Nest>,  // without them
  deaths: Map<BirdId, Date>,
}

// guarantees.stet spells out these claims, and the numbers are those of the rules in NOTES.md.
pub fn conclude(flock: [Bird], checks: [Check], rulings: Rulings) -> Conclusions {
  require birds.are_in_order(flock)

  // Rule 1: each reading is a sighting, which is identified only if exactly one bird fits.
  claim sightings.are_all_readings(result.sightings, checks)
  claim identities_are_true(flock, result)

  // The reports are just those that README.md describes, and nothing is in one twice.
  claim nests.are_all_nests(flock, result.sightings, result.nests)
  claim pairings.are_all_pairs(flock, result.sightings, rulings, result.pairings)
  claim result.pairings.all_distinct(pair => (pair.season, pair.birds))
  claim pairs_are_adults_found_there(flock, result)
  claim partnerships.are_all_partnerships(result.pairings, result.partnerships)
  claim partnerships.are_apart(result.partnerships)
  claim partnerships.are_changes(result.partnerships, result.partner_changes)
  claim result.partner_changes.all_distinct(change => (change.bird, change.season))
  claim parents.are_all_chicks(flock, result.chicks)
  claim result.chicks.all_distinct(chick => chick.chick)
  claim likely_parents_are_true(flock, rulings, result)

  // Rule 3: a pair is only separated if both birds were alive afterward.
  claim separated_means_parted(flock, result)
  claim separated_birds_were_alive(flock, result)

  // Rule 4: no bird has two partners in a season.
  claim no_bird_has_two_partners(result)

  // Rule 5: a chick is no partner, occupant or parent in its own season or the next.
  claim no_chick_is_a_parent(result)
  claim no_chick_is_an_adult(flock, result)

  // Rule 6: a ruled burrow has only its residents, and only those that were found there.
  claim only_residents_are_reported(flock, rulings, result)
  claim only_a_ruling_beats_a_rival(flock, rulings, result)

  // Rule 7: with no ruling for two birds, a couple is a pair exactly when it has no rival.
  claim unruled_pairs_are_sole_couples(flock, rulings, result)

  known = Register(flock)
  seen = sightings.identify_all(known, checks)
  with_visitors = nests.find_nests(flock, seen)
  ruled_nests = without_visitors(with_visitors, rulings)
  fates = lives.find_lives(flock, seen)
  pairs = pairings.find_pairings(ruled_nests, fates.deaths, rulings)
  proof pairings.pairs_are_true(flock, seen, rulings, ruled_nests, fates.deaths, pairs)
  proof pairings.rulings_add_no_more(flock, seen, rulings, pairs)

  // Partnerships rest on each bird having at most one partner in a season.
  proof pairs_are_a_history(flock, seen, rulings, pairs)
  periods = partnerships.find_partnerships(pairs, fates)
  proof separations_are_true(flock, seen, pairs, fates, periods)
  chicks = parents.find_parents(flock, ruled_nests, pairs)
  prove every chick in chicks {
    parents.has_likely_parents(flock, seen, rulings, pairs, chick)
      and every id in chick.likely_parents {
        not evidence.is_chick_in(flock, id, chick.season)
          and chick.burrow is some(burrow)
          and evidence.lived_in(flock, seen, rulings, id, burrow, chick.season)
      }
  } by {
    parents.parents_are_true(flock, seen, rulings, ruled_nests, pairs, chick)
  }

  stays = occupancy.find_occupancy(ruled_nests, pairs)
  prove every stay in stays {
    every season in stay.seasons {
      evidence.lived_in(flock, seen, rulings, stay.bird, stay.burrow, season)
    }
  }

  prove every pair in pairs {
    every burrow in pair.burrows {
      every id in pair.birds {
        evidence.lived_in(flock, seen, rulings, id, burrow, pair.season)
      }
    }
  }

  found = Conclusions {
    sightings: seen,
    pairings: pairs,
    partnerships: periods,
    partner_changes: partnerships.find_changes(periods),
    occupancy: stays,
    chicks,
    nests: with_visitors,
    ruled_nests,
    deaths: fates.deaths,
  }

  proof visitors_are_left_out(flock, rulings, found)
  found
}
