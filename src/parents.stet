// Each chick's likely parents.
part proofs/parents

import json { Json }
import ./birds { Bird, BirdId }
import ./burrow { Burrow }
import ./calendar { Season, season_of }
import ./evidence { lived_in }
import ./nests { Nest }
import ./pairings { Pairing }
import ./rulings { Rulings, is_ruled_nest }
import ./sightings { Sighting }

// `other_adults` are the rest of those that lived in the burrow that season. Visitors are left out.
pub data Parentage {
  chick: BirdId,
  season: Season,
  burrow: Burrow?,
  likely_parents: List<BirdId>,
  other_adults: List<BirdId>,
}

pub Parentage is Json { writes_null = true }

spec fn is_likely_parent(
  flock: [Bird],
  seen: [Sighting],
  rulings: Rulings,
  pairs: [Pairing],
  id: BirdId,
  burrow: Burrow,
  season: Season,
) -> Bool {
  (any pair in pairs {
    pair.season == season and pair.burrows.has(burrow) and pair.birds.has(id)
  })
    or ((every other: BirdId {
      lived_in(flock, seen, rulings, other, burrow, season) == (other == id)
    }) and not any pair in pairs { pair.season == season and pair.birds.has(id) })
}

spec fn is_of(chick: Parentage, bird: Bird) -> Bool {
  chick.chick == bird.id and any band in bird.bands {
    band.is_chick and season_of(band.fitted_on) == chick.season and band.burrow == chick.burrow
  }
}

pub spec fn are_all_chicks(flock: [Bird], chicks: [Parentage]) -> Bool {
  (every chick in chicks {
    any bird in flock { is_of(chick, bird) }
  })
    and every bird in flock {
      if any band in bird.bands { band.is_chick } {
        any chick in chicks { is_of(chick, bird) }
      }
    }
}

pub spec fn has_likely_parents(
  flock: [Bird],
  seen: [Sighting],
  rulings: Rulings,
  pairs: [Pairing],
  chick: Parentage,
) -> Bool {
  every id: BirdId {
    chick.likely_parents.has(id)
      == (chick.burrow is some(burrow)
        and is_likely_parent(flock, seen, rulings, pairs, id, burrow, chick.season))
  }
}

// The likely parents are the pair that had the burrow. Failing that, it's the only adult that
// lived there, unless that one was paired elsewhere.
pub fn find_parents(flock: [Bird], ruled_nests: [Nest], pairs: [Pairing]) -> List<Parentage> {
  proved require birds.have_own_ids(flock)
  claim are_all_chicks(flock, result)
  claim result.all_distinct(chick => chick.chick)
  claim every chick in result { is_from_nests(ruled_nests, pairs, chick) }

  adults_in = Map.of(ruled_nests, nest => (nest.place(), nest.adults.map(stay => stay.bird)))
  held_by_a_pair = pairings.places_held(pairs)
  var paired = Set<(Season, BirdId)>()
  for at, pair in pairs {
    invariant every key: (Season, BirdId) {
      paired.has(key) == any done in pairs[..at] { done.season == key.0 and done.birds.has(key.1) }
    }

    paired.add((pair.season, pair.birds[0]))
    paired.add((pair.season, pair.birds[1]))
  }

  var chicks = List<Parentage>()
  for bird in flock {
    band = bird.bands.first_where(band => band.is_chick) else continue
    season = season_of(band.fitted_on)
    var chick = Parentage {
      chick: bird.id,
      season,
      burrow: band.burrow,
      likely_parents: [],
      other_adults: [],
    }

    if band.burrow is some(burrow) {
      adults = adults_in[(season, burrow)]
      is_lone_parent = adults is [only] and not paired.has((season, only))
      if held_by_a_pair.has((season, burrow)) or is_lone_parent {
        chick.likely_parents = copy adults
      } else {
        chick.other_adults = copy adults
      }
    }

    chicks.push(chick)
  }

  chicks
}
