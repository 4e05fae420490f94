// Each chick's likely parents.
import json { Json }
import ./birds { Bird, BirdId }
import ./burrow { Burrow }
import ./calendar { Season }
import ./nests { Nest }
import ./pairings { Pairing }

// `other_adults` are the rest of those that were found in the burrow that season.
pub data Parentage {
  chick: BirdId,
  season: Season,
  burrow: Burrow?,
  likely_parents: List<BirdId>,
  other_adults: List<BirdId>,
}

pub Parentage is Json { writes_null = true }

// The likely parents are the pair that had the burrow. Failing that, it's the only adult that was
// found there, unless that one was paired elsewhere.
pub fn find_parents(flock: [Bird], found: [Nest], pairs: [Pairing]) -> List<Parentage> {
  adults_in =
    Map.of(found, nest => ((nest.season, nest.burrow), nest.adults.map(stay => stay.bird)))
  var held_by_a_pair = Set<(Season, Burrow)>(), paired = Set<(Season, BirdId)>()
  for pair in pairs {
    for burrow in pair.burrows { held_by_a_pair.add((pair.season, burrow)) }
    for bird in pair.birds { paired.add((pair.season, bird)) }
  }

  var chicks = List<Parentage>()
  for bird in flock {
    band = bird.bands.first_where(band => band.is_chick) else continue
    season = calendar.season_of(band.fitted_on)
    var chick = Parentage {
      chick: bird.id,
      season,
      burrow: band.burrow,
      likely_parents: [],
      other_adults: [],
    }

    if band.burrow is some(burrow) {
      adults = adults_in[(season, burrow)]
      is_lone_parent = adults is [only] and not paired.has((season, only))
      if held_by_a_pair.has((season, burrow)) or is_lone_parent {
        chick.likely_parents = copy adults
      } else {
        chick.other_adults = copy adults
      }
    }

    chicks.push(chick)
  }

  chicks
}
