// Which birds were a pair in each season.
import json { Json }
import time { Date }
import ./birds { BirdId }
import ./burrow { Burrow }
import ./calendar { Season }
import ./nests { Nest }

// `birds` has the lower id first. By the date `since`, both had been found in one of the burrows.
pub data Pairing is Json { season: Season, birds: [BirdId; 2], burrows: List<Burrow>, since: Date }

// Partners take turns at the nest, so they needn't have been seen on the same day. But one
// that was dead before the other turned up may only have left it the burrow.
fn couple_in(nest: Nest, deaths: Map<BirdId, Date>) -> Pairing? {
  [one, other] = nest.adults else return none
  if nest.has_stranger { return none }
  since = max(one.first_seen, other.first_seen)
  if nest.adults.any(stay => deaths.get(stay.bird) is some(died_on) and died_on < since) {
    return none
  }

  Pairing { season: nest.season, birds: [one.bird, other.bird], burrows: [nest.burrow], since }
}

// A couple that used several burrows in a season is listed once.
fn find_couples(found: [Nest], deaths: Map<BirdId, Date>) -> List<Pairing> {
  var couples = Map<(Season, [BirdId; 2]), Pairing>()
  for nest in found {
    couple = couple_in(nest, deaths) else continue
    edit merged =
      couples.get_or_insert((couple.season, couple.birds), Pairing { ..couple, burrows: [] })
    merged.burrows.push(nest.burrow)
    merged.since = min(merged.since, couple.since)
  }

  couples.values().sorted_by(couple => (couple.season, couple.since, couple.birds))
}

pub spec fn are_rivals(one: Pairing, other: Pairing) -> Bool {
  one.season == other.season
    and one.birds != other.birds
    and (other.birds.has(one.birds[0]) or other.birds.has(one.birds[1]))
}

// A bird that's in two couples in a season may have been visiting in either, so neither is a pair.
// The pairs are in order of `since`.
pub fn find_pairings(found: [Nest], deaths: Map<BirdId, Date>) -> List<Pairing> {
  // No bird has two partners in one season.
  claim every one in result {
    every other in result { not are_rivals(one, other) }
  }

  couples = find_couples(found, deaths)
  var only_couple = Map<(Season, BirdId), [BirdId; 2]?>()
  for couple in couples {
    for bird in couple.birds {
      key = (couple.season, bird)
      only_couple[key] = if only_couple.has(key) { none } else { some(couple.birds) }
    }
  }

  couples.filter(
    couple => couple.birds.all(bird => only_couple[(couple.season, bird)] == some(couple.birds))
  )
}
