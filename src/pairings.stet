// Which birds were a pair in each season.
part proofs/pairings

import json { Json }
import time { Date }
import ./birds { Bird, BirdId }
import ./burrow { Burrow }
import ./calendar { Season, season_of }
import ./evidence
import ./lives
import ./nests { Nest, Place }
import ./rulings { Rulings, are_all_ruled_nests, is_ruled_nest }
import ./sightings { Sighting }

// `birds` has the lower id first. By the date `since`, both had been found in one of the burrows.
pub data Pairing is Json { season: Season, birds: [BirdId; 2], burrows: List<Burrow>, since: Date }

// Partners take turns at the nest, so they needn't have been seen on the same day. But one
// that was dead before the other turned up may only have left it the burrow.
pub fn couple_in(nest: Nest, deaths: Map<BirdId, Date>) -> Pairing? {
  claim (result is not none) == has_couple(nest, deaths)
  claim if result is some(couple) {
    is_home_of(nest, deaths, couple) and couple.since == met_on(nest)
  }

  [one, other] = nest.adults else return none
  if nest.has_stranger { return none }
  since = max(one.first_seen, other.first_seen)
  if nest.adults.any(stay => deaths.get(stay.bird) is some(died_on) and died_on < since) {
    return none
  }

  Pairing { season: nest.season, birds: [one.bird, other.bird], burrows: [nest.burrow], since }
}

// A couple that used several burrows in a season is listed once.
fn find_couples(ruled_nests: [Nest], deaths: Map<BirdId, Date>) -> List<Pairing> {
  claim are_couples(ruled_nests, deaths, result)
  claim result.all_distinct(couple => (couple.season, couple.birds))
  claim is_by_date(result)

  var couples = Map<(Season, [BirdId; 2]), Pairing>()
  for at, nest in ruled_nests {
    invariant every key, couple in couples {
      key == (couple.season, couple.birds) and is_borne_out(ruled_nests, deaths, couple)
    }

    invariant every done in ruled_nests[..at] {
      if has_couple(done, deaths) {
        couples.get((done.season, pair_in(done))) is some(couple) and covers(couple, done)
      }
    }

    couple = couple_in(nest, deaths) else continue
    edit merged =
      couples.get_or_insert((couple.season, couple.birds), Pairing { ..couple, burrows: [] })
    merged.burrows.push(nest.burrow)
    merged.since = min(merged.since, couple.since)
  }

  couples.values().sorted_by(couple => (couple.season, couple.since, couple.birds))
}

pub spec fn are_rivals(one: Pairing, other: Pairing) -> Bool {
  one.season == other.season
    and one.birds != other.birds
    and (other.birds.has(one.birds[0]) or other.birds.has(one.birds[1]))
}

// A bird that's in two couples in a season may have been visiting in either, so neither is a pair,
// unless a warden has ruled for just one of them. The pairs are in order of `since`.
pub fn find_pairings(
  ruled_nests: [Nest],
  deaths: Map<BirdId, Date>,
  rulings: Rulings,
) -> List<Pairing> {
  proved require every nest in ruled_nests {
    nest.adults.strictly_sorted((one, other) => one.bird < other.bird)
  }

  claim are_pairs_of(ruled_nests, deaths, rulings, result)
  claim result.all_distinct(couple => (couple.season, couple.birds))
  claim is_by_date(result)

  // No bird has two partners in one season.
  claim every one in result {
    every other in result { not are_rivals(one, other) }
  }

  couples = find_couples(ruled_nests, deaths)
  pairs = without_rivals(couples, rulings)
  proof pairs_are_settled(ruled_nests, deaths, rulings, couples, pairs)
  pairs
}

fn without_rivals(couples: [Pairing], rulings: Rulings) -> List<Pairing> {
  proved require couples.all_distinct(couple => (couple.season, couple.birds))
  proved require every couple in couples { couple.birds[0] != couple.birds[1] }
  claim result == couples.filter(couple => prevails(couples, rulings, couple))

  ruled = couples.filter(couple => is_ruled(couple, rulings))
  (among_all, among_ruled) = (tally(couples), tally(ruled))
  prove every couple in couples {
    (is_alone(couple, among_all) or is_alone(couple, among_ruled))
      == prevails(couples, rulings, couple)
  } by {
    alone_is_true(among_ruled, ruled, couple)
  }

  couples.filter(couple => is_alone(couple, among_all) or is_alone(couple, among_ruled))
}

// One of its burrows has a ruling that names just these two. They were found there, so it stands.
fn is_ruled(couple: Pairing, rulings: Rulings) -> Bool {
  claim result == is_named(rulings, couple)

  couple.burrows.any(burrow => {
    rulings.get((couple.season, burrow)) is some(ruling)
      and ruling.residents.all(id => couple.birds.has(id))
  })
}

// Each bird's couple in each season, or none if it's in several.
type Tally = Map<(Season, BirdId), [BirdId; 2]?>

fn tally(couples: [Pairing]) -> Tally {
  proved require couples.all_distinct(couple => (couple.season, couple.birds))
  proved require every couple in couples { couple.birds[0] != couple.birds[1] }
  claim is_tally(result, couples)

  var only_couple = Tally()
  for at, couple in couples {
    invariant is_tally(only_couple, couples[..at])

    for bird in couple.birds {
      key = (couple.season, bird)
      only_couple[key] = if only_couple.has(key) { none } else { some(couple.birds) }
    }
  }

  only_couple
}

// It was counted in the tally, and neither of its birds was in another couple that was.
fn is_alone(couple: Pairing, only_couple: Tally) -> Bool {
  couple.birds.all(bird => only_couple.get((couple.season, bird)) == some(some(couple.birds)))
}

// Each burrow and season that one of the pairs had.
pub fn places_held(pairs: [Pairing]) -> Set<Place> {
  claim every place: Place {
    result.has(place) == any pair in pairs { pair.season == place.0 and pair.burrows.has(place.1) }
  }

  var held = Set<Place>()
  for pair in pairs {
    for burrow in pair.burrows { held.add((pair.season, burrow)) }
  }

  held
}

pub spec fn is_by_date(pairs: [Pairing]) -> Bool {
  every j in 0..pairs.size {
    every i in 0..j {
      pairs[i].season < pairs[j].season
        or (pairs[i].season == pairs[j].season and pairs[i].since <= pairs[j].since)
    }
  }
}

// They're a pair, `burrows` has those in which they're a couple, and `since` is when they first
// were.
pub spec fn is_true(flock: [Bird], seen: [Sighting], rulings: Rulings, pair: Pairing) -> Bool {
  evidence.is_pair(flock, seen, rulings, pair.birds, pair.season)
    and (every burrow: Burrow {
      pair.burrows.has(burrow)
        == evidence.is_couple(flock, seen, rulings, pair.birds, burrow, pair.season)
    })
    and season_of(pair.since) == pair.season
    and every date: Date {
      (pair.since <= date) == any burrow in pair.burrows {
        evidence.had_both_by(flock, seen, rulings, pair.birds, burrow, pair.season, date)
      }
    }
}

pub spec fn are_all_pairs(
  flock: [Bird],
  seen: [Sighting],
  rulings: Rulings,
  pairs: [Pairing],
) -> Bool {
  (every pair in pairs { is_true(flock, seen, rulings, pair) }) and every two: [BirdId; 2] {
    every season: Season {
      if evidence.is_pair(flock, seen, rulings, two, season) {
        any pair in pairs { pair.birds == two and pair.season == season }
      }
    }
  }
}

// A standing ruling on one of its burrows names both birds, which were found there as adults.
pub spec fn has_ruling(flock: [Bird], seen: [Sighting], rulings: Rulings, pair: Pairing) -> Bool {
  any burrow in pair.burrows {
    rulings.get((pair.season, burrow)) is some(ruling)
      and not evidence.is_stale(flock, seen, ruling.residents, burrow, pair.season)
      and every id in pair.birds {
        ruling.residents.has(id) and evidence.was_adult_in(flock, seen, id, burrow, pair.season)
      }
  }
}
