// What a replacement does to a bird's history. There's no code here, since `replace_band` only has
// to save one more band. These are proofs about what's concluded afterward.
import time { Date }
import ../birds { Band, Bird, Identity, is_candidate, wore }
import ../conclusions { conclude }
import ../numbers { Reading }
import ../register { is_identity }
import ../rulings { Rulings }
import ../sightings { Check, Sighting }

// The bird at `at` has one more band, wherever that comes in its list, and all else is as it was.
pub spec fn is_replacement(before: [Bird], after: [Bird], at: Int, new: Band) -> Bool {
  0 <= at < before.size
    and after.size == before.size
    and (every i, bird in before { i == at or after[i] == bird })
    and after[at].id == before[at].id
    and after[at].died_on == before[at].died_on
    and is_permutation(after[at].bands, before[at].bands + [new])
}

// Each sighting is as it was, unless it's from a day on which the bird wore the new band.
pub spec fn are_kept(was: [Sighting], now: [Sighting], bird: Bird, new: Band) -> Bool {
  now.size == was.size and every i, sighting in was {
    if sighting.date < new.fitted_on or not wore(bird, new, sighting.date) { now[i] == sighting }
  }
}

pub proof fn keeps_sightings(
  before: [Bird],
  after: [Bird],
  at: Int,
  new: Band,
  checks: [Check],
  rulings: Rulings,
) {
  require is_replacement(before, after, at, new)
  require birds.are_in_order(before), birds.are_in_order(after)

  claim if conclude(before, checks, rulings) returns was
      and conclude(after, checks, rulings) returns now {
    are_kept(was.sightings, now.sightings, after[at], new)
  }

  if conclude(before, checks, rulings) returns was
      and conclude(after, checks, rulings) returns now {
    sightings.same_readings(was.sightings, now.sightings, checks)
    prove every i, sighting in was.sightings {
      if not wore(after[at], new, sighting.date) { now.sightings[i].identity == sighting.identity }
    } by {
      keeps_identity(
        before,
        after,
        at,
        new,
        sighting.reading,
        sighting.date,
        sighting.identity,
        now.sightings[i].identity,
      )
    }
  }
}

pub proof fn keeps_candidates(
  before: [Bird],
  after: [Bird],
  at: Int,
  new: Band,
  reading: Reading,
  date: Date,
) {
  require is_replacement(before, after, at, new)

  claim if not wore(after[at], new, date) {
    every i, bird in before {
      is_candidate(after[i], reading, date) == is_candidate(bird, reading, date)
    }
  }

  // On the day itself, it may have been seen with either band.
  claim if date == new.fitted_on and is_candidate(before[at], reading, date) {
    is_candidate(after[at], reading, date)
  }
}

proof fn keeps_identity(
  before: [Bird],
  after: [Bird],
  at: Int,
  new: Band,
  reading: Reading,
  date: Date,
  was: Identity,
  now: Identity,
) {
  require is_replacement(before, after, at, new), not wore(after[at], new, date)
  require is_identity(before, reading, date, was), is_identity(after, reading, date, now)
  claim now == was

  keeps_candidates(before, after, at, new, reading, date)
}
