// Periods of partnership, how each one ended, and the changes of partner between them.
part proofs/partnerships

import json { Json }
import time { Date }
import ./birds { BirdId }
import ./calendar { Season }
import ./lives { Lives, reaches }
import ./pairings { Pairing }

pub type Ending =
  | open       // Neither is known to have died, or to have a new partner.
  | separated  // One has a new partner, and both were alive on that pairing's date or later.
  | death      // One died, and the other had no new partner before that.
  | unknown    // One has a new partner, but either may have died unnoticed before then.

// `seasons` has those in which they were found paired. One with no news doesn't end a partnership.
pub data Partnership is Json {
  birds: [BirdId; 2],
  first_season: Season,
  last_season: Season,
  seasons: List<Season>,
  ending: Ending,
}

// The first pairing that either partner made with another bird.
data Successor { season: Season, since: Date }

data Period {
  birds: [BirdId; 2],
  first_season: Season,
  last_season: Season,
  seasons: List<Season>,
  successor: Successor? = none,
}

fn partner_of(bird: BirdId, pair: [BirdId; 2]) -> BirdId {
  if pair[0] == bird { pair[1] } else { pair[0] }
}

fn find_periods(pairs: [Pairing]) -> List<Period> {
  proved require is_history(pairs)
  claim every period in result { is_period_of(pairs, period) }
  claim has_all(result, pairs)
  claim follow_in_turn(result)
  claim every j, later in result {
    every i in 0..j { result[i].first_season <= later.first_season }
  }

  var periods = List<Period>(), latest = Map<BirdId, Size>()
  for done, pair in pairs {
    invariant every period in periods { is_run_of(pairs, period) }
    invariant every period in periods { is_read_to(pairs, done, period) }
    invariant every period in periods {
      if period.successor is some(next) { is_successor(pairs, period, next) }
    }

    invariant has_all(periods, pairs[..done])
    invariant is_index(latest, periods)
    invariant follow_in_turn(periods)
    invariant every j, later in periods {
      every i in 0..j { periods[i].first_season <= later.first_season }
    }

    invariant every period in periods {
      every later in pairs[done..] { period.first_season <= later.season }
    }

    if latest.get(pair.birds[0]) is some(at) and latest.get(pair.birds[1]) == some(at) {
      periods[at].last_season = pair.season
      periods[at].seasons.push(pair.season)
      continue
    }

    end_periods(edit periods, latest, pair)
    latest[pair.birds[0]] = periods.size
    latest[pair.birds[1]] = periods.size

    periods.push(Period {
      birds: pair.birds,
      first_season: pair.season,
      last_season: pair.season,
      seasons: [pair.season],
    })
  }

  periods
}

// The pairing is the successor of any period that either of its birds is still in.
fn end_periods(edit periods: List<Period>, latest: Map<BirdId, Size>, pair: Pairing) {
  proved require is_index(latest, periods)
  claim periods.size == (old periods).size
  claim every at, was in old periods {
    periods[at]
      == if was.successor is none and involves(pair, was.birds) {
        Period { ..was, successor: Successor { season: pair.season, since: pair.since } }
      } else {
        was
      }
  }

  for bird in pair.birds {
    if latest.get(bird) is some(at) and periods[at].successor is none {
      periods[at].successor = Successor { season: pair.season, since: pair.since }
    }
  }
}

// One of the two has another partner in it, after their last season together.
pub spec fn is_move(next: Pairing, one: BirdId, other: BirdId, last_season: Season) -> Bool {
  next.season > last_season and next.birds.has(one) != next.birds.has(other)
}

spec fn had_died(known: Lives, bird: BirdId, date: Date) -> Bool {
  known.deaths.get(bird) is some(died_on) and died_on <= date
}

// The comments on Ending, in terms of all the pairings. What's none of these three is unknown.
pub spec fn is_ending(
  pairs: [Pairing],
  known: Lives,
  two: [BirdId; 2],
  last_season: Season,
  ending: Ending,
) -> Bool {
  (ending == :separated) == (any next in pairs {
    is_move(next, two[0], two[1], last_season) and every bird in two {
      reaches(known.last_alive, bird, next.since) and not had_died(known, bird, next.since)
    }
  })
    and (ending == :death) == (any bird in two {
      known.deaths.has(bird) and every next in pairs {
        if is_move(next, two[0], two[1], last_season) { had_died(known, bird, next.since) }
      }
    })
    and (ending == :open)
      == (not any bird in two { known.deaths.has(bird) }
        and not any next in pairs { is_move(next, two[0], two[1], last_season) })
}

fn Period.ending(self, known: Lives) -> Ending {
  claim every pairs: List<Pairing> {
    if is_period_of(pairs, self) { is_ending(pairs, known, @birds, @last_season, result) }
  }

  // A bird whose partner was already dead is never said to have left it.
  claim every bird in @birds {
    if @successor is some(next) and known.deaths.get(bird) is some(died_on) {
      if died_on <= next.since { result == :death }
    }
  }

  next = @successor
    else return if @birds.any(bird => known.deaths.has(bird)) { :death } else { :open }
  if @birds.any(bird => known.deaths.get(bird) is some(died_on) and died_on <= next.since) {
    return :death
  }

  if @birds.all(bird => known.last_alive[bird] >= next.since) { :separated } else { :unknown }
}

// The pairings are in order of date, and each bird's are in different seasons.
pub spec fn is_history(pairs: [Pairing]) -> Bool {
  (every pair in pairs { pair.birds[0] < pair.birds[1] }) and every j in 0..pairs.size {
    every i in 0..j {
      pairs[i].season <= pairs[j].season
        and pairs[i].since <= pairs[j].since
        and (pairs[i].season < pairs[j].season or not involves(pairs[i], pairs[j].birds))
    }
  }
}

spec fn involves(pair: Pairing, two: [BirdId; 2]) -> Bool {
  pair.birds.has(two[0]) or pair.birds.has(two[1])
}

// The two were paired in each of those seasons, and in no other way from the first to the last.
spec fn is_run(
  pairs: [Pairing],
  two: [BirdId; 2],
  first: Season,
  last: Season,
  seasons: [Season],
) -> Bool {
  two[0] < two[1]
    and seasons.has(first)
    and seasons.has(last)
    and (every season in seasons {
      first <= season <= last and any pair in pairs { pair.birds == two and pair.season == season }
    })
    and every pair in pairs {
      if involves(pair, two) and first <= pair.season <= last {
        pair.birds == two and seasons.has(pair.season)
      }
    }
}

// If they were paired again later, one of them had another partner in between.
spec fn is_whole(pairs: [Pairing], two: [BirdId; 2], last: Season) -> Bool {
  every pair in pairs {
    if pair.birds == two and pair.season > last {
      any next in pairs {
        is_move(next, two[0], two[1], last) and next.season <= pair.season
      }
    }
  }
}

// They're the unbroken runs of the pairings, in the order that they began.
pub spec fn are_all_partnerships(pairs: [Pairing], all: [Partnership]) -> Bool {
  (every j, later in all {
    every i in 0..j { all[i].first_season <= later.first_season }
  })
    and (every found in all {
      is_run(pairs, found.birds, found.first_season, found.last_season, found.seasons)
        and is_whole(pairs, found.birds, found.last_season)
    })
    and every pair in pairs {
      any found in all { found.birds == pair.birds and found.seasons.has(pair.season) }
    }
}

// Each of a bird's partnerships is over before its next begins.
pub spec fn are_apart(all: [Partnership]) -> Bool {
  every j, later in all {
    every i in 0..j {
      every bird in later.birds {
        if all[i].birds.has(bird) { all[i].last_season < later.first_season }
      }
    }
  }
}

pub fn find_partnerships(pairs: [Pairing], known: Lives) -> List<Partnership> {
  proved require is_history(pairs)
  claim are_all_partnerships(pairs, result)
  claim are_apart(result)
  claim every found in result {
    is_ending(pairs, known, found.birds, found.last_season, found.ending)
  }

  find_periods(pairs).map(period => Partnership {
    birds: period.birds,
    first_season: period.first_season,
    last_season: period.last_season,
    seasons: period.seasons,
    ending: period.ending(known),
  })
}

pub data PartnerChange is Json {
  bird: BirdId,
  season: Season,
  new_partner: BirdId,
  former_partner: BirdId,
  last_season_together: Season,
  cause: Ending,
}

pub spec fn follows(change: PartnerChange, former: Partnership) -> Bool {
  change.cause == former.ending
    and change.last_season_together == former.last_season
    and (former.birds == [change.bird, change.former_partner]
      or former.birds == [change.former_partner, change.bird])
}

// The bird is in both of those partnerships and in none between them, and its partner differs.
spec fn changes_at(all: [Partnership], bird: BirdId, former: Int, current: Int) -> Bool {
  0 <= former < current < all.size
    and all[former].birds.has(bird)
    and all[current].birds.has(bird)
    and all[former].birds != all[current].birds
    and every between in former + 1..current { not all[between].birds.has(bird) }
}

spec fn leads_to(change: PartnerChange, current: Partnership) -> Bool {
  change.season == current.first_season
    and (current.birds == [change.bird, change.new_partner]
      or current.birds == [change.new_partner, change.bird])
}

// There's a change wherever a bird's next partnership is with another bird, and nowhere else.
pub spec fn are_changes(all: [Partnership], changes: [PartnerChange]) -> Bool {
  (every change in changes {
    any i, former in all {
      any j, current in all {
        changes_at(all, change.bird, i, j) and follows(change, former) and leads_to(change, current)
      }
    }
  })
    and every j, current in all {
      every i, former in all {
        every bird in current.birds {
          if changes_at(all, bird, i, j) {
            any change in changes {
              change.bird == bird and follows(change, former) and leads_to(change, current)
            }
          }
        }
      }
    }
}

// A bird that returns to its last partner, after that one's time with another, hasn't changed.
pub fn find_changes(all: [Partnership]) -> List<PartnerChange> {
  proved require are_apart(all)
  proved require every found in all {
    found.birds[0] != found.birds[1] and found.first_season <= found.last_season
  }

  claim are_changes(all, result)
  claim result.all_distinct(change => (change.bird, change.season))

  var changes = List<PartnerChange>(), latest = Map<BirdId, Size>()
  for at, current in all {
    // This is what lets `find_change` look up the former partnership, and not search for it.
    invariant is_latest(latest, all, at)
    invariant every change in changes {
      any i in 0..at {
        all[i].birds.has(change.bird) and all[i].first_season == change.season
      }
    }

    [one, other] = current.birds
    if find_change(all, latest, one, at) is some(change) { changes.push(change) }
    if find_change(all, latest, other, at) is some(change) { changes.push(change) }
    latest[one] = at
    latest[other] = at
  }

  changes
}

fn find_change(
  all: [Partnership],
  latest: Map<BirdId, Size>,
  bird: BirdId,
  at: Size,
) -> PartnerChange? {
  proved require at < all.size and all[at].birds.has(bird) and is_latest(latest, all, at)
  claim if result is some(change) {
    change.bird == bird
      and leads_to(change, all[at])
      and any i, former in all { changes_at(all, bird, i, at) and follows(change, former) }
  }

  claim every i, former in all {
    if changes_at(all, bird, i, at) { result is some(change) and follows(change, former) }
  }

  (former, current) = (all[try latest.get(bird)], all[at])
  if former.birds == current.birds { return none }
  PartnerChange {
    bird,
    season: current.first_season,
    new_partner: partner_of(bird, current.birds),
    former_partner: partner_of(bird, former.birds),
    last_season_together: former.last_season,
    cause: former.ending,
  }
}
