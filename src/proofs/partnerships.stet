// What's true of the periods once some of the pairings have been read.
part of partnerships

spec fn is_period_of(pairs: [Pairing], period: Period) -> Bool {
  is_run_of(pairs, period)
    and is_read_to(pairs, pairs.size, period)
    and if period.successor is some(next) { is_successor(pairs, period, next) }
}

spec fn is_run_of(pairs: [Pairing], period: Period) -> Bool {
  is_run(pairs, period.birds, period.first_season, period.last_season, period.seasons)
}

// Its birds' unread pairings all come after it. If one that's been read does, it has a successor.
spec fn is_read_to(pairs: [Pairing], done: Int, period: Period) -> Bool {
  every i, pair in pairs {
    if involves(pair, period.birds) {
      if i >= done {
        pair.season > period.last_season
      } else {
        pair.season <= period.last_season or period.successor is not none
      }
    }
  }
}

spec fn is_successor(pairs: [Pairing], period: Period, next: Successor) -> Bool {
  (any pair in pairs {
    is_move(pair, period.birds[0], period.birds[1], period.last_season)
      and pair.season == next.season
      and pair.since == next.since
  })
    and every pair in pairs {
      if involves(pair, period.birds) and pair.season > period.last_season {
        next.season <= pair.season and next.since <= pair.since
      }
    }
}

spec fn follow_in_turn(periods: [Period]) -> Bool {
  every j, later in periods {
    every i in 0..j {
      every bird in later.birds {
        if periods[i].birds.has(bird) {
          periods[i].successor is not none and periods[i].last_season < later.first_season
        }
      }
    }
  }
}

spec fn has_all(periods: [Period], done: [Pairing]) -> Bool {
  every pair in done {
    any period in periods {
      period.birds == pair.birds and period.seasons.has(pair.season)
    }
  }
}

// A period has no successor for as long as it's the latest of both its birds.
spec fn is_index(latest: Map<BirdId, Size>, periods: [Period]) -> Bool {
  (every id, at in latest { at < periods.size and periods[at].birds.has(id) })
    and every at, period in periods {
      (period.successor is none)
        == (latest.get(period.birds[0]) == some(at) and latest.get(period.birds[1]) == some(at))
    }
}

// Each bird's entry is the last that it's in, of the first `done` partnerships.
spec fn is_latest(latest: Map<BirdId, Size>, all: [Partnership], done: Int) -> Bool {
  (every id, at in latest { at < done and at < all.size and all[at].birds.has(id) })
    and every i, pair in all {
      every id in pair.birds { i >= done or (latest.get(id) is some(at) and i <= at) }
    }
}
