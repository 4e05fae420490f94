// Periods of partnership, how each one ended, and the changes of partner between them.
import json { Json }
import time { Date }
import ./birds { BirdId }
import ./calendar { Season }
import ./lives { Lives }
import ./pairings { Pairing }

pub type Ending =
  | open       // Neither is known to have died, or to have a new partner.
  | separated  // One has a new partner, and both were alive in that season or a later one.
  | death      // One died, and the other had no new partner before that.
  | unknown    // One has a new partner, and the other may have died unnoticed.

// `seasons` has those in which they were found paired. One with no news doesn't end a partnership.
pub data Partnership is Json {
  birds: [BirdId; 2],
  first_season: Season,
  last_season: Season,
  seasons: List<Season>,
  ending: Ending,
}

// The first pairing that either partner made with another bird.
data Successor { season: Season, since: Date }

data Period {
  birds: [BirdId; 2],
  first_season: Season,
  last_season: Season,
  seasons: List<Season>,
  successor: Successor? = none,
}

fn partner_of(bird: BirdId, pair: [BirdId; 2]) -> BirdId {
  if pair[0] == bird { pair[1] } else { pair[0] }
}

fn find_periods(pairs: [Pairing]) -> List<Period> {
  var periods = List<Period>(), latest = Map<BirdId, Size>()
  for pair in pairs {
    if latest.get(pair.birds[0]) is some(at) and latest.get(pair.birds[1]) == some(at) {
      periods[at].last_season = pair.season
      periods[at].seasons.push(pair.season)
      continue
    }

    for bird in pair.birds {
      if latest.get(bird) is some(at) and periods[at].successor is none {
        periods[at].successor = Successor { season: pair.season, since: pair.since }
      }

      latest[bird] = periods.size
    }

    periods.push(Period {
      birds: pair.birds,
      first_season: pair.season,
      last_season: pair.season,
      seasons: [pair.season],
    })
  }

  periods
}

pub spec fn outlived(known: Lives, bird: BirdId, season: Season) -> Bool {
  known.last_alive.get(bird) is some(last_alive) and last_alive > season
}

fn Period.ending(self, known: Lives) -> Ending {
  // A bird has one partner in a season, so a successor comes in a later one.
  require if @successor is some(next) { next.season > @last_season }

  claim if result == :separated {
    outlived(known, @birds[0], @last_season) and outlived(known, @birds[1], @last_season)
  }

  // A bird whose partner was already dead is never said to have left it.
  claim every bird in @birds {
    if @successor is some(next) and known.deaths.get(bird) is some(died_on) {
      if died_on <= next.since { result == :death }
    }
  }

  next = @successor
    else return if @birds.any(bird => known.deaths.has(bird)) { :death } else { :open }
  if @birds.any(bird => known.deaths.get(bird) is some(died_on) and died_on <= next.since) {
    return :death
  }

  if @birds.all(bird => known.last_alive[bird] >= next.season) { :separated } else { :unknown }
}

// The pairings have to be in order of date, and the partnerships are in the order that they began.
pub fn find_partnerships(pairs: [Pairing], known: Lives) -> List<Partnership> {
  claim every found in result {
    if found.ending == :separated {
      outlived(known, found.birds[0], found.last_season)
        and outlived(known, found.birds[1], found.last_season)
    }
  }

  find_periods(pairs).map(period => Partnership {
    birds: period.birds,
    first_season: period.first_season,
    last_season: period.last_season,
    seasons: period.seasons,
    ending: period.ending(known),
  })
}

pub data PartnerChange is Json {
  bird: BirdId,
  season: Season,
  new_partner: BirdId,
  former_partner: BirdId,
  last_season_together: Season,
  cause: Ending,
}

pub spec fn follows(change: PartnerChange, former: Partnership) -> Bool {
  change.cause == former.ending
    and change.last_season_together == former.last_season
    and (former.birds == [change.bird, change.former_partner]
      or former.birds == [change.former_partner, change.bird])
}

// A bird that returns to its last partner, after that one's time with another, hasn't changed.
pub fn find_changes(all: [Partnership]) -> List<PartnerChange> {
  claim every change in result {
    any former in all { follows(change, former) }
  }

  var changes = List<PartnerChange>(), latest = Map<BirdId, Size>()
  for at, current in all {
    invariant every id, i in latest { i < all.size and all[i].birds.has(id) }
    invariant every change in changes {
      any former in all { follows(change, former) }
    }

    for bird in current.birds {
      previous = latest.get(bird)
      latest[bird] = at
      former = all[previous else continue]
      if former.birds == current.birds { continue }
      changes.push(PartnerChange {
        bird,
        season: current.first_season,
        new_partner: partner_of(bird, current.birds),
        former_partner: partner_of(bird, former.birds),
        last_season_together: former.last_season,
        cause: former.ending,
      })
    }
  }

  changes
}
