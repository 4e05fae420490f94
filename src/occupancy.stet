// The periods for which each adult used a burrow.
import json { Json }
import time { Date }
import ./birds { BirdId }
import ./burrow { Burrow }
import ./calendar { Season }
import ./nests { Nest }
import ./pairings { Pairing }

// `seasons` has those in which the bird lived there, so not one in which it was only a visitor.
pub data Occupancy is Json {
  bird: BirdId,
  burrow: Burrow,
  first_seen: Date,
  last_seen: Date,
  seasons: List<Season>,
}

spec fn is_from_nests(ruled_nests: [Nest], period: Occupancy) -> Bool {
  every season in period.seasons {
    any nest in ruled_nests {
      nest.season == season
        and nest.burrow == period.burrow
        and any stay in nest.adults { stay.bird == period.bird }
    }
  }
}

// A season with no news doesn't end a period. One in which the bird only lived elsewhere does,
// as does one in which another pair had the burrow. The nests have to be in order of season.
pub fn find_occupancy(ruled_nests: [Nest], pairs: [Pairing]) -> List<Occupancy> {
  claim every period in result { is_from_nests(ruled_nests, period) }

  held_by_a_pair = pairings.places_held(pairs)
  var in_a_burrow = Set<(BirdId, Season)>()
  for nest in ruled_nests {
    for stay in nest.adults { in_a_burrow.add((stay.bird, nest.season)) }
  }

  var periods = List<Occupancy>(), latest = Map<(BirdId, Burrow), Size>()
  for nest in ruled_nests {
    for stay in nest.adults {
      invariant every period in periods { is_from_nests(ruled_nests, period) }
      invariant every key, at in latest {
        at < periods.size and (periods[at].bird, periods[at].burrow) == key
      }

      if latest.get((stay.bird, nest.burrow)) is some(at) {
        edit period = periods[at]
        has_left = any season in calendar.season_of(period.last_seen) + 1..nest.season {
          in_a_burrow.has((stay.bird, season)) or held_by_a_pair.has((season, nest.burrow))
        }

        if not has_left {
          period.last_seen = stay.last_seen
          period.seasons.push(nest.season)
          continue
        }
      }

      latest[(stay.bird, nest.burrow)] = periods.size
      periods.push(Occupancy {
        bird: stay.bird,
        burrow: nest.burrow,
        first_seen: stay.first_seen,
        last_seen: stay.last_seen,
        seasons: [nest.season],
      })
    }
  }

  periods
}
