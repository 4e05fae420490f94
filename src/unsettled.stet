// The burrows whose records for a season need a warden's eye.
import json { Json }
import time { Date }
import ./birds { Bird, BirdId }
import ./burrow { Burrow }
import ./calendar { Season, season_of }
import ./conclusions { Conclusions }
import ./nests { Nest, Place }
import ./numbers { Number }
import ./pairings
import ./rulings { Roll, Rulings }
import ./sightings { Sighting }

pub type Reason =
  | stale_ruling  // A resident is no longer found there as an adult.
  | third_bird    // There are three or more adults that aren't visitors.
  | stranger      // An ambiguous reading can't be either adult, or a chick of the burrow.
  | death         // One was dead before the other turned up.
  | rival         // One makes another couple that season.

// `number` is its latest band's, and `days` counts the dates on which it was found there.
pub data Adult { bird: BirdId, number: Number, first_seen: Date, last_seen: Date, days: Int }

// `adults` has the visitors too. Those with the most days come first.
pub data Unsettled {
  season: Season,
  burrow: Burrow,
  ruling: Int?,
  adults: List<Adult>,
  reason: Reason,
}

pub Unsettled is Json { writes_null = true }

// They're in order of season, and then of burrow.
pub fn find_unsettled(flock: [Bird], rulings: Rulings, found: Conclusions) -> List<Unsettled> {
  require birds.are_in_order(flock)

  by_id = Map.of(flock, bird => (bird.id, bird))
  stays = Map.of(found.nests, nest => (nest.place(), nest.adults))
  dates = find_dates(flock, found.sightings)
  items = find_reasons(rulings, found).map((place, reason) => {
    // A stale ruling's burrow may have no records left for that season, and so no nest.
    adults = (stays.get(place) else []).map(stay => Adult {
      bird: stay.bird,
      number: (by_id[stay.bird].bands.last() else panic("every bird has a band")).number,
      first_seen: stay.first_seen,
      last_seen: stay.last_seen,
      days: dates[(place, stay.bird)].size,
    })

    Unsettled {
      season: place.0,
      burrow: place.1,
      ruling: rulings.get(place)?.id,
      adults: adults.sorted_by(adult => (-adult.days, adult.bird)),
      reason,
    }
  })

  items.sorted_by(item => (item.season, item.burrow))
}

fn find_reasons(rulings: Rulings, found: Conclusions) -> Map<Place, Reason> {
  held_by_a_pair = pairings.places_held(found.pairings)
  var reasons = Map<Place, Reason>()
  for nest in found.ruled_nests {
    if nest.adults.size >= 2 and not held_by_a_pair.has(nest.place()) {
      reasons[nest.place()] = why_no_pair(nest, found.deaths)
    }
  }

  roll = Roll(found.nests)
  for place, ruling in rulings {
    if roll.status(place, ruling.residents) == :stale { reasons[place] = :stale_ruling }
  }

  reasons
}

fn why_no_pair(nest: Nest, deaths: Map<BirdId, Date>) -> Reason {
  if nest.adults.size > 2 { return :third_bird }
  if nest.has_stranger { return :stranger }
  if pairings.couple_in(nest, deaths) is none { :death } else { :rival }
}

// The dates on which each bird was banded or identified in each place.
fn find_dates(flock: [Bird], seen: [Sighting]) -> Map<(Place, BirdId), Set<Date>> {
  var dates = Map<(Place, BirdId), Set<Date>>()
  for bird in flock {
    for band in bird.bands {
      place = (season_of(band.fitted_on), band.burrow else continue)
      dates.get_or_insert((place, bird.id), Set()).add(band.fitted_on)
    }
  }

  for sighting in seen {
    :identified(known) = sighting.identity else continue
    place = (season_of(sighting.date), sighting.burrow)
    dates.get_or_insert((place, known.bird), Set()).add(sighting.date)
  }

  dates
}
