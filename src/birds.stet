// Birds, the bands that they wore, and which of them a reading could be.
import json { Json }
import sql { Row }
import time { Date }
import ./burrow { Burrow }
import ./numbers { Number, Reading }

// A bird keeps this for life, whatever bands it wears.
pub type BirdId = distinct Int

// `burrow` is where the bird was when the band was fitted, if it was in one.
pub data Band { id: Int, number: Number, fitted_on: Date, burrow: Burrow?, is_chick: Bool }
pub Band is Json { writes_null = true }
pub Band is Row

pub data Bird { id: BirdId, bands: List<Band>, died_on: Date? }
pub Bird is Json { writes_null = true }

pub fn are_in_order(flock: [Bird]) -> Bool {
  every at in 1..flock.size { flock[at - 1].id < flock[at].id }
}

pub spec fn have_own_ids(flock: [Bird]) -> Bool {
  every i, one in flock {
    every j, other in flock { one.id != other.id or i == j }
  }
}

// A band is worn from the day it's fitted until the day of the next band, or of the bird's death.
// That last day counts, since the bird may have been seen earlier on it.
pub spec fn wore(bird: Bird, band: Band, date: Date) -> Bool {
  band.fitted_on <= date
    and (every other in bird.bands { other.fitted_on <= band.fitted_on or date <= other.fitted_on })
    and (if bird.died_on is some(died_on) { date <= died_on } else { true })
}

pub spec fn is_candidate(bird: Bird, reading: Reading, date: Date) -> Bool {
  any band in bird.bands {
    wore(bird, band, date) and numbers.could_be_read(reading, band.number)
  }
}

pub fn Bird.could_be(self, reading: Reading, date: Date) -> Bool {
  claim result == is_candidate(self, reading, date)

  if @died_on is some(died_on) and died_on < date { return false }
  @bands.any(band => {
    band.fitted_on <= date
      and not @bands.any(next => band.fitted_on < next.fitted_on < date)
      and reading.fits(band.number)
  })
}

pub data Known { bird: BirdId }

pub type Identity = unmatched | ambiguous | identified(Known)
pub Identity is Json { tag = :member("status") }

pub data Match is Json { identity: Identity, candidates: List<BirdId> }

// Birds are counted and not bands, so one whose old and new numbers both fit is one candidate.
pub fn find_match(birds: [Bird], reading: Reading, date: Date) -> Match {
  claim result.candidates
    == birds.filter(bird => is_candidate(bird, reading, date)).map(bird => bird.id)
  claim match result.identity {
    :unmatched => result.candidates.size == 0
    :identified(known) => result.candidates == [known.bird]
    :ambiguous => result.candidates.size > 1
  }

  // A sighting is never put down to a bird that was dead or not yet banded.
  claim if result.identity is :identified(known) {
    any bird in birds {
      bird.id == known.bird
        and (any band in bird.bands { band.fitted_on <= date })
        and not (bird.died_on is some(died_on) and died_on < date)
    }
  }

  candidates = birds.filter_map(bird => if bird.could_be(reading, date) { bird.id } else { none })
  identity: Identity = match candidates {
    [] => :unmatched
    [bird] => :identified(Known { bird })
    else => :ambiguous
  }

  Match { identity, candidates }
}
