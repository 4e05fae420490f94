// Each reading in a burrow check is a sighting.
import json { Json }
import sql { Row }
import time { Date }
import ./birds { Identity }
import ./burrow { Burrow }
import ./numbers { Reading }
import ./register { Register }

pub data Check is Row { id: Int, burrow: Burrow, date: Date, readings: List<Reading> }

pub data Sighting is Json {
  check_id: Int,
  burrow: Burrow,
  date: Date,
  reading: Reading,
  identity: Identity,
}

spec fn as_entered(sighting: Sighting) -> (Int, Burrow, Date, Reading) {
  (sighting.check_id, sighting.burrow, sighting.date, sighting.reading)
}

spec fn readings_of(entry: Check) -> [(Int, Burrow, Date, Reading)] {
  entry.readings.map(reading => (entry.id, entry.burrow, entry.date, reading))
}

// Each reading is one sighting, with its check's burrow and date, and there are no others.
pub spec fn are_all_readings(seen: [Sighting], checks: [Check]) -> Bool {
  seen.map(as_entered) == checks.flat_map(readings_of)
}

// They're in the order of the checks. Each reading stands alone, so one isn't settled by ruling out
// the bird that another identified.
pub fn identify_all(known: Register, checks: [Check]) -> List<Sighting> {
  claim are_all_readings(result, checks)
  claim every sighting in result {
    register.is_identity(known.birds, sighting.reading, sighting.date, sighting.identity)
  }

  var sightings = List<Sighting>()
  for at, entry in checks {
    for done, reading in entry.readings {
      invariant sightings.map(as_entered)
        == checks[..at].flat_map(readings_of) + readings_of(entry)[..done]

      identity = known.identify(reading, entry.date)
      sightings.push(Sighting {
        check_id: entry.id,
        burrow: entry.burrow,
        date: entry.date,
        reading,
        identity,
      })
    }
  }

  sightings
}

// Whatever the birds, the same checks give the same sightings in the same order, but for
// identities.
pub proof fn same_readings(was: [Sighting], now: [Sighting], checks: [Check]) {
  require are_all_readings(was, checks), are_all_readings(now, checks)
  claim now.size == was.size
    and every i, sighting in was { now[i] == Sighting { ..sighting, identity: now[i].identity } }
}
