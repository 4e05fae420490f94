// Each reading in a burrow check is a sighting.
import json { Json }
import sql { Row }
import time { Date }
import ./birds { Identity }
import ./burrow { Burrow }
import ./numbers { Reading }
import ./register { Register }

pub data Check is Row { id: Int, burrow: Burrow, date: Date, readings: List<Reading> }

pub data Sighting is Json {
  check_id: Int,
  burrow: Burrow,
  date: Date,
  reading: Reading,
  identity: Identity,
}

// They're in the order of the checks. Each reading stands alone, so one isn't settled by ruling out
// the bird that another identified.
pub fn identify_all(known: Register, checks: [Check]) -> List<Sighting> {
  claim every sighting in result {
    register.is_identity(known.birds, sighting.reading, sighting.date, sighting.identity)
  }

  var sightings = List<Sighting>()
  for entry in checks {
    for reading in entry.readings {
      identity = known.identify(reading, entry.date)
      sightings.push(Sighting {
        check_id: entry.id,
        burrow: entry.burrow,
        date: entry.date,
        reading,
        identity,
      })
    }
  }

  sightings
}
