// All that follows from the colony's records. None of it is saved, so none of it can go stale.
import ./birds { Bird }
import ./register { Register }
import ./sightings { Check, Sighting }

pub data Colony { birds: List<Bird>, checks: List<Check> }

pub data Conclusions { sightings: List<Sighting> }

pub fn conclude(colony: Colony) -> Conclusions {
  claim every sighting in result.sightings {
    register.is_identity(colony.birds, sighting.reading, sighting.date, sighting.identity)
  }

  known = Register(colony.birds)
  seen = sightings.identify_all(known, colony.checks)
  Conclusions { sightings: seen }
}
