// All that follows from the colony's records. None of it is saved, so none of it can go stale.
import ./birds { Bird }
import ./nests
import ./pairings { Pairing }
import ./register { Register }
import ./sightings { Check, Sighting }

pub data Colony { birds: List<Bird>, checks: List<Check> }

pub data Conclusions { sightings: List<Sighting>, pairings: List<Pairing> }

pub fn conclude(colony: Colony) -> Conclusions {
  claim every sighting in result.sightings {
    register.is_identity(colony.birds, sighting.reading, sighting.date, sighting.identity)
  }

  claim every one in result.pairings {
    every other in result.pairings { not pairings.are_rivals(one, other) }
  }

  known = Register(colony.birds)
  seen = sightings.identify_all(known, colony.checks)
  found = nests.find_nests(colony.birds, seen)
  pairs = pairings.find_pairings(found)
  Conclusions { sightings: seen, pairings: pairs }
}
