// The sightings that a change to one bird's record would take away from it.
import time { Date }
import ./birds { Bird, Known, is_candidate }
import ./numbers { Reading }
import ./register { Register }
import ./sightings { Check, Sighting }

// The reading identified the bird as it was, and can't be the bird as it is now.
spec fn is_lost(was: Bird, now: Bird, others: [Bird], reading: Reading, date: Date) -> Bool {
  is_candidate(was, reading, date)
    and (every other in others { not is_candidate(other, reading, date) })
    and not is_candidate(now, reading, date)
}

spec fn is_from(sighting: Sighting, entry: Check) -> Bool {
  sighting.check_id == entry.id
    and sighting.burrow == entry.burrow
    and sighting.date == entry.date
    and entry.readings.has(sighting.reading)
}

// `others` is the rest of the colony. The sightings are in the order of the checks.
pub fn find_lost(was: Bird, now: Bird, others: [Bird], checks: [Check]) -> List<Sighting> {
  claim result.size == checks.sum(entry => {
    entry.readings.count(reading => is_lost(was, now, others, reading, entry.date))
  })

  claim every sighting in result {
    is_lost(was, now, others, sighting.reading, sighting.date)
      and any entry in checks { is_from(sighting, entry) }
  }

  rest = Register(others)
  var lost = List<Sighting>()
  for entry in checks {
    for reading in entry.readings {
      if not was.could_be(reading, entry.date) or now.could_be(reading, entry.date) { continue }
      if rest.identify(reading, entry.date) != :unmatched { continue }
      lost.push(Sighting {
        check_id: entry.id,
        burrow: entry.burrow,
        date: entry.date,
        reading,
        identity: :identified(Known { bird: was.id }),
      })
    }
  }

  lost
}
