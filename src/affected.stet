// Which conclusions differ between two states of the bird register.
import json { Json }
import time { Date }
import ./birds { Bird, BirdId, Identity }
import ./burrow { Burrow }
import ./conclusions
import ./numbers { Reading }
import ./occupancy { Occupancy }
import ./pairings { Pairing }
import ./parents { Parentage }
import ./partnerships { PartnerChange, Partnership }
import ./sightings { Check, Sighting }

// One that was altered is in both lists, as it was and as it is.
pub data Difference<T> { removed: List<T>, added: List<T> }
pub Difference<T: Json> is Json

fn difference<T: Key + Copy + Owned>(before: [T], after: [T]) -> Difference<T> {
  claim result.removed == before.filter(item => not after.has(item))
  claim result.added == after.filter(item => not before.has(item))

  (was, is_now) = (Set.of(before), Set.of(after))
  Difference {
    removed: before.filter(item => not is_now.has(item)),
    added: after.filter(item => not was.has(item)),
  }
}

pub data SightingChange is Json {
  check_id: Int,
  burrow: Burrow,
  date: Date,
  reading: Reading,
  before: Identity,
  after: Identity,
  candidates: Difference<BirdId>,
}

// A sighting is affected if it gains or loses a candidate, even if it stays ambiguous. Only a bird
// whose record changed can be such a candidate.
fn changed_sightings(
  before: [Sighting],
  after: [Sighting],
  flock: Difference<Bird>,
) -> List<SightingChange> {
  require before.size == after.size

  var changes = List<SightingChange>()
  for at, sighting in before {
    lost = birds.find_match(flock.removed, sighting.reading, sighting.date).candidates
    gained = birds.find_match(flock.added, sighting.reading, sighting.date).candidates
    if lost == gained { continue }
    changes.push(SightingChange {
      check_id: sighting.check_id,
      burrow: sighting.burrow,
      date: sighting.date,
      reading: sighting.reading,
      before: sighting.identity,
      after: after[at].identity,
      candidates: difference(lost, gained),
    })
  }

  changes
}

pub data Affected is Json {
  birds_before: Int,
  birds_after: Int,
  sightings: List<SightingChange>,
  pairings: Difference<Pairing>,
  partnerships: Difference<Partnership>,
  partner_changes: Difference<PartnerChange>,
  occupancy: Difference<Occupancy>,
  chicks: Difference<Parentage>,
}

// Both lists of birds have to be in order of id.
pub fn find_affected(checks: [Check], old_birds: [Bird], new_birds: [Bird]) -> Affected {
  before = conclusions.conclude(old_birds, checks)
  after = conclusions.conclude(new_birds, checks)

  // A new kind of conclusion won't compile until it's listed here.
  conclusions.Conclusions {
    sightings: _,
    pairings: _,
    partnerships: _,
    partner_changes: _,
    occupancy: _,
    chicks: _,
  } = after

  Affected {
    birds_before: old_birds.size,
    birds_after: new_birds.size,
    sightings: changed_sightings(
      before.sightings,
      after.sightings,
      difference(old_birds, new_birds),
    ),
    pairings: difference(before.pairings, after.pairings),
    partnerships: difference(before.partnerships, after.partnerships),
    partner_changes: difference(before.partner_changes, after.partner_changes),
    occupancy: difference(before.occupancy, after.occupancy),
    chicks: difference(before.chicks, after.chicks),
  }
}
