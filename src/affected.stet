// Which conclusions differ between two states of the records.
part proofs/affected

import format { Flat }
import json { Json }
import time { Date }
import ./birds { Bird, BirdId, Identity, is_candidate }
import ./burrow { Burrow }
import ./conclusions { Conclusions, conclude }
import ./nests { Place }
import ./numbers { Reading }
import ./occupancy { Occupancy }
import ./pairings { Pairing }
import ./parents { Parentage }
import ./partnerships { PartnerChange, Partnership }
import ./register
import ./rulings { Roll, Ruling, Rulings, Status, is_status }
import ./sightings { Check, Sighting }

// One that was altered is in both lists, as it was and as it is.
pub data Difference<T> { removed: List<T>, added: List<T> }
pub Difference<T: Json> is Json

pub spec fn is_difference<T: Key + Copy + Owned>(
  found: Difference<T>,
  before: [T],
  after: [T],
) -> Bool {
  found.removed == before.filter(item => not after.has(item))
    and found.added == after.filter(item => not before.has(item))
}

fn difference<T: Key + Copy + Owned>(before: [T], after: [T]) -> Difference<T> {
  claim is_difference(result, before, after)

  (was, is_now) = (Set.of(before), Set.of(after))
  Difference {
    removed: before.filter(item => not is_now.has(item)),
    added: after.filter(item => not was.has(item)),
  }
}

pub data SightingChange is Json {
  check_id: Int,
  burrow: Burrow,
  date: Date,
  reading: Reading,
  before: Identity,
  after: Identity,
  candidates: Difference<BirdId>,
}

spec fn could_be(flock: [Bird], id: BirdId, sighting: Sighting) -> Bool {
  any bird in flock {
    bird.id == id and is_candidate(bird, sighting.reading, sighting.date)
  }
}

spec fn is_about(change: SightingChange, was: Sighting, now: Sighting) -> Bool {
  change.check_id == was.check_id
    and change.burrow == was.burrow
    and change.date == was.date
    and change.reading == was.reading
    and change.before == was.identity
    and change.after == now.identity
}

// It lists the candidates that the sighting lost and gained, and no others.
spec fn has_candidates(
  change: SightingChange,
  sighting: Sighting,
  old_birds: [Bird],
  new_birds: [Bird],
) -> Bool {
  every id: BirdId {
    change.candidates.removed.has(id)
        == (could_be(old_birds, id, sighting) and not could_be(new_birds, id, sighting))
      and change.candidates.added.has(id)
        == (could_be(new_birds, id, sighting) and not could_be(old_birds, id, sighting))
  }
}

// Each sighting that lost or gained a candidate is listed, and each change is true of some
// sighting.
pub spec fn are_all_changes(
  changes: [SightingChange],
  was: [Sighting],
  now: [Sighting],
  old_birds: [Bird],
  new_birds: [Bird],
) -> Bool {
  was.size <= now.size
    and (every at, sighting in was {
      (every id: BirdId {
        could_be(old_birds, id, sighting) == could_be(new_birds, id, sighting)
      }) or any change in changes { is_about(change, sighting, now[at]) }
    })
    and every change in changes {
      any at, sighting in was {
        is_about(change, sighting, now[at])
          and has_candidates(change, sighting, old_birds, new_birds)
      }
    }
}

// A sighting is affected if it gains or loses a candidate, even if it stays ambiguous. Only a bird
// whose record changed can be such a candidate.
fn changed_sightings(
  before: [Sighting],
  after: [Sighting],
  old_birds: [Bird],
  new_birds: [Bird],
) -> List<SightingChange> {
  require before.size == after.size
  proved require birds.have_own_ids(old_birds), birds.have_own_ids(new_birds)
  claim are_all_changes(result, before, after, old_birds, new_birds)

  flock = difference(old_birds, new_birds)
  var changes = List<SightingChange>()
  for at, sighting in before {
    invariant are_all_changes(changes, before[..at], after, old_birds, new_birds)

    lost = birds.find_match(flock.removed, sighting.reading, sighting.date).candidates
    gained = birds.find_match(flock.added, sighting.reading, sighting.date).candidates
    proof only_changed_birds_count(old_birds, new_birds, flock, sighting, lost, gained)
    if lost == gained { continue }
    changes.push(SightingChange {
      check_id: sighting.check_id,
      burrow: sighting.burrow,
      date: sighting.date,
      reading: sighting.reading,
      before: sighting.identity,
      after: after[at].identity,
      candidates: difference(lost, gained),
    })
  }

  changes
}

pub data StatusChange is Json { id: Int, status: Status }

// The ruling has that status now, and didn't before.
spec fn is_new_status(
  old_birds: [Bird],
  was: [Sighting],
  new_birds: [Bird],
  now: [Sighting],
  place: Place,
  ruling: Ruling,
  status: Status,
) -> Bool {
  is_status(new_birds, now, place, ruling.residents, status)
    and not is_status(old_birds, was, place, ruling.residents, status)
}

// Each ruling whose status changed is listed with its new one, and nothing else is.
spec fn are_all_new_statuses(
  changes: [StatusChange],
  old_birds: [Bird],
  was: [Sighting],
  new_birds: [Bird],
  now: [Sighting],
  rulings: Rulings,
) -> Bool {
  every change: StatusChange {
    changes.has(change) == any place, ruling in rulings {
      ruling.id == change.id
        and is_new_status(old_birds, was, new_birds, now, place, ruling, change.status)
    }
  }
}

fn changed_rulings(
  old_birds: [Bird],
  before: Conclusions,
  new_birds: [Bird],
  after: Conclusions,
  rulings: Rulings,
) -> List<StatusChange> {
  proved require nests.are_all_nests(old_birds, before.sightings, before.nests)
  proved require nests.are_all_nests(new_birds, after.sightings, after.nests)
  claim are_all_new_statuses(
    result, old_birds, before.sightings, new_birds, after.sightings, rulings,
  )

  (was, now) = (Roll(before.nests), Roll(after.nests))
  var changes = List<StatusChange>()
  for place, ruling in rulings {
    invariant every change in changes {
      any at, it in rulings {
        it.id == change.id
          and is_new_status(
            old_birds, before.sightings, new_birds, after.sightings, at, it, change.status,
          )
      }
    }

    invariant every at, it in rulings {
      every status: Status {
        if not _rest.has(at)
            and is_new_status(
              old_birds, before.sightings, new_birds, after.sightings, at, it, status,
            ) {
          changes.has(StatusChange { id: it.id, status })
        }
      }
    }

    status = now.status(place, ruling.residents)
    if status != was.status(place, ruling.residents) {
      changes.push(StatusChange { id: ruling.id, status })
    }
  }

  changes
}

// How the reports differ. That's all that a ruling can affect.
pub data Changes is Json {
  pairings: Difference<Pairing>,
  partnerships: Difference<Partnership>,
  partner_changes: Difference<PartnerChange>,
  occupancy: Difference<Occupancy>,
  chicks: Difference<Parentage>,
}

spec fn are_differences(changes: Changes, before: Conclusions, after: Conclusions) -> Bool {
  is_difference(changes.pairings, before.pairings, after.pairings)
    and is_difference(changes.partnerships, before.partnerships, after.partnerships)
    and is_difference(changes.partner_changes, before.partner_changes, after.partner_changes)
    and is_difference(changes.occupancy, before.occupancy, after.occupancy)
    and is_difference(changes.chicks, before.chicks, after.chicks)
}

pub fn compare(before: Conclusions, after: Conclusions) -> Changes {
  claim are_differences(result, before, after)

  // A new kind of conclusion won't compile until it's listed here. Add it to `Changes` and
  // `are_differences` too.
  Conclusions {
    sightings: _,
    pairings: _,
    partnerships: _,
    partner_changes: _,
    occupancy: _,
    chicks: _,

    // These aren't reports.
    nests: _,
    ruled_nests: _,
    deaths: _,
  } = after

  Changes {
    pairings: difference(before.pairings, after.pairings),
    partnerships: difference(before.partnerships, after.partnerships),
    partner_changes: difference(before.partner_changes, after.partner_changes),
    occupancy: difference(before.occupancy, after.occupancy),
    chicks: difference(before.chicks, after.chicks),
  }
}

// What a correction affected.
pub data Affected is Json {
  birds_before: Int,
  birds_after: Int,
  sightings: List<SightingChange>,
  changes: Flat<Changes>,
  rulings: List<StatusChange>,
}

pub fn find_affected(
  checks: [Check],
  old_birds: [Bird],
  new_birds: [Bird],
  rulings: Rulings,
) -> Affected {
  require birds.are_in_order(old_birds), birds.are_in_order(new_birds)

  claim result.birds_before == old_birds.size and result.birds_after == new_birds.size

  // The warden is told every conclusion that changed.
  claim if conclude(old_birds, checks, rulings) returns was
      and conclude(new_birds, checks, rulings) returns now {
    are_all_changes(result.sightings, was.sightings, now.sightings, old_birds, new_birds)
      and are_differences(result.changes.value, was, now)
      and are_all_new_statuses(
        result.rulings, old_birds, was.sightings, new_birds, now.sightings, rulings,
      )
  }

  // No sighting is put down to another bird, or to none, without the warden hearing of it.
  claim if conclude(old_birds, checks, rulings) returns was
      and conclude(new_birds, checks, rulings) returns now {
    was.sightings.size == now.sightings.size and every at, sighting in was.sightings {
      now.sightings[at] == sighting
        or any change in result.sightings { is_about(change, sighting, now.sightings[at]) }
    }
  }

  before = conclude(old_birds, checks, rulings)
  after = conclude(new_birds, checks, rulings)

  // The two lists of sightings line up, so they can be compared by position.
  proof sightings.same_readings(before.sightings, after.sightings, checks)
  prove every at, sighting in before.sightings {
    if every id: BirdId {
      could_be(old_birds, id, sighting) == could_be(new_birds, id, sighting)
    } {
      after.sightings[at] == sighting
    }
  } by {
    same_candidates(old_birds, new_birds, sighting, after.sightings[at].identity)
  }

  Affected {
    birds_before: old_birds.size,
    birds_after: new_birds.size,
    sightings: changed_sightings(before.sightings, after.sightings, old_birds, new_birds),
    changes: Flat(compare(before, after)),
    rulings: changed_rulings(old_birds, before, new_birds, after, rulings),
  }
}
