// Why it's enough to match each sighting against the birds whose records changed.
part of affected

proof fn only_changed_birds_count(
  old_birds: [Bird],
  new_birds: [Bird],
  flock: Difference<Bird>,
  sighting: Sighting,
  lost: [BirdId],
  gained: [BirdId],
) {
  require birds.have_own_ids(old_birds), birds.have_own_ids(new_birds)
  require is_difference(flock, old_birds, new_birds)
  require lost
    == flock.removed
      .filter(bird => is_candidate(bird, sighting.reading, sighting.date))
      .map(bird => bird.id)
  require gained
    == flock.added
      .filter(bird => is_candidate(bird, sighting.reading, sighting.date))
      .map(bird => bird.id)
  claim every id: BirdId {
    (lost.has(id) and not gained.has(id))
        == (could_be(old_birds, id, sighting) and not could_be(new_birds, id, sighting))
      and (gained.has(id) and not lost.has(id))
        == (could_be(new_birds, id, sighting) and not could_be(old_birds, id, sighting))
  }

  prove every id: BirdId { lost.has(id) == could_be(flock.removed, id, sighting) }
  prove every id: BirdId { gained.has(id) == could_be(flock.added, id, sighting) }
}

proof fn same_candidates(old_birds: [Bird], new_birds: [Bird], sighting: Sighting, now: Identity) {
  require birds.have_own_ids(old_birds), birds.have_own_ids(new_birds)
  require register.is_identity(old_birds, sighting.reading, sighting.date, sighting.identity)
  require register.is_identity(new_birds, sighting.reading, sighting.date, now)
  require every id: BirdId {
    could_be(old_birds, id, sighting) == could_be(new_birds, id, sighting)
  }

  claim now == sighting.identity

  prove every bird in old_birds {
    if is_candidate(bird, sighting.reading, sighting.date) {
      could_be(new_birds, bird.id, sighting)
    }
  }

  prove every bird in new_birds {
    if is_candidate(bird, sighting.reading, sighting.date) {
      could_be(old_birds, bird.id, sighting)
    }
  }
}
