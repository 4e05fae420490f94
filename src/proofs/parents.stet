// The code is proved to take each chick's parents from its nest, and the lemma goes from the nests
// back to the records.
part of parents

pub spec fn is_from_nests(ruled_nests: [Nest], pairs: [Pairing], chick: Parentage) -> Bool {
  burrow = chick.burrow else return chick.likely_parents.is_empty()
  any nest in ruled_nests {
    nest.season == chick.season
      and nest.burrow == burrow
      and if (any pair in pairs { pair.season == nest.season and pair.burrows.has(burrow) })
          or (nest.adults.size == 1 and not any pair in pairs {
            pair.season == nest.season and pair.birds.has(nest.adults[0].bird)
          }) {
            chick.likely_parents == nest.adults.map(stay => stay.bird)
          } else {
            chick.likely_parents.is_empty()
          }
  }
}

pub proof fn parents_are_true(
  flock: [Bird],
  seen: [Sighting],
  rulings: Rulings,
  ruled_nests: [Nest],
  pairs: [Pairing],
  chick: Parentage,
) {
  require every nest in ruled_nests { is_ruled_nest(flock, seen, rulings, nest) }
  require every pair in pairs { pairings.is_true(flock, seen, rulings, pair) }
  require is_from_nests(ruled_nests, pairs, chick)
  claim has_likely_parents(flock, seen, rulings, pairs, chick)
  claim every id in chick.likely_parents {
    chick.burrow is some(burrow) and lived_in(flock, seen, rulings, id, burrow, chick.season)
  }

  prove every nest in ruled_nests {
    every id: BirdId {
      nest.adults.map(stay => stay.bird).has(id)
        == lived_in(flock, seen, rulings, id, nest.burrow, nest.season)
    }
  }

  prove every pair in pairs {
    every burrow in pair.burrows {
      every id: BirdId {
        pair.birds.has(id) == lived_in(flock, seen, rulings, id, burrow, pair.season)
      }
    }
  }

  prove every nest in ruled_nests {
    if nest.adults.size > 1 { nest.adults[0].bird != nest.adults[1].bird }
  }
}
