// Why the pairings are those that the records give. The code is proved to find the nests' couples,
// and the lemmas go from the nests back to the records.
part of pairings

spec fn pair_in(nest: Nest) -> [BirdId; 2] {
  require nest.adults.size == 2

  [nest.adults[0].bird, nest.adults[1].bird]
}

spec fn met_on(nest: Nest) -> Date {
  require nest.adults.size == 2

  if nest.adults[0].first_seen < nest.adults[1].first_seen {
    nest.adults[1].first_seen
  } else {
    nest.adults[0].first_seen
  }
}

spec fn has_couple(nest: Nest, deaths: Map<BirdId, Date>) -> Bool {
  nest.adults.size == 2 and not nest.has_stranger and every id in pair_in(nest) {
    if deaths.get(id) is some(died_on) { met_on(nest) <= died_on }
  }
}

spec fn is_home_of(nest: Nest, deaths: Map<BirdId, Date>, couple: Pairing) -> Bool {
  has_couple(nest, deaths)
    and nest.season == couple.season
    and pair_in(nest) == couple.birds
    and couple.burrows.has(nest.burrow)
}

spec fn is_borne_out(ruled_nests: [Nest], deaths: Map<BirdId, Date>, couple: Pairing) -> Bool {
  (every burrow in couple.burrows {
    any nest in ruled_nests { is_home_of(nest, deaths, couple) and nest.burrow == burrow }
  })
    and any nest in ruled_nests {
      is_home_of(nest, deaths, couple) and met_on(nest) == couple.since
    }
}

spec fn covers(couple: Pairing, nest: Nest) -> Bool {
  nest.adults.size == 2
    and couple.season == nest.season
    and couple.birds == pair_in(nest)
    and couple.burrows.has(nest.burrow)
    and couple.since <= met_on(nest)
}

spec fn are_couples(ruled_nests: [Nest], deaths: Map<BirdId, Date>, couples: [Pairing]) -> Bool {
  (every couple in couples { is_borne_out(ruled_nests, deaths, couple) })
    and every nest in ruled_nests {
      if has_couple(nest, deaths) {
        any couple in couples { covers(couple, nest) }
      }
    }
}

spec fn is_tally(only_couple: Map<(Season, BirdId), [BirdId; 2]?>, done: [Pairing]) -> Bool {
  (every couple in done {
    every id in couple.birds {
      only_couple.get((couple.season, id)) is some(only)
        and (only is none or only == some(couple.birds))
    }
  })
    and every key, only in only_couple {
      any one in done {
        one.season == key.0
          and one.birds.has(key.1)
          and (only is not none or any other in done {
            other.season == key.0 and other.birds.has(key.1) and other.birds != one.birds
          })
      }
    }
}

spec fn has_rival(
  ruled_nests: [Nest],
  deaths: Map<BirdId, Date>,
  pair: [BirdId; 2],
  season: Season,
) -> Bool {
  any nest in ruled_nests {
    has_couple(nest, deaths)
      and nest.season == season
      and pair_in(nest) != pair
      and (pair_in(nest).has(pair[0]) or pair_in(nest).has(pair[1]))
  }
}

spec fn names(rulings: Rulings, pair: [BirdId; 2], burrow: Burrow, season: Season) -> Bool {
  rulings.get((season, burrow)) is some(ruling) and every id in ruling.residents { pair.has(id) }
}

spec fn is_named(rulings: Rulings, couple: Pairing) -> Bool {
  any burrow in couple.burrows { names(rulings, couple.birds, burrow, couple.season) }
}

spec fn prevails(couples: [Pairing], rulings: Rulings, couple: Pairing) -> Bool {
  not couples.any(other => are_rivals(couple, other))
    or (is_named(rulings, couple)
      and not couples.any(other => is_named(rulings, other) and are_rivals(couple, other)))
}

spec fn has_ruled_couple(nest: Nest, deaths: Map<BirdId, Date>, rulings: Rulings) -> Bool {
  has_couple(nest, deaths) and names(rulings, pair_in(nest), nest.burrow, nest.season)
}

spec fn is_upheld(
  ruled_nests: [Nest],
  deaths: Map<BirdId, Date>,
  rulings: Rulings,
  pair: [BirdId; 2],
  season: Season,
) -> Bool {
  (any nest in ruled_nests {
    has_ruled_couple(nest, deaths, rulings) and nest.season == season and pair_in(nest) == pair
  })
    and every nest in ruled_nests {
      if has_ruled_couple(nest, deaths, rulings) and nest.season == season {
        pair_in(nest) == pair or not (pair_in(nest).has(pair[0]) or pair_in(nest).has(pair[1]))
      }
    }
}

spec fn is_settled(
  ruled_nests: [Nest],
  deaths: Map<BirdId, Date>,
  rulings: Rulings,
  pair: [BirdId; 2],
  season: Season,
) -> Bool {
  not has_rival(ruled_nests, deaths, pair, season)
    or is_upheld(ruled_nests, deaths, rulings, pair, season)
}

pub spec fn are_pairs_of(
  ruled_nests: [Nest],
  deaths: Map<BirdId, Date>,
  rulings: Rulings,
  pairs: [Pairing],
) -> Bool {
  (every pair in pairs {
    is_borne_out(ruled_nests, deaths, pair)
      and is_settled(ruled_nests, deaths, rulings, pair.birds, pair.season)
  })
    and every nest in ruled_nests {
      if has_couple(nest, deaths)
          and is_settled(ruled_nests, deaths, rulings, pair_in(nest), nest.season) {
        any pair in pairs { covers(pair, nest) }
      }
    }
}

spec fn is_sole(couples: [Pairing], couple: Pairing) -> Bool {
  (any one in couples { one.season == couple.season and one.birds == couple.birds })
    and not couples.any(other => are_rivals(couple, other))
}

proof fn alone_is_true(only_couple: Tally, couples: [Pairing], couple: Pairing) {
  require is_tally(only_couple, couples)
  claim is_alone(couple, only_couple) == is_sole(couples, couple)
}

proof fn named_is_true(
  ruled_nests: [Nest],
  deaths: Map<BirdId, Date>,
  rulings: Rulings,
  couples: [Pairing],
  couple: Pairing,
) {
  require are_couples(ruled_nests, deaths, couples), couples.has(couple)
  require couples.all_distinct(one => (one.season, one.birds))
  claim is_named(rulings, couple) == any nest in ruled_nests {
    has_ruled_couple(nest, deaths, rulings)
      and nest.season == couple.season
      and pair_in(nest) == couple.birds
  }
}

proof fn prevails_if_settled(
  ruled_nests: [Nest],
  deaths: Map<BirdId, Date>,
  rulings: Rulings,
  couples: [Pairing],
  couple: Pairing,
) {
  require are_couples(ruled_nests, deaths, couples), couples.has(couple)
  require couples.all_distinct(one => (one.season, one.birds))
  claim prevails(couples, rulings, couple)
    == is_settled(ruled_nests, deaths, rulings, couple.birds, couple.season)

  named_is_true(ruled_nests, deaths, rulings, couples, couple)
  prove couples.any(other => is_named(rulings, other) and are_rivals(couple, other))
    == any nest in ruled_nests {
      has_ruled_couple(nest, deaths, rulings)
        and nest.season == couple.season
        and pair_in(nest) != couple.birds
        and (pair_in(nest).has(couple.birds[0]) or pair_in(nest).has(couple.birds[1]))
    }
}

proof fn pairs_are_settled(
  ruled_nests: [Nest],
  deaths: Map<BirdId, Date>,
  rulings: Rulings,
  couples: [Pairing],
  pairs: [Pairing],
) {
  require are_couples(ruled_nests, deaths, couples),
    couples.all_distinct(one => (one.season, one.birds))
  require pairs == couples.filter(couple => prevails(couples, rulings, couple))
  claim are_pairs_of(ruled_nests, deaths, rulings, pairs)
  claim every one in pairs {
    every other in pairs { not are_rivals(one, other) }
  }

  prove every couple in couples {
    prevails(couples, rulings, couple)
      == is_settled(ruled_nests, deaths, rulings, couple.birds, couple.season)
  } by {
    prevails_if_settled(ruled_nests, deaths, rulings, couples, couple)
  }
}

proof fn met_by(flock: [Bird], seen: [Sighting], rulings: Rulings, nest: Nest) {
  require is_ruled_nest(flock, seen, rulings, nest), nest.adults.size == 2
  claim season_of(met_on(nest)) == nest.season
  claim every date: Date {
    (met_on(nest) <= date)
      == evidence.had_both_by(flock, seen, rulings, pair_in(nest), nest.burrow, nest.season, date)
  }
}

proof fn couple_is_true(
  flock: [Bird],
  seen: [Sighting],
  rulings: Rulings,
  deaths: Map<BirdId, Date>,
  nest: Nest,
  pair: [BirdId; 2],
) {
  require is_ruled_nest(flock, seen, rulings, nest), lives.are_deaths(flock, deaths)
  claim evidence.is_couple(flock, seen, rulings, pair, nest.burrow, nest.season)
    == (has_couple(nest, deaths) and pair_in(nest) == pair)

  prove every id: BirdId {
    evidence.lived_in(flock, seen, rulings, id, nest.burrow, nest.season)
      == any stay in nest.adults { stay.bird == id }
  }

  if nest.adults.size == 2 { met_by(flock, seen, rulings, nest) }
  if evidence.is_couple(flock, seen, rulings, pair, nest.burrow, nest.season) {
    prove every stay in nest.adults { pair.has(stay.bird) }
    prove if nest.adults.size > 2 {
      nest.adults[0].bird < nest.adults[1].bird < nest.adults[2].bird
    }

    prove nest.adults.size == 2 and pair_in(nest) == pair
  }
}

spec fn has_home(
  ruled_nests: [Nest],
  deaths: Map<BirdId, Date>,
  pair: [BirdId; 2],
  burrow: Burrow,
  season: Season,
) -> Bool {
  any nest in ruled_nests {
    nest.burrow == burrow
      and nest.season == season
      and has_couple(nest, deaths)
      and pair_in(nest) == pair
  }
}

spec fn couples_match(
  flock: [Bird],
  seen: [Sighting],
  rulings: Rulings,
  ruled_nests: [Nest],
  deaths: Map<BirdId, Date>,
) -> Bool {
  (every nest in ruled_nests {
    if has_couple(nest, deaths) {
      evidence.is_couple(flock, seen, rulings, pair_in(nest), nest.burrow, nest.season)
    }
  })
    and every pair: [BirdId; 2] {
      every burrow: Burrow {
        every season: Season {
          if evidence.is_couple(flock, seen, rulings, pair, burrow, season) {
            has_home(ruled_nests, deaths, pair, burrow, season)
          }
        }
      }
    }
}

proof fn couples_are_true(
  flock: [Bird],
  seen: [Sighting],
  rulings: Rulings,
  ruled_nests: [Nest],
  deaths: Map<BirdId, Date>,
) {
  require are_all_ruled_nests(flock, seen, rulings, ruled_nests), lives.are_deaths(flock, deaths)
  claim couples_match(flock, seen, rulings, ruled_nests, deaths)

  prove every nest in ruled_nests {
    every pair: [BirdId; 2] {
      evidence.is_couple(flock, seen, rulings, pair, nest.burrow, nest.season)
        == (has_couple(nest, deaths) and pair_in(nest) == pair)
    }
  } by {
    couple_is_true(flock, seen, rulings, deaths, nest, pair)
  }
}

proof fn rivals_are_true(
  flock: [Bird],
  seen: [Sighting],
  rulings: Rulings,
  ruled_nests: [Nest],
  deaths: Map<BirdId, Date>,
  pair: [BirdId; 2],
  season: Season,
) {
  require couples_match(flock, seen, rulings, ruled_nests, deaths)
  claim evidence.is_only_ruled_couple(flock, seen, rulings, pair, season)
    == is_upheld(ruled_nests, deaths, rulings, pair, season)
  claim evidence.is_only_couple(flock, seen, rulings, pair, season)
    == (not has_rival(ruled_nests, deaths, pair, season) and any nest in ruled_nests {
      has_couple(nest, deaths) and nest.season == season and pair_in(nest) == pair
    })
}

proof fn pair_is_true(
  flock: [Bird],
  seen: [Sighting],
  rulings: Rulings,
  ruled_nests: [Nest],
  deaths: Map<BirdId, Date>,
  pair: Pairing,
) {
  require couples_match(flock, seen, rulings, ruled_nests, deaths),
    every nest in ruled_nests { is_ruled_nest(flock, seen, rulings, nest) }
  require is_borne_out(ruled_nests, deaths, pair),
    is_settled(ruled_nests, deaths, rulings, pair.birds, pair.season)
  require every nest in ruled_nests {
    if has_couple(nest, deaths) and nest.season == pair.season and pair_in(nest) == pair.birds {
      covers(pair, nest)
    }
  }

  claim is_true(flock, seen, rulings, pair)

  // The rivals decide whether they're a pair, and their own nests give the burrows and the date.
  prove evidence.is_pair(flock, seen, rulings, pair.birds, pair.season) by {
    rivals_are_true(flock, seen, rulings, ruled_nests, deaths, pair.birds, pair.season)
  }

  // That takes in a burrow with no ruling, even for a pair that needs one.
  prove every burrow: Burrow {
    pair.burrows.has(burrow)
      == evidence.is_couple(flock, seen, rulings, pair.birds, burrow, pair.season)
  }

  prove every nest in ruled_nests {
    if is_home_of(nest, deaths, pair) {
      season_of(met_on(nest)) == pair.season and every date: Date {
        (met_on(nest) <= date)
          == evidence.had_both_by(flock, seen, rulings, pair.birds, nest.burrow, pair.season, date)
      }
    }
  } by {
    met_by(flock, seen, rulings, nest)
  }
}

pub proof fn pairs_are_true(
  flock: [Bird],
  seen: [Sighting],
  rulings: Rulings,
  ruled_nests: [Nest],
  deaths: Map<BirdId, Date>,
  pairs: [Pairing],
) {
  require are_all_ruled_nests(flock, seen, rulings, ruled_nests), lives.are_deaths(flock, deaths)
  require are_pairs_of(ruled_nests, deaths, rulings, pairs),
    pairs.all_distinct(couple => (couple.season, couple.birds))
  claim are_all_pairs(flock, seen, rulings, pairs)

  couples_are_true(flock, seen, rulings, ruled_nests, deaths)
  prove every pair in pairs { is_true(flock, seen, rulings, pair) } by {
    pair_is_true(flock, seen, rulings, ruled_nests, deaths, pair)
  }

  prove every two: [BirdId; 2] {
    every season: Season {
      if evidence.is_pair(flock, seen, rulings, two, season) {
        any pair in pairs { pair.birds == two and pair.season == season }
      }
    }
  } by {
    rivals_are_true(flock, seen, rulings, ruled_nests, deaths, two, season)
  }
}

proof fn ruling_stands(
  flock: [Bird],
  seen: [Sighting],
  rulings: Rulings,
  pair: Pairing,
  burrow: Burrow,
) {
  require pair.burrows.has(burrow)
  require evidence.is_ruled_couple(flock, seen, rulings, pair.birds, burrow, pair.season)
  claim has_ruling(flock, seen, rulings, pair)
  claim evidence.has_two_residents(flock, seen, rulings, pair.season)
}

pub proof fn rulings_add_no_more(
  flock: [Bird],
  seen: [Sighting],
  rulings: Rulings,
  pairs: [Pairing],
) {
  require every pair in pairs { is_true(flock, seen, rulings, pair) }
  claim every pair in pairs {
    evidence.is_only_couple(flock, seen, rulings, pair.birds, pair.season)
      or (has_ruling(flock, seen, rulings, pair)
        and evidence.has_two_residents(flock, seen, rulings, pair.season))
  }

  prove every pair in pairs {
    every burrow: Burrow {
      if evidence.is_ruled_couple(flock, seen, rulings, pair.birds, burrow, pair.season) {
        has_ruling(flock, seen, rulings, pair)
          and evidence.has_two_residents(flock, seen, rulings, pair.season)
      }
    }
  } by {
    ruling_stands(flock, seen, rulings, pair, burrow)
  }
}
