// A warden's word on who lived in a burrow in a season. Any other adult there was a visitor.
import json { Json }
import ./birds { BirdId }
import ./nests { Nest, Place }

pub data Ruling { id: Int, residents: List<BirdId> }

// Those that aren't withdrawn, in order of id.
pub type Rulings = Map<Place, Ruling>

// The nests as they'd be if no visitor or stranger had come to one that has a ruling.
pub fn without_visitors(found: [Nest], rulings: Rulings) -> List<Nest> {
  found.map(nest => as_ruled(nest, rulings))
}

// A ruling only takes birds away, so a resident that wasn't found there counts for nothing.
fn as_ruled(nest: Nest, rulings: Rulings) -> Nest {
  ruling = rulings.get(nest.place()) else return nest
  adults = nest.adults.filter(stay => ruling.residents.has(stay.bird))
  Nest { ..nest, adults, has_stranger: false }
}

pub type Status = standing | stale | withdrawn
pub Status is Json

// The adults that were found in each place, with the visitors.
pub type Roll { adults: Map<Place, List<BirdId>> }

pub fn Roll.new(found: [Nest]) -> Roll {
  Roll { adults: Map.of(found, nest => (nest.place(), nest.adults.map(stay => stay.bird))) }
}

// The status of a ruling that isn't withdrawn.
pub fn Roll.status(self, place: Place, residents: [BirdId]) -> Status {
  are_there = residents.all(id => @adults.get(place) is some(adults) and adults.has(id))
  if are_there { :standing } else { :stale }
}
