// A warden's word on who lived in a burrow in a season. Any other adult there was a visitor.
import ./birds { BirdId }
import ./nests { Nest, Place }

pub data Ruling { id: Int, residents: List<BirdId> }

// Those that aren't withdrawn, in order of id.
pub type Rulings = Map<Place, Ruling>

// The nests as they'd be if no visitor or stranger had come to one that has a ruling.
pub fn without_visitors(found: [Nest], rulings: Rulings) -> List<Nest> {
  found.map(nest => as_ruled(nest, rulings))
}

// A ruling only takes birds away, so a resident that wasn't found there counts for nothing.
fn as_ruled(nest: Nest, rulings: Rulings) -> Nest {
  ruling = rulings.get(nest.place()) else return nest
  adults = nest.adults.filter(stay => ruling.residents.has(stay.bird))
  Nest { ..nest, adults, has_stranger: false }
}
