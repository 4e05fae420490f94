// Short ways to write a colony's records in a test.
import time { Date }
import ./birds { Band, Bird, BirdId }
import ./burrow { Burrow }
import ./numbers { Number, Reading }
import ./rulings { Ruling, Rulings }
import ./sightings { Check }

pub fn day(text: Str) -> Date { Date.read(text) else panic("not a date") }
pub fn reading(text: Str) -> Reading { Reading.read(text) else panic("not a reading") }

pub fn band(number: Str, fitted_on: Str) -> Band {
  Band {
    id: 0,
    number: Number.read(number) else panic("not a number"),
    fitted_on: day(fitted_on),
    burrow: none,
    is_chick: false,
  }
}

pub fn bird(id: Int, bands: [Band], died_on: Str? = none) -> Bird {
  Bird { id: BirdId(id), bands, died_on: died_on.map(text => day(text)) }
}

pub fn burrow_named(name: Str) -> Burrow { Burrow.read(name) else panic("not a burrow") }

pub fn chick(id: Int, number: Str, burrow: Str, date: Str) -> Bird {
  bird(id, [Band { ..band(number, date), burrow: burrow_named(burrow), is_chick: true }])
}

// The last digit of each number is its bird's id.
pub fn adults() -> List<Bird> {
  numbers = ["E11", "E12", "E23", "E24"]
  List.filled_by(4, at => bird(at + 1, [band(numbers[at], "2010-11-01")]))
}

pub fn seen(burrow: Str, date: Str, readings: [Str]) -> Check {
  Check { id: 0, burrow: burrow_named(burrow), date: day(date), readings: readings.map(reading) }
}

pub fn ruled(burrow: Str, season: Int, residents: [Int]) -> Rulings {
  ruling = Ruling { id: 1, residents: residents.map(id => BirdId(id)) }
  Map.of_pairs([((season, burrow_named(burrow)), ruling)])
}
