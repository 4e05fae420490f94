// Short ways to write a colony's records in a test.
import time { Date }
import ./birds { Band, Bird, BirdId }
import ./numbers { Number, Reading }

pub fn day(text: Str) -> Date { Date.read(text) else panic("not a date") }
pub fn reading(text: Str) -> Reading { Reading.read(text) else panic("not a reading") }

pub fn band(number: Str, fitted_on: Str) -> Band {
  Band {
    id: 0,
    number: Number.read(number) else panic("not a number"),
    fitted_on: day(fitted_on),
    burrow: none,
    is_chick: false,
  }
}

pub fn bird(id: Int, bands: [Band], died_on: Str? = none) -> Bird {
  Bird { id: BirdId(id), bands, died_on: died_on.map(text => day(text)) }
}
