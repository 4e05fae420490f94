// Reads the tables into the plain values that the rules work on.
import error
import sql { Row }
import time { Date }
import server/db { Tx }
import server/http
import ./access { Birds }
import ./birds { Band, Bird, BirdId }
import ./burrow { Burrow }
import ./sightings { Check }

data BirdRow is Row { id: BirdId, died_on: Date? }
pub data BandRow is Row { bird_id: BirdId, band: Band }

// The birds come in order of id, and each one's bands in order of date.
pub fn load_birds(edit tx: Tx, rows: sql.Rows<Birds>) -> List<Bird> {
  var bands = Map<BirdId, List<Band>>()
  band_rows = tx.all<BandRow>("""
    select * from {access.bands()} where bird_id in (select id from {rows}) order by fitted_on
    """)
  for row in take band_rows { bands.get_or_insert(row.bird_id, []).push(row.band) }

  tx.all<BirdRow>("select * from {rows} order by id").map(row => Bird {
    id: row.id,
    bands: bands.swap_remove(row.id) else panic("the database gives every bird a band"),
    died_on: row.died_on,
  })
}

pub fn find_bird(edit tx: Tx, id: BirdId) -> Bird? {
  var found = load_birds(edit tx, access.birds().where("id = {id}"))
  found.pop()
}

pub fn load_checks(edit tx: Tx) -> List<Check> {
  tx.all<Check>("select id, burrow, date, readings from {access.checks()} order by date, id")
}

// What a `change_then` route keeps, to make its reply from.
pub type Saved<Id> = http.Noted<db.NoNote, Id>

pub fn saved<Id: Owned>(take id: Id) -> Saved<Id> { http.Noted { note: (), reply: id } }

pub fn check_burrow(edit tx: Tx, burrow: Burrow) {
  if tx.one<Burrow>("select name from {access.burrows()} where name = {burrow}") is none {
    refusal = error.bad_request("There's no burrow of that name.", code: "unknown_burrow")
    fail error.with_field(refusal, "burrow")
  }
}
