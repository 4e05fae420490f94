// The statements that several routes share. They read the tables into the plain values that the
// rules work on.
import error
import sql { Row }
import time { Date }
import server/db { Tx }
import server/http
import server/row
import ./access { Birds, Checks, Warden }
import ./birds { Band, Bird, BirdId }
import ./burrow { Burrow }
import ./calendar { Season }
import ./conclusions { Conclusions }
import ./numbers { Number }
import ./rulings { Ruling, Rulings }
import ./sightings { Check }
import ./waits

data BirdRow is Row { id: BirdId, died_on: Date? }
data BandRow is Row { bird_id: BirdId, band: Band }

// The birds come in order of id, and each one's bands in order of date.
pub fn load_birds(edit tx: Tx, rows: sql.Rows<Birds>) -> List<Bird> {
  var bands = Map<BirdId, List<Band>>()
  band_rows = tx.all<BandRow>("""
    select * from {access.bands()} where bird_id in (select id from {rows}) order by fitted_on
    """)
  for found in take band_rows { bands.get_or_insert(found.bird_id, []).push(found.band) }

  tx.all<BirdRow>("select * from {rows} order by id").map(bird => Bird {
    id: bird.id,
    bands: bands.swap_remove(bird.id) else panic("the database gives every bird a band"),
    died_on: bird.died_on,
  })
}

pub fn find_bird(edit tx: Tx, id: BirdId) -> Bird? {
  var found = load_birds(edit tx, access.birds().where("id = {id}"))
  found.pop()
}

// The limits for a route that may load every check, or a correction's report, which may list them
// all.
pub const whole_colony = http.Options { cpu: 20s, memory: 2 << 30, time_limit: waits.whole_colony }

pub fn load_checks(edit tx: Tx, rows: sql.Rows<Checks>) -> List<Check> {
  tx.all<Check>("select id, burrow, date, readings from {rows} order by date, id")
}

data RulingRow is Row { id: Int, season: Season, burrow: Burrow, residents: List<BirdId> }

// The database allows one ruling that isn't withdrawn for each burrow and season.
pub fn load_rulings(edit tx: Tx) -> Rulings {
  rows = tx.all<RulingRow>("""
    select id, season, burrow, residents from {access.rulings()}
    where withdrawn_at is null order by id
    """)
  Map.of(rows, it => ((it.season, it.burrow), Ruling { id: it.id, residents: it.residents }))
}

// All that the conclusions are drawn from.
pub data Colony { flock: List<Bird>, checks: List<Check>, rulings: Rulings }

pub fn load_colony(edit tx: Tx) -> Colony {
  Colony {
    flock: load_birds(edit tx, access.birds()),
    checks: load_checks(edit tx, access.checks()),
    rulings: load_rulings(edit tx),
  }
}

pub fn Colony.conclude(self) -> Conclusions { conclusions.conclude(@flock, @checks, @rulings) }

// The transaction has to give it a band.
pub fn add_bird(warden: Warden, edit tx: Tx) -> BirdId {
  row.required(
    tx.execute_one<BirdId>(
      "insert into {access.birds_to_edit(warden)} (died_on) values (null) returning id"
    )
  )
}

// What a `change_then` route keeps, to make its reply from.
pub type Saved<Id> = http.Noted<db.NoNote, Id>

pub fn saved<Id: Owned>(take id: Id) -> Saved<Id> { http.Noted { note: (), reply: id } }

pub fn check_burrow(edit tx: Tx, burrow: Burrow) {
  if tx.one<Burrow>("select name from {access.burrows()} where name = {burrow}") is none {
    refusal = error.bad_request("There's no burrow of that name.", code: "unknown_burrow")
    fail error.with_field(refusal, "burrow")
  }
}

pub fn check_unused(edit tx: Tx, number: Number) {
  if tx.one<Int>("select id from {access.bands()} where number = {number}") is not none {
    fail error.conflict("That number is already on record.", code: "number_taken")
  }
}
