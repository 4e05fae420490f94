// Wardens correct band records. Each correction is kept, with the conclusions that it affected.
import error
import format
import json { Json }
import sql { Row }
import time { Date }
import server/db { Page, Tx }
import server/http { Created }
import server/owned
import server/row
import server/verbs { Verbs }
import ./access { Bearer, Member, Warden }
import ./affected { StatusChange }
import ./birds { Bird, BirdId }
import ./burrow { Burrow }
import ./calendar
import ./numbers { Number }
import ./records { Saved }

pub fn add_routes(edit router: http.Router<Bearer>) {
  router.with(records.whole_colony, group => {
    group.change_then("POST /bands/:id/corrections", correct_band, created_correction)
    group.change_then("POST /bands/:id/withdrawal", withdraw_band, created_correction)
    group.query("GET /corrections/:id", show_correction)
  })

  router.query("GET /corrections", list_corrections)
}

data BandRecord { bird: BirdId, number: Number, date: Date, burrow: Burrow?, is_chick: Bool }

BandRecord is Json {
  writes_null = true
  is_saved = true
}

BandRecord is Row {
  bird as "bird_id"
  date as "fitted_on"
}

fn load_band(edit tx: Tx, id: Int) -> BandRecord {
  error.found(tx.one<BandRecord>("select * from {access.bands()} where id = {id}"))
}

type Reason = Text where 1 <= it.char_count() <= 1000

// A field that's left out stays as it is. `bird` moves the band to another bird, as when a
// replacement was entered as a new banding, and `is_new_bird` mends the opposite slip.
data Amendment {
  reason: Reason,
  number: Number? = none,
  date: Date? = none,
  burrow: Burrow?? = none,
  is_chick: Bool? = none,
  bird: BirdId? = none,
  is_new_bird: Bool = false,
}

Amendment is Json { null_is_none = false }

fn correct_band(warden: Warden, edit tx: Tx, id: Int, amendment: Amendment) -> Saved<Int> {
  before = load_band(edit tx, id)
  old_birds = records.load_birds(edit tx, access.birds())
  after = BandRecord {
    bird: choose_bird(warden, edit tx, before.bird, amendment),
    number: amendment.number else before.number,
    date: amendment.date else before.date,
    burrow: amendment.burrow else before.burrow,
    is_chick: amendment.is_chick else before.is_chick,
  }

  error.check(after != before, "That wouldn't change the record.", code: "no_change")
  calendar.check_past(after.date)
  if after.burrow is some(burrow) { records.check_burrow(edit tx, burrow) }
  if after.number != before.number { records.check_unused(edit tx, after.number) }
  if after.bird != before.bird { check_free_to_move(edit tx, id, before.bird) }
  tx.must_change("""
    update {access.bands_to_edit(warden)}
    set bird_id = {after.bird}, number = {after.number}, fitted_on = {after.date},
      burrow = {after.burrow}, is_chick = {after.is_chick}
    where id = {id}
    """)
  finish(warden, edit tx, Edit { band_id: id, reason: amendment.reason, before, after }, old_birds)
}

fn choose_bird(warden: Warden, edit tx: Tx, wearer: BirdId, amendment: Amendment) -> BirdId {
  if amendment.is_new_bird {
    error.check(amendment.bird is none, "Give bird or is_new_bird, and not both.")

    // With no other band, it's a bird of its own already, and keeps its id.
    current = records.find_bird(edit tx, wearer) else panic("a band's bird is on record")
    if current.bands.size > 1 { return records.add_bird(warden, edit tx) }
  }

  bird = amendment.bird else return wearer
  error.check(
    records.find_bird(edit tx, bird) is not none,
    "There's no such bird.",
    code: "unknown_bird",
  )
  bird
}

// A dead bird was found with its latest band, so the records can't say whose death it was if that
// band was another bird's.
fn check_free_to_move(edit tx: Tx, band_id: Int, wearer: BirdId) {
  bird = records.find_bird(edit tx, wearer) else panic("a band's bird is on record")
  if bird.died_on is not none and bird.bands.last()?.id == band_id {
    fail error.conflict(
      "The bird died wearing that band. Withdraw its death first, and enter it again afterward.",
      code: "has_death",
    )
  }
}

data Withdrawal is Json { reason: Reason }

fn withdraw_band(warden: Warden, edit tx: Tx, id: Int, withdrawal: Withdrawal) -> Saved<Int> {
  before = load_band(edit tx, id)
  old_birds = records.load_birds(edit tx, access.birds())
  tx.must_change("delete from {access.bands_to_edit(warden)} where id = {id}")
  finish(
    warden,
    edit tx,
    Edit { band_id: id, reason: withdrawal.reason, before, after: none },
    old_birds,
  )
}

data Edit { band_id: Int, reason: Text, before: BandRecord, after: BandRecord? }

// This is in the edit's own transaction, so no other write is taken for one of its effects.
fn finish(warden: Warden, edit tx: Tx, done: Edit, old_birds: [Bird]) -> Saved<Int> {
  remove_if_bandless(warden, edit tx, done.before.bird)
  colony = records.load_colony(edit tx)
  found = affected.find_affected(colony.checks, old_birds, colony.flock, colony.rulings)
  after = done.after.map(record => json.AsText(record))
  records.saved(row.required(tx.execute_one<Int>("""
    insert into {access.corrections_to_add(warden)} (band_id, reason, made_by, before, after, affected)
    values ({done.band_id}, {done.reason}, {warden.account},
      {json.AsText(done.before)}, {after}, {json.encode(found)})
    returning id
    """)))
}

// A bird is only known by its bands, so it goes with the last of them.
fn remove_if_bandless(warden: Warden, edit tx: Tx, bird: BirdId) {
  was_dead = tx.execute_one<Bool>("""
    delete from {access.birds_to_edit(warden)}
    where id = {bird} and not exists (select 1 from {access.bands()} where band.bird_id = {bird})
    returning died_on is not null
    """)
  if was_dead == true {
    fail error.conflict("That would lose the bird's death. Withdraw that first.", code: "has_death")
  }
}

data Correction {
  id: Int,
  band_id: Int,
  reason: Text,
  made_by: Int,
  made_at: Moment,
  before: json.AsText<BandRecord>,
  after: json.AsText<BandRecord>?,
}

Correction is Json { writes_null = true }
Correction is Row

data Filter is http.Query { band: Int? = none }

fn list_corrections(
  _: Member,
  edit tx: Tx,
  filter: Filter,
  paging: owned.Wanted<100>,
) -> Page<Correction> {
  var rows = access.corrections()
  if filter.band is some(band) { rows = rows.where("band_id = {band}") }
  tx.page<Correction>(rows, "id", paging.page())
}

// `affected` is as it was written at the time, whatever has been recorded since.
data Reported is Json { correction: format.Flat<Correction>, affected: SavedAffected }
data Stored is Row { correction: Correction, affected: Text }

// One that was saved before there were rulings has no list of them.
data SavedAffected is Json { rest: json.Unknown, rulings: List<StatusChange> = [] }

fn find_correction(edit tx: Tx, id: Int) -> Reported? {
  stored = try tx.find<Stored>(access.corrections(), id)
  Reported {
    correction: format.Flat(stored.correction),
    affected: json.try_decode<SavedAffected>(stored.affected) else panic("`finish` saves JSON"),
  }
}

fn created_correction(_: Warden, edit tx: Tx, id: Int) -> Created<Reported>? {
  Created(try find_correction(edit tx, id))
}

fn show_correction(_: Member, edit tx: Tx, id: Int) -> Reported {
  error.found(find_correction(edit tx, id))
}
