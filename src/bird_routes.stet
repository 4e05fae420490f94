// The register of birds, which wardens keep and everyone may search.
import error
import json { Json }
import sql { Row }
import time { Date }
import server/db { Db, Page, Tx }
import server/http { Created }
import server/owned
import server/row
import server/verbs { Verbs }
import ./access { Bearer, Member, Warden }
import ./birds { Bird, BirdId }
import ./burrow { Burrow }
import ./calendar
import ./contradictions { find_lost }
import ./numbers { Number, Reading }
import ./records { Saved }

pub fn add_routes(edit router: http.Router<Bearer>) {
  router.change_then("POST /birds", band_new_bird, created_bird)
  router.with(records.whole_colony, group => {
    group.change_then("POST /birds/:id/replacements", replace_band, created_bird)
    group.change_then("POST /birds/:id/death", record_death, created_bird)
  })

  router.change("DELETE /birds/:id/death", withdraw_death)
  router.query("GET /birds", list_birds)
  router.query("GET /birds/:id", show_bird)
  router.query("GET /census", census)
  router.query("GET /candidates", find_candidates)
}

data Banding is Json { number: Number, date: Date, burrow: Burrow? = none, is_chick: Bool = false }

fn band_new_bird(warden: Warden, edit tx: Tx, banding: Banding) -> Saved<BirdId> {
  id = records.add_bird(warden, edit tx)
  add_band(warden, edit tx, id, banding)
  records.saved(id)
}

data Replacement is Json {
  number: Number,
  date: Date,
  burrow: Burrow? = none,
  is_confirmed: Bool = false,
}

// One that's entered late may fall between two of the bird's bands.
fn replace_band(warden: Warden, edit tx: Tx, id: BirdId, new: Replacement) -> Saved<BirdId> {
  // Replacing a band never adds a bird, since that's the only way to write to their table.
  claim access.birds_to_edit never called

  // It can't touch a check either. Nor can it lose or alter a band, since the database only allows
  // that to a transaction that saves a correction.
  claim access.own_checks never called and access.checks_to_withdraw never called
  claim access.corrections_to_add never called

  // All that it writes is the band that was asked for, on the bird that was named.
  claim never uses Db.write except [add_band]
  claim add_band.calls.size <= 1 and if succeeds { add_band returned _ }
  claim before add_band(_, _, wearer, banding) {
    wearer == id
      and banding.number == new.number
      and banding.date == new.date
      and banding.burrow == new.burrow
      and not banding.is_chick
  }

  bird = error.found(records.find_bird(edit tx, id))
  if bird.bands.all(band => new.date < band.fitted_on) {
    fail error.conflict("The bird had no band to replace on that date.", code: "not_yet_banded")
  }

  add_band(warden, edit tx, id, Banding { number: new.number, date: new.date, burrow: new.burrow })
  if not new.is_confirmed { check_not_seen_later(edit tx, bird, new.date) }
  records.saved(id)
}

fn add_band(warden: Warden, edit tx: Tx, bird: BirdId, banding: Banding) {
  calendar.check_past(banding.date)
  if banding.burrow is some(burrow) { records.check_burrow(edit tx, burrow) }
  records.check_unused(edit tx, banding.number)
  tx.execute("""
    insert into {access.bands_to_edit(warden)} (bird_id, number, fitted_on, burrow, is_chick)
    values ({bird}, {banding.number}, {banding.date}, {banding.burrow}, {banding.is_chick})
    """)
}

data Death is Json { date: Date, is_confirmed: Bool = false }

fn record_death(warden: Warden, edit tx: Tx, id: BirdId, death: Death) -> Saved<BirdId> {
  bird = error.found(records.find_bird(edit tx, id))
  calendar.check_past(death.date)
  if bird.died_on is not none {
    fail error.conflict("That bird's death is already on record.", code: "already_dead")
  }

  tx.must_change("update {access.birds_to_edit(warden)} set died_on = {death.date} where id = {id}")

  // The database refuses a death from before one of the bird's bands, so confirming wouldn't help.
  is_possible = bird.bands.all(band => band.fitted_on <= death.date)
  if is_possible and not death.is_confirmed { check_not_seen_later(edit tx, bird, death.date) }
  records.saved(id)
}

// Refuses the death or the replacement that has just been written, if it costs the bird a sighting.
// Neither rules the bird out of a reading on or before its own date.
fn check_not_seen_later(edit tx: Tx, was: Bird, date: Date) {
  now = records.find_bird(edit tx, was.id) else panic("the entry left the bird on record")
  later = records.load_checks(edit tx, access.checks().where("date > {date}"))

  // Other birds could only make these ambiguous, so most entries needn't load them.
  if find_lost(was, now, [], later).is_empty() { return }
  others = records.load_birds(edit tx, access.birds().where("id <> {was.id}"))
  lost = find_lost(was, now, others, later)
  first = lost.first() else return

  noun = if lost.size == 1 { "sighting" } else { "sightings" }
  var reason: LogLine = "The bird would lose {lost.size} {noun} after that date. The earliest is in"
  reason.add(" check {first.check_id}, of burrow {first.burrow} on {first.date}.")
  reason.add(" If the entry is right, send it with is_confirmed.")

  // The only outside text is a burrow's name, which has just letters, digits and hyphens.
  fail error.conflict(error.any_text(reason), code: "seen_later")
}

fn withdraw_death(warden: Warden, edit tx: Tx, id: BirdId) {
  tx.must_change("""
    update {access.birds_to_edit(warden)} set died_on = null where id = {id} and died_on is not null
    """)
}

fn created_bird(_: Warden, edit tx: Tx, id: BirdId) -> Created<Bird>? {
  Created(try records.find_bird(edit tx, id))
}

fn show_bird(_: Member, edit tx: Tx, id: BirdId) -> Bird {
  error.found(records.find_bird(edit tx, id))
}

data Filter is http.Query { number: Number? = none }
data Listed is Row { id: BirdId }

// A number finds the bird that wore it at any time.
fn list_birds(_: Member, edit tx: Tx, filter: Filter, paging: owned.Wanted<100>) -> Page<Bird> {
  var rows = access.birds()
  if filter.number is some(number) {
    rows =
      rows.where("id in (select band.bird_id from {access.bands()} where band.number = {number})")
  }

  page = tx.page<Listed>(rows, "id", paging.page())
  ids = page.items.map(listed => listed.id)
  Page {
    items: records.load_birds(edit tx, access.birds().where("id = any({ids})")),
    next: page.next,
  }
}

data Census is Json, Row { birds: Int, dead: Int, bands: Int }

fn census(_: Member, edit tx: Tx) -> Census {
  row.required(tx.one<Census>("""
    select count(*) as birds, count(died_on) as dead,
      coalesce((select count(*) from {access.bands()}), 0) as bands
    from {access.birds()}
    """))
}

data Search is http.Query { reading: Reading, date: Date }

fn find_candidates(_: Member, edit tx: Tx, search: Search) -> birds.Match {
  birds.find_match(records.load_birds(edit tx, access.birds()), search.reading, search.date)
}
