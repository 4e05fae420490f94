// Burrow checks. Each is saved as it was written down, and matched to birds whenever it's read.
import error
import format { Flat }
import json { Json }
import sql
import time { Date }
import server/db { Page, Tx }
import server/http { Created }
import server/owned
import server/row
import server/verbs { Verbs }
import ./access { Bearer, Checker, Member }
import ./birds { BirdId, Identity }
import ./burrow { Burrow }
import ./calendar { Season }
import ./numbers { Reading }
import ./records { Saved }

pub fn add_routes(edit router: http.Router<Bearer>) {
  router.change_then("POST /checks", add_check, created_check)
  router.query("GET /checks", list_checks)
  router.query("GET /checks/:id", show_check)
  router.change("DELETE /checks/:id", withdraw_check)
}

type Readings = List<Reading> where it.size <= 10
type Note = Text where it.char_count() <= 1000

data NewCheck is Json { burrow: Burrow, date: Date, readings: Readings, note: Note = "" }

fn add_check(checker: Checker, edit tx: Tx, new: NewCheck) -> Saved<Int> {
  calendar.check_past(new.date)
  records.check_burrow(edit tx, new.burrow)
  records.saved(row.required(tx.execute_one<Int>("""
    insert into {access.own_checks(checker)} (burrow, date, readings, note, entered_by)
    values ({new.burrow}, {new.date}, {new.readings}::text[], {new.note}, {checker.account})
    returning id
    """)))
}

data Entry {
  id: Int,
  burrow: Burrow,
  date: Date,
  readings: List<Reading>,
  note: Text,
  entered_by: Int,
}

Entry is Json, sql.Row

data Filter is http.Query { burrow: Burrow? = none, season: Season? = none }

fn list_checks(_: Member, edit tx: Tx, filter: Filter, paging: owned.Wanted<100>) -> Page<Entry> {
  var rows = access.checks()
  if filter.burrow is some(burrow) { rows = rows.where("burrow = {burrow}") }
  if filter.season is some(season) {
    rows = rows.where(
      "extract(year from date - make_interval(months => {calendar.first_month - 1}::int)) = {season}"
    )
  }

  tx.page<Entry>(rows, "id", paging.page())
}

data Matched { reading: Reading, identity: Identity, candidates: List<BirdId> }
data MatchedCheck is Json { entry: Flat<Entry>, sightings: List<Matched> }

fn find_check(edit tx: Tx, id: Int) -> MatchedCheck? {
  entry = try tx.find<Entry>(access.checks(), id)
  flock = records.load_birds(edit tx, access.birds())
  sightings = entry.readings.map(reading => {
    found = birds.find_match(flock, reading, entry.date)
    Matched { reading, identity: found.identity, candidates: found.candidates }
  })

  MatchedCheck { entry: Flat(entry), sightings }
}

fn created_check(_: Checker, edit tx: Tx, id: Int) -> Created<MatchedCheck>? {
  Created(try find_check(edit tx, id))
}

fn show_check(_: Member, edit tx: Tx, id: Int) -> MatchedCheck {
  error.found(find_check(edit tx, id))
}

// The row is kept, since a field record can't be made again.
fn withdraw_check(checker: Checker, edit tx: Tx, id: Int) {
  tx.must_change("""
    update {access.checks_to_withdraw(checker)} set withdrawn_at = now()
    where id = {id} and withdrawn_at is null
    """)
}
