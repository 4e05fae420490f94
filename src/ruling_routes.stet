// Wardens rule on who lived in a burrow in a season.
import error
import format { Flat }
import json { Json }
import sql { Row }
import server/db { Tx }
import server/http { Created }
import server/row
import server/row_ids
import server/verbs { Verbs }
import ./access { Bearer, Member, Warden }
import ./affected { Changes }
import ./birds { BirdId }
import ./burrow { Burrow }
import ./calendar { Season }
import ./records
import ./reports { Report }
import ./rulings { Roll, Ruling, Status }

pub fn add_routes(edit router: http.Router<Bearer>) {
  router.with(records.whole_colony, group => {
    group.change("POST /rulings", add_ruling)
    group.read("GET /rulings", list_rulings)
  })

  router.change("DELETE /rulings/:id", withdraw_ruling)
}

type Residents = List<BirdId>
  where it.size < 2 or (it.size == 2 and it[0] != it[1]), "must be up to two different birds"

type Reason = Text where not it.is_blank(), "can't be blank"

data NewRuling is Json { burrow: Burrow, season: Season, residents: Residents, reason: Reason }

data Entry {
  id: Int,
  burrow: Burrow,
  season: Season,
  residents: List<BirdId>,
  reason: Text,
  made_by: Int,
  made_at: Moment,
}

Entry is Json, Row

data Made is Json { entry: Flat<Entry>, status: Status, affected: Changes }

// A ruling is never deleted, so a repeat may show the reply as it was.
Made is row_ids.Searchable {
  skip entry
  skip affected
}

// This is one transaction, so no other write is taken for one of the ruling's effects.
fn add_ruling(warden: Warden, edit tx: Tx, new: NewRuling) -> Created<Made> {
  calendar.check_begun(new.season)
  records.check_burrow(edit tx, new.burrow)
  check_not_ruled(edit tx, new.burrow, new.season)

  var colony = records.load_colony(edit tx)
  place = (new.season, new.burrow)
  before = colony.conclude()
  if Roll(before.nests).status(place, new.residents) != :standing {
    fail error.conflict(
      "Each resident must have been identified or banded there, as an adult, that season.",
      code: "not_found_there",
    )
  }

  entry = row.required(tx.execute_one<Entry>("""
    insert into {access.rulings_to_edit(warden)} (burrow, season, residents, reason, made_by)
    values ({new.burrow}, {new.season}, {new.residents.sorted()}::int8[], {new.reason},
      {warden.account})
    returning *
    """))
  colony.rulings[place] = Ruling { id: entry.id, residents: entry.residents }
  changes = affected.compare(before, colony.conclude())
  Created(Made { entry: Flat(entry), status: :standing, affected: changes })
}

// This has its own statement, so that a refusal doesn't wait for the whole colony to be loaded.
fn check_not_ruled(edit tx: Tx, burrow: Burrow, season: Season) {
  earlier = tx.one<Int>("""
    select id from {access.rulings()}
    where burrow = {burrow} and season = {season} and withdrawn_at is null
    """)
  if earlier is not none {
    fail error.conflict("That burrow has a ruling for that season.", code: "already_ruled")
  }
}

fn withdraw_ruling(warden: Warden, edit tx: Tx, id: Int) {
  tx.must_change("""
    update {access.rulings_to_edit(warden)} set withdrawn_at = now()
    where id = {id} and withdrawn_at is null
    """)
}

data Filter is http.Query { burrow: Burrow? = none, season: Season? = none, status: Status? = none }
data Stored is Row { entry: Entry, withdrawn_at: Moment? }
data Listed is Json { entry: Flat<Entry>, status: Status }

// A status is worked out from the records, so this is a report.
fn list_rulings(member: Member, request: http.Request, filter: Filter) -> Report<Listed> {
  var rows = access.rulings()
  if filter.burrow is some(burrow) { rows = rows.where("burrow = {burrow}") }
  if filter.season is some(season) { rows = rows.where("season = {season}") }
  reports.report_from(
    member,
    request,
    tx => (tx.all<Stored>("select * from {rows} order by id"), records.load_colony(edit tx)),
    ((stored, colony)) => {
      roll = Roll(colony.conclude().nests)
      stored
        .map(it => Listed { entry: Flat(it.entry), status: it.status(roll) })
        .filter(it => filter.status is none or filter.status == it.status)
    },
  )
}

fn Stored.status(self, roll: Roll) -> Status {
  if @withdrawn_at is not none { return :withdrawn }
  roll.status((@entry.season, @entry.burrow), @entry.residents)
}
