// The database's own rules, against statements that no route sends today.
import keys
import sql
import server/db { Db }
import server/scenarios
import server/test_db
import ./helpers { band_bird, replace_band, report, warden, with_server }

with scenarios
with Keys, keys.KeyChecks = helpers.fake_keys()

// Says why the database refuses the statement.
fn refusal(statement: sql.Statement) -> Text {
  with Db = test_db.of_scene() {
    db.transaction(tx => tx.execute(statement)) catch e { return "{e}" }
  }

  "nothing"
}

test "no statement loses a bird's band, or rewrites a correction" {
  with_server(() => {
    _ = replace_band(band_bird("E100"), "E200", "2020-10-01")
    expect warden().post("/bands/2/corrections", `{"reason":"A slip.","number":"E201"}`).status()
      == 201
    before = (report("/birds"), warden().get("/corrections/1").body)

    // An earlier correction of the band doesn't cover a later change.
    expect refusal("update band set number = 'E202' where id = 2")
      .contains("band_changes_by_correction")
    expect refusal("delete from band where id = 2").contains("band_goes_by_correction")
    expect refusal("update correction set affected = ''").contains("correction_is_final")
    expect refusal("delete from correction").contains("correction_is_kept")
    expect refusal("insert into bird (died_on) values (null)").contains("bird_has_a_band")
    expect (report("/birds"), warden().get("/corrections/1").body) == before
  })
}

test "no statement removes a ruling, or puts two in force for a burrow's season" {
  with_server(() => {
    helpers.add_burrows(["A1"])
    expect helpers.rule("A1", 2020, []).status() == 201
    expect refusal("delete from ruling").contains("ruling_is_kept")
    second = refusal("""
      insert into ruling (burrow, season, residents, reason, made_by)
      select burrow, season, residents, reason, made_by from ruling
      """)
    expect second == "it already exists"
  })
}

test "a correction that was saved before there were rulings shows an empty list of them" {
  with_server(() => {
    saved = `{"birds_before":1,"birds_after":0,"sightings":[],"chicks":{"removed":[],"added":[]}}`
    band = `{"bird":1,"number":"E100","date":"2015-11-01","burrow":null,"is_chick":false}`
    outcome = refusal("""
      insert into correction (band_id, reason, made_by, before, affected)
      values (1, 'Not fitted.', 1, {band}::text::jsonb, {saved})
      """)
    expect outcome == "nothing"
    expect warden().get("/corrections/1").json_at("affected") == `{"rulings":[],` + saved[1..]
  })
}
