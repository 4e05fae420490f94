import keys
import server/scenarios
import ./helpers { add_account, add_burrows, band_bird, enter_check, warden, with_server }

with scenarios
with Keys, keys.KeyChecks = helpers.fake_keys()

test "a check is answered with the birds that each reading could be" {
  with_server(() => {
    add_burrows(["A1"])
    (_, _, ann) = (band_bird("E100"), band_bird("E101"), add_account("ann"))
    added = enter_check(ann, "a1", "2020-11-01", ["*01", "e-10?", "E999"])
    expect added.status() == 201 and added.int_at("entered_by") == 2
    expect added.json_at("sightings.0")
      == `{"reading":"*01","identity":{"status":"identified","bird":2},"candidates":[2]}`
    expect added.json_at("sightings.1")
      == `{"reading":"E10?","identity":{"status":"ambiguous"},"candidates":[1,2]}`
    expect added.text_at("sightings.2.identity.status") == "unmatched"

    // Bandings that are entered late count for the checks that came before them.
    (_, _) = (band_bird("E999"), band_bird("E201"))
    shown = ann.get("/checks/1")
    expect shown.text_at("sightings.0.identity.status") == "ambiguous"
    expect shown.int_at("sightings.2.identity.bird") == 3
  })
}

test "checks are listed by burrow and season" {
  with_server(() => {
    add_burrows(["A1", "A2"])
    for date in ["2020-06-30", "2020-07-01", "2021-06-30", "2021-07-01"] {
      for burrow in ["A1", "A2"] {
        expect enter_check(warden(), burrow, date, []).status() == 201
      }
    }

    listed = warden().get("/checks?season=2020&burrow=a2")
    expect listed.int_at("items.size") == 2
    expect listed.int_at("items.0.id") == 4 and listed.int_at("items.1.id") == 6
  })
}

test "a check that can't be right is refused" {
  with_server(() => {
    add_burrows(["A1"])
    expect enter_check(warden(), "A2", "2020-11-01", []).text_at("code") == "unknown_burrow"
    expect enter_check(warden(), "A1", "2027-03-02", []).text_at("field") == "date"
    expect enter_check(warden(), "A1", "2020-11-01", ["???"]).status() == 400
    expect enter_check(warden(), "A1", "2020-11-01", ["E1"; 11]).status() == 400
    expect warden().get("/checks").int_at("items.size") == 0
  })
}

test "a check is withdrawn by its author or a warden" {
  with_server(() => {
    add_burrows(["A1"])
    (ann, bo) = (add_account("ann"), add_account("bo"))
    for _ in 0..2 { _ = enter_check(ann, "A1", "2020-11-01", []) }
    expect bo.delete("/checks/1").status() == 404
    expect ann.delete("/checks/1").status() == 204 and ann.delete("/checks/1").status() == 404
    expect warden().delete("/checks/2").status() == 204
    expect ann.get("/checks/1").status() == 404 and ann.get("/checks").int_at("items.size") == 0
  })
}

test "a retry doesn't enter a check twice, even if a reply is lost" {
  with_server(() => {
    add_burrows(["A1"])
    ann = add_account("ann").with_header("idempotency-key", "k")
    _ = simulate(only: [:lost_reply], () => enter_check(ann, "A1", "2020-11-01", ["E1"]))
    expect enter_check(ann, "A1", "2020-11-01", ["E1"]).status() == 201
    expect ann.get("/checks").int_at("items.size") == 1
  })
}
