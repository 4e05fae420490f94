#!/usr/bin/env python3
"""Runs the built program's reports and its largest writes on the large colony."""
import time
from concurrent.futures import ThreadPoolExecutor

from support.api import burrow_check, items, ok, send
from support.colony import BURROWS, FIRST_SEASON, HISTORY, expect_true_reports
from support.server import run, run_sql


def test_reports():
    expect_true_reports()


def test_writes():
    # The largest check, with readings that nearly every bird fits.
    vague = {"burrow": "B1", "date": "2020-11-01", "readings": ["*1*"] * 10, "note": "é" * 1000}
    assert len(ok("POST", "/checks", vague)["sightings"][9]["candidates"]) == 10 * BURROWS - 5 * BURROWS // 2

    # Volunteers go on entering checks and reading reports while a band is corrected.
    band = ok("GET", "/birds/10")["bands"][1]["id"]
    with ThreadPoolExecutor(6) as pool:
        made = pool.submit(ok, "POST", f"/bands/{band}/corrections", {"reason": "A new bird.", "is_new_bird": True})
        others = [pool.submit(items, "/chicks?bird=20") for _ in range(2)]
        for b in range(1, 21):
            entry = burrow_check(f"B{b}", "2021-11-01", f"G{100000 + 10 * b}")
            others.append(pool.submit(ok, "POST", "/checks", entry))
            time.sleep(0.1)
        for other in others:
            other.result()

    affected = made.result()["affected"]
    assert affected["birds_after"] == 10 * BURROWS + 1
    assert len(affected["pairings"]["removed"]) == 10


def test_contradicted_entries():
    # Every check is after this date. Bird 31 is read in full twice in each of its five seasons, and
    # its last four digits fit another bird too.
    early = f"{FIRST_SEASON}-10-01"
    for path, body in [("/birds/31/death", {}), ("/birds/31/replacements", {"number": "Z31"})]:
        status, answer = send("POST", path, {**body, "date": early})
        assert (status, answer.get("code")) == (409, "seen_later"), answer
        message = answer["error"]
        assert "10 sightings" in message and f"burrow B3 on {FIRST_SEASON}-11-02" in message, message

    assert ok("POST", "/birds/31/death", {"date": early, "is_confirmed": True})["died_on"] == early

    # A chick that was never seen again contradicts nothing, though nearly every check is later.
    assert ok("POST", "/birds/37/death", {"date": "2011-03-01"})["died_on"] == "2011-03-01"

    # These have no check after them, so they read none. Reading them all takes about 0.4 s.
    def fastest(path, body):
        times = []
        for b in range(100, 110):
            began = time.monotonic()
            ok("POST", path.format(10 * b), body(b))
            times.append(time.monotonic() - began)
        return min(times)

    assert fastest("/birds/{}/replacements", lambda b: {"number": f"Z{b}", "date": "2023-01-01"}) < 0.1
    assert fastest("/birds/{}/death", lambda b: {"date": "2024-01-01"}) < 0.1


def test_largest_correction():
    # Each of these 450,000 readings loses a candidate when a number no longer begins with E.
    run_sql("""
        insert into burrow_check (burrow, date, readings, note, entered_by)
          select 'B1', '1995-11-01', array_fill('E*'::text, array[10]), '', 1 from generate_series(1, 45000)
        """)
    band = ok("GET", "/birds/20")["bands"][0]["id"]
    made = ok("POST", f"/bands/{band}/corrections", {"reason": "A slip.", "number": "Q100020"})
    assert len(made["affected"]["sightings"]) > 450_000
    assert ok("GET", f"/corrections/{made['id']}") == made


run(test_reports, test_writes, test_contradicted_entries, test_largest_correction, history=HISTORY)
