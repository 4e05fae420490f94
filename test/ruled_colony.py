#!/usr/bin/env python3
"""Unsettles 15,000 of the large colony's pairs with a visitor each, and settles them with rulings."""
import time
from concurrent.futures import ThreadPoolExecutor

from support.api import burrow_check, items, ok
from support.colony import BURROWS, FIRST_SEASON, HISTORY, SEASONS, expect_true_reports
from support.server import run, run_sql

# In a quarter of its seasons, a burrow has one visit from the bird that stays in the next.
VISITED = f"generate_series(1, {BURROWS}) b, generate_series(0, {SEASONS - 1}) s where (b + s) % 4 = 0"
VISITS = BURROWS * SEASONS // 4


def test_visits():
    run_sql(f"""
        insert into burrow_check (burrow, date, readings, note, entered_by)
          select 'B' || b, make_date({FIRST_SEASON} + s, 12, 1),
            array[chr(69 + s / 10) || 100000 + 10 * (b % {BURROWS} + 1)], '', 1
          from {VISITED}
        """)
    unsettled = items("/unsettled")
    assert len(unsettled) == VISITS
    for item in unsettled:
        assert item["reason"] == "third_bird" and item["adults"][2]["days"] == 1, item


def test_rulings():
    run_sql(f"""
        insert into ruling (burrow, season, residents, reason, made_by)
          select 'B' || b, {FIRST_SEASON} + s, array[10 * b, 10 * b + 1 + s / 5], 'A neighbor called.', 1
          from {VISITED} and (b, s) <> (4, 0);
        analyze ruling;
        """)

    # Volunteers go on entering checks while the last one is made, with the longest reason that fits.
    last = {"burrow": "B4", "season": FIRST_SEASON, "residents": [41, 40], "reason": "a" * 65_000}
    with ThreadPoolExecutor(4) as pool:
        made = pool.submit(ok, "POST", "/rulings", last)
        others = []
        for b in range(1, 11):
            others.append(pool.submit(ok, "POST", "/checks", burrow_check(f"B{b}", "2021-11-01")))
            time.sleep(0.1)
        for other in others:
            other.result()

    assert [pair["birds"] for pair in made.result()["affected"]["pairings"]["added"]] == [[40, 41]]
    assert len(items("/rulings?status=standing")) == VISITS
    assert items("/unsettled") == []
    expect_true_reports(VISITS // SEASONS)


def test_stale_rulings():
    # This takes ten seasons of sightings from the bird that stays in burrow 1.
    band = ok("GET", "/birds/10")["bands"][1]["id"]
    made = ok("POST", f"/bands/{band}/corrections", {"reason": "A new bird.", "is_new_bird": True})
    stale = items("/unsettled")
    assert [(item["season"], item["reason"]) for item in stale] == [(year, "stale_ruling") for year in (2001, 2005, 2009)]
    assert made["affected"]["rulings"] == [{"id": id, "status": "stale"} for id in sorted(item["ruling"] for item in stale)]


def test_rivals():
    # Each ruled burrow's stayer calls at an empty burrow, along with the stayer of the next one that's ruled.
    before = items("/pairings")
    run_sql(f"""
        insert into burrow select 'R' || b from generate_series(1, {BURROWS}) b;
        insert into burrow_check (burrow, date, readings, note, entered_by)
          select 'R' || b, make_date({FIRST_SEASON} + s, 10, 1),
            array[chr(69 + s / 10) || 100000 + 10 * b, chr(69 + s / 10) || 100000 + 10 * ((b + 3) % {BURROWS} + 1)], '', 1
          from {VISITED}
        """)
    assert items("/pairings") == before
    assert sum(item["reason"] == "rival" for item in items("/unsettled")) == VISITS

    # Ruling for one of those couples contradicts two rulings.
    made = ok("POST", "/rulings", {"burrow": "R4", "season": FIRST_SEASON, "residents": [40, 80], "reason": "A slip."})
    assert [pair["birds"] for pair in made["affected"]["pairings"]["removed"]] == [[40, 41], [80, 81]]
    assert made["affected"]["pairings"]["added"] == []


run(test_visits, test_rulings, test_stale_rulings, test_rivals, history=HISTORY)
