#!/usr/bin/env python3
"""Runs the built program on a large colony whose true history is known, and checks its reports.

Each of 2,000 burrows is checked five times in each of 30 seasons. Its first bird stays throughout,
with a new band every ten seasons, and takes a new partner every five.
"""
import json
import os
import subprocess
import time
import urllib.error
import urllib.request
from concurrent.futures import ThreadPoolExecutor

BURROWS, SEASONS, PARTNERS, FIRST_SEASON = 2000, 30, 6, 1990
TOKEN = "a-token-for-this-script-only"

# Bird 10 * b is the one that stays in burrow b, the next six are its partners, and the three after
# them are chicks. A partner's death is recorded only in the even burrows.
HISTORY = f"""
begin;
insert into burrow select 'B' || b from generate_series(1, {BURROWS}) b;
insert into bird (id, died_on)
  select 10 * b + n,
    case when b % 2 = 0 and n between 1 and 5 then make_date({FIRST_SEASON} + 5 * n, 6, 1) end
  from generate_series(1, {BURROWS}) b, generate_series(0, 9) n;
insert into band (bird_id, number, fitted_on, burrow, is_chick)
  select 10 * b, chr(69 + n) || 100000 + 10 * b, make_date({FIRST_SEASON} + 10 * n, 9, 1), null, false
  from generate_series(1, {BURROWS}) b, generate_series(0, 2) n
  union all
  select 10 * b + n, 'E' || 100000 + 10 * b + n, make_date({FIRST_SEASON} + 5 * (n - 1), 9, 1), null, false
  from generate_series(1, {BURROWS}) b, generate_series(1, {PARTNERS}) n
  union all
  select 10 * b + n, 'E' || 100000 + 10 * b + n, make_date({FIRST_SEASON} + 3 * n, 2, 1), 'B' || b, true
  from generate_series(1, {BURROWS}) b, generate_series(7, 9) n;
insert into burrow_check (burrow, date, readings, note, entered_by)
  select 'B' || b, make_date({FIRST_SEASON} + s, 11, visit), case visit
      when 1 then array[own]
      when 2 then array[partner]
      when 3 then array[own, partner]
      when 4 then array['*' || right(partner, 4)]
      else array[overlay(own placing '?' from 3 + s % 5)] end, '', 1
  from generate_series(1, {BURROWS}) b, generate_series(0, {SEASONS - 1}) s, generate_series(1, 5) visit,
    lateral (select chr(69 + s / 10) || 100000 + 10 * b as own,
      'E' || 100000 + 10 * b + 1 + s / 5 as partner) numbers;
select setval('bird_id_seq', (select max(id) from bird));
commit;
analyze bird, band, burrow_check;
"""


def call(path, body=None):
    request = urllib.request.Request(
        os.environ["URL"] + path,
        data=None if body is None else json.dumps(body).encode(),
        headers={"authorization": f"Bearer {TOKEN}", "content-type": "application/json"},
    )
    began = time.monotonic()
    with urllib.request.urlopen(request, timeout=120) as reply:
        answer = json.load(reply)
    print(f"{time.monotonic() - began:6.2f} s  {path}", flush=True)
    return answer


def items(path):
    return call(path)["items"]


def seen_later(path, body):
    """Returns the message with which the entry is refused."""
    began = time.monotonic()
    try:
        call(path, body)
    except urllib.error.HTTPError as reply:
        print(f"{time.monotonic() - began:6.2f} s  {path} (refused)", flush=True)
        answer = json.load(reply)
        assert (reply.code, answer.get("code")) == (409, "seen_later"), answer
        return answer["error"]
    raise AssertionError(f"{path} accepted {body}")


def run_sql(statements):
    psql = ["psql", "-q", "-v", "ON_ERROR_STOP=1", os.environ["DATABASE_URL"]]
    subprocess.run(psql, input=statements, text=True, check=True, stdout=subprocess.DEVNULL)


def wait_until_up():
    for _ in range(300):
        try:
            return call("/census")
        except OSError:
            time.sleep(0.2)
    raise SystemExit("the server didn't start")


def check_reports(visits_a_season=0):
    assert call("/census") == {"birds": 10 * BURROWS, "dead": 5 * BURROWS // 2, "bands": 12 * BURROWS}
    assert len(items("/pairings")) == BURROWS * SEASONS
    assert len(items("/partnerships")) == BURROWS * PARTNERS
    assert len(items("/occupancy")) == BURROWS * (1 + PARTNERS)
    assert len(items("/sightings?season=2000")) == BURROWS * 6 + visits_a_season

    changes = items("/partner-changes")
    assert len(changes) == BURROWS * (PARTNERS - 1)
    for change in changes:
        assert change["cause"] == ("unknown" if change["bird"] // 10 % 2 else "death"), change

    chicks = items("/chicks")
    assert len(chicks) == 3 * BURROWS
    for chick in chicks:
        stayer = chick["chick"] // 10 * 10
        assert chick["likely_parents"] == [stayer, stayer + 1 + (chick["season"] - FIRST_SEASON) // 5]


def check_writes():
    # The largest check, with readings that nearly every bird fits.
    vague = {"burrow": "B1", "date": "2020-11-01", "readings": ["*1*"] * 10, "note": "é" * 1000}
    assert len(call("/checks", vague)["sightings"][9]["candidates"]) == 10 * BURROWS - 5 * BURROWS // 2

    # Volunteers go on entering checks and reading reports while a band is corrected.
    band = call("/birds/10")["bands"][1]["id"]
    with ThreadPoolExecutor(6) as pool:
        made = pool.submit(call, f"/bands/{band}/corrections", {"reason": "A new bird.", "is_new_bird": True})
        others = [pool.submit(items, "/chicks?bird=20") for _ in range(2)]
        for b in range(1, 21):
            check = {"burrow": f"B{b}", "date": "2021-11-01", "readings": [f"G{100000 + 10 * b}"]}
            others.append(pool.submit(call, "/checks", check))
            time.sleep(0.1)
        for other in others:
            other.result()

    affected = made.result()["affected"]
    assert affected["birds_after"] == 10 * BURROWS + 1
    assert len(affected["pairings"]["removed"]) == 10


def check_contradicted_entries():
    # Every check is after this date. Bird 31 is read in full twice in each of its five seasons, and
    # its last four digits fit another bird too.
    early = f"{FIRST_SEASON}-10-01"
    for path, body in [("/birds/31/death", {}), ("/birds/31/replacements", {"number": "Z31"})]:
        message = seen_later(path, {**body, "date": early})
        assert "10 sightings" in message and f"burrow B3 on {FIRST_SEASON}-11-02" in message, message

    assert call("/birds/31/death", {"date": early, "is_confirmed": True})["died_on"] == early

    # A chick that was never seen again contradicts nothing, though nearly every check is later.
    assert call("/birds/37/death", {"date": "2011-03-01"})["died_on"] == "2011-03-01"

    # These have no check after them, so they read none. Reading them all takes about 0.4 s.
    def fastest(path, body):
        times = []
        for b in range(100, 110):
            began = time.monotonic()
            call(path.format(10 * b), body(b))
            times.append(time.monotonic() - began)
        return min(times)

    assert fastest("/birds/{}/replacements", lambda b: {"number": f"Z{b}", "date": "2023-01-01"}) < 0.1
    assert fastest("/birds/{}/death", lambda b: {"date": "2024-01-01"}) < 0.1


def check_largest_correction():
    # Each of these 450,000 readings loses a candidate when a number no longer begins with E.
    run_sql("""
        insert into burrow_check (burrow, date, readings, note, entered_by)
          select 'B1', '1995-11-01', array_fill('E*'::text, array[10]), '', 1 from generate_series(1, 45000)
        """)
    band = call("/birds/20")["bands"][0]["id"]
    made = call(f"/bands/{band}/corrections", {"reason": "A slip.", "number": "Q100020"})
    assert len(made["affected"]["sightings"]) > 450_000
    assert call(f"/corrections/{made['id']}") == made


def run(*checks, history=HISTORY):
    server = subprocess.Popen([os.environ["PROGRAM"]], env={**os.environ, "ADMIN_TOKEN": TOKEN})
    try:
        wait_until_up()
        run_sql(history)
        for check in checks:
            check()
    finally:
        server.terminate()
        server.wait()


if __name__ == "__main__":
    run(check_reports, check_writes, check_contradicted_entries, check_largest_correction)
