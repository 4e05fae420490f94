#!/usr/bin/env python3
"""On a new server, sends 40 deaths and 40 replacements, each at once with a later check of its bird."""
from concurrent.futures import ThreadPoolExecutor

from support.api import add_burrow, burrow_check, ok, send
from support.server import run

pool = ThreadPoolExecutor(1)


def test_sightings_made_meanwhile():
    burrow = add_burrow()
    for n in range(80):
        bird = ok("POST", "/birds", {"number": f"S{n}", "date": "2015-11-01"})["id"]
        path, fields = ("death", {}) if n % 2 else ("replacements", {"number": f"T{n}"})
        entry = pool.submit(send, "POST", f"/birds/{bird}/{path}", {"date": "2020-01-01", **fields})
        [sighting] = ok("POST", "/checks", burrow_check(burrow, "2021-11-01", f"S{n}"))["sightings"]
        status, answer = entry.result()
        outcome = (sighting["identity"]["status"], status, answer.get("code"))
        assert outcome in [("identified", 409, "seen_later"), ("unmatched", 201, None)], outcome


run(test_sightings_made_meanwhile, history="")
