#!/usr/bin/env python3
"""Sends requests that overlap to the built program, in the large colony, where they're slow."""
import time
from concurrent.futures import ThreadPoolExecutor

from support.api import add_burrow, burrow_check, items, ok, send
from support.colony import HISTORY
from support.server import run

pool = ThreadPoolExecutor(400)


def band(number):
    return ok("POST", "/birds", {"number": number, "date": "2020-01-01"})


def correction(bird):
    first = bird["bands"][0]
    return f"/bands/{first['id']}/corrections", {"reason": "A slip.", "number": first["number"] + "C"}


def ruling(burrow, *residents):
    return "/rulings", {"burrow": burrow, "season": 2021, "residents": residents, "reason": "Seen."}


def add_account(role):
    """Returns the path of its token, and the token."""
    path = f"/accounts/{ok('POST', '/accounts', {'name': role, 'role': role})['id']}/token"
    return path, ok("POST", path)["token"]


def prepare_pair(x, last):
    """Returns the request that will give x's first bird a partner."""
    other = band(f"{x}B")
    if last == "check":
        return "POST", "/checks", burrow_check(x, "2021-11-02", f"{x}B")
    if last in ("banding", "replacement"):
        path = "/birds" if last == "banding" else f"/birds/{other['id']}/replacements"
        return "POST", path, {"number": f"{x}E", "date": "2021-11-02", "burrow": x}

    ok("POST", "/checks", burrow_check(x, "2021-11-02", f"{x}B"))
    if last == "third withdrawn":
        band(f"{x}D")
        return "DELETE", f"/checks/{ok('POST', '/checks', burrow_check(x, '2021-11-03', f'{x}D'))['id']}"
    if last == "ruling withdrawn":
        return "DELETE", f"/rulings/{ok('POST', *ruling(x))['id']}"
    ok("POST", f"/birds/{other['id']}/death", {"date": "2020-02-01", "is_confirmed": True})
    return "DELETE", f"/birds/{other['id']}/death"


def test_pairs_made_meanwhile():
    lasts = ["check", "banding", "replacement", "third withdrawn", "ruling withdrawn", "death withdrawn"]
    for slow, last in [("ruling", "check")] + [("correction", last) for last in lasts]:
        x = add_burrow()
        bird = band(f"{x}A")
        ok("POST", "/checks", burrow_check(x, "2021-11-01", f"{x}A"))
        request = prepare_pair(x, last)
        made = pool.submit(ok, "POST", *(ruling(x, bird["id"]) if slow == "ruling" else correction(bird)))
        time.sleep(0.45)
        ok(*request)
        reported = items(f"/pairings?burrow={x}")
        made = made.result()
        assert reported in ([], made["affected"]["pairings"]["removed"]), (slow, last, reported, made)
        assert slow == "ruling" or ok("GET", f"/corrections/{made['id']}") == made
        assert items(f"/pairings?burrow={x}") == []


def test_steady_flow():
    x = add_burrow()
    bird = band(f"{x}A")
    made = pool.submit(lambda: [ok("POST", *request) for request in (correction(bird), ruling(x))])
    entered = []
    while not made.done():
        entered.append(pool.submit(send, "POST", "/checks", burrow_check(x, "2021-11-01"), key=f"k{len(entered)}"))
        time.sleep(0.25)

    made.result()
    assert [reply.result()[0] for reply in entered] == [201] * len(entered)
    page = {"next": None}
    listed = []
    while "next" in page:
        page = ok("GET", f"/checks?burrow={x}&after={page['next'] or ''}")
        listed += [item["id"] for item in page["items"]]
    assert listed == sorted(reply.result()[1]["id"] for reply in entered)


def end_token_during(bird, path, body, delay, method):
    token_path, token = add_account("warden")
    before = ok("GET", f"/birds/{bird}")
    entry = pool.submit(send, "POST", path, body, token)
    time.sleep(delay)
    ok(method, token_path)
    once_ended = ok("GET", f"/birds/{bird}")
    assert (entry.result()[0] == 401) == (once_ended == before), (path, entry.result())
    assert ok("GET", f"/birds/{bird}") == once_ended, path


def test_writes_under_ended_tokens():
    # These are chicks of 2010 that were never seen again.
    for method, dead, rebanded in [("DELETE", 1017, 1027), ("POST", 1037, 1047)]:
        end_token_during(dead, f"/birds/{dead}/death", {"date": "2011-03-01"}, 0.05, method)
        replacement = {"number": f"Z{rebanded}", "date": "2011-03-01"}
        end_token_during(rebanded, f"/birds/{rebanded}/replacements", replacement, 0.05, method)

    end_token_during(1057, *correction(ok("GET", "/birds/1057")), 0.3, "DELETE")


def test_reports_under_ended_tokens():
    x = add_burrow()
    token_path, token = add_account("volunteer")
    asked = [pool.submit(send, "GET", f"/sightings?burrow={x}", token=token) for _ in range(8)]
    time.sleep(0.5)
    ok("DELETE", token_path)

    # Two run at a time, so any others that have no reply yet are still waiting.
    waiting = sum(not reply.done() for reply in asked) - 2
    ok("POST", "/checks", burrow_check(x, "2021-11-01", "G100010"))
    replies = [reply.result() for reply in asked]
    assert all(status == 401 or (status, answer) == (200, {"items": []}) for status, answer in replies), replies
    assert sum(status == 401 for status, _ in replies) >= waiting, replies


run(
    test_pairs_made_meanwhile,
    test_steady_flow,
    test_writes_under_ended_tokens,
    test_reports_under_ended_tokens,
    history=HISTORY,
)
