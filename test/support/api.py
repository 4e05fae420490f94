"""The scripts' HTTP client, and the requests that more than one of them makes."""
import itertools
import json
import os
import time
import urllib.error
import urllib.request

ADMIN_TOKEN = "a-token-for-this-script-only"

_burrow_numbers = itertools.count()


def send(method, path, body=None, token=ADMIN_TOKEN, key=None):
    """Returns the reply's status and its JSON, and prints how long it took."""
    headers = {"authorization": f"Bearer {token}", "content-type": "application/json"}
    if key:
        headers["idempotency-key"] = key
    data = None if body is None else json.dumps(body).encode()
    request = urllib.request.Request(os.environ["URL"] + path, data, headers, method=method)
    began = time.monotonic()
    try:
        reply = urllib.request.urlopen(request, timeout=120)
    except urllib.error.HTTPError as refusal:
        reply = refusal
    with reply:
        answer = json.loads(reply.read() or "null")
    print(f"{time.monotonic() - began:6.2f} s  {reply.status} {method} {path}", flush=True)
    return reply.status, answer


def ok(method, path, body=None):
    """Returns the JSON of a request that has to succeed."""
    status, answer = send(method, path, body)
    assert status == {"GET": 200, "POST": 201, "DELETE": 204}[method], (path, status, answer)
    return answer


def items(path):
    return ok("GET", path)["items"]


def add_burrow():
    """Returns its name."""
    return ok("POST", "/burrows", {"name": f"X{next(_burrow_numbers)}"})["name"]


def burrow_check(burrow, date, *readings):
    """Returns a body for POST /checks."""
    return {"burrow": burrow, "date": date, "readings": readings}
