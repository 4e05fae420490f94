"""Starts the built program on the script's empty database, and runs tests against it."""
import os
import subprocess
import time

from .api import ADMIN_TOKEN, send


def run_sql(statements):
    psql = ["psql", "-q", "-v", "ON_ERROR_STOP=1", os.environ["DATABASE_URL"]]
    subprocess.run(psql, input=statements, text=True, check=True, stdout=subprocess.DEVNULL)


def wait_until_up():
    for _ in range(300):
        try:
            if send("GET", "/census")[0] == 200:
                return
        except OSError:
            pass
        time.sleep(0.2)
    raise SystemExit("the server didn't start")


def run(*tests, history=""):
    """Runs the tests in order on one server, once the SQL in `history` has filled its database."""
    server = subprocess.Popen([os.environ["PROGRAM"]], env={**os.environ, "ADMIN_TOKEN": ADMIN_TOKEN})
    try:
        wait_until_up()
        run_sql(history)
        for test in tests:
            test()
    finally:
        server.terminate()
        server.wait()
