"""What the scripts share: starting two copies of the server, calling them, and reaching their database."""
import http.client
import json
import os
import subprocess
import time
from contextlib import contextmanager
from decimal import Decimal

PORTS = [int(os.environ["PORT"]), int(os.environ["PORT"]) + 1]
ADMIN = "an-admin-token-for-this-test"
PSQL = ["psql", os.environ["DATABASE_URL"], "-XqAt", "-v", "ON_ERROR_STOP=1"]


def send(token, method, path, body=None, copy=0, key=None):
    connection = http.client.HTTPConnection("127.0.0.1", PORTS[copy % 2], timeout=300)
    headers = {"authorization": f"Bearer {token}", "content-type": "application/json"}
    if key:
        headers["idempotency-key"] = key
    connection.request(method, path, body and json.dumps(body), headers)
    response = connection.getresponse()
    text = response.read()
    connection.close()
    return response.status, json.loads(text, parse_float=Decimal)


def call(token, method, path, body=None, copy=0, key=None):
    status, reply = send(token, method, path, body, copy, key)
    assert status in (200, 201), (method, path, status, reply)
    return reply


def amend(token, entry_id, copy=0, key=None, **changes):
    return call(token, "POST", f"/entries/{entry_id}/amend", {"note": "Slip"} | changes, copy, key)


def every_item(token, path):
    after = ""
    while True:
        page = call(token, "GET", f"{path}&after={after}")
        yield from page["items"]
        if not (after := page.get("next")):
            return


def run_sql(statements):
    """Returns the rows that they select, a line for each."""
    return subprocess.check_output(PSQL, input=statements, text=True)


@contextmanager
def locked(table):
    """Holds a lock on the table until the block ends."""
    with subprocess.Popen(PSQL, stdin=subprocess.PIPE, stdout=subprocess.PIPE, text=True) as session:
        print(f"begin; lock {table}; select 1;", file=session.stdin, flush=True)
        assert session.stdout.readline() == "1\n"
        yield


def timed(label, work):
    began = time.monotonic()
    result = work()
    print(f"{label}: {time.monotonic() - began:.2f} s", flush=True)
    return result


def wait_until_up(copy):
    for _ in range(600):
        try:
            return call(ADMIN, "GET", "/products", copy=copy)
        except OSError:
            time.sleep(0.1)
    raise SystemExit("the server didn't start")


def add_account(role):
    account = call(ADMIN, "POST", "/accounts", {"name": role, "role": role})
    return call(ADMIN, "POST", f"/accounts/{account['id']}/token")["token"]


@contextmanager
def two_copies():
    servers = [
        subprocess.Popen(
            [os.environ["PROGRAM"]], env=os.environ | {"PORT": str(port), "ADMIN_TOKEN": ADMIN}
        )
        for port in PORTS
    ]
    try:
        for copy in range(2):
            wait_until_up(copy)
        yield servers
    finally:
        for server in servers:
            server.terminate()
            server.wait()
