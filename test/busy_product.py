#!/usr/bin/env python3
"""Has clerks trade one product through two copies of the server, while the accountant closes a
month. Then enters a delivery that changes every sale, and tries the largest entries allowed, and
a product with very many purchases on hand. Its entries have to survive being slow to work out.

Set SALES or LOTS for a longer run."""
import http.client
import json
import os
import signal
import subprocess
import time
from concurrent.futures import ThreadPoolExecutor
from decimal import Decimal
from subprocess import PIPE

SALES = int(os.environ.get("SALES", 1500))
LOTS = int(os.environ.get("LOTS", 60_000))
PSQL = ["psql", os.environ["DATABASE_URL"], "-XqAt", "-v", "ON_ERROR_STOP=1"]
WAITING = "select 1 from pg_stat_activity where datname = current_database() and wait_event_type = 'Lock'"
PORTS = [int(os.environ["PORT"]), int(os.environ["PORT"]) + 1]
ADMIN = "an-admin-token-for-this-test"


def call(token, method, path, body=None, copy=0):
    connection = http.client.HTTPConnection("127.0.0.1", PORTS[copy % 2], timeout=300)
    headers = {"authorization": f"Bearer {token}", "content-type": "application/json"}
    connection.request(method, path, body and json.dumps(body), headers)
    response = connection.getresponse()
    text = response.read()
    connection.close()
    assert response.status in (200, 201), (method, path, response.status, text)
    return json.loads(text, parse_float=Decimal)


def every_item(token, path):
    after = ""
    while True:
        page = call(token, "GET", f"{path}&after={after}")
        yield from page["items"]
        if not (after := page.get("next")):
            return


def timed(label, work):
    began = time.monotonic()
    result = work()
    print(f"{label}: {time.monotonic() - began:.2f} s", flush=True)
    return result


def wait_until_up(copy):
    for _ in range(600):
        try:
            return call(ADMIN, "GET", "/products", copy=copy)
        except OSError:
            time.sleep(0.1)
    raise SystemExit("the server didn't start")


def add_account(role):
    account = call(ADMIN, "POST", "/accounts", {"name": role, "role": role})
    return call(ADMIN, "POST", f"/accounts/{account['id']}/token")["token"]


def run():
    clerk, accountant = add_account("clerk"), add_account("accountant")
    for path in ["/products", "/customers"]:
        for name in ["A", "B"]:
            call(clerk, "POST", path, {"name": name})

    def buy(date, units, amount, product=1, copy=0):
        body = {"product_id": product, "date": date, "units": units, "amount": amount}
        return call(clerk, "POST", "/purchases", body, copy)

    def sell(date, units, amount, product=1, copy=0):
        body = {"product_id": product, "customer_id": copy % 2 + 1, "date": date}
        return call(clerk, "POST", "/sales", body | {"units": units, "amount": amount}, copy)

    def january():
        return [call(accountant, "GET", f"/months/2020-01{rest}") for rest in ["", "/margins"]]

    # Each round buys 30 units at 2.00, and sells them in ten sales at 5.00.
    rounds = SALES // 10

    def trade(number):
        date = f"2020-01-{2 + number * 29 // rounds:02}"
        buy(date, 30, 60, copy=number)
        for _ in range(10):
            sell(date, 3, 15, copy=number)
        if number == rounds // 2:
            call(accountant, "POST", "/months/2020-01/close")
            return january()

    with ThreadPoolExecutor(8) as clerks:
        seen = timed(f"{rounds * 11} entries", lambda: list(clerks.map(trade, range(rounds))))
    assert january() == seen[rounds // 2]

    units = rounds * 30
    late = timed("the late delivery", lambda: buy("2020-01-01", units, units))
    assert late["corrections"] == rounds * 10 + 1
    totals = {"purchased": units * 3, "cost_of_sales": units, "value_on_hand": units * 2}
    assert timed("the totals", lambda: call(accountant, "GET", "/stock")) == totals
    assert timed("January's reports", january) == seen[rounds // 2]
    february = timed("February", lambda: call(accountant, "GET", "/months/2020-02"))
    assert february["margin"] + january()[0]["margin"] == units * 4
    for path in [
        "/months/2020-02/margins",
        f"/corrections?cause_id={late['id']}",
        "/corrections?month=2020-02&customer_id=2",
        "/entries?product_id=1&from=2020-01-29",
        "/products/1/lots",
    ]:
        assert timed(path, lambda: call(accountant, "GET", path))["items"]

    everything = timed("a sale from every lot", lambda: sell("2020-02-01", units, 1))
    assert len(everything["goods"]) == rounds and everything["cost"] == units * 2
    back = {"sale_id": everything["id"], "date": "2020-02-02", "units": units}
    assert timed("its return", lambda: call(clerk, "POST", "/returns", back))["cost"] == units * 2
    timed("voiding the delivery", lambda: void_all(clerk, everything["id"], late["id"]))
    totals = {"purchased": units * 2, "cost_of_sales": units * 2, "value_on_hand": 0}
    assert call(accountant, "GET", "/stock") == totals

    most = 1_000_000_000
    buy("2020-02-01", most - 1, most, product=2)
    buy("2020-02-01", most, most, product=2)
    assert sell("2020-02-01", most, most, product=2)["cost"] == most + 1

    product = call(clerk, "POST", "/products", {"name": "C"})["id"]
    timed(f"{LOTS} purchases", lambda: stock_up(product))
    timed("a delivery before them", lambda: buy("2020-03-01", 1, 7, product))
    sale = timed("a sale of them", lambda: sell("2020-03-03", LOTS, 1, product))
    assert sale["cost"] == 7 + (LOTS - 1) * 2
    for amount in [3, 4]:
        call(clerk, "POST", f"/entries/{buy('2020-03-01', 1, amount, product)['id']}/void")
    path = f"/corrections?entry_id={sale['id']}"
    corrections = timed("its corrections", lambda: list(every_item(accountant, path)))
    assert [each["margin"] for each in corrections] == [-1, 1, -2, 2]
    assert all(len(each["goods_before"]) == len(each["goods_after"]) == LOTS for each in corrections)

    back = {"sale_id": sale["id"], "date": "2020-03-04", "units": LOTS - 1}
    assert timed("its return", lambda: call(clerk, "POST", "/returns", back))["cost"] == (LOTS - 1) * 2
    assert timed("an earlier delivery", lambda: buy("2020-02-29", 1, 3, product))["corrections"] == 2
    totals = {"purchased": LOTS * 2 + 10, "cost_of_sales": 3, "value_on_hand": LOTS * 2 + 7}
    assert call(clerk, "GET", f"/products/{product}/stock") == totals | {"units_on_hand": LOTS + 1}
    assert held_up(lambda: sell("2020-03-05", 1, 5, product))["cost"] == 7


def held_up(change):
    """Stops the first copy for 10 s in the middle of a large change, which may take 30 s to plan.
    The database can't tell that from a long calculation, whatever its cause."""
    with ThreadPoolExecutor(1) as clerk, subprocess.Popen(PSQL, stdin=PIPE, stdout=PIPE) as locker:
        locker.stdin.write(b"begin; lock posting; select 1;\n")
        locker.stdin.flush()
        assert locker.stdout.readline() == b"1\n"
        reply = clerk.submit(change)
        while not subprocess.check_output(PSQL + ["-c", WAITING]) and not reply.done():
            time.sleep(0.1)

        servers[0].send_signal(signal.SIGSTOP)
        locker.stdin.close()
        time.sleep(10)
        servers[0].send_signal(signal.SIGCONT)
        return reply.result()


def stock_up(product):
    """Saves LOTS purchases of one unit for 2.00, as the server would in several minutes."""
    batch = f"""
        with bought as (
          insert into entry (kind, product_id, date, units, amount, recorded_by)
          select 'purchase', {product}, '2020-03-02', 1, 2, 2 from generate_series(1, 500)
          returning id, jsonb_build_array(jsonb_build_object(
            'purchase_id', id, 'bought_on', date, 'units', units, 'cost', amount)) as goods),
        costed as (insert into costing select id, 2, goods from bought),
        shelved as (insert into lot select id, {product}, '2020-03-02', 1, 2 from bought),
        posted as (
          insert into posting (month, own_month, reason, entry_id, cause_id,
            purchased, revenue, cost_of_sales, before, after)
          select '2020-03', '2020-03', 'entered', id, id, 2, 0, 0, '[]', goods from bought)
        update product set purchased = purchased + 1000 where id = {product};
        """
    subprocess.run(PSQL, input=batch * (LOTS // 500), text=True, check=True)


def void_all(clerk, sale_id, purchase_id):
    [returned] = call(clerk, "GET", "/entries?kind=customer_return")["items"]
    for entry_id in [returned["id"], sale_id, purchase_id]:
        call(clerk, "POST", f"/entries/{entry_id}/void")


servers = [
    subprocess.Popen(
        [os.environ["PROGRAM"]], env=os.environ | {"PORT": str(port), "ADMIN_TOKEN": ADMIN}
    )
    for port in PORTS
]
try:
    for copy in range(2):
        wait_until_up(copy)
    run()
finally:
    for server in servers:
        server.terminate()
        server.wait()
