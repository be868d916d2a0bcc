#!/usr/bin/env python3
"""Has clerks trade one product through two copies of the server, while the accountant closes a
month. Then enters and amends a delivery that changes every sale, and tries the largest entries
allowed.

Set SALES for a longer run."""
import os
from concurrent.futures import ThreadPoolExecutor

from service import add_account, amend, call, timed, two_copies

SALES = int(os.environ.get("SALES", 1500))


def run():
    clerk, accountant = add_account("clerk"), add_account("accountant")
    for path in ["/products", "/customers"]:
        for name in ["A", "B"]:
            call(clerk, "POST", path, {"name": name})

    def buy(date, units, amount, product=1, copy=0):
        body = {"product_id": product, "date": date, "units": units, "amount": amount}
        return call(clerk, "POST", "/purchases", body, copy)

    def sell(date, units, amount, product=1, copy=0):
        body = {"product_id": product, "customer_id": copy % 2 + 1, "date": date}
        return call(clerk, "POST", "/sales", body | {"units": units, "amount": amount}, copy)

    def january():
        return [call(accountant, "GET", f"/months/2020-01{rest}") for rest in ["", "/margins"]]

    # Each round buys 30 units at 2.00, and sells them in ten sales at 5.00.
    rounds = SALES // 10

    def trade(number):
        date = f"2020-01-{2 + number * 29 // rounds:02}"
        buy(date, 30, 60, copy=number)
        for _ in range(10):
            sell(date, 3, 15, copy=number)
        if number == rounds // 2:
            call(accountant, "POST", "/months/2020-01/close")
            return january()

    with ThreadPoolExecutor(8) as clerks:
        seen = timed(f"{rounds * 11} entries", lambda: list(clerks.map(trade, range(rounds))))
    assert january() == seen[rounds // 2]

    units = rounds * 30
    late = timed("the late delivery", lambda: buy("2020-01-01", units, units))
    assert late["corrections"] == rounds * 10 + 1
    for amount in [units * 2, units]:
        amended = timed("amending it", lambda: amend(clerk, late["id"], amount=amount))
        assert amended["corrections"] == rounds * 10 + 1
    totals = {"purchased": units * 3, "cost_of_sales": units, "value_on_hand": units * 2}
    assert timed("the totals", lambda: call(accountant, "GET", "/stock")) == totals
    assert timed("January's reports", january) == seen[rounds // 2]
    february = timed("February", lambda: call(accountant, "GET", "/months/2020-02"))
    assert february["margin"] + january()[0]["margin"] == units * 4
    for path in [
        "/months/2020-02/margins",
        f"/corrections?cause_id={late['id']}",
        "/corrections?month=2020-02&customer_id=2",
        "/entries?product_id=1&from=2020-01-29",
        "/products/1/lots",
    ]:
        assert timed(path, lambda: call(accountant, "GET", path))["items"]

    everything = timed("a sale from every lot", lambda: sell("2020-02-01", units, 1))
    assert len(everything["goods"]) == rounds and everything["cost"] == units * 2
    back = {"sale_id": everything["id"], "date": "2020-02-02", "units": units}
    assert timed("its return", lambda: call(clerk, "POST", "/returns", back))["cost"] == units * 2
    timed("voiding the delivery", lambda: void_all(clerk, everything["id"], late["id"]))
    totals = {"purchased": units * 2, "cost_of_sales": units * 2, "value_on_hand": 0}
    assert call(accountant, "GET", "/stock") == totals

    most = 1_000_000_000
    buy("2020-02-01", most - 1, most, product=2)
    buy("2020-02-01", most, most, product=2)
    largest = sell("2020-02-01", most, most, product=2)
    assert largest["cost"] == most + 1
    longest = "\U0001F35A" * 200
    assert amend(clerk, largest["id"], units=most - 1, note=longest, reference=longest)["cost"] == most


def void_all(clerk, sale_id, purchase_id):
    [returned] = call(clerk, "GET", "/entries?kind=customer_return")["items"]
    for entry_id in [returned["id"], sale_id, purchase_id]:
        call(clerk, "POST", f"/entries/{entry_id}/void")


with two_copies():
    run()
