#!/usr/bin/env python3
"""Races amendments through two copies of the server, and amends a sale that has many returns.

Set RETURNS for a longer run."""
import os
from concurrent.futures import ThreadPoolExecutor

from service import add_account, amend, call, every_item, timed, two_copies

RETURNS = int(os.environ.get("RETURNS", 500))


def buy_new_product(name, units, amount):
    product = call(clerk, "POST", "/products", {"name": name})["id"]
    body = {"product_id": product, "date": "2020-01-02", "units": units, "amount": amount}
    return product, call(clerk, "POST", "/purchases", body)["id"]


def race(name):
    product, purchase = buy_new_product(name, 10, 100)

    def standing():
        entry = call(clerk, "GET", f"/entries/{purchase}")
        on_hand = call(clerk, "GET", f"/products/{product}/stock")["value_on_hand"]
        record = call(clerk, "GET", f"/entries/{purchase}/amendments")["items"]
        return entry["units"], entry["amount"], on_hand, len(record)

    with ThreadPoolExecutor(2) as clerks:
        units = clerks.submit(amend, clerk, purchase, units=12)
        amount = clerks.submit(amend, other_clerk, purchase, copy=1, key=name, amount=120)
    assert units.result()["corrections"] == amount.result()["corrections"] == 1
    assert standing() == (12, 120, 120, 2)

    amend(clerk, purchase, amount=130)
    assert amend(other_clerk, purchase, key=name, amount=120) == amount.result()
    assert standing() == (12, 130, 130, 3)


def amend_a_sale_with_many_returns():
    deli, cafe = [call(clerk, "POST", "/customers", {"name": name})["id"] for name in ["Deli", "Cafe"]]
    units = RETURNS + 1
    product, _ = buy_new_product("Rice", units, units)
    body = {"product_id": product, "customer_id": deli, "date": "2020-01-03", "units": units}
    sale = call(clerk, "POST", "/sales", body | {"amount": units * 2})["id"]
    back = {"sale_id": sale, "date": "2020-01-04", "units": 1}
    timed(f"{RETURNS} returns", lambda: [call(clerk, "POST", "/returns", back) for _ in range(RETURNS)])
    call(accountant, "POST", "/months/2020-01/close")

    amended = timed("their sale", lambda: amend(clerk, sale, customer_id=cafe, amount=units * 5))
    assert amended["corrections"] == units * 2
    path = f"/corrections?cause_id={sale}"
    corrections = timed("its corrections", lambda: list(every_item(accountant, path)))
    assert sum("from 2.00 to 5.00" in each["explanation"] for each in corrections) == RETURNS * 2
    margins = call(accountant, "GET", "/months/2020-02/margins")["items"]
    assert [each["margin"] for each in margins] == [-1, 4]


with two_copies():
    clerk, other_clerk, accountant = map(add_account, ["clerk", "clerk", "accountant"])
    for number in range(30):
        race(f"Race {number}")
    amend_a_sale_with_many_returns()
