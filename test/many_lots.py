#!/usr/bin/env python3
"""Tries a product with very many purchases on hand. Its entries have to survive being slow to work
out, and its corrections have to be readable.

Set LOTS for a longer run, as slow/many_lots.sh does."""
import os
import signal
import time
from concurrent.futures import ThreadPoolExecutor

from service import add_account, amend, call, every_item, locked, run_sql, timed, two_copies

LOTS = int(os.environ.get("LOTS", 25_000))
WAITING = "select 1 from pg_stat_activity where datname = current_database() and wait_event_type = 'Lock'"


def run():
    clerk, accountant = add_account("clerk"), add_account("accountant")
    product = call(clerk, "POST", "/products", {"name": "A"})["id"]
    customer = call(clerk, "POST", "/customers", {"name": "A"})["id"]

    def buy(date, units, amount):
        body = {"product_id": product, "date": date, "units": units, "amount": amount}
        return call(clerk, "POST", "/purchases", body)

    def sell(date, units, amount):
        body = {"product_id": product, "customer_id": customer, "date": date}
        return call(clerk, "POST", "/sales", body | {"units": units, "amount": amount})

    timed(f"{LOTS} purchases", lambda: stock_up(product))
    timed("a delivery before them", lambda: buy("2020-03-01", 1, 7))
    sale = timed("a sale of them", lambda: sell("2020-03-03", LOTS, 1))
    assert sale["cost"] == 7 + (LOTS - 1) * 2
    for amount in [3, 4]:
        call(clerk, "POST", f"/entries/{buy('2020-03-01', 1, amount)['id']}/void")
    path = f"/corrections?entry_id={sale['id']}"
    corrections = timed("its corrections", lambda: list(every_item(accountant, path)))
    assert [each["margin"] for each in corrections] == [-1, 1, -2, 2]
    assert all(len(each["goods_before"]) == len(each["goods_after"]) == LOTS for each in corrections)

    back = {"sale_id": sale["id"], "date": "2020-03-04", "units": LOTS - 1}
    assert timed("its return", lambda: call(clerk, "POST", "/returns", back))["cost"] == (LOTS - 1) * 2
    assert timed("an earlier delivery", lambda: buy("2020-02-29", 1, 3))["corrections"] == 2
    totals = {"purchased": LOTS * 2 + 10, "cost_of_sales": 3, "value_on_hand": LOTS * 2 + 7}
    assert call(clerk, "GET", f"/products/{product}/stock") == totals | {"units_on_hand": LOTS + 1}
    moved = timed("moving the sale", lambda: amend(clerk, sale["id"], date="2020-03-04", amount=2))
    assert moved["corrections"] == 2 and moved["cost"] == sale["cost"] + 1
    assert held_up(lambda: sell("2020-03-05", 1, 5))["cost"] == 7


def held_up(change):
    """Stops the first copy for 10 s in the middle of a large change, which may take 30 s to plan.
    The database can't tell that from a long calculation, whatever its cause."""
    with ThreadPoolExecutor(1) as clerk:
        with locked("posting"):
            reply = clerk.submit(change)
            while not run_sql(WAITING) and not reply.done():
                time.sleep(0.1)
            servers[0].send_signal(signal.SIGSTOP)

        time.sleep(10)
        servers[0].send_signal(signal.SIGCONT)
        return reply.result()


def stock_up(product):
    """Saves LOTS purchases of one unit for 2.00, as the server would in several minutes."""
    batch = f"""
        with bought as (
          insert into entry (kind, product_id, date, units, amount, recorded_by)
          select 'purchase', {product}, '2020-03-02', 1, 2, 2 from generate_series(1, 500)
          returning id, jsonb_build_array(jsonb_build_object(
            'purchase_id', id, 'bought_on', date, 'units', units, 'cost', amount)) as goods),
        costed as (insert into costing select id, 2, goods from bought),
        shelved as (insert into lot select id, {product}, '2020-03-02', 1, 2 from bought),
        posted as (
          insert into posting (month, own_month, reason, entry_id, cause_id,
            purchased, revenue, cost_of_sales, before, after)
          select '2020-03', '2020-03', 'entered', id, id, 2, 0, 0, '[]', goods from bought)
        update product set purchased = purchased + 1000 where id = {product};
        """
    run_sql(batch * (LOTS // 500))


with two_copies() as servers:
    run()
