#!/usr/bin/env python3
"""Races a closing through one copy of the server with an earlier month's first entry through another."""
from concurrent.futures import ThreadPoolExecutor

from service import add_account, call, send, two_copies


def race(year):
    body = {"product_id": 1, "date": f"{year}-03-05", "units": 1, "amount": 7}
    with ThreadPoolExecutor(2) as both:
        purchase = both.submit(call, clerk, "POST", "/purchases", body, copy=0)
        closing = both.submit(send, accountant, "POST", f"/months/{year}-06/close", copy=1)
    status, reply = closing.result()
    march = call(accountant, "GET", f"/months/{year}-03")
    seen = (status, reply.get("error"), purchase.result()["corrections"], march["purchased"], march["is_closed"])

    if status == 200:
        assert seen == (200, None, 1, 0, True), seen
        call(accountant, "POST", f"/months/{year}-07/close")
    else:
        assert seen == (409, f"close {year}-03 first", 0, 7, False), seen
        call(accountant, "POST", f"/months/{year}-03/close")


with two_copies():
    clerk, accountant = map(add_account, ["clerk", "accountant"])
    call(clerk, "POST", "/products", {"name": "Rice"})
    for year in range(2000, 2026):
        race(year)
