#!/usr/bin/env python3
"""Retries a purchase through another copy of the server, as its key grows old."""
from service import add_account, call, run_sql, send, two_copies


def age_keys(days):
    run_sql(f"update acted_once set until_ms = until_ms - {days}::bigint * 86400000")


with two_copies():
    clerk = add_account("clerk")
    call(clerk, "POST", "/products", {"name": "Rice"})
    body = {"product_id": 1, "date": "2026-03-05", "units": 6, "amount": 18}
    first = send(clerk, "POST", "/purchases", body, key="k")
    assert first[0] == 201
    for days in [3, 26]:
        age_keys(days)
        assert send(clerk, "POST", "/purchases", body, copy=1, key="k") == first

    status, reply = send(clerk, "POST", "/purchases", body | {"units": 7}, copy=1, key="k")
    assert (status, reply["code"]) == (409, "key_reused")
    assert call(clerk, "GET", "/stock")["purchased"] == 18
