#!/usr/bin/env python3
"""Starts two copies at once on many names that have no keys yet, as after an upgrade. Then races
new look-alikes and renames through both, and tries the longest name allowed.

Set NAMES for a longer run."""
import os
import time
from concurrent.futures import ThreadPoolExecutor

from service import add_account, call, run_sql, send, timed, two_copies

NAMES = int(os.environ.get("NAMES", 50_000))


def save_older_names():
    """Saves "Shop 1" and so on, and then "shop 1" and so on. Their keys only get them past the rule."""
    statements = f"""
        with added as (
          insert into customer (name)
          select word || number
          from unnest(array['Shop ', 'shop ']) with ordinality words (word, place),
            generate_series(1, {NAMES // 2}) number
          order by place, number returning id)
        insert into name_key select 'customer', id, '' from added;
        delete from name_key;
        """
    run_sql(statements)


def taken_by(kind, id):
    return 409, {"error": f"{kind} {id} has that name", "code": "name_taken"}


def add(kind, name, copy=0):
    return send(clerk, "POST", f"/{kind}s", {"name": name}, copy)


def rename(kind, id, name, copy=0, key=None):
    return send(clerk, "POST", f"/{kind}s/{id}/rename", {"name": name}, copy, key)


def race_renames(kind):
    with ThreadPoolExecutor(3) as clerks:
        for number in range(50):
            first = clerks.submit(rename, kind, 1, f"Market {number}")
            second = clerks.submit(rename, kind, 2, f"MARKET {number}", 1)
            third = clerks.submit(add, kind, f"market {number}", number)
            replies = [each.result() for each in [first, second, third]]
            [id] = [body["id"] for status, body in replies if status in (200, 201)]
            assert replies.count(taken_by(kind, id)) == 2, replies

    sea_salt = timed("a rename", lambda: rename(kind, 2, "Sea salt", key=kind))
    assert sea_salt == (200, {"id": 2, "name": "Sea salt"})
    assert rename(kind, 2, "Rock salt")[0] == 200
    assert rename(kind, 2, "Sea salt", 1, key=kind) == sea_salt
    assert call(clerk, "GET", f"/{kind}s")["items"][1] == {"id": 2, "name": "Rock salt"}


def run():
    for number in [1, NAMES // 4, NAMES // 2]:
        assert add("customer", f"SHOP  {number}", number) == taken_by("customer", number)
    assert timed("a new name", lambda: add("customer", "New"))[0] == 201

    alikes = ["Deli", "deli", "DELI", "Deli ", " Deli", "dELI", "DeLi", "deli "]
    with ThreadPoolExecutor(8) as clerks:
        for kind in ["customer", "product"]:
            for prefix in [""] + [f"{number} " for number in range(50)]:
                replies = list(clerks.map(lambda at: add(kind, prefix + alikes[at], at), range(8)))
                [id] = [body["id"] for status, body in replies if status == 201]
                assert replies.count(taken_by(kind, id)) == 7, replies

    for kind in ["product", "customer"]:
        race_renames(kind)

    # Each of these musical notes is three characters, and 12 bytes, in a key.
    longest = "".join(chr(0x1D160 + number * number % 199 % 5) for number in range(200))
    added = call(clerk, "POST", "/customers", {"name": longest})
    assert added["name"] == longest
    assert add("customer", longest, 1) == taken_by("customer", added["id"])
    assert rename("customer", 1, longest) == taken_by("customer", added["id"])
    assert rename("product", 1, longest) == (200, {"id": 1, "name": longest})


with two_copies():
    clerk = add_account("clerk")
timed(f"{NAMES} names", save_older_names)
began = time.monotonic()
with two_copies():
    print(f"starting: {time.monotonic() - began:.2f} s", flush=True)
    run()
