#!/usr/bin/env python3
# Freezes audiences of 100,000 on the built server, while another sender freezes one person a second.
import threading
from concurrent.futures import ThreadPoolExecutor
from harness import add_list, add_user, call, freeze, having, serving, sql

PEOPLE, ROWS = 100_000, 20_000


def freeze_one(token):
    assert freeze({"people": [2]}, token=token)["size"] == 1


def keep_freezing(token, stop):
    while not stop.is_set():
        freeze_one(token)
        stop.wait(1)


with serving(), ThreadPoolExecutor(1) as pool:
    for first in range(0, PEOPLE, ROWS):
        rows = [{"email": f"p{n}@example.com", "name": "P", "attributes": {"kind": "staff"}} for n in range(first, first + ROWS)]
        call("POST", "/people/import", {"people": rows})
    add_list("all", having("kind", "staff"))
    (_, small), (_, large) = add_user("small", "sender"), add_user("large", "sender")
    for _ in range(100):
        freeze_one(small)

    # Postgres does this by itself after a minute or so, and then plans for tables with few audiences.
    sql("analyze person, attribute_set, audience, recipient")

    stop = threading.Event()
    stream = pool.submit(keep_freezing, small, stop)
    try:
        for _ in range(7):
            assert freeze({"list": "all"}, token=large)["size"] == PEOPLE
    finally:
        stop.set()
    stream.result()

    # Each try uses up an id, so a gap shows one that had to start over.
    assert sql("select max(id) - count(*) from audience") == "0"
