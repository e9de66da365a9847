#!/usr/bin/env python3
# Freezes audiences of 100,000 on the built server, while another sender freezes one person a second.
import threading, time
from concurrent.futures import ThreadPoolExecutor
from harness import call, send, serving, sql

PEOPLE, ROWS = 100_000, 20_000


def add_sender(name):
    id = call("POST", "/people", {"name": name, "email": f"{name}@example.com", "role": "sender"}, 201, timed=False)["id"]
    return call("POST", f"/people/{id}/token", status=201, timed=False)["token"]


def freeze(token, to, size):
    status, audience = send("POST", "/audiences", {"message": "Hello", "to": to}, token=token)
    assert status == 201 and audience["size"] == size, (to, status, audience)


def keep_freezing(token, stop):
    while not stop.is_set():
        freeze(token, {"people": [2]}, 1)
        stop.wait(1)


with serving(), ThreadPoolExecutor(1) as pool:
    for first in range(0, PEOPLE, ROWS):
        rows = [{"email": f"p{n}@example.com", "name": "P", "attributes": {"kind": "staff"}} for n in range(first, first + ROWS)]
        call("POST", "/people/import", {"people": rows})
    call("POST", "/lists", {"name": "all", "owner_id": 1, "definition": {"having": {"attribute": "kind", "values": ["staff"]}}}, 201)
    small, large = add_sender("small"), add_sender("large")
    for _ in range(100):
        freeze(small, {"people": [2]}, 1)
    sql("analyze person, attribute_set, audience, recipient")  # Postgres does this by itself, within the 75 s that the ticket waits.

    stop = threading.Event()
    stream = pool.submit(keep_freezing, small, stop)
    try:
        for _ in range(7):
            started = time.monotonic()
            freeze(large, {"list": "all"}, PEOPLE)
            print(f"{time.monotonic() - started:6.2f} s  an audience of everyone", flush=True)
    finally:
        stop.set()
    stream.result()

    # Each try uses up an id, so a gap shows one that had to start over.
    assert sql("select max(id) - count(*) from audience") == "0"
