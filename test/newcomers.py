#!/usr/bin/env python3
# Runs imports of 20,000 rows on the built server, while single changes to people keep coming.
import time
from concurrent.futures import ThreadPoolExecutor
from harness import call, send, serving, sql

KNOWN, NEW = 19_900, 100


def known(office):
    attributes = {"office": office, "team": "a", "grade": "b", "floor": "1", "desk": "2"}
    return [{"email": f"p{n}@example.com", "name": "P", "attributes": attributes} for n in range(KNOWN)]


# A script adds the import's own newcomers, one by one.
def add_during_import(pool, office):
    newcomers = [{"email": f"{office}{n}@example.com", "name": "New"} for n in range(NEW)]
    importing = pool.submit(call, "POST", "/people/import", {"people": known(office) + newcomers})
    added = 0
    for newcomer in newcomers:
        status, reply = send("POST", "/people", newcomer)
        assert status == 201 or (status, reply.get("code")) == (409, "email_taken"), (status, reply)
        added += status == 201
        if not importing.done():
            time.sleep(0.2)
    assert importing.result() == {"added": NEW - added, "changed": KNOWN, "unchanged": added}


with serving(), ThreadPoolExecutor(9) as pool:
    call("POST", "/people/import", {"people": known("north")})
    for turn, office in enumerate(["east", "south", "west"], 1):
        add_during_import(pool, office)
        assert int(sql("select count(*) from person")) == 1 + KNOWN + NEW * turn
