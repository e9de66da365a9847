#!/usr/bin/env python3
# Runs imports of 20,000 rows on the built server, while single changes to people keep coming.
import itertools, threading, time
from concurrent.futures import ThreadPoolExecutor
from harness import call, send, serving, sql

KNOWN, NEW = 19_900, 100


def known(office):
    attributes = {"office": office, "team": "a", "grade": "b", "floor": "1", "desk": "2"}
    return [{"email": f"p{n}@example.com", "name": "P", "attributes": attributes} for n in range(KNOWN)]


# A script adds the import's own newcomers, one by one.
def add_during_import(pool, office):
    newcomers = [{"email": f"{office}{n}@example.com", "name": "New"} for n in range(NEW)]
    importing = pool.submit(call, "POST", "/people/import", {"people": known(office) + newcomers})
    added = 0
    for newcomer in newcomers:
        status, reply = send("POST", "/people", newcomer)
        assert status == 201 or (status, reply.get("code")) == (409, "email_taken"), (status, reply)
        added += status == 201
        if not importing.done():
            time.sleep(0.2)
    assert importing.result() == {"added": NEW - added, "changed": KNOWN, "unchanged": added}


# Eight callers keep making one kind of change, to the people in the import's last rows. Each try at
# the import uses up an id on its first row, so a gap in the ids shows that it had to start over.
def change_during_imports(pool):
    last = [(KNOWN + 1 - n, f"p{KNOWN - 1 - n}@example.com") for n in range(8)]
    changes = {
        "add": lambda id, email, n: ("POST", "/people", {"name": "A", "email": f"{n}{email}"}),
        "rename": lambda id, email, n: ("PATCH", f"/people/{id}", {"name": f"P{n}"}),
        "move": lambda id, email, n: ("PATCH", f"/people/{id}", {"attributes": {"desk": f"d{n}"}}),
        "switch": lambda id, email, n: ("PATCH", f"/people/{id}", {"active": n % 2 == 1}),
        "token": lambda id, email, n: ("POST", f"/people/{id}/token"),
    }

    def keep_changing(change, person, stop):
        for n in itertools.takewhile(lambda _: not stop.is_set(), itertools.count()):
            reply = send(*change(*person, n))
            assert reply[0] in (201, 204), reply

    def ids_skipped():
        return sql("select (select last_value from person_id_seq) - count(*) from person")

    for kind, change in changes.items():
        skipped, stop = ids_skipped(), threading.Event()
        callers = [pool.submit(keep_changing, change, person, stop) for person in last]
        try:
            counts = call("POST", "/people/import", {"people": [{"email": f"{kind}@example.com", "name": "K"}] + known(kind)})
        finally:
            stop.set()
        assert counts == {"added": 1, "changed": KNOWN, "unchanged": 0}
        for caller in callers:
            caller.result()
        assert ids_skipped() == skipped, f"a stream of '{kind}' made an import start over"


with serving(), ThreadPoolExecutor(9) as pool:
    call("POST", "/people/import", {"people": known("north")})
    for turn, office in enumerate(["east", "south", "west"], 1):
        add_during_import(pool, office)
        assert int(sql("select count(*) from person")) == 1 + KNOWN + NEW * turn
    change_during_imports(pool)
