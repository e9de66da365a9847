#!/usr/bin/env python3
# Runs two copies of the built server on one database, and has their callers act at the same time.
from concurrent.futures import ThreadPoolExecutor
from harness import PORT, send, serving


def call(copy, method, path, body=None):
    return send(method, path, body, PORT + copy % 2)


def add_list(name, definition):
    assert call(0, "POST", "/lists", {"name": name, "owner_id": 1, "definition": definition})[0] == 201


def edit(copy, name, definition, version):
    return call(copy, "PUT", f"/lists/{name}/definition", {"version": version, "definition": definition})


# Each edit adds one link of a ring, so exactly one has to be refused.
def close_a_ring(pool, ring, size):
    names = [f"ring{ring}-{i}" for i in range(size)]
    for name in names:
        add_list(name, {"people": []})
    replies = list(pool.map(lambda i: edit(i, names[i], {"list": names[(i + 1) % size]}, 1), range(size)))
    assert [body["code"] for status, body in replies if status != 200] == ["circular"], replies


# The admin is always in "either", by one route or the other. An audience that mixed two versions of
# "switch" could miss them.
def freeze_during_edits(pool):
    add_list("switch", {"people": []})
    add_list("other", {"except": {"from": {"people": [1]}, "without": {"list": "switch"}}})
    add_list("either", {"union": [{"list": "switch"}, {"list": "other"}]})

    def flip():
        for version in range(1, 41):
            assert edit(version, "switch", {"people": [1] * (version % 2)}, version)[0] == 200

    def freeze(i):
        status, audience = call(i, "POST", "/audiences", {"message": f"m{i}", "to": {"list": "either"}})
        assert status == 201 and audience["size"] == 1, audience
        assert call(i + 1, "GET", f"/audiences/{audience['id']}/why/1")[1]["standing"] == "included"

    flipping = pool.submit(flip)
    list(pool.map(freeze, range(200)))
    flipping.result()


with serving(copies=2), ThreadPoolExecutor(8) as pool:
    for ring in range(21):
        close_a_ring(pool, ring, 2 + ring % 7)
    freeze_during_edits(pool)
