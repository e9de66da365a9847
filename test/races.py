#!/usr/bin/env python3
# Runs two copies of the built server on one database, and has their callers act at the same time.
import contextlib, subprocess
from concurrent.futures import ThreadPoolExecutor
from harness import PORT, PSQL, add_people, send, serving, sql, wait_until


def call(copy, method, path, body=None):
    return send(method, path, body, PORT + copy % 2)


def add_list(name, definition):
    assert call(0, "POST", "/lists", {"name": name, "owner_id": 1, "definition": definition})[0] == 201


def edit(copy, name, definition, version):
    return call(copy, "PUT", f"/lists/{name}/definition", {"version": version, "definition": definition})


# Each edit adds one link of a ring, so exactly one has to be refused.
def close_a_ring(pool, ring, size):
    names = [f"ring{ring}-{i}" for i in range(size)]
    for name in names:
        add_list(name, {"people": []})
    replies = list(pool.map(lambda i: edit(i, names[i], {"list": names[(i + 1) % size]}, 1), range(size)))
    assert [body["code"] for status, body in replies if status != 200] == ["circular"], replies


# The admin is always in "either", by one route or the other. An audience that mixed two versions of
# "switch" could miss them.
def freeze_during_edits(pool):
    add_list("switch", {"people": []})
    add_list("other", {"except": {"from": {"people": [1]}, "without": {"list": "switch"}}})
    add_list("either", {"union": [{"list": "switch"}, {"list": "other"}]})

    def flip():
        for version in range(1, 41):
            assert edit(version, "switch", {"people": [1] * (version % 2)}, version)[0] == 200

    def freeze(i):
        status, audience = call(i, "POST", "/audiences", {"message": f"m{i}", "to": {"list": "either"}})
        assert status == 201 and audience["size"] == 1, audience
        assert call(i + 1, "GET", f"/audiences/{audience['id']}/why/1")[1]["standing"] == "included"

    flipping = pool.submit(flip)
    list(pool.map(freeze, range(200)))
    flipping.result()


# Holds up any freeze once it has read the lists, and before it saves its recipients.
@contextlib.contextmanager
def recipients_locked():
    with subprocess.Popen(PSQL, stdin=subprocess.PIPE, stdout=subprocess.PIPE, text=True) as session:
        print("begin; lock recipient in share mode; select 'locked';", file=session.stdin, flush=True)
        assert session.stdout.readline() == "locked\n"
        yield


def is_freeze_waiting():
    return sql("""
        select count(*) from pg_locks join pg_database on database = pg_database.oid
        where datname = current_database() and relation = 'recipient'::regclass and not granted""") == "1"


# A large freeze takes seconds, so a write that made it start over could keep it from ever ending.
# Each other kind of write is made in the middle of one, to the sender, a recipient or the list.
def write_during_freezes(pool):
    add_people(2)
    add_list("news", {"people": [1, 2]})

    def freeze():
        return call(0, "POST", "/audiences", {"message": "News", "to": {"list": "news"}})[1]

    restarts = []
    for write in [
        ("POST", "/people", {"name": "Cy", "email": "cy@example.com"}),
        ("PATCH", "/people/1", {"name": "Ann", "email": "ann@example.com"}),
        ("PATCH", "/people/2", {"name": "Bo", "email": "bo@example.com", "role": "sender"}),
        ("POST", "/people/2/token"),
        ("POST", "/lists", {"name": "digest", "owner_id": 2, "definition": {"list": "news"}}),
        ("PUT", "/lists/news/definition", {"version": 1, "definition": {"people": [1, 2, 3]}}),
        ("PUT", "/lists/news/owner", {"owner_id": 2}),
        ("PUT", "/lists/news/opt-out"),
        ("DELETE", "/lists/news/opt-out"),
    ]:
        last = freeze()
        with recipients_locked():
            freezing = pool.submit(freeze)
            wait_until(is_freeze_waiting, "the freeze to begin")
            assert call(1, *write)[0] in (200, 201, 204), write

        # Each try uses up an id.
        if freezing.result()["id"] != last["id"] + 1:
            restarts.append(write)
    assert restarts == [], f"these made a freeze start over: {restarts}"


with serving(copies=2), ThreadPoolExecutor(8) as pool:
    for ring in range(21):
        close_a_ring(pool, ring, 2 + ring % 7)
    freeze_during_edits(pool)
    write_during_freezes(pool)
