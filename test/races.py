#!/usr/bin/env python3
# Runs two copies of the built server on one database, and has their callers act at the same time.
import contextlib, http.client, itertools, json, subprocess, time
from concurrent.futures import ThreadPoolExecutor
from harness import PORT, PSQL, TOKEN, add_list, add_people, add_user, send, serving, sql, wait_until


def call(copy, method, path, body=None):
    return send(method, path, body, copy % 2)


def edit(copy, name, definition, version):
    return call(copy, "PUT", f"/lists/{name}/definition", {"version": version, "definition": definition})


# Each edit adds one link of a ring, so exactly one has to be refused.
def close_a_ring(pool, ring, size):
    names = [f"ring{ring}-{i}" for i in range(size)]
    for name in names:
        add_list(name, {"people": []})
    replies = list(pool.map(lambda i: edit(i, names[i], {"list": names[(i + 1) % size]}, 1), range(size)))
    assert [body["code"] for status, body in replies if status != 200] == ["circular"], replies


# The admin is always in "either", by one route or the other. An audience that mixed two versions of
# "switch" could miss them.
def freeze_during_edits(pool):
    add_list("switch", {"people": []})
    add_list("other", {"except": {"from": {"people": [1]}, "without": {"list": "switch"}}})
    add_list("either", {"union": [{"list": "switch"}, {"list": "other"}]})

    def flip():
        for version in range(1, 41):
            assert edit(version, "switch", {"people": [1] * (version % 2)}, version)[0] == 200

    def freeze(i):
        status, audience = call(i, "POST", "/audiences", {"message": f"m{i}", "to": {"list": "either"}})
        assert status == 201 and audience["size"] == 1, audience
        assert call(i + 1, "GET", f"/audiences/{audience['id']}/why/1")[1]["standing"] == "included"

    flipping = pool.submit(flip)
    list(pool.map(freeze, range(200)))
    flipping.result()


@contextlib.contextmanager
def holding(lock):
    with subprocess.Popen(PSQL, stdin=subprocess.PIPE, stdout=subprocess.PIPE, text=True) as session:
        print(f"begin; {lock}; select 'locked';", file=session.stdin, flush=True)
        assert session.stdout.readline() == "locked\n"
        yield


# Holds up any request when it comes to write to this table.
def locked(table):
    return holding(f"lock {table} in share mode")


def requests_waiting():
    return int(sql("select count(*) from pg_stat_activity where datname = current_database() and wait_event_type = 'Lock'"))


# A large freeze takes seconds, so a write that made it start over could keep it from ever ending.
# Each other kind of write is made in the middle of one, to the sender, a recipient or the list.
def write_during_freezes(pool):
    add_people(2)
    add_list("north", {"having": {"attribute": "office", "values": ["north"]}})
    add_list("news", {"union": [{"people": [1, 2]}, {"list": "north"}]})

    def freeze():
        return call(0, "POST", "/audiences", {"message": "News", "to": {"list": "news"}})[1]

    restarts = []
    for write in [
        ("POST", "/people", {"name": "Cy", "email": "cy@example.com"}),
        ("PATCH", "/people/1", {"name": "Ann", "email": "ann@example.com"}),
        ("PATCH", "/people/2", {"name": "Bo", "email": "bo@example.com", "role": "sender"}),
        ("POST", "/people/2/token"),
        ("PATCH", "/people/2", {"attributes": {"office": "north"}}),
        ("POST", "/people/import", {"people": [{"name": "Bob", "email": "bo@example.com", "attributes": {"office": "south"}}]}),
        ("PATCH", "/people/2", {"active": False}),
        ("POST", "/people/import", {"people": [{"name": "Bob", "email": "bo@example.com", "active": True}]}),
        ("POST", "/lists", {"name": "digest", "owner_id": 2, "definition": {"list": "news"}}),
        ("PUT", "/lists/news/definition", {"version": 1, "definition": {"people": [1, 2, 3]}}),
        ("PUT", "/lists/news/owner", {"owner_id": 2}),
        ("PUT", "/lists/news/opt-out"),
        ("DELETE", "/lists/news/opt-out"),
    ]:
        last = freeze()
        with locked("recipient"):
            freezing = pool.submit(freeze)
            wait_until(lambda: requests_waiting() == 1, "the freeze to begin")
            assert call(1, *write)[0] in (200, 201, 204), write

        # Each try uses up an id.
        if freezing.result()["id"] != last["id"] + 1:
            restarts.append(write)
    assert restarts == [], f"these made a freeze start over: {restarts}"


# Nor may another audience, alone or along with any other kind of write. The first is held up once
# it has written its recipients, as it checks that one of them exists.
def freeze_during_freezes(pool):
    held, _ = add_user("held", "staff")
    _, other_sender = add_user("other", "staff")
    add_list("both", {"people": [1, held]})
    sql("analyze audience, recipient, acted_once")  # They're still small, so Postgres will scan them.
    turns = itertools.count()

    def freeze(copy, to, token, has_key):
        headers = {"idempotency-key": f"k{next(turns)}"} if has_key else {}
        status, audience = send("POST", "/audiences", {"message": "News", "to": to}, copy, token, headers)
        assert status == 201, audience
        return audience

    def edit_both():
        return edit(1, "both", {"people": [1, held]}, call(1, "GET", "/lists/both")[1]["version"])

    writes = {
        "nothing": lambda: (200,),
        "opt-out": lambda: send("PUT", "/lists/both/opt-out", token=other_sender),
        "return": lambda: send("DELETE", "/lists/both/opt-out", token=other_sender),
        "edit": edit_both,
        "patch": lambda: call(1, "PATCH", "/people/3", {"name": f"Cy {next(turns)}"}),
        "import": lambda: call(1, "POST", "/people/import", {"people": [{"name": "Cy", "email": "cy@example.com"}]}),
    }
    restarts = []
    for token, has_key, kind in itertools.product([TOKEN, other_sender], [False, True], writes):
        last = freeze(0, {"people": []}, TOKEN, False)["id"]
        with holding(f"do $$ begin perform from person where id = {held} for update; end $$"):
            freezing = pool.submit(freeze, 0, {"list": "both"}, TOKEN, has_key)
            wait_until(lambda: requests_waiting() == 1, "the freeze to begin")
            assert writes[kind]()[0] in (200, 204), kind
            ids = [freeze(copy, {"people": [1]}, token, has_key)["id"] for copy in (0, 1)]

        assert freezing.result()["size"] == 2
        if [freezing.result()["id"], *ids] != [last + 1, last + 2, last + 3]:
            restarts.append((token == TOKEN, has_key, kind))
    assert restarts == [], f"{len(restarts)} made a freeze start over: {restarts}"


# An import comes between working an audience out and saving it. The audience has none of it.
def import_during_freeze(pool):
    def move(office):
        rows = [{"name": f"Jo {office}", "email": "jo@example.com", "attributes": {"site": office}}]
        assert call(1, "POST", "/people/import", {"people": rows})[0] == 200

    move("north")
    with locked("audience"):
        to = {"having": {"attribute": "site", "values": ["north"]}}
        freezing = pool.submit(call, 0, "POST", "/audiences", {"message": "North", "to": to})
        wait_until(lambda: requests_waiting() == 1, "the freeze to begin")
        move("south")

    path = f"/audiences/{freezing.result()[1]['id']}"
    [jo] = call(0, "GET", f"{path}/recipients")[1]["items"]
    assert jo["name"] == "Jo north" and call(0, "GET", f"{path}/why/{jo['id']}")[1]["standing"] == "included"


# No write may make a large import start over either. It's held up in its first batch, and renames Bo in a later one.
def write_during_imports(pool):
    def next_id():
        return int(sql("select nextval('person_id_seq')"))

    restarts = []
    for turn, write in enumerate([
        ("POST", "/people", {"name": "Di", "email": "di@example.com"}),
        ("PATCH", "/people/2", {"role": "member"}),
        ("PATCH", "/people/2", {"attributes": {"grade": "manager"}}),
        ("POST", "/people/2/token"),
        ("POST", "/people/import", {"people": [{"name": "Bo", "email": "bo@example.com"}]}),
        ("PATCH", "/people/2", {"active": False}),
    ]):
        rows = [{"name": "New", "email": f"new{turn}-{n}@example.com"} for n in range(1_000)]
        rows.append({"name": f"Bo {turn}", "email": "bo@example.com", "attributes": {"turn": str(turn)}})
        last = next_id()
        with locked("attribute_set"):
            importing = pool.submit(call, 0, "POST", "/people/import", {"people": rows})
            wait_until(lambda: requests_waiting() == 1, "the import to begin")
            writing = pool.submit(call, 1, *write)
            wait_until(lambda: writing.done() or requests_waiting() == 2, "the write to begin")

        assert importing.result() == (200, {"added": 1_000, "changed": 1, "unchanged": 0})
        assert writing.result()[0] in (200, 201, 204), write
        if call(0, "GET", f"/people?email=new{turn}-0@example.com")[1]["items"][0]["id"] != last + 1:
            restarts.append(write)
    assert restarts == [], f"these made an import start over: {restarts}"

    bo = call(0, "GET", "/people?email=bo@example.com")[1]["items"][0]
    assert bo["attributes"] == {"office": "south", "grade": "manager", "turn": "5"} and not bo["active"]


# The admin has room for 50 of the 60, whether they come in an import or a patch.
def fill_attributes(pool):
    def give(i):
        attributes = {f"a{i}": "x"}
        if i % 3:
            return call(i, "PATCH", "/people/1", {"attributes": attributes})[0]
        return call(i, "POST", "/people/import", {"people": [{"name": "Ann", "email": "ann@example.com", "attributes": attributes}]})[0]

    statuses = list(pool.map(give, range(60)))
    assert statuses.count(400) == 10, statuses
    assert call(0, "GET", "/me")[1]["attributes"] == {f"a{i}": "x" for i in range(60) if statuses[i] != 400}


def set_active(id, active):
    assert call(1, "PATCH", f"/people/{id}", {"active": active})[0] == 204


# Sue begins a request to every route, and holds back the end of each until she's been switched off.
def finish_requests_late():
    sue, token = add_user("sue", "staff")
    nobody = {"people": []}
    held = []
    for method, path, body in [
        ("PATCH", f"/people/{sue}", {"active": True}),
        ("POST", "/people", {"name": "Al", "email": "al@example.com", "role": "staff"}),
        ("POST", "/people/2/token", {}),
        ("POST", "/people/import", nobody),
        ("POST", "/people/import/preview", nobody),
        ("POST", "/lists", {"name": "late", "owner_id": 1}),
        ("POST", "/lists/north/preview", {"definition": nobody}),
        ("PUT", "/lists/north/definition", {"definition": nobody, "version": 1}),
        ("PUT", "/lists/north/owner", {"owner_id": sue}),
        ("PUT", "/lists/north/opt-out", {}),
        ("DELETE", "/lists/north/opt-out", {}),
        ("POST", "/audiences", {"message": "Bye", "to": nobody}),
        *[("GET", path, {}) for path in ["/me", "/me/opt-outs", "/people", "/lists", "/audiences"]],
        *[("GET", path + part, {}) for path in ["/lists/north", "/audiences/1"] for part in ["", "/recipients", "/why/1"]],
    ]:
        data = json.dumps(body).encode()
        connection = http.client.HTTPConnection("127.0.0.1", PORT, timeout=60)
        headers = {"authorization": f"Bearer {token}", "content-type": "application/json", "content-length": len(data)}
        connection.request(method, path, data[:-1], headers)
        held.append((f"{method} {path}", connection))

    time.sleep(1)  # Nothing shows when they've been signed in.
    set_active(sue, False)
    served = []
    for route, connection in held:
        connection.send(b"}")
        if connection.getresponse().status != 401:
            served.append(route)
    assert served == [], f"these served someone who was switched off: {served}"


# Sid asks to be active while he still is, and that waits for the import that switches him off.
def wait_for_own_switch(pool):
    sid, token = add_user("sid", "staff")
    with locked("attribute_set"):
        rows = [{"name": "sid", "email": "sid@example.com", "active": False}]
        importing = pool.submit(call, 0, "POST", "/people/import", {"people": rows})
        wait_until(lambda: requests_waiting() == 1, "the import to begin")
        patching = pool.submit(send, "PATCH", f"/people/{sid}", {"active": True}, 1, token)
        wait_until(lambda: requests_waiting() == 2, "the patch to begin")

    assert importing.result()[0] == 200 and patching.result()[0] == 401
    assert send("GET", "/me", token=token)[0] == 401


# The admin's change waits for an import, and so does a request by the person whom it's about. That
# came later, so it's refused, whether the import is saved or fails in its last row.
def wait_for_own_loss(pool):
    turns = itertools.product(
        [("PATCH", "", {"role": "member"}, 403), ("POST", "/token", {}, 401), ("PATCH", "", {"active": False}, 401)],
        [
            ("POST", "/people", {"name": "Late", "email": "late@example.com"}),
            ("PATCH", "/people/3", {"name": "Late"}),
            ("PATCH", "/people/{}", {"name": "Late", "role": "staff", "active": True}),
            ("POST", "/people/{}/token", {}),
            ("POST", "/people/import", {"people": [{"name": "Late", "email": "late@example.com"}]}),
        ],
        [200, 400],
    )
    wrong = []
    for turn, ((method, part, body, refusal), late, imported) in enumerate(turns):
        id, token = add_user(f"loser{turn}", "staff")
        rows = [{"name": "Row", "email": f"row{n}@example.com"} for n in range(300)]
        with locked("attribute_set"):
            importing = pool.submit(call, 0, "POST", "/people/import", {"people": rows + rows[: imported == 400]})
            wait_until(lambda: requests_waiting() == 1, "the import to begin")
            changing = pool.submit(call, 0, method, f"/people/{id}{part}", body)
            wait_until(lambda: requests_waiting() == 2, "the admin's change to begin")
            asking = pool.submit(send, late[0], late[1].format(id), late[2], 1, token)
            wait_until(lambda: asking.done() or requests_waiting() == 3, "the late request to begin")

        assert importing.result()[0] == imported and changing.result()[0] in (201, 204)
        if asking.result()[0] != refusal:
            wrong.append((body, late[:2], imported, asking.result()[0]))
    assert wrong == [], f"these used what their caller had lost: {wrong}"
    assert sql("select count(*) from person where name = 'Late'") == "0"


# Whichever side of a switch an audience falls on, its explanation has to agree.
def freeze_during_switches(pool):
    flo, _ = add_user("flo", "staff")

    def flip():
        for turn in range(60):
            set_active(flo, turn % 2 == 1)

    def freeze(i):
        status, audience = call(i, "POST", "/audiences", {"message": f"m{i}", "to": {"people": [1, flo]}})
        assert status == 201, audience
        return audience

    flipping = pool.submit(flip)
    audiences = list(pool.map(freeze, range(200)))
    flipping.result()
    for audience in audiences:
        standing = call(0, "GET", f"/audiences/{audience['id']}/why/{flo}")[1]["standing"]
        assert (audience["size"], standing) in [(2, "included"), (1, "left_out")], audience


with serving(copies=2), ThreadPoolExecutor(8) as pool:
    for ring in range(21):
        close_a_ring(pool, ring, 2 + ring % 7)
    write_during_freezes(pool)
    freeze_during_freezes(pool)
    freeze_during_edits(pool)
    import_during_freeze(pool)
    write_during_imports(pool)
    fill_attributes(pool)
    finish_requests_late()
    wait_for_own_switch(pool)
    wait_for_own_loss(pool)
    freeze_during_switches(pool)
