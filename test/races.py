#!/usr/bin/env python3
# Runs two copies of the built server on one database, and has their callers act at the same time.
# Each scene starts on new servers with empty tables. To run just some, pass their names:
#     stet build && DATA=$(mktemp -d) PROGRAM=tmp/main PORT=8080 kit/bin/with-database test/races.py close_rings
import contextlib, http.client, itertools, json, pathlib, secrets, subprocess, sys, time
from concurrent.futures import ThreadPoolExecutor
from harness import PORT, PSQL, TOKEN, add_list, add_people, add_user, call, freeze, having, send, serving, sql, union, use_new_schema, wait_until

SCENES = {}


def scene(play):
    SCENES[play.__name__] = play
    return play


def edit(name, definition, version, copy):
    return send("PUT", f"/lists/{name}/definition", {"version": version, "definition": definition}, copy)


def standing(audience, id, copy=0):
    return call("GET", f"/audiences/{audience['id']}/why/{id}", copy=copy)["standing"]


def set_active(id, active):
    call("PATCH", f"/people/{id}", {"active": active}, 204, copy=1)


def find_person(email):
    return call("GET", f"/people?email={email}")["items"][0]


@contextlib.contextmanager
def holding(lock):
    with subprocess.Popen(PSQL, stdin=subprocess.PIPE, stdout=subprocess.PIPE, text=True) as session:
        print(f"begin; {lock}; select 'locked';", file=session.stdin, flush=True)
        assert session.stdout.readline() == "locked\n"
        yield


# Holds up any request when it comes to write to this table.
def locked(table):
    return holding(f"lock {table} in share mode")


def requests_waiting():
    return int(sql("select count(*) from pg_stat_activity where datname = current_database() and wait_event_type = 'Lock'"))


# Begins an import, and holds it up once it has written the people of its first batch. It's held as
# it comes to their attributes, so the first row is given one. Yields the future of its reply.
@contextlib.contextmanager
def held_import(pool, rows):
    people = [{**rows[0], "attributes": {"held": secrets.token_hex(4)}}, *rows[1:]]
    with locked("attribute_set"):
        importing = pool.submit(send, "POST", "/people/import", {"people": people})
        wait_until(lambda: requests_waiting() == 1, "the import to begin")
        yield importing


# Each edit adds one link of a ring, so exactly one has to be refused.
@scene
def close_rings(pool):
    for ring in range(21):
        size = 2 + ring % 7
        names = [f"ring{ring}-{i}" for i in range(size)]
        for name in names:
            add_list(name, {"people": []})
        replies = list(pool.map(lambda i: edit(names[i], {"list": names[(i + 1) % size]}, 1, i % 2), range(size)))
        assert [body["code"] for status, body in replies if status != 200] == ["circular"], replies


# The admin is always in "either", by one route or the other. An audience that mixed two versions of
# "switch" could miss them.
@scene
def freeze_during_edits(pool):
    add_list("switch", {"people": []})
    add_list("other", {"except": {"from": {"people": [1]}, "without": {"list": "switch"}}})
    add_list("either", union(["switch", "other"]))

    def flip():
        for version in range(1, 41):
            assert edit("switch", {"people": [1] * (version % 2)}, version, version % 2)[0] == 200

    def check(i):
        audience = freeze({"list": "either"}, copy=i % 2)
        assert audience["size"] == 1, audience
        assert standing(audience, 1, (i + 1) % 2) == "included"

    flipping = pool.submit(flip)
    list(pool.map(check, range(200)))
    flipping.result()


# A large freeze takes seconds, so a write that made it start over could keep it from ever ending.
# Each other kind of write is made in the middle of one, to the sender, a recipient or the list.
@scene
def write_during_freezes(pool):
    add_people(2)
    add_list("north", having("office", "north"))
    add_list("news", {"union": [{"people": [1, 2]}, {"list": "north"}]})

    restarts = []
    for write in [
        ("POST", "/people", {"name": "Cy", "email": "cy@example.com"}),
        ("PATCH", "/people/1", {"name": "Ann", "email": "ann@example.com"}),
        ("PATCH", "/people/2", {"name": "Bo", "email": "bo@example.com", "role": "sender"}),
        ("POST", "/people/2/token"),
        ("PATCH", "/people/2", {"attributes": {"office": "north"}}),
        ("POST", "/people/import", {"people": [{"name": "Bob", "email": "bo@example.com", "attributes": {"office": "south"}}]}),
        ("PATCH", "/people/2", {"active": False}),
        ("POST", "/people/import", {"people": [{"name": "Bob", "email": "bo@example.com", "active": True}]}),
        ("POST", "/lists", {"name": "digest", "owner_id": 2, "definition": {"list": "news"}}),
        ("PUT", "/lists/news/definition", {"version": 1, "definition": {"people": [1, 2, 3]}}),
        ("PUT", "/lists/news/owner", {"owner_id": 2}),
        ("PUT", "/lists/news/opt-out"),
        ("DELETE", "/lists/news/opt-out"),
    ]:
        last = freeze({"list": "news"})
        with locked("recipient"):
            freezing = pool.submit(freeze, {"list": "news"})
            wait_until(lambda: requests_waiting() == 1, "the freeze to begin")
            assert send(*write, copy=1)[0] in (200, 201, 204), write

        # Each try uses up an id.
        if freezing.result()["id"] != last["id"] + 1:
            restarts.append(write)
    assert restarts == [], f"these made a freeze start over: {restarts}"


# No other audience may make a freeze start over, alone or along with any other kind of write. The
# first is held up once it has written its recipients, as it checks that one of them exists.
@scene
def freeze_during_freezes(pool):
    held, _ = add_user("held", "staff")
    _, other_sender = add_user("other", "staff")
    cy, _ = add_user("cy", "member")
    add_list("both", {"people": [1, held]})
    for _ in range(25):
        freeze({"list": "both"})
    sql("analyze audience, recipient, acted_once")  # They're small, so Postgres will scan them.
    turns = itertools.count()

    def new_key(has_key):
        return {"idempotency-key": f"k{next(turns)}"} if has_key else {}

    writes = {
        "nothing": lambda: (200,),
        "opt-out": lambda: send("PUT", "/lists/both/opt-out", token=other_sender),
        "return": lambda: send("DELETE", "/lists/both/opt-out", token=other_sender),
        "edit": lambda: edit("both", {"people": [1, held]}, call("GET", "/lists/both", copy=1)["version"], 1),
        "patch": lambda: send("PATCH", f"/people/{cy}", {"name": f"Cy {next(turns)}"}, copy=1),
        "import": lambda: send("POST", "/people/import", {"people": [{"name": "Cy", "email": "cy@example.com"}]}, copy=1),
    }
    restarts = []
    for token, has_key, kind in itertools.product([TOKEN, other_sender], [False, True], writes):
        last = freeze({"people": []})["id"]
        with holding(f"do $$ begin perform from person where id = {held} for update; end $$"):
            freezing = pool.submit(freeze, {"list": "both"}, headers=new_key(has_key))
            wait_until(lambda: requests_waiting() == 1, "the freeze to begin")
            assert writes[kind]()[0] in (200, 204), kind
            ids = [freeze({"people": [1]}, copy=copy, token=token, headers=new_key(has_key))["id"] for copy in (0, 1)]

        assert freezing.result()["size"] == 2
        if [freezing.result()["id"], *ids] != [last + 1, last + 2, last + 3]:
            restarts.append((token == TOKEN, has_key, kind))
    assert restarts == [], f"{len(restarts)} made a freeze start over: {restarts}"


# An import comes between working an audience out and saving it. The audience has none of it.
@scene
def import_during_freeze(pool):
    def move(office):
        rows = [{"name": f"Jo {office}", "email": "jo@example.com", "attributes": {"site": office}}]
        call("POST", "/people/import", {"people": rows}, copy=1)

    move("north")
    with locked("audience"):
        freezing = pool.submit(freeze, having("site", "north"))
        wait_until(lambda: requests_waiting() == 1, "the freeze to begin")
        move("south")

    audience = freezing.result()
    [jo] = call("GET", f"/audiences/{audience['id']}/recipients")["items"]
    assert jo["name"] == "Jo north" and standing(audience, jo["id"]) == "included"


# No write may make a large import start over. It's held up in its first batch, and renames Bo in a
# later one.
@scene
def write_during_imports(pool):
    bo, _ = add_user("bo", "sender")
    call("PATCH", f"/people/{bo}", {"attributes": {"office": "south"}}, 204)

    restarts = []
    for turn, write in enumerate([
        ("POST", "/people", {"name": "Di", "email": "di@example.com"}),
        ("PATCH", f"/people/{bo}", {"role": "member"}),
        ("PATCH", f"/people/{bo}", {"attributes": {"grade": "manager"}}),
        ("POST", f"/people/{bo}/token"),
        ("POST", "/people/import", {"people": [{"name": "Bo", "email": "bo@example.com"}]}),
        ("PATCH", f"/people/{bo}", {"active": False}),
    ]):
        rows = [{"name": "New", "email": f"new{turn}-{n}@example.com"} for n in range(1_000)]
        rows.append({"name": f"Bo {turn}", "email": "bo@example.com", "attributes": {"turn": str(turn)}})
        last = int(sql("select nextval('person_id_seq')"))
        with held_import(pool, rows) as importing:
            writing = pool.submit(send, *write, copy=1)
            wait_until(lambda: writing.done() or requests_waiting() == 2, "the write to begin")

        assert importing.result() == (200, {"added": 1_000, "changed": 1, "unchanged": 0})
        assert writing.result()[0] in (200, 201, 204), write
        if find_person(f"new{turn}-0@example.com")["id"] != last + 1:
            restarts.append(write)
    assert restarts == [], f"these made an import start over: {restarts}"

    saved = find_person("bo@example.com")
    assert saved["attributes"] == {"office": "south", "grade": "manager", "turn": "5"} and not saved["active"]


# The admin has room for 50 of the 60, whether they come in an import or a patch.
@scene
def fill_attributes(pool):
    def give(i):
        attributes = {f"a{i}": "x"}
        if i % 3:
            return send("PATCH", "/people/1", {"attributes": attributes}, copy=i % 2)[0]
        rows = [{"name": "admin", "email": "admin@example.invalid", "attributes": attributes}]
        return send("POST", "/people/import", {"people": rows}, copy=i % 2)[0]

    statuses = list(pool.map(give, range(60)))
    assert statuses.count(400) == 10, statuses
    assert call("GET", "/me")["attributes"] == {f"a{i}": "x" for i in range(60) if statuses[i] != 400}


# Sue begins a request to every route, and holds back the end of each until she's been switched off.
# The requests are for the scene that `with_sue` sets up in src/scenes.tests, so this does the same.
@scene
def finish_requests_late(_):
    sue, token = add_user("sue", "staff")
    bo, _ = add_user("bo", "member")
    call("POST", "/lists", {"name": "news", "owner_id": bo, "definition": {"people": [sue, bo]}}, 201)
    freeze({"list": "news"}, token=token)

    samples = json.loads(pathlib.Path(__file__).with_name("routes.json").read_text())
    held = []
    for sample in samples["writes"] + samples["reads"]:
        data = json.dumps(sample["body"]).encode()
        connection = http.client.HTTPConnection("127.0.0.1", PORT, timeout=60)
        headers = {"authorization": f"Bearer {token}", "content-type": "application/json", "content-length": len(data)}
        connection.request(sample["method"], sample["path"], data[:-1], headers)
        held.append((sample, connection))

    time.sleep(1)  # Nothing shows when they've been signed in.
    set_active(sue, False)
    served = []
    for sample, connection in held:
        connection.send(b"}")
        if connection.getresponse().status != 401:
            served.append(sample)
    assert served == [], f"these served someone who was switched off: {served}"


# Sid asks to be active while he still is, and that waits for the import that switches him off.
@scene
def wait_for_own_switch(pool):
    sid, token = add_user("sid", "staff")
    with held_import(pool, [{"name": "sid", "email": "sid@example.com", "active": False}]) as importing:
        patching = pool.submit(send, "PATCH", f"/people/{sid}", {"active": True}, copy=1, token=token)
        wait_until(lambda: requests_waiting() == 2, "the patch to begin")

    assert importing.result()[0] == 200 and patching.result()[0] == 401
    assert send("GET", "/me", token=token)[0] == 401


# The admin's change waits for an import, and so does a request by the person whom it's about. That
# came later, so it's refused, whether the import is saved or fails in its last row.
@scene
def wait_for_own_loss(pool):
    cy, _ = add_user("cy", "member")
    turns = itertools.product(
        [("PATCH", "", {"role": "member"}, 403), ("POST", "/token", {}, 401), ("PATCH", "", {"active": False}, 401)],
        [
            ("POST", "/people", {"name": "Late", "email": "late@example.com"}),
            ("PATCH", f"/people/{cy}", {"name": "Late"}),
            ("PATCH", "/people/{}", {"name": "Late", "role": "staff", "active": True}),
            ("POST", "/people/{}/token", {}),
            ("POST", "/people/import", {"people": [{"name": "Late", "email": "late@example.com"}]}),
        ],
        [200, 400],
    )
    wrong = []
    for turn, ((method, part, body, refusal), late, imported) in enumerate(turns):
        id, token = add_user(f"loser{turn}", "staff")
        rows = [{"name": "Row", "email": f"row{n}@example.com"} for n in range(300)]
        with held_import(pool, rows + rows[: imported == 400]) as importing:
            changing = pool.submit(send, method, f"/people/{id}{part}", body)
            wait_until(lambda: requests_waiting() == 2, "the admin's change to begin")
            asking = pool.submit(send, late[0], late[1].format(id), late[2], copy=1, token=token)
            wait_until(lambda: asking.done() or requests_waiting() == 3, "the late request to begin")

        assert importing.result()[0] == imported and changing.result()[0] in (201, 204)
        if asking.result()[0] != refusal:
            wrong.append((body, late[:2], imported, asking.result()[0]))
    assert wrong == [], f"these used what their caller had lost: {wrong}"
    assert sql("select count(*) from person where name = 'Late'") == "0"


# Whichever side of a switch an audience falls on, its explanation has to agree.
@scene
def freeze_during_switches(pool):
    flo, _ = add_user("flo", "staff")

    def flip():
        for turn in range(60):
            set_active(flo, turn % 2 == 1)

    flipping = pool.submit(flip)
    audiences = list(pool.map(lambda i: freeze({"people": [1, flo]}, copy=i % 2), range(200)))
    flipping.result()
    for audience in audiences:
        assert (audience["size"], standing(audience, flo)) in [(2, "included"), (1, "left_out")], audience


for name in sys.argv[1:] or SCENES:
    print(name, flush=True)
    use_new_schema(name)
    with serving(copies=2), ThreadPoolExecutor(8) as pool:
        SCENES[name](pool)
