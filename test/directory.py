#!/usr/bin/env python3
# Runs the built server on imports of 20,000 people.
import http.client, json, string
from concurrent.futures import ThreadPoolExecutor, wait
from harness import PORT, TOKEN, add_list, call, freeze, having, serving, sql

ROWS, TEAMS, MAX_BODY = 20_000, 200, 8 << 20
SECONDS = 10  # Only the largest requests may take longer.
emails = [f"p{n}@example.com" for n in range(ROWS)]


def records(attributes_of, count=ROWS):
    return {"people": [{"email": email, "name": "P", "attributes": attributes_of(n)} for n, email in enumerate(emails[:count])]}


def move_to(office):
    return records(lambda _: {"office": office})


def counts(added=0, changed=0, unchanged=0):
    return {"added": added, "changed": changed, "unchanged": unchanged}


# Postgres keeps a statement's plan, and one that was made for a small directory reads all of it.
def start_small():
    call("POST", "/people/import", records(lambda _: {"office": "start"}, 20))
    sql("analyze")
    for n in range(12):
        for path in ["/people/import/preview", "/people/import"]:
            call("POST", path, records(lambda _: {"office": f"start{n}"}, 20))
        freeze(having("office", f"start{n}"), within=SECONDS)


def load():
    staff = records(lambda n: {"office": "west", "team": f"t{n % TEAMS}", "grade": "a", "floor": "1", "desk": f"d{n}"})
    assert call("POST", "/people/import", staff, within=SECONDS) == counts(added=ROWS - 20, changed=20)
    assert call("POST", "/people/import", staff, within=SECONDS) == counts(unchanged=ROWS)
    assert sql("select email from person where id > 1 order by id").split() == emails
    for n in range(TEAMS):
        add_list(f"team{n}", having("team", f"t{n}"), within=SECONDS)
    add_list("west", having("office", "west"), within=SECONDS)
    assert freeze({"list": "west"}, within=SECONDS)["size"] == ROWS


def preview_a_move():
    west = {"list": "west", "joining_count": 0, "leaving_count": ROWS, "joining": []}
    for query, shown in [("", emails[:100]), ("?list=west", emails)]:
        preview = call("POST", f"/people/import/preview{query}", move_to("east"), within=SECONDS)
        assert preview == {**counts(changed=ROWS), "lists": [{**west, "leaving": shown}]}


# Audiences are frozen, and the list is read, for as long as each move takes.
def freeze_during_moves(pool):
    for office in ["east", "west"]:
        moving = pool.submit(call, "POST", "/people/import", move_to(office), within=SECONDS)
        freezing = pool.submit(freeze, {"list": "west"}, within=SECONDS)
        while wait([moving], timeout=0.1).not_done:
            ends = freeze({"overlap": [{"list": "west"}, {"people": [2, ROWS + 1]}]}, within=SECONDS)
            assert ends["size"] in (0, 2)
            page = call("GET", "/lists/west/recipients")["items"]
            assert [person["email"] for person in page] in ([], emails[:1000])

        assert moving.result() == counts(changed=ROWS)
        audience = freezing.result()
        assert audience["size"] in (0, ROWS)
        for id in [2, ROWS + 1]:
            standing = call("GET", f"/audiences/{audience['id']}/why/{id}")["standing"]
            assert standing == ("included" if audience["size"] else "left_out")


# Everyone leaves, and comes back. An audience that's frozen meanwhile has all of them or none.
def switch_everyone(pool):
    add_list("named", {"people": list(range(2, ROWS + 2))}, within=SECONDS)
    for active, way in [(False, "leaving"), (True, "joining")]:
        switch = {"people": [{"email": email, "name": "P", "active": active} for email in emails]}
        preview = call("POST", "/people/import/preview", switch, within=SECONDS)
        assert {each["list"]: each[f"{way}_count"] for each in preview["lists"]} == {
            "named": ROWS, "west": ROWS, **{f"team{n}": ROWS // TEAMS for n in range(TEAMS)}}

        freezing = pool.submit(freeze, {"list": "named"}, within=SECONDS)
        assert call("POST", "/people/import", switch, within=SECONDS) == counts(changed=ROWS)
        assert freezing.result()["size"] in (0, ROWS)
        assert freeze({"union": [{"list": "named"}, {"list": "west"}]}, within=SECONDS)["size"] == ROWS * active


# Each row has as many attributes as fit in 8 MiB, and one list selects by them all.
def send_the_largest():
    names = string.ascii_lowercase + string.digits[:9]
    add_list("all", {"overlap": [having(name, "x") for name in names]}, within=SECONDS)
    largest = records(lambda _: dict.fromkeys(names, "x"))
    assert MAX_BODY - 10 * ROWS < len(json.dumps(largest)) <= MAX_BODY

    preview = call("POST", "/people/import/preview", largest)
    assert [(each["list"], each["joining_count"]) for each in preview["lists"]] == [("all", ROWS)]
    assert call("POST", "/people/import", largest) == counts(changed=ROWS)
    assert freeze({"list": "all"})["size"] == ROWS


# A small import has to read and write all that its people already have.
def change_the_fullest():
    fullest = {f"{n:064}": "\U0001f600" * 200 for n in range(50)}
    people = [{"email": f"full{n}@example.com", "name": "P"} for n in range(1_000)]
    for at in range(0, len(people), 50):
        call("POST", "/people/import", {"people": [{**row, "attributes": fullest} for row in people[at : at + 50]]})

    small = {"people": [{**row, "attributes": {"0" * 64: "x"}} for row in people]}
    assert call("POST", "/people/import/preview", small) == {**counts(changed=len(people)), "lists": []}
    assert call("POST", "/people/import", small) == counts(changed=len(people))


def pass_the_limits():
    too_many = {"people": move_to("east")["people"] + [{"email": "more@example.com", "name": "P"}]}
    for path in ["/people/import/preview", "/people/import"]:
        assert call("POST", path, too_many, 400)["field"] == "people"

        # The refusal comes before the body is sent.
        connection = http.client.HTTPConnection("127.0.0.1", PORT, timeout=60)
        headers = {"authorization": f"Bearer {TOKEN}", "content-type": "application/json", "content-length": MAX_BODY + 1}
        connection.request("POST", path, headers=headers)
        assert connection.getresponse().status == 413


with serving(), ThreadPoolExecutor(2) as pool:
    start_small()
    load()
    preview_a_move()
    freeze_during_moves(pool)
    switch_everyone(pool)
    send_the_largest()
    change_the_fullest()
    pass_the_limits()
