#!/usr/bin/env python3
# Grows audiences of each costly shape until they're refused. Every one that's frozen has to be
# explained, even for someone whose reasons are as long as can be. It takes minutes, so run it by
# hand: stet build && PROGRAM=tmp/main PORT=8080 kit/bin/with-database slow/largest_audiences.py
# It needs an empty database, so set DATA to a new folder.
import json, pathlib, sys, time

sys.path.append(str(pathlib.Path(__file__).parent.parent / "test"))
from harness import add_people, call, having, send, serving, sql, union

PEOPLE, ATTRIBUTE = 100_000, "a" * 64


# A reason gives its part's place, so the deepest parts have the longest.
def in_unions(part):
    definition = {"union": [part] * 185}
    for _ in range(14):
        definition = {"union": [definition]}
    return definition


def in_exclusions(part):
    definition = {"union": [part] * 171}
    for _ in range(14):
        definition = {"except": {"from": {"people": [2]}, "without": definition}}
    return definition


# Each has a list's definition, and how many such lists to try. The first number has to be accepted.
SHAPES = {
    "names": ({"people": list(range(1, PEOPLE + 1))}, [140, 169, 200]),
    "values": ({"union": [having(ATTRIBUTE, *[f"{n:0200}" for n in range(100)])] * 90}, [40, 54, 70]),
    "places": (in_unions({"people": []}), [4_970, 10_000]),
    "selections": (in_unions(having(ATTRIBUTE, "x")), [1_320, 2_500]),
    "excluded-places": (in_exclusions({"people": []}), [4_970, 10_000]),
    "excluded-selections": (in_exclusions(having(ATTRIBUTE, "x")), [1_390, 2_500]),
}


def insert_lists(shape, definition, count):
    text = json.dumps(definition, separators=(",", ":"))
    sql(f"insert into mailing_list (name, owner_id, definition) select '{shape}' || n, 1, '{text}' from generate_series(1, {count}) n")


# Returns a definition that has the first `count` of those lists.
def union_of(shape, count):
    groups = []
    for first in range(1, count + 1, 199):
        name, parts = f"{shape}-{count}-{first}", range(first, min(first + 199, count + 1))
        definition = json.dumps(union(f"{shape}{n}" for n in parts))
        sql(f"""
            begin;
            insert into mailing_list (name, owner_id, definition) values ('{name}', 1, '{definition}');
            insert into list_use select '{name}', '{shape}' || n from generate_series({first}, {parts[-1]}) n;
            commit""")
        groups.append(name)
    sql("analyze mailing_list, list_use")
    return union(groups)


def faults_of(shape, counts):
    for count in counts:
        saved = sql("select count(*) from audience")
        status, reply = send("POST", "/audiences", {"message": shape, "to": union_of(shape, count)})
        print(f"{count} lists of {shape}: {status}", flush=True)
        if status != 201:
            if (status, reply.get("code")) != (409, "too_large") or count == counts[0]:
                yield f"{count} lists of {shape} got {status}"
            assert sql("select count(*) from audience") == saved
            return

        reached = call("GET", f"/audiences/{reply['id']}/recipients?limit=2")["items"]
        started = time.monotonic()
        status, explanation = send("GET", f"/audiences/{reply['id']}/why/2")
        print(f"{time.monotonic() - started:6.2f} s  to explain them", flush=True)
        if status != 200:
            yield f"{count} lists of {shape} were frozen, but asking why got {status}"
        else:
            assert (explanation["standing"] == "included") == any(each["id"] == 2 for each in reached)
    yield f"no number of lists of {shape} was refused"


with serving():
    add_people(PEOPLE)
    call("PATCH", "/people/2", {"attributes": {ATTRIBUTE: "\x01" * 200}}, 204)
    faults = []
    for shape, (definition, counts) in SHAPES.items():
        insert_lists(shape, definition, counts[-1])
        faults += faults_of(shape, counts)
    assert faults == [], "\n".join([f"{len(faults)} faults:", *faults])
