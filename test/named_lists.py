#!/usr/bin/env python3
# Has the built server explain an audience whose 150 lists name 9.9 million people between them.
import json
from harness import add_people, call, serving, sql

PEOPLE, NAMED, LISTS = 100_000, 66_000, 150
first, last = 2, PEOPLE + 1


def explanations():
    return [call("GET", f"/audiences/1/why/{id}") for id in (first, last)]


with serving():
    add_people(last)
    named = json.dumps({"people": list(range(first, first + NAMED))}, separators=(",", ":"))
    sql(f"insert into mailing_list (name, owner_id, definition) select 'l' || n, 1, '{named}' from generate_series(1, {LISTS}) n")
    names = [f"l{n}" for n in range(1, LISTS + 1)]
    call("POST", "/lists", {"name": "all", "owner_id": 1, "definition": {"union": [{"list": name} for name in names]}}, 201)
    assert call("POST", "/audiences", {"message": "All", "to": {"list": "all"}}, 201)["size"] == NAMED

    before = explanations()
    assert [each["standing"] for each in before] == ["included", "left_out"]
    for name in names:
        call("PUT", f"/lists/{name}/definition", {"version": 1, "definition": {"people": []}}, timed=False)

with serving():
    assert explanations() == before
