#!/usr/bin/env python3
# Has the built server explain an audience whose 150 lists name 9.9 million people between them.
import json
from harness import add_list, add_people, call, freeze, serving, sql, union

PEOPLE, NAMED, LISTS = 100_000, 66_000, 150
first, last = 2, PEOPLE + 1


def insert_lists(prefix, count):
    named = json.dumps({"people": list(range(first, first + NAMED))}, separators=(",", ":"))
    return sql(f"""
        insert into mailing_list (name, owner_id, definition)
        select '{prefix}' || n, 1, '{named}' from generate_series(1, {count}) n returning name""").split()


def explanations():
    return [call("GET", f"/audiences/1/why/{id}") for id in (first, last)]


with serving():
    add_people(last)
    names = insert_lists("l", LISTS)
    add_list("all", union(names))
    assert freeze({"list": "all"})["size"] == NAMED

    before = explanations()
    assert [each["standing"] for each in before] == ["included", "left_out"]

    # With 110 more such lists, they take over 100 MB.
    assert freeze(union(["all", *insert_lists("more", 110)]), 409)["code"] == "too_large"
    assert sql("select count(*) from audience") == "1"

    for name in names:
        call("PUT", f"/lists/{name}/definition", {"version": 1, "definition": {"people": []}})

with serving():
    assert explanations() == before
