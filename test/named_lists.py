#!/usr/bin/env python3
# Has the built server explain an audience whose 150 lists name 9.9 million people between them.
import json
from harness import add_people, call, serving, sql

PEOPLE, NAMED, LISTS = 100_000, 66_000, 150
first, last = 2, PEOPLE + 1


def add_lists(prefix, count):
    named = json.dumps({"people": list(range(first, first + NAMED))}, separators=(",", ":"))
    return sql(f"""
        insert into mailing_list (name, owner_id, definition)
        select '{prefix}' || n, 1, '{named}' from generate_series(1, {count}) n returning name""").split()


def explanations():
    return [call("GET", f"/audiences/1/why/{id}") for id in (first, last)]


with serving():
    add_people(last)
    names = add_lists("l", LISTS)
    call("POST", "/lists", {"name": "all", "owner_id": 1, "definition": {"union": [{"list": name} for name in names]}}, 201)
    assert call("POST", "/audiences", {"message": "All", "to": {"list": "all"}}, 201)["size"] == NAMED

    before = explanations()
    assert [each["standing"] for each in before] == ["included", "left_out"]

    # With 110 more such lists, they take over 100 MB.
    more = [{"list": name} for name in add_lists("more", 110)]
    too_large = {"message": "More", "to": {"union": [{"list": "all"}, *more]}}
    assert call("POST", "/audiences", too_large, 409)["code"] == "too_large"
    assert sql("select count(*) from audience") == "1"

    for name in names:
        call("PUT", f"/lists/{name}/definition", {"version": 1, "definition": {"people": []}}, timed=False)

with serving():
    assert explanations() == before
