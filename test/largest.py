#!/usr/bin/env python3
# Runs the built server on a large organization: 100,000 people, and 1,000 lists in one chain.
import json
from concurrent.futures import ThreadPoolExecutor, wait
from harness import add_list, add_people, call, freeze, leavers, serving, sql

PEOPLE, LISTS = 100_000, 1_000
everyone = list(range(1, PEOPLE + 1))


# l0 names everyone. Each later list is made from the one before, in a definition with the most parts
# that one can have, and names 1,000 people too. One person in ten has opted out of each of l0 to l9.
def fill():
    add_people(PEOPLE)
    add_list("l0", {"people": everyone})
    rows = []
    for n in range(1, LISTS):
        below = {"list": f"l{n - 1}"}
        definition = {"union": [below] * 196 + [{"overlap": [below, {"people": everyone[n::100]}]}]}
        rows.append(f"('l{n}', 1, '{json.dumps(definition)}')")
    sql(f"""
        begin;
        insert into mailing_list (name, owner_id, definition) values {",".join(rows)};
        insert into list_use select 'l' || n, 'l' || n - 1 from generate_series(1, {LISTS - 1}) n;
        analyze list_use;
        commit;
        insert into opt_out (list, person_id)
        select 'l' || n, id from generate_series(0, 9) n, person where id % 10 = 0;
        analyze person, mailing_list, list_use, opt_out""")


def check():
    top = f"l{LISTS - 1}"
    reached = [id for id in everyone if id % 10 != 0]

    assert freeze({"people": everyone})["size"] == PEOPLE
    audience = freeze({"list": top})
    ids, after = [], ""
    while after is not None:
        page = call("GET", f"/audiences/{audience['id']}/recipients?after={after}")
        ids += [recipient["id"] for recipient in page["items"]]
        after = page.get("next")
    assert ids == reached

    assert [person["id"] for person in call("GET", f"/lists/{top}/recipients")["items"]] == reached[:1000]
    assert call("GET", "/lists/l0")["definition"] == {"people": everyone}

    for path in [f"/lists/{top}", f"/audiences/{audience['id']}"]:
        assert call("GET", f"{path}/why/11")["standing"] == "included"
        explanation = call("GET", f"{path}/why/10")
        assert explanation["standing"] == "opted_out" and len(explanation["lists"]) == LISTS

    preview = call("POST", "/lists/l0/preview?limit=1000", {"definition": {"people": [1]}})
    assert [each["leaving_count"] for each in preview["lists"]] == [len(reached) - 1] * LISTS
    assert all(each["leaving"] == reached[1:1001] for each in preview["lists"])

    circle = call("PUT", "/lists/l0/definition", {"version": 1, "definition": {"list": top}}, 409)
    assert circle["error"].count("->") == LISTS
    call("PUT", "/lists/l0/definition", {"version": 1, "definition": {"people": everyone + [1]}}, 400)
    call("PUT", f"/lists/{top}/definition", {"version": 1, "definition": {"list": f"l{LISTS - 2}"}})

    # One person in 130 makes about the largest set that's kept sparse, and so the slowest to unpack.
    call("PUT", "/lists/l0/definition", {"version": 1, "definition": {"people": everyone[::130]}})
    assert [person["id"] for person in call("GET", f"/lists/{top}/recipients")["items"]] == everyone[::130]


# Staff give the newest people their tokens, one a second, while a message goes to everyone.
def freeze_during_welcomes():
    with ThreadPoolExecutor(1) as pool:
        freezing = pool.submit(freeze, {"people": everyone})
        newcomers = reversed(everyone)
        while wait([freezing], timeout=1).not_done:
            call("POST", f"/people/{next(newcomers)}/token", status=201)
        assert freezing.result()["size"] == PEOPLE


# One person in five leaves, and none of them has opted out.
def check_leavers():
    leaving, below_top = leavers(everyone[1::5]), f"l{LISTS - 2}"
    call("PUT", "/lists/l0/definition", {"version": 2, "definition": {"people": everyone}})
    preview = call("POST", "/people/import/preview", leaving)
    assert [each["leaving_count"] for each in preview["lists"]] == [PEOPLE // 5] * LISTS
    assert call("POST", "/people/import", leaving)["changed"] == PEOPLE // 5
    reached = [id for id in everyone if id % 10 != 0 and id % 5 != 2]
    assert [person["id"] for person in call("GET", f"/lists/{below_top}/recipients")["items"]] == reached[:1000]


with serving():
    fill()
    check()
    freeze_during_welcomes()
    check_leavers()
