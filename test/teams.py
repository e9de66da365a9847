#!/usr/bin/env python3
# Runs the built server on a wide organization: 100,000 people in 10,000 teams and 100 departments.
import json
from harness import add_people, call, serving, sql, wait_until

PEOPLE, TEAMS, DEPARTMENTS = 100_000, 10_000, 100
everyone = list(range(1, PEOPLE + 1))


def union(names):
    return {"union": [{"list": name} for name in names]}


# Each team leaves out whoever is away, so every list is made from that one.
def fill():
    teams = [f"team{n}" for n in range(TEAMS)]
    departments = {f"department{n}": teams[n::DEPARTMENTS] for n in range(DEPARTMENTS)}
    lists = [("away", {"people": []}, []), ("all", union(departments), departments)]
    lists += [(name, union(parts), parts) for name, parts in departments.items()]
    for n, name in enumerate(teams):
        lists.append((name, {"except": {"from": {"people": everyone[n::TEAMS]}, "without": {"list": "away"}}}, ["away"]))

    rows = [f"('{name}', 1, '{json.dumps(definition)}')" for name, definition, _ in lists]
    uses = [f"('{name}', '{used}')" for name, _, parts in lists for used in parts]
    add_people(PEOPLE)
    sql(f"""
        begin;
        insert into mailing_list (name, owner_id, definition) values {",".join(rows)};
        insert into list_use values {",".join(uses)};
        analyze person, mailing_list, list_use;
        commit""")


def check_expansions():
    preview = call("POST", "/lists/team0/preview", {"definition": {"people": [2]}})
    assert [(each["list"], each["joining"], each["leaving"]) for each in preview["lists"]] == [
        ("team0", [2], everyone[::TEAMS]),
        ("all", [], everyone[::TEAMS]),
        ("department0", [2], everyone[::TEAMS]),
    ]

    preview = call("POST", "/lists/away/preview", {"definition": {"people": [PEOPLE]}})
    assert len(preview["lists"]) == 2 + DEPARTMENTS + TEAMS
    assert [each["list"] for each in preview["lists"] if each["leaving"] == [PEOPLE]] == ["all", "department99", "team9999"]

    assert [person["id"] for person in call("GET", "/lists/all/recipients")["items"]] == everyone[:1000]
    assert call("POST", "/audiences", {"message": "All", "to": {"list": "all"}}, 201)["size"] == PEOPLE
    assert call("GET", "/audiences/1/why/5")["standing"] == "included"


# Postgres adds to these counts as each connection closes.
def opt_outs_read():
    others = "select count(*) from pg_stat_activity where datname = current_database() and backend_type = 'client backend' and pid <> pg_backend_pid()"
    wait_until(lambda: sql(others) == "0", "the server's connections to close")
    return int(sql("select seq_tup_read + idx_tup_fetch from pg_stat_user_tables where relname = 'opt_out'"))


# Thousands have opted out of one list, and nobody out of any other.
def check_reads():
    sql("insert into opt_out (list, person_id) select 'all', id from person where id % 20 = 0; analyze opt_out")
    before = opt_outs_read()
    with serving():
        assert call("GET", "/lists/all/why/20")["standing"] == "opted_out"
    read = opt_outs_read() - before
    assert read <= 2 * PEOPLE // 20, f"one explanation read {read} opt-outs"


with serving():
    fill()
    check_expansions()
check_reads()
