#!/usr/bin/env python3
# Runs the built server on a wide organization: 100,000 people in 10,000 teams and 100 departments.
import json
from harness import add_people, call, freeze, leavers, serving, sql, union, wait_until

PEOPLE, TEAMS, DEPARTMENTS = 100_000, 10_000, 100
TABLES = ["person", "mailing_list", "list_use", "opt_out", "audience", "recipient"]
everyone = list(range(1, PEOPLE + 1))


# Each team leaves out whoever is away, so every list is made from that one.
def fill():
    teams = [f"team{n}" for n in range(TEAMS)]
    departments = {f"department{n}": teams[n::DEPARTMENTS] for n in range(DEPARTMENTS)}
    lists = [("away", {"people": []}, []), ("top", {"people": []}, []), ("all", union(departments), departments)]
    lists += [(name, union(parts), parts) for name, parts in departments.items()]
    for n, name in enumerate(teams):
        lists.append((name, {"except": {"from": {"people": everyone[n::TEAMS]}, "without": {"list": "away"}}}, ["away"]))

    rows = [f"('{name}', 1, '{json.dumps(definition)}')" for name, definition, _ in lists]
    uses = [f"('{name}', '{used}')" for name, _, parts in lists for used in parts]
    add_people(PEOPLE)
    sql(f"""
        begin;
        insert into mailing_list (name, owner_id, definition) values {",".join(rows)};
        insert into list_use values {",".join(uses)};
        analyze person, mailing_list, list_use;
        commit""")


def check_expansions():
    preview = call("POST", "/lists/team0/preview", {"definition": {"people": [2]}})
    assert [(each["list"], each["joining"], each["leaving"]) for each in preview["lists"]] == [
        ("team0", [2], everyone[::TEAMS]),
        ("all", [], everyone[::TEAMS]),
        ("department0", [2], everyone[::TEAMS]),
    ]

    preview = call("POST", "/lists/away/preview", {"definition": {"people": [PEOPLE]}})
    assert len(preview["lists"]) == 2 + DEPARTMENTS + TEAMS
    assert [each["list"] for each in preview["lists"] if each["leaving"] == [PEOPLE]] == ["all", "department99", "team9999"]

    assert [person["id"] for person in call("GET", "/lists/all/recipients")["items"]] == everyone[:1000]
    assert freeze({"list": "all"})["size"] == PEOPLE
    assert call("GET", "/audiences/1/why/5")["standing"] == "included"


# Two people leave each team, so the preview shows nearly every list.
def check_leavers():
    leaving = leavers(everyone[-20_000:])
    preview = call("POST", "/people/import/preview", leaving)
    assert [each["leaving_count"] for each in preview["lists"]] == [20_000] + [200] * DEPARTMENTS + [2] * TEAMS
    assert call("POST", "/people/import", leaving)["changed"] == 20_000
    assert freeze({"list": "all"})["size"] == PEOPLE - 20_000


# Postgres adds to these counts as each connection closes, so call this while no server is running.
def rows_read():
    others = """
        select count(*) from pg_stat_activity
        where datname = current_database() and backend_type = 'client backend' and pid <> pg_backend_pid()"""
    wait_until(lambda: sql(others) == "0", "the server's connections to close")
    return int(sql("select sum(seq_tup_read + coalesce(idx_tup_fetch, 0)) from pg_stat_user_tables"))


# Postgres picks its plans by how the rows are spread. Whichever it picks, a request that follows
# lists has no need to read any row more than a few times.
def check_reads(opted_out_of):
    sql(f"""
        delete from opt_out;
        insert into opt_out (list, person_id) select {opted_out_of}, id from person where id % 20 = 0;
        analyze opt_out""")
    rows = int(sql("select " + " + ".join(f"(select count(*) from {table})" for table in TABLES)))
    version = int(sql("select version from mailing_list where name = 'top'"))

    excess = {}
    for method, path, body, status in [
        ("GET", "/lists/all/why/20", None, 200),
        ("GET", "/lists/all/recipients", None, 200),
        ("POST", "/lists/away/preview", {"definition": {"people": [1]}}, 200),
        ("PUT", "/lists/top/definition", {"definition": {"list": "all"}, "version": version}, 200),
        ("POST", "/lists", {"name": f"top{version}", "owner_id": 1, "definition": {"list": "all"}}, 201),
        ("POST", "/audiences", {"message": "One", "to": {"overlap": [{"list": "all"}, {"people": [1]}]}}, 201),
    ]:
        before = rows_read()
        with serving():
            call(method, path, body, status)
        if (read := rows_read() - before) > 5 * rows:
            excess[f"{method} {path}"] = read
    assert not excess, f"with {rows} rows, and opt-outs from {opted_out_of}, these read too many: {excess}"


with serving():
    fill()
    check_expansions()
    check_leavers()
for opted_out_of in ["'all'", "'team' || id / 20 % 3", "'team' || id / 20"]:
    check_reads(opted_out_of)
