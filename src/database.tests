// No route should be able to break these rules, so the tests send plain statements.
import sql
import server/db { Db }
import server/scenarios
import server/test_db
import ./main
import ./scenes {
  add_list, add_user, reached_by, set_active, set_attributes, with_server, with_token,
}

with scenarios

fn commit(statements: [sql.Statement]) {
  with db.Pool = db.new_pool(), Db = test_db.of_scene() {
    db.transaction(tx => {
      for statement in statements { tx.execute(statement) }
    })
  }
}

// c is made from b, and b from a.
fn with_chain(scene: fn()) {
  with_server(() => {
    ann = add_user("ann")
    _ = add_list("a", ann, `{"people":[2]}`)
    _ = add_list("b", ann, `{"list":"a"}`)
    _ = add_list("c", ann, `{"list":"b"}`)
    scene()
  })
}

test "the database refuses a definition and its uses unless they agree" {
  with_chain(() => {
    redefine: sql.Statement = `update mailing_list set definition = '{"except":{"from":{"list":"b"},"without":{"union":[{"overlap":[{"list":"a"}]},{"list":"b"}]}}}' where name = 'c'`
    record: sql.Statement = "insert into list_use values ('c', 'a')"
    expect commit([redefine]) fails _
    expect commit([record]) fails _
    expect commit(["delete from list_use where list = 'c'"]) fails _
    expect commit(["update list_use set used = 'a' where list = 'c'"]) fails _
    expect commit([`insert into mailing_list values ('d', 1, 1, '{"list":"a"}')`]) fails _
    expect reached_by("c") == [2]

    commit([redefine, record])
    expect reached_by("c") == []
  })
}

test "the database refuses a circle" {
  with_chain(() => {
    close: [sql.Statement] = [
      `update mailing_list set definition = '{"list":"c"}' where name = 'a'`,
      "insert into list_use values ('a', 'c')",
    ]
    expect commit(close) fails _
    expect commit([
      `insert into mailing_list values ('d', 1, 1, '{"list":"e"}'), ('e', 1, 1, '{"list":"d"}')`,
      "insert into list_use values ('d', 'e'), ('e', 'd')",
    ]) fails _

    commit([
      `update mailing_list set definition = '{"people":[1]}' where name = 'c'`,
      "delete from list_use where list = 'c'",
    ])
    commit(close)
    expect reached_by("b") == [1]
  })
}

// The next two tests start from an older build's database, which has run only the steps that come
// before the one named here. Steps are only added at the end, so these counts never change.
const steps_before_uses_match_definition = 11
const steps_before_admin_has_no_stored_token = 14

test "the rules are added to a database that already has lists" {
  test_db.run(
    main.main,
    Migrations.steps[..steps_before_uses_match_definition],
    settings: ["ADMIN_TOKEN={scenes.admin_token}"],
    inserts: [
      `insert into mailing_list values ('a', 1, 1, '{"people":[1]}'), ('b', 1, 1, '{"union":[{"list":"a"},{"list":"a"}]}')`,
      "insert into list_use values ('b', 'a')",
    ],
    () => {
      expect reached_by("b") == [1]
      expect commit(["delete from list_use"]) fails _
    },
  )
}

test "a token that was stored for the admin stops working, and anyone else's goes on" {
  test_db.run(
    main.main,
    Migrations.steps[..steps_before_admin_has_no_stored_token],
    settings: ["ADMIN_TOKEN={scenes.admin_token}"],
    inserts: [
      "insert into person (name, email, role) values ('sue', 'sue@example.com', 'staff')",
      "update person set token_hash = sha256(repeat(id::text, 32)::bytea)",
    ],
    () => {
      expect with_token("holder", "1".repeat(32)).get("/me").status() == 401
      expect with_token("sue", "2".repeat(32)).get("/me").int_at("id") == 2
      expect commit(["update person set token_hash = 'x' where id = 1"]) fails _
    },
  )
}

test "the database refuses one token for two people" {
  with_server(() => {
    (_, _) = (add_user("ann"), add_user("bo"))
    commit(["update person set token_hash = 'x' where id = 2"])
    expect commit(["update person set token_hash = 'x' where id = 3"]) fails _
  })
}

test "the database keeps the attributes that people had, and refuses to change them" {
  with_server(() => {
    for office in ["north", "north", "south"] {
      _ = set_attributes(1, `{"office":"` + office + `"}`)
    }

    expect commit(["update attribute_set set attributes = '\{}' where until is null"]) fails _
    expect commit(["update attribute_set set until = 2 where until = 3"]) fails _
    expect commit(["delete from attribute_set where until = 3"]) fails _
    expect commit(["insert into attribute_set values (1, 4, null, '\{}')"]) fails _
    expect test_db.rows(
      "select since, coalesce(until, 0), attributes ->> 'office' from attribute_set order by since"
    ) == [["1", "3", "north"], ["3", "0", "south"]]
  })
}

test "the database keeps each switch, and refuses to switch the admin off" {
  with_server(() => {
    _ = set_active(add_user("ann").id, false)
    expect commit(["update person set active = true where id = 2"]) fails _
    expect commit(["update person set active = true, switched_at = '\{}' where id = 2"]) fails _
    expect commit(["update person set switched_at = '\{2}' where id = 2"]) fails _
    expect commit(["update person set active = false, switched_at = '\{2}' where id = 1"]) fails _
    commit(["update person set active = true, switched_at = '\{1,2}' where id = 2"])
  })
}
