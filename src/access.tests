import server/access_test { Customer }
import server/request_search
import server/scenarios { anonymous }
import server/test_db
import ./scenes {
  User, add_list, add_user, admin, admin_user, edit_list, import_rows, preview_edit, preview_import,
  request_audience, row, set_active, set_attributes, with_server,
}

with scenarios

fn each_case(list: Str) -> List<Text> {
  [
    `{"list":"` + list + `"}`,
    `{"people":[1]}`,
    `{"having":{"attribute":"office","values":["north"]}}`,
    `{"union":[{"people":[1]}]}`,
    `{"overlap":[{"people":[1]}]}`,
    `{"except":{"from":{"people":[1]},"without":{"people":[]}}}`,
  ]
}

fn set_up(name: Str) -> Customer {
  (owner, member, sender) =
    (add_user("{name}-owner"), add_user("{name}-member"), add_user("{name}-sender", "sender"))
  _ = set_attributes(owner.id, `{"office":"north"}`)
  _ = import_rows([row("{name}-member", "{name}-member", `{"office":"south","team":"b"}`)])
  _ = preview_import([row("{name}-member", "{name}-member", `{"office":"north","team":"a"}`)])
  leaver = add_user("{name}-leaver")
  _ = preview_import([row("{name}-leaver", "{name}-leaver", active: "false")])
  _ = set_active(leaver.id, false)
  list = name.lower_ascii()
  _ = add_list(list, owner, "\{\"people\":[{member.id}]}")
  _ = preview_edit(owner, list, `{"people":[1]}`)
  _ = edit_list(owner, list, "\{\"people\":[{owner.id},{member.id}]}")
  _ = owner.client.put("/lists/{list}/owner", "\{\"owner_id\":{owner.id}}")
  for i, definition in each_case(list) {
    _ = add_list("{list}-{i}", owner, definition)
    _ = preview_edit(owner, "{list}-{i}", definition)
    _ = edit_list(owner, "{list}-{i}", definition)
    _ = request_audience(sender.client, definition)
  }

  others = "{list}-of-admin"
  _ = add_list(others, admin_user(), `{"people":[1]}`)
  for method in ["PUT", "DELETE", "PUT"] {
    _ = member.client.call(method, "/lists/{list}/opt-out", "")
  }

  id = request_audience(sender.client, "\{\"list\":\"{list}\"}").int_at("id")
  _ = sender.client.get("/audiences/{id}/why/{owner.id}")
  _ = sender.client.get("/lists/{list}/why/{owner.id}")

  Customer {
    people: [sender.client, owner.client, member.client],
    staff: [admin()],
    staff_only: [
      "POST /people",
      "PATCH /people/:id",
      "POST /people/:id/token",
      "POST /people/import",
      "POST /people/import/preview",
      "POST /lists",
    ],
    refused: [
      (member.client, "/* except /me /me/opt-outs /lists /lists/:name/opt-out /healthz"),
      (owner.client, "/audiences/* except /audiences/:id/why/:person_id"),
    ],
    never_changes: [
      ([sender.client, member.client], "select * from mailing_list"),
      ([owner.client], "select * from mailing_list where name = {others}"),
      (
        [sender.client, owner.client, admin()],
        "select * from opt_out where person_id = {member.id}",
      ),
      ([sender.client, owner.client, member.client], "select person::text from person"),
      (
        [sender.client, owner.client, member.client],
        "select attribute_set::text from attribute_set",
      ),
      ([owner.client, member.client], "select id from audience"),
    ],
    never_sees: [([member.client], "select email from person where id <> {member.id}")],
  }
}

// This finds each route by itself, including any that are added later. It makes up its own
// definitions, and can't make one that has parts, so it notes four routes as not tested with those
// cases. The next test sends them.
test "no route lets someone do more than their role allows" {
  set_time_limit(5m)
  access_test.run(scene => with_server(scene), set_up, [:shared("/*")], read_rows: test_db.rows)
}

test "each case of a definition is accepted from just the roles that may send it" {
  definition = each(each_case("base"))
  with_server(() => {
    (member, sender, neighbor, owner, staff) = (
      add_user("bo"),
      add_user("sam", "sender"),
      add_user("ned"),
      add_user("ann"),
      add_user("sue", "staff"),
    )
    _ = add_list("base", neighbor, `{"people":[2]}`)
    _ = add_list("news", owner, `{"people":[]}`)
    users = [User { id: 0, client: anonymous() }, member, sender, neighbor, owner, staff]

    expect users.map(user => preview_edit(user, "news", definition).status())
      == [401, 403, 403, 403, 200, 200]
    expect users.map(user => request_audience(user.client, definition).status())
      == [401, 403, 201, 403, 403, 201]
    expect users.map(user => {
      version = admin().get("/lists/news").int_at("version")
      edit_list(user, "news", definition, version).status()
    }) == [401, 403, 403, 403, 200, 200]

    new_list = `{"name":"new","owner_id":1,"definition":` + definition + "}"
    expect users.map(user => user.client.post("/lists", new_list).status())
      == [401, 403, 403, 403, 403, 201]

    // Nothing that was refused was saved.
    expect test_db.rows("select name, version from mailing_list order by name")
      == [["base", "1"], ["new", "1"], ["news", "3"]]
    expect test_db.rows("select sender_id from audience order by id")
      == [["{sender.id}"], ["{staff.id}"]]
  })
}

// The database's rules about uses, circles and frozen audiences fail a request with 500.
test "no request breaks a rule, panics or gets a 500" (seed: request_search.Seed) {
  set_time_limit(5m)
  request_search.run(scene => with_server(scene), seed, set_up, requests: 150)
}
