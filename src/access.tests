import server/access_test { Customer }
import server/scenarios
import server/test_db
import ./scenes {
  add_list, add_user, admin, edit_list, preview_edit, request_audience, with_server,
}

with scenarios

fn set_up(name: Str) -> Customer {
  (owner, member, sender) =
    (add_user("{name}-owner"), add_user("{name}-member"), add_user("{name}-sender", "sender"))
  list = name.lower_ascii()
  _ = add_list(list, owner, "\{\"people\":[{member.id}]}")
  _ = preview_edit(owner, list, `{"people":[1]}`)
  _ = edit_list(owner, list, "\{\"people\":[{owner.id},{member.id}]}")
  _ = owner.client.put("/lists/{list}/owner", "\{\"owner_id\":{owner.id}}")
  for i, definition in [
    `{"list":"` + list + `"}`,
    `{"people":[1]}`,
    `{"union":[{"people":[1]}]}`,
    `{"overlap":[{"people":[1]}]}`,
    `{"except":{"from":{"people":[1]},"without":{"people":[]}}}`,
  ] {
    _ = add_list("{list}-{i}", owner, definition)
    _ = preview_edit(owner, "{list}-{i}", definition)
    _ = edit_list(owner, "{list}-{i}", definition)
    _ = request_audience(sender.client, definition)
  }

  _ = member.client.put("/lists/{list}/opt-out", "")
  id = request_audience(sender.client, "\{\"list\":\"{list}\"}").int_at("id")
  _ = sender.client.get("/audiences/{id}/why/{owner.id}")
  _ = sender.client.get("/lists/{list}/why/{owner.id}")

  Customer {
    people: [sender.client, owner.client, member.client],
    staff: [admin()],
    staff_only: ["POST /people", "PATCH /people/:id", "POST /people/:id/token", "POST /lists"],
    never_changes: [
      ([sender.client, member.client], "select * from mailing_list"),
      ([sender.client, owner.client], "select * from opt_out where person_id = {member.id}"),
      ([owner.client, member.client], "select id from audience"),
    ],
    never_sees: [([member.client], "select email from person where id <> {member.id}")],
  }
}

// This finds each route by itself, including any that are added later.
test "no route lets someone do more than their role allows" {
  set_time_limit(5m)
  access_test.run(scene => with_server(scene), set_up, [:shared("/*")], read_rows: test_db.rows)
}
