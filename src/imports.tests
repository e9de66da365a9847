import tasks
import server/scenarios
import server/test_db
import ./scenes {
  add_user, admin, counts_in, import_body, import_rows, preview_import, row, set_attributes,
  with_server,
}

with scenarios

fn directory() -> List<List<Text?>> {
  test_db.rows("""
    select id, name, email, role, coalesce(attributes::text, '') || case when active then '' else ' (off)' end
    from person left join attribute_set on person_id = id and until is null order by id
    """)
}

test "an import adds the unknown in order, changes the known, and leaves the rest alone" {
  with_server(() => {
    (sam, bo, _) = (add_user("sam", "sender"), add_user("bo"), add_user("cy"))
    _ = set_attributes(sam.id, `{"a":"1","b":"1","c":"1"}`)
    _ = set_attributes(bo.id, `{"a":"1"}`)
    rows = [
      row("Zed", "Zed", `{"a":"2","b":null}`),
      row("sam", "SAM", `{"a":"2","b":null}`),
      row("Bob", "bo"),
      row("Al", "al"),
      row("cy", "Cy", `{"a":null}`),
    ]
    expect counts_in(import_rows(rows)) == [2, 2, 1]
    expect counts_in(import_rows(rows)) == [0, 0, 5]
    expect counts_in(import_rows([])) == [0, 0, 0]

    expect directory() == [
      ["1", "admin", "admin@example.invalid", "staff", ""],
      ["2", "sam", "sam@example.com", "sender", `{"a": "2", "c": "1"}`],
      ["3", "Bob", "bo@example.com", "member", `{"a": "1"}`],
      ["4", "cy", "cy@example.com", "member", ""],
      ["5", "Zed", "Zed@example.com", "member", `{"a": "2"}`],
      ["6", "Al", "al@example.com", "member", ""],
    ]
    expect sam.client.get("/me").int_at("id") == sam.id
  })
}

test "a bad row is pointed out by an import and by its preview, and nothing is saved" {
  with_server(() => {
    fifty = "\{" + List.filled_by(50, i => "\"a{i}\":\"x\"").join(",") + "}"
    _ = import_rows([row("Ann", "ann", fifty), row("Bo", "bo")])
    before = directory()

    for (bad, field) in [
      (row("Ed", "ED"), "email"),
      (row("Bo", "Bo"), "email"),
      (row("Cy", "c y"), "email"),
      (row("", "cy"), "name"),
      (row("C\0y", "cy"), "name"),
      (row("Ann", "ann", `{"more":"x"}`), "attributes"),
      (row("Cy", "cy", fifty.replace("}", `,"more":"x"}`)), "attributes"),
      (row("Cy", "cy", `{"office":""}`), "attributes.office"),
      (row("Cy", "cy", `{"office":"\u0000"}`), "attributes.office"),
      (row("Cy", "cy", `{"Office":"north"}`), "attributes.Office"),
      (row("Cy", "cy", "null"), "attributes"),
      (row("Cy", "cy", active: "null"), "active"),
      (row("Cy", "cy", active: `"no"`), "active"),
      (Text(`{"name":"admin","email":"Admin@example.invalid","active":false}`), "active"),
      (
        `{"name":"admin","email":"admin@example.invalid","active":false,"attributes":`
          + fifty.replace("}", `,"more":"x"}}`),
        "attributes",
      ),
      (Text(`{"name":"Cy"}`), "email"),
      (Text(`{"name":"Cy","email":"cy@example.com","role":"staff"}`), "role"),
    ] {
      rows = [row("Ed", "ed"), row("Bob", "bo", `{"a":"1"}`, active: "false"), bad]
      refused = import_rows(rows)
      expect preview_import(rows).body == refused.body
      expect refused.status() == 400 and refused.text_at("field") == "people[2].{field}"
      expect directory() == before
    }
  })
}

test "an import of several batches changes them all in one revision" {
  with_server(() => {
    for (attributes, counts) in [
      (`{"a":"1"}`, [batch_size + 1, 0, 0]),
      (`{"a":"2"}`, [0, batch_size + 1, 0]),
    ] {
      rows = List.filled_by(batch_size + 1, i => row("P", "p{i}", attributes))
      expect counts_in(import_rows(rows)) == counts
    }

    expect test_db.rows("select distinct since from attribute_set order by 1") == [["1"], ["2"]]
  })
}

test "a bad row undoes the batches before it" {
  with_server(() => {
    rows = List.filled_by(batch_size + 1, i => row("P", "p{i % batch_size}", `{"a":"1"}`))
    expect import_rows(rows).text_at("field") == "people[{batch_size}].email"
    expect directory().size == 1
  })
}

test "whatever fails, an import happens whole or not at all" {
  set_time_limit(5m)
  with_server(() => {
    _ = import_rows([row("Ann", "ann", `{"a":"1"}`)])
    rows = [row("Anne", "ann", `{"a":"2"}`, active: "false"), row("Bo", "bo", `{"a":"2"}`)]
    first = simulate(() => import_rows(rows))

    // The second try finds all of it left to do, or none.
    expect scenarios.becomes_true(1m, () => admin().get("/me").end is :status(200))
    counts = counts_in(import_rows(rows))
    expect counts == [0, 0, 2] or (counts == [1, 1, 0] and first.end is not :status(200))
  })
}

test "changes to people that share an idempotency key are done once, even if they come together" {
  (path, body) =
    each(("/people", row("Di", "di")), ("/people/import", import_body([row("Di", "di")])))
  with_server(() => {
    staff = admin().with_header("idempotency-key", "k")
    expect staff.post(path, `{}`).status() == 400  // A refusal doesn't use the key up.
    (first, second) = tasks.all(() => staff.post(path, body), () => staff.post(path, body))
    expect first.status() < 300 and (second.status(), second.body) == (first.status(), first.body)
    expect staff.patch("/people/2", `{"name":"Diana"}`).text_at("code") == "key_reused"
    expect test_db.rows("select name from person where id > 1") == [["Di"]]
  })
}
