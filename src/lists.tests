import tasks
import server/scenarios
import ./scenes { add_list, add_user, admin, edit_list, with_server }

with scenarios

test "staff add a list, whose definition reads back" {
  with_server(() => {
    ann = add_user("ann")
    expect add_list("north", ann, `{"people":[2]}`).status() == 201
    expect add_list("north", ann, `{"people":[]}`).text_at("code") == "name_taken"
    expect ann.client.post("/lists", `{"name":"mine","owner_id":2}`).status() == 403

    definition = `{"except":{"from":{"list":"north"},"without":{"people":[1]}}}`
    expect add_list("most", ann, definition).int_at("version") == 1
    expect ann.client.get("/lists/most").json_at("definition") == definition
    expect ann.client.get("/lists/none").status() == 404
  })
}

test "a definition is refused if it names what isn't there, or its own list" {
  with_server(() => {
    ann = add_user("ann")
    for (definition, status, message) in [
      (`{"union":[{"list":"south"}]}`, 400, "there is no list called south"),
      (`{"people":[2,72057594037927936]}`, 400, "there is no person 72057594037927936"),
      (`{"overlap":[]}`, 400, "an overlap needs at least one part"),
      (`{"list":"a"}`, 409, "a list can't be made from itself: a -> a"),
    ] {
      reply = add_list("a", ann, definition)
      expect reply.status() == status and reply.text_at("error") == message
    }

    expect admin().post("/lists", `{"name":"a","owner_id":9}`).text_at("code") == "unknown_person"
    expect admin().get("/lists").int_at("items.size") == 0
  })
}

test "a member sees which lists there are, and an owner or a sender sees who is in them" {
  with_server(() => {
    (ann, bo, sam) = (add_user("ann"), add_user("bo"), add_user("sam", "sender"))
    _ = add_list("north", ann, `{"people":[3]}`)
    expect bo.client.get("/lists").json_at("items") == `[{"name":"north","owner_id":2}]`
    for path in ["/lists/north", "/people"] {
      expect [ann, bo, sam].map(user => user.client.get(path).status()) == [200, 403, 200]
    }

    expect ann.client.get("/people?email=BO@example.com").int_at("items.0.id") == bo.id
  })
}

test "only its owner or staff edit a list, or hand it over" {
  with_server(() => {
    (ann, bo, sue) = (add_user("ann"), add_user("bo", "sender"), add_user("sue", "staff"))
    _ = add_list("north", ann, `{"people":[]}`)
    _ = add_list("south", bo, `{"people":[]}`)
    expect edit_list(bo, "north", `{"people":[3]}`).status() == 403
    expect edit_list(ann, "east", `{"people":[3]}`).status() == 404
    expect edit_list(ann, "north", `{"people":[2]}`).int_at("version") == 2
    expect edit_list(sue, "north", `{"people":[4]}`, 2).int_at("version") == 3
    expect bo.client.get("/lists/south").json_at("definition") == `{"people":[]}`

    expect bo.client.put("/lists/north/owner", `{"owner_id":3}`).status() == 403
    expect ann.client.put("/lists/north/owner", `{"owner_id":9}`).status() == 400
    expect ann.client.put("/lists/north/owner", `{"owner_id":3}`).status() == 204
    expect edit_list(ann, "north", `{"people":[2]}`, 3).status() == 403
    expect edit_list(bo, "north", `{"people":[3]}`, 3).status() == 200
  })
}

test "an edit that would close a circle is refused until the circle is broken" {
  with_server(() => {
    ann = add_user("ann")
    _ = add_list("a", ann, `{"people":[]}`)
    _ = add_list("b", ann, `{"except":{"from":{"people":[2]},"without":{"list":"a"}}}`)
    _ = add_list("c", ann, `{"overlap":[{"list":"b"}]}`)

    refused = edit_list(ann, "a", `{"list":"c"}`)
    expect refused.status() == 409 and refused.text_at("code") == "circular"
    expect refused.text_at("error") == "a list can't be made from itself: a -> c -> b -> a"
    expect ann.client.get("/lists/a").json_at("definition") == `{"people":[]}`

    expect edit_list(ann, "b", `{"people":[2]}`).status() == 200
    expect edit_list(ann, "a", `{"list":"c"}`).status() == 200
  })
}

test "when three owners edit at once, they can't make a circle between them" {
  with_server(() => {
    names = ["a", "b", "c"]
    owners = names.map(name => add_user(name))
    for i, name in names { _ = add_list(name, owners[i], `{"people":[]}`) }

    statuses = simulate(only: [], () => tasks.map_index(3, i => {
      edit_list(owners[i], names[i], json.object().text("list", names[(i + 1) % 3]).finish())
        .status()
    }))

    expect statuses.sorted() == [200, 200, 409]
  })
}

test "of two edits to the same version, one is refused" {
  with_server(() => {
    ann = add_user("ann")
    _ = add_list("a", ann, `{"people":[]}`)
    replies = simulate(
      only: [],
      () => tasks.map_index(2, i => edit_list(ann, "a", "\{\"people\":[{i + 1}]}")),
    )
    winner = replies.find_where(reply => reply.status() == 200) else panic("both were refused")
    expect replies[1 - winner].text_at("code") == "stale_version"
    expect ann.client.get("/lists/a").int_at("definition.people.0") == winner + 1
  })
}
