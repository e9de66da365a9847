import server/scenarios
import ./scenes { add_list, add_user, admin, with_server }

with scenarios

test "staff add a list, whose definition reads back" {
  with_server(() => {
    ann = add_user("ann")
    expect add_list("north", ann, `{"people":[2]}`).status() == 201
    expect add_list("north", ann, `{"people":[]}`).text_at("code") == "name_taken"
    expect ann.client.post("/lists", `{"name":"mine","owner_id":2}`).status() == 403

    definition = `{"except":{"from":{"list":"north"},"without":{"people":[1]}}}`
    expect add_list("most", ann, definition).int_at("version") == 1
    expect ann.client.get("/lists/most").json_at("definition") == definition
    expect ann.client.get("/lists/none").status() == 404
  })
}

test "a definition is refused if it names what isn't there, or its own list" {
  with_server(() => {
    ann = add_user("ann")
    for (definition, status, message) in [
      (`{"union":[{"list":"south"}]}`, 400, "there is no list called south"),
      (`{"people":[2,72057594037927936]}`, 400, "there is no person 72057594037927936"),
      (`{"overlap":[]}`, 400, "an overlap needs at least one part"),
      (`{"list":"a"}`, 409, "a list can't be made from itself: a -> a"),
    ] {
      reply = add_list("a", ann, definition)
      expect reply.status() == status and reply.text_at("error") == message
    }

    expect admin().post("/lists", `{"name":"a","owner_id":9}`).text_at("code") == "unknown_person"
    expect admin().get("/lists").int_at("items.size") == 0
  })
}

test "a member sees which lists there are, and an owner or a sender sees who is in them" {
  with_server(() => {
    (ann, bo, sam) = (add_user("ann"), add_user("bo"), add_user("sam", "sender"))
    _ = add_list("north", ann, `{"people":[3]}`)
    expect bo.client.get("/lists").json_at("items") == `[{"name":"north","owner_id":2}]`
    for path in ["/lists/north", "/people"] {
      expect [ann, bo, sam].map(user => user.client.get(path).status()) == [200, 403, 200]
    }

    expect ann.client.get("/people?email=BO@example.com").int_at("items.0.id") == bo.id
  })
}
