import server/scenarios { anonymous }
import ./scenes { add_user, admin, with_server }

with scenarios

test "an address belongs to one person, however it's capitalized" {
  with_server(() => {
    ann = `{"name":"Ann","email":"ann@example.com"}`
    expect anonymous().post("/people", ann).status() == 401
    expect admin().post("/people", ann).int_at("id") == 2
    expect admin().post("/people", `{"name":"Nan","email":"Ann@Example.com"}`).status() == 409
    expect admin().post("/people", `{"name":"Bo","email":"bo"}`).status() == 400
  })
}

test "only staff hand out tokens, and a new token ends the last one" {
  with_server(() => {
    ann = add_user("ann", "sender")
    expect ann.client.get("/me").text_at("email") == "ann@example.com"
    expect ann.client.post("/people/{ann.id}/token", "").status() == 403
    expect admin().post("/people/{ann.id}/token", "").status() == 201
    expect ann.client.get("/me").status() == 401
    expect admin().post("/people/99/token", "").status() == 404
  })
}

test "staff change a person's address or role" {
  with_server(() => {
    (ann, _) = (add_user("ann"), add_user("bo"))
    path = "/people/{ann.id}"
    expect ann.client.patch(path, `{"role":"staff"}`).status() == 403
    expect admin().patch(path, `{"role":"sender"}`).status() == 204
    expect admin().patch(path, `{"email":"BO@example.com"}`).text_at("code") == "email_taken"
    expect admin().patch(path, `{"email":"Ann@example.com"}`).status() == 204

    me = ann.client.get("/me")
    expect me.text_at("role") == "sender" and me.text_at("email") == "Ann@example.com"
    expect admin().patch("/people/1", `{"role":"member"}`).text_at("code") == "admin_is_staff"
  })
}
