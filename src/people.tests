import server/scenarios { anonymous, start }
import ./scenes { add_user, admin, admin_token, with_server, with_token }

with scenarios

test "an address belongs to one person, however it's capitalized" {
  with_server(() => {
    ann = `{"name":"Ann","email":"ann@example.com"}`
    expect anonymous().post("/people", ann).status() == 401
    expect admin().post("/people", ann).int_at("id") == 2
    expect admin().post("/people", `{"name":"Nan","email":"Ann@Example.com"}`).status() == 409
    expect admin().post("/people", `{"name":"Bo","email":"bo"}`).status() == 400
  })
}

test "only staff hand out tokens, and a new token ends the last one" {
  with_server(() => {
    ann = add_user("ann", "sender")
    expect ann.client.get("/me").text_at("email") == "ann@example.com"
    expect ann.client.post("/people/{ann.id}/token", "").status() == 403
    expect admin().post("/people/{ann.id}/token", "").status() == 201
    expect ann.client.get("/me").status() == 401
    expect admin().post("/people/99/token", "").status() == 404
  })
}

test "staff can't get a token that signs them in as the admin" {
  with_server(() => {
    sue = add_user("sue", "staff")
    asked = sue.client.post("/people/1/token", "")
    expect asked.status() == 409 and asked.text_at("code") == "admin_token"
    expect admin().get("/me").int_at("id") == 1
  })
}

type Someone = Int where 1 <= it <= 3
type Renewal = new_setting | new_token(Someone)

// If a person could have two tokens, replacing one wouldn't shut out whoever has the other.
test "however tokens are replaced, only a person's newest one works" (renewals: [Renewal; 4]) {
  with_server(() => {
    for (name, role) in [("sue", "staff"), ("bo", "member")] { _ = add_user(name, role) }
    var setting = Text(admin_token)
    var issued: List<(Int, Text)> = [(1, copy setting)]

    for step, renewal in renewals {
      match renewal {
        :new_setting => {
          setting = "{admin_token} {step}"
          start(["ADMIN_TOKEN={setting}"])
          issued.push((1, copy setting))
        }
        :new_token(id) => {
          reply = with_token("admin", setting).post("/people/{id}/token", "")
          expect reply.status() == if id == access.admin_id { 409 } else { 201 }
          if reply.status() == 201 { issued.push((id, Text(reply.text_at("token")))) }
        }
      }

      for at, (id, token) in issued {
        is_newest = issued[at + 1..].all(later => later.0 != id)
        me = with_token("holder", token).get("/me")
        expect if is_newest { me.int_at("id") == id } else { me.status() == 401 }
      }
    }
  })
}

test "staff change a person's address or role" {
  with_server(() => {
    (ann, _) = (add_user("ann"), add_user("bo"))
    path = "/people/{ann.id}"
    expect ann.client.patch(path, `{"role":"staff"}`).status() == 403
    expect admin().patch(path, `{"role":"sender"}`).status() == 204
    expect admin().patch(path, `{"email":"BO@example.com"}`).text_at("code") == "email_taken"
    expect admin().patch(path, `{"email":"Ann@example.com"}`).status() == 204

    me = ann.client.get("/me")
    expect me.text_at("role") == "sender" and me.text_at("email") == "Ann@example.com"
    expect admin().patch("/people/1", `{"role":"member"}`).text_at("code") == "admin_is_staff"
  })
}
