import json
import server/scenarios { anonymous, start }
import ./scenes {
  add_user, admin, admin_token, ids_in, set_active, set_attributes, with_new_token, with_server,
  with_token,
}

with scenarios

test "an address belongs to one person, however it's capitalized" {
  with_server(() => {
    ann = `{"name":"Ann","email":"ann@example.com"}`
    expect anonymous().post("/people", ann).status() == 401
    expect admin().post("/people", ann).int_at("id") == 2
    expect admin().post("/people", `{"name":"Nan","email":"Ann@Example.com"}`).status() == 409
    expect admin().post("/people", `{"name":"Bo","email":"bo"}`).status() == 400
  })
}

test "only staff hand out tokens, and a new token ends the last one" {
  with_server(() => {
    ann = add_user("ann", "sender")
    expect ann.client.get("/me").text_at("email") == "ann@example.com"
    expect ann.client.post("/people/{ann.id}/token", "").status() == 403
    expect admin().post("/people/{ann.id}/token", "").status() == 201
    expect ann.client.get("/me").status() == 401
    expect admin().post("/people/99/token", "").status() == 404
  })
}

test "staff can't get a token that signs them in as the admin" {
  with_server(() => {
    sue = add_user("sue", "staff")
    asked = sue.client.post("/people/1/token", "")
    expect asked.status() == 409 and asked.text_at("code") == "admin_token"
    expect admin().get("/me").int_at("id") == 1
  })
}

test "a request for a token ignores its idempotency key and its body" {
  with_server(() => {
    (bo, cy) = (add_user("bo"), add_user("cy"))
    staff = admin().with_header("idempotency-key", "k")
    holders = List.filled_by(2, _ => {
      reply = staff.post("/people/{bo.id}/token", "\{\"person_id\":{cy.id}}")
      expect reply.status() == 201
      with_token("holder", reply.text_at("token"))
    })

    expect holders[0].get("/me").status() == 401
    expect holders[1].get("/me").int_at("id") == bo.id
    expect cy.client.get("/me").status() == 200
  })
}

type Someone = Int where 1 <= it <= 3
type Renewal = new_setting | new_token(Someone)

// If a person could have two tokens, replacing one wouldn't shut out whoever has the other.
test "however tokens are replaced, only a person's newest one works" (renewals: [Renewal; 4]) {
  with_server(() => {
    for (name, role) in [("sue", "staff"), ("bo", "member")] { _ = add_user(name, role) }
    var setting = Text(admin_token)
    var issued: List<(Int, Text)> = [(1, copy setting)]

    for step, renewal in renewals {
      match renewal {
        :new_setting => {
          setting = "{admin_token} {step}"
          start(["ADMIN_TOKEN={setting}"])
          issued.push((1, copy setting))
        }
        :new_token(id) => {
          reply = with_token("admin", setting).post("/people/{id}/token", "")
          expect reply.status() == if id == access.admin_id { 409 } else { 201 }
          if reply.status() == 201 { issued.push((id, Text(reply.text_at("token")))) }
        }
      }

      for at, (id, token) in issued {
        is_newest = issued[at + 1..].all(later => later.0 != id)
        me = with_token("holder", token).get("/me")
        expect if is_newest { me.int_at("id") == id } else { me.status() == 401 }
      }
    }
  })
}

test "staff change a person's address or role" {
  with_server(() => {
    (ann, _) = (add_user("ann"), add_user("bo"))
    path = "/people/{ann.id}"
    expect ann.client.patch(path, `{"role":"staff"}`).status() == 403
    expect admin().patch(path, `{"role":"sender"}`).status() == 204
    expect admin().patch(path, `{"email":"BO@example.com"}`).text_at("code") == "email_taken"
    expect admin().patch(path, `{"email":"Ann@example.com"}`).status() == 204

    me = ann.client.get("/me")
    expect me.text_at("role") == "sender" and me.text_at("email") == "Ann@example.com"
    expect admin().patch("/people/1", `{"role":"member"}`).text_at("code") == "admin_is_staff"
  })
}

test "a change sets the attributes that it gives, removes the nulls and keeps the rest" {
  with_server(() => {
    ann = add_user("ann")
    expect ann.client.get("/me").json_at("attributes") == "\{}"
    expect set_attributes(ann.id, `{"team":"a","grade":"one","office":"north"}`).status() == 204
    expect set_attributes(ann.id, `{"team":"b","grade":null,"other":null}`).status() == 204
    expect admin().patch("/people/{ann.id}", `{"name":"Ann"}`).status() == 204
    expect ann.client.get("/me").json_at("attributes") == `{"team":"b","office":"north"}`
    expect ann.client.patch("/people/{ann.id}", `{"attributes":{"team":"c"}}`).status() == 403

    bo = `{"name":"Bo","email":"bo@example.com","attributes":{"office":"south","team":null}}`
    expect admin().post("/people", bo).status() == 201
    directory = admin().get("/people")
    expect [0, 1, 2].map(i => Text(directory.json_at("items.{i}.attributes")))
      == ["\{}", `{"team":"b","office":"north"}`, `{"office":"south"}`]
  })
}

test "an attribute with a bad name or value is refused" {
  with_server(() => {
    for bad in [
      Text(`{"office":""}`),
      `{"office":"` + "x".repeat(201) + `"}`,
      `{"office":"a\u0000"}`,
      `{"office":1}`,
      `{"office":{}}`,
      `{"Office":"north"}`,
      `{"":"north"}`,
      `{"` + "a".repeat(65) + `":"north"}`,
      "[]",
      "null",
    ] {
      expect set_attributes(1, bad).status() == 400
      new = `{"name":"Ann","email":"ann@example.com","attributes":` + bad + "}"
      expect admin().post("/people", new).status() == 400
    }

    expect admin().get("/people").int_at("items.size") == 1
  })
}

test "a person can have fifty attributes of the largest size, and no more" {
  with_server(() => {
    value = `"` + `\ud83d\ude00`.repeat(200) + `"`
    fifty = List.filled_by(50, i => "\"{i.zero_pad(64)}\":{value}").join(",")
    new = `{"name":"Ann","email":"ann@example.com","attributes":{` + fifty
    expect admin().post("/people", new + `,"more":"x"}}`).text_at("code") == "too_many_attributes"
    id = admin().post("/people", new + "}}").int_at("id")

    refused = admin().patch("/people/{id}", `{"name":"Anne","attributes":{"more":"x"}}`)
    expect refused.status() == 400 and refused.text_at("field") == "attributes"
    expect set_attributes(id, `{"more":"x","` + 0.zero_pad(64) + `":null}`).status() == 204

    ann = admin().get("/people?email=ann@example.com")
    expect ann.text_at("items.0.name") == "Ann"
    expect json.decode<Map<Text, Text>>(ann.json_at("items.0.attributes")).size == 50
  })
}

test "someone who's switched off stays so through other changes, and their newest token waits" {
  with_server(() => {
    ann = add_user("ann", "staff")
    for _ in 0..2 { expect set_active(ann.id, false).status() == 204 }
    expect ann.client.get("/me").status() == 401

    expect admin().patch("/people/{ann.id}", `{"name":"Anne","attributes":{"a":"1"}}`).status()
      == 204
    newest = with_new_token("anne", ann.id).client
    expect newest.patch("/people/{ann.id}", `{"active":true}`).status() == 401
    expect admin().get("/people").json_at("items.1")
      == `{"id":2,"name":"Anne","email":"ann@example.com","role":"staff","active":false,"attributes":{"a":"1"}}`

    expect admin()
        .patch("/people/{ann.id}", `{"active":true,"name":"Ann","attributes":{"b":"2"}}`)
        .status()
      == 204
    expect newest.get("/me").body
      == `{"id":2,"name":"Ann","email":"ann@example.com","role":"staff","active":true,"attributes":{"a":"1","b":"2"}}`
    expect ann.client.get("/me").status() == 401
  })
}

test "`active` is true or false, and the admin's is true" {
  with_server(() => {
    new = `{"name":"Ann","email":"ann@example.com","active":`
    for bad in ["null", `"no"`, `"false"`, "0", "[]"] {
      expect admin().post("/people", new + bad + "}").text_at("field") == "active"
      expect admin().patch("/people/1", `{"active":` + bad + "}").status() == 400
    }

    expect admin().post("/people", new + "false}").int_at("id") == 2
    refused = set_active(1, false)
    expect refused.status() == 409 and refused.text_at("code") == "admin_is_active"
    expect set_active(1, true).status() == 204

    directory = admin().get("/people")
    expect directory.json_at("items.0.active") == "true"
      and directory.json_at("items.1.active") == "false"
  })
}

test "a patch with several faults is refused for the first of them, and saves nothing" {
  with_server(() => {
    (bo, _) = (add_user("bo"), add_user("cy"))
    directory = admin().get("/people").body
    too_many = List.filled_by(51, i => "\"a{i}\":\"x\"").join(",")
    rest = `,"active":false,"attributes":{` + too_many + "}}"

    for (id, start_of_body, status, code) in [
      (1, `{"role":"member"`, 409, "admin_is_staff"),
      (1, `{"email":"CY@EXAMPLE.COM"`, 409, "admin_is_active"),
      (2, `{"email":"CY@EXAMPLE.COM"`, 409, "email_taken"),
      (2, `{"name":"Bob","role":"staff"`, 400, "too_many_attributes"),
    ] {
      refused = admin().patch("/people/{id}", start_of_body + rest)
      expect (refused.status(), refused.text_at("code")) == (status, code)
    }

    expect admin().get("/people").body == directory
    expect bo.client.get("/me").status() == 200
  })
}

test "a search with no address gives the whole directory" {
  with_server(() => {
    _ = add_user("bo")
    expect ids_in(admin().get("/people?email=")) == [1, 2]
  })
}
