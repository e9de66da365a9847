import json
import server/scenarios { anonymous, start }
import ./scenes {
  add_list, counts_in, edit_list, ids_in, import_rows, reached_by, request_audience, row,
  admin_user, with_new_token, add_user, admin, admin_token, set_active, set_attributes, with_server,
  with_token,
}

with scenarios

test "an address belongs to one person, however it's capitalized" {
  with_server(() => {
    ann = `{"name":"Ann","email":"ann@example.com"}`
    expect anonymous().post("/people", ann).status() == 401
    expect admin().post("/people", ann).int_at("id") == 2
    expect admin().post("/people", `{"name":"Nan","email":"Ann@Example.com"}`).status() == 409
    expect admin().post("/people", `{"name":"Bo","email":"bo"}`).status() == 400
  })
}

test "only staff hand out tokens, and a new token ends the last one" {
  with_server(() => {
    ann = add_user("ann", "sender")
    expect ann.client.get("/me").text_at("email") == "ann@example.com"
    expect ann.client.post("/people/{ann.id}/token", "").status() == 403
    expect admin().post("/people/{ann.id}/token", "").status() == 201
    expect ann.client.get("/me").status() == 401
    expect admin().post("/people/99/token", "").status() == 404
  })
}

test "staff can't get a token that signs them in as the admin" {
  with_server(() => {
    sue = add_user("sue", "staff")
    asked = sue.client.post("/people/1/token", "")
    expect asked.status() == 409 and asked.text_at("code") == "admin_token"
    expect admin().get("/me").int_at("id") == 1
  })
}

type Someone = Int where 1 <= it <= 3
type Renewal = new_setting | new_token(Someone)

// If a person could have two tokens, replacing one wouldn't shut out whoever has the other.
test "however tokens are replaced, only a person's newest one works" (renewals: [Renewal; 4]) {
  with_server(() => {
    for (name, role) in [("sue", "staff"), ("bo", "member")] { _ = add_user(name, role) }
    var setting = Text(admin_token)
    var issued: List<(Int, Text)> = [(1, copy setting)]

    for step, renewal in renewals {
      match renewal {
        :new_setting => {
          setting = "{admin_token} {step}"
          start(["ADMIN_TOKEN={setting}"])
          issued.push((1, copy setting))
        }
        :new_token(id) => {
          reply = with_token("admin", setting).post("/people/{id}/token", "")
          expect reply.status() == if id == access.admin_id { 409 } else { 201 }
          if reply.status() == 201 { issued.push((id, Text(reply.text_at("token")))) }
        }
      }

      for at, (id, token) in issued {
        is_newest = issued[at + 1..].all(later => later.0 != id)
        me = with_token("holder", token).get("/me")
        expect if is_newest { me.int_at("id") == id } else { me.status() == 401 }
      }
    }
  })
}

test "staff change a person's address or role" {
  with_server(() => {
    (ann, _) = (add_user("ann"), add_user("bo"))
    path = "/people/{ann.id}"
    expect ann.client.patch(path, `{"role":"staff"}`).status() == 403
    expect admin().patch(path, `{"role":"sender"}`).status() == 204
    expect admin().patch(path, `{"email":"BO@example.com"}`).text_at("code") == "email_taken"
    expect admin().patch(path, `{"email":"Ann@example.com"}`).status() == 204

    me = ann.client.get("/me")
    expect me.text_at("role") == "sender" and me.text_at("email") == "Ann@example.com"
    expect admin().patch("/people/1", `{"role":"member"}`).text_at("code") == "admin_is_staff"
  })
}

test "a change sets the attributes that it gives, removes the nulls and keeps the rest" {
  with_server(() => {
    ann = add_user("ann")
    expect ann.client.get("/me").json_at("attributes") == "\{}"
    expect set_attributes(ann.id, `{"team":"a","grade":"one","office":"north"}`).status() == 204
    expect set_attributes(ann.id, `{"team":"b","grade":null,"other":null}`).status() == 204
    expect admin().patch("/people/{ann.id}", `{"name":"Ann"}`).status() == 204
    expect ann.client.get("/me").json_at("attributes") == `{"team":"b","office":"north"}`
    expect ann.client.patch("/people/{ann.id}", `{"attributes":{"team":"c"}}`).status() == 403

    bo = `{"name":"Bo","email":"bo@example.com","attributes":{"office":"south","team":null}}`
    expect admin().post("/people", bo).status() == 201
    directory = admin().get("/people")
    expect [0, 1, 2].map(i => Text(directory.json_at("items.{i}.attributes")))
      == ["\{}", `{"team":"b","office":"north"}`, `{"office":"south"}`]
  })
}

test "an attribute with a bad name or value is refused" {
  with_server(() => {
    for bad in [
      Text(`{"office":""}`),
      `{"office":"` + "x".repeat(201) + `"}`,
      `{"office":"a\u0000"}`,
      `{"office":1}`,
      `{"office":{}}`,
      `{"Office":"north"}`,
      `{"":"north"}`,
      `{"` + "a".repeat(65) + `":"north"}`,
      "[]",
      "null",
    ] {
      expect set_attributes(1, bad).status() == 400
      new = `{"name":"Ann","email":"ann@example.com","attributes":` + bad + "}"
      expect admin().post("/people", new).status() == 400
    }

    expect admin().get("/people").int_at("items.size") == 1
  })
}

test "a person can have fifty attributes of the largest size, and no more" {
  with_server(() => {
    value = `"` + `\ud83d\ude00`.repeat(200) + `"`
    fifty = List.filled_by(50, i => "\"{i.zero_pad(64)}\":{value}").join(",")
    new = `{"name":"Ann","email":"ann@example.com","attributes":{` + fifty
    expect admin().post("/people", new + `,"more":"x"}}`).text_at("code") == "too_many_attributes"
    id = admin().post("/people", new + "}}").int_at("id")

    refused = admin().patch("/people/{id}", `{"name":"Anne","attributes":{"more":"x"}}`)
    expect refused.status() == 400 and refused.text_at("field") == "attributes"
    expect set_attributes(id, `{"more":"x","` + 0.zero_pad(64) + `":null}`).status() == 204

    ann = admin().get("/people?email=ann@example.com")
    expect ann.text_at("items.0.name") == "Ann"
    expect json.decode<Map<Text, Text>>(ann.json_at("items.0.attributes")).size == 50
  })
}

test "someone who's switched off stays so through other changes, and their newest token waits" {
  with_server(() => {
    ann = add_user("ann", "staff")
    for _ in 0..2 { expect set_active(ann.id, false).status() == 204 }
    expect ann.client.get("/me").status() == 401

    expect admin().patch("/people/{ann.id}", `{"name":"Anne","attributes":{"a":"1"}}`).status()
      == 204
    newest = with_new_token("anne", ann.id).client
    expect newest.patch("/people/{ann.id}", `{"active":true}`).status() == 401
    expect admin().get("/people").json_at("items.1")
      == `{"id":2,"name":"Anne","email":"ann@example.com","role":"staff","active":false,"attributes":{"a":"1"}}`

    expect admin()
        .patch("/people/{ann.id}", `{"active":true,"name":"Ann","attributes":{"b":"2"}}`)
        .status()
      == 204
    expect newest.get("/me").body
      == `{"id":2,"name":"Ann","email":"ann@example.com","role":"staff","active":true,"attributes":{"a":"1","b":"2"}}`
    expect ann.client.get("/me").status() == 401
  })
}

test "`active` is true or false, and the admin's is true" {
  with_server(() => {
    new = `{"name":"Ann","email":"ann@example.com","active":`
    for bad in ["null", `"no"`, `"false"`, "0", "[]"] {
      expect admin().post("/people", new + bad + "}").text_at("field") == "active"
      expect admin().patch("/people/1", `{"active":` + bad + "}").status() == 400
    }

    expect admin().post("/people", new + "false}").int_at("id") == 2
    refused = set_active(1, false)
    expect refused.status() == 409 and refused.text_at("code") == "admin_is_active"
    expect set_active(1, true).status() == 204

    directory = admin().get("/people")
    expect directory.json_at("items.0.active") == "true"
      and directory.json_at("items.1.active") == "false"
  })
}

fn active_in_directory() -> List<Text> {
  page = admin().get("/people")
  List.filled_by(Size(page.int_at("items.size")), i => Text(page.json_at("items.{i}.active")))
}

test "people leave and come back, and no list has to be edited" {
  with_server(() => {
    (ann, bo, cy) = (2, 3, 4)
    in_north = `{"office":"north"}`
    _ = import_rows([
      row("Ann", "ann", in_north),
      row("Bo", "bo", in_north),
      row("Cy", "cy", `{"office":"south"}`),
    ])
    expect active_in_directory() == ["true", "true", "true", "true"]

    staff = admin_user()
    owner = with_new_token("bo", bo)
    having_north = `{"having":{"attribute":"office","values":["north"]}}`
    _ = add_list("north", staff, having_north)
    _ = add_list("committee", owner, `{"people":[3,4]}`)
    _ = add_list("everyone", staff, `{"union":[{"list":"north"},{"list":"committee"}]}`)
    expect owner.client.put("/lists/north/opt-out", "").status() == 204
    names = ["north", "committee", "everyone"]
    expect names[..].map(name => reached_by(name)) == [[ann], [bo, cy], [ann, bo, cy]]

    // Bo leaves.
    expect set_active(bo, false).status() == 204
    expect names[..].map(name => reached_by(name)) == [[ann], [cy], [ann, cy]]
    expect request_audience(admin(), `{"people":[3]}`).int_at("size") == 0
    expect request_audience(admin(), having_north).int_at("size") == 1
    expect ids_in(admin().get("/audiences/2/recipients")) == [ann]
    expect active_in_directory() == ["true", "true", "false", "true"]
    expect admin().get("/people").json_at("items.2.attributes") == in_north
    expect admin().get("/lists/committee").body
      == `{"name":"committee","owner_id":3,"version":1,"definition":{"people":[3,4]}}`

    for name in ["everyone", "north"] {
      expect admin().get("/lists/{name}/why/{bo}").body
        == `{"standing":"left_out","because":["they are switched off"],"lists":[]}`
    }

    expect owner.client.get("/me").status() == 401
    expect owner.client.delete("/lists/north/opt-out").status() == 401
    expect edit_list(owner, "committee", `{"people":[3]}`).status() == 401
    expect edit_list(staff, "committee", `{"people":[2,3,4]}`).status() == 200
    expect reached_by("committee") == [ann, cy]

    expect counts_in(import_rows([row("Bo", "bo", `{"grade":"manager"}`)])) == [0, 1, 0]
    expect active_in_directory()[2] == "false"
    expect admin().get("/people").json_at("items.2.attributes")
      == `{"grade":"manager","office":"north"}`

    // Bo comes back.
    expect set_active(bo, true).status() == 204
    expect owner.client.get("/me").json_at("active") == "true"
    expect names[..].map(name => reached_by(name)) == [[ann], [ann, bo, cy], [ann, bo, cy]]
    expect admin().get("/lists/north/why/{bo}").text_at("standing") == "opted_out"

    rows = [
      row("Ann", "ann", active: "true"),
      row("Cy", "cy", active: "false"),
      row("Di", "di", in_north, active: "false"),
    ]
    expect counts_in(import_rows(rows)) == [1, 1, 1]
    expect names[..].map(name => reached_by(name)) == [[ann], [ann, bo], [ann, bo]]
    expect counts_in(import_rows(rows)) == [0, 0, 3]

    // None of these switches anyone.
    expect set_active(1, false).status() == 409
    refused = import_rows([
      row("Ann", "ann", active: "false"),
      `{"name":"admin","email":"admin@example.invalid","active":false}`,
    ])
    expect refused.status() == 400 and refused.text_at("field") == "people[1].active"
    for bad in [`{"active":"no"}`, `{"active":null}`] {
      expect admin().patch("/people/{ann}", bad).status() == 400
    }

    expect add_user("sam", "sender").client.patch("/people/{ann}", `{"active":false}`).status()
      == 403
    expect active_in_directory() == ["true", "true", "true", "false", "false", "true"]

    // Staff hand over a list whose owner has left.
    _ = set_active(bo, false)
    expect admin().put("/lists/committee/owner", `{"owner_id":2}`).status() == 204
  })
}
