import server/scenarios
import ./scenes {
  add_list, add_user, admin, edit_list, ids_in, request_audience, set_active, set_attributes,
  with_server,
}

with scenarios

test "a list's explanation follows changes, and an audience's doesn't" {
  with_server(() => {
    (ann, bo, sam) = (add_user("ann"), add_user("bo"), add_user("sam", "sender"))
    _ = add_list("north", ann, `{"people":[2,3]}`)
    _ = add_list("staff", ann, `{"list":"north"}`)
    _ = bo.client.put("/lists/north/opt-out", "")
    _ = request_audience(sam.client, `{"list":"staff"}`)

    then = bo.client.get("/lists/staff/why/3")
    expect then.text_at("standing") == "opted_out"
    expect then.json_at("lists.1")
      == `{"list":"north","standing":"opted_out","because":["they are named in the definition","they opted out of north"]}`

    _ = bo.client.delete("/lists/north/opt-out")
    _ = edit_list(ann, "staff", `{"except":{"from":{"list":"north"},"without":{"people":[2]}}}`)
    expect bo.client.get("/lists/staff/why/3").text_at("standing") == "included"
    expect ann.client.get("/lists/staff/why/2").text_at("standing") == "left_out"
    expect sam.client.get("/audiences/1/why/3").body == then.body
    expect sam.client.get("/audiences/1/why/2").text_at("standing") == "included"
  })
}

test "an audience is explained by the values that people had when it was frozen" {
  with_server(() => {
    offices = [`"north"`, `"south"`, "null", `"north"`]
    for office in offices {
      _ = set_attributes(1, `{"office":` + office + "}")
      _ = request_audience(admin(), `{"having":{"attribute":"office","values":["north"]}}`)
    }

    ann = add_user("ann")
    _ = set_attributes(ann.id, `{"office":"north"}`)
    expect [1, 2, 3, 4].map(id => Text(admin().get("/audiences/{id}/why/1").text_at("because.0")))
      == [
        "their office is north, which the definition selects",
        "their office is south, which the definition doesn't select",
        "they have no office",
        "their office is north, which the definition selects",
      ]
    expect ann.client.get("/audiences/4/why/2").text_at("because.0") == "they have no office"
  })
}

test "an audience goes by who was switched off when it was frozen" {
  with_server(() => {
    ann = add_user("ann")
    for active in [true, false, true, false] {
      _ = set_active(ann.id, active)
      _ = request_audience(admin(), `{"people":[1,2]}`)
    }

    (named, off) = (
      `{"standing":"included","because":["they are named in the definition"],"lists":[]}`,
      `{"standing":"left_out","because":["they are switched off"],"lists":[]}`,
    )
    for active in [false, true] {
      _ = set_active(ann.id, active)
      for id in 1..=4 {
        was_active = id % 2 == 1
        expect admin().get("/audiences/{id}/why/2").body == if was_active { named } else { off }
        expect ids_in(admin().get("/audiences/{id}/recipients")).has(2) == was_active
      }
    }
  })
}

test "an audience tells a patch's switch from its change of attributes, and keeps the old name" {
  with_server(() => {
    bo = add_user("bo")
    sizes = [
      `{"attributes":{"office":"north"}}`,
      `{"name":"Bob","active":false,"attributes":{"office":"south"}}`,
      `{"active":true}`,
    ].map(patch => {
      expect admin().patch("/people/{bo.id}", patch).status() == 204
      request_audience(admin(), `{"having":{"attribute":"office","values":["north"]}}`)
        .int_at("size")
    })

    expect sizes == [1, 0, 0]
    expect [1, 2, 3].map(id => Text(admin().get("/audiences/{id}/why/{bo.id}").json_at("because")))
      == [
        `["their office is north, which the definition selects"]`,
        `["they are switched off"]`,
        `["their office is south, which the definition doesn't select"]`,
      ]
    expect admin().get("/audiences/1/recipients").text_at("items.0.name") == "bo"
  })
}

test "a member can only ask about themselves" {
  with_server(() => {
    users = [
      add_user("ann"),
      add_user("bo"),
      add_user("cy"),
      add_user("sam", "sender"),
      add_user("sid", "sender"),
    ]
    _ = add_list("north", users[0], `{"people":[3]}`)
    _ = request_audience(users[3].client, `{"list":"north"}`)

    expect users.map(user => user.client.get("/lists/north/why/3").status())
      == [200, 200, 403, 200, 200]
    expect users.map(user => user.client.get("/audiences/1/why/3").status())
      == [404, 200, 403, 200, 404]
    expect admin().get("/audiences/1/why/3").status() == 200
    for path in [
      "/lists/north/why/99", "/lists/south/why/3", "/audiences/1/why/99", "/audiences/2/why/3",
    ] {
      expect admin().get(path).status() == 404
    }
  })
}

test "the most deeply nested definition can be frozen and explained" {
  with_server(() => {
    var definition: Text = `{"people":[2]}`
    for _ in 1..16 {
      definition = `{"except":{"without":{"people":[]},"from":` + definition + "}}"
    }

    expect add_list("deep", add_user("ann"), definition).status() == 201
    expect request_audience(admin(), `{"list":"deep"}`).int_at("size") == 1
    expect admin().get("/audiences/1/why/2").text_at("standing") == "included"
  })
}
