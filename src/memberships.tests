import server/scenarios
import ./scenes { add_list, add_user, edit_list, reached_by, set_attributes, with_server }

with scenarios

test "an opt-out stops what comes only through that list, until it's taken back" {
  with_server(() => {
    (ann, bo) = (add_user("ann"), add_user("bo"))
    _ = add_list("north", ann, `{"people":[2,3]}`)
    _ = add_list("managers", ann, `{"people":[2]}`)
    _ = add_list("staff", ann, `{"union":[{"list":"north"},{"list":"managers"}]}`)
    expect reached_by("staff") == [ann.id, bo.id]

    for user in [ann, bo, bo] {
      expect user.client.put("/lists/north/opt-out", "").status() == 204
    }

    expect reached_by("north") == [] and reached_by("staff") == [ann.id]
    expect bo.client.get("/me/opt-outs").int_at("items.size") == 1
    expect bo.client.get("/me/opt-outs").text_at("items.0.list") == "north"

    expect bo.client.delete("/lists/north/opt-out").status() == 204
    expect reached_by("north") == [bo.id] and reached_by("staff") == [ann.id, bo.id]
  })
}

test "an owner can't clear an opt-out by taking someone out and putting them back" {
  with_server(() => {
    (ann, bo) = (add_user("ann"), add_user("bo"))
    _ = add_list("news", ann, `{"people":[3]}`)
    _ = bo.client.put("/lists/news/opt-out", "")
    expect edit_list(ann, "news", `{"people":[]}`).status() == 200
    expect edit_list(ann, "news", `{"people":[2,3]}`, 2).status() == 200
    expect reached_by("news") == [ann.id]
  })
}

test "a list's recipients come in pages, and only for an organizer" {
  with_server(() => {
    (ann, bo) = (add_user("ann"), add_user("bo"))
    _ = add_list("news", ann, `{"people":[3,2]}`)
    next = ann.client.get("/lists/news/recipients?limit=1").text_at("next")
    expect ann.client.get("/lists/news/recipients?after={next}").json_at("items")
      == `[{"id":3,"name":"bo","email":"bo@example.com"}]`

    expect bo.client.get("/lists/news/recipients").status() == 403
    expect ann.client.get("/lists/olds/recipients").status() == 404
    expect bo.client.put("/lists/olds/opt-out", "").status() == 404
  })
}

test "being selected is a route of its own, and no change of attributes undoes an opt-out" {
  with_server(() => {
    ann = add_user("ann")
    north = `{"having":{"attribute":"office","values":["north"]}}`
    _ = add_list("north", ann, north)
    _ = add_list("news", ann, `{"union":[{"list":"north"},` + north + "]}")
    expect reached_by("news") == []

    _ = ann.client.put("/lists/north/opt-out", "")
    for office in [`"north"`, "null", `"north"`] {
      expect set_attributes(ann.id, `{"office":` + office + "}").status() == 204
    }

    expect reached_by("north") == [] and reached_by("news") == [ann.id]
  })
}

test "opting out of an exception to an exclusion doesn't stop the mail" {
  with_server(() => {
    (bo, cy) = (add_user("bo"), add_user("cy"))
    _ = add_list("staff", bo, `{"people":[2,3]}`)
    for name in ["contractors", "kept"] { _ = add_list(name, bo, `{"people":[3]}`) }
    excluded = `{"except":{"from":{"list":"contractors"},"without":{"list":"kept"}}}`
    _ = add_list("mail", bo, `{"except":{"from":{"list":"staff"},"without":` + excluded + "}}")

    expect cy.client.put("/lists/kept/opt-out?", "").status() == 204  // A bare ? isn't a query.
    expect reached_by("kept") == [] and reached_by("mail") == [bo.id, cy.id]

    _ = cy.client.put("/lists/staff/opt-out", "")
    expect reached_by("mail") == [bo.id]
    expect cy.client.get("/lists/mail/why/{cy.id}").text_at("standing") == "opted_out"
  })
}
