import server/scenarios
import ./scenes {
  add_list, add_user, admin, edit_list, ids_in, import_body, preview_import, reached_by, row,
  set_attributes, with_server,
}

with scenarios

test "an opt-out stops what comes only through that list, until it's taken back" {
  with_server(() => {
    (ann, bo) = (add_user("ann"), add_user("bo"))
    _ = add_list("north", ann, `{"people":[2,3]}`)
    _ = add_list("managers", ann, `{"people":[2]}`)
    _ = add_list("staff", ann, `{"union":[{"list":"north"},{"list":"managers"}]}`)
    expect reached_by("staff") == [ann.id, bo.id]

    for user in [ann, bo, bo] {
      expect user.client.put("/lists/north/opt-out", "").status() == 204
    }

    expect reached_by("north") == [] and reached_by("staff") == [ann.id]
    expect bo.client.get("/me/opt-outs").int_at("items.size") == 1
    expect bo.client.get("/me/opt-outs").text_at("items.0.list") == "north"

    expect bo.client.delete("/lists/north/opt-out").status() == 204
    expect reached_by("north") == [bo.id] and reached_by("staff") == [ann.id, bo.id]
  })
}

test "an owner can't clear an opt-out by taking someone out and putting them back" {
  with_server(() => {
    (ann, bo) = (add_user("ann"), add_user("bo"))
    _ = add_list("news", ann, `{"people":[3]}`)
    _ = bo.client.put("/lists/news/opt-out", "")
    expect edit_list(ann, "news", `{"people":[]}`).status() == 200
    expect edit_list(ann, "news", `{"people":[2,3]}`, 2).status() == 200
    expect reached_by("news") == [ann.id]
  })
}

test "a list's recipients come in pages, and only for an organizer" {
  with_server(() => {
    (ann, bo) = (add_user("ann"), add_user("bo"))
    _ = add_list("news", ann, `{"people":[3,2]}`)
    next = ann.client.get("/lists/news/recipients?limit=1").text_at("next")
    expect ann.client.get("/lists/news/recipients?after={next}").json_at("items")
      == `[{"id":3,"name":"bo","email":"bo@example.com"}]`

    expect bo.client.get("/lists/news/recipients").status() == 403
    expect ann.client.get("/lists/olds/recipients").status() == 404
    expect bo.client.put("/lists/olds/opt-out", "").status() == 404
  })
}

test "being selected is a route of its own, and no change of attributes undoes an opt-out" {
  with_server(() => {
    ann = add_user("ann")
    north = `{"having":{"attribute":"office","values":["north"]}}`
    _ = add_list("north", ann, north)
    _ = add_list("news", ann, `{"union":[{"list":"north"},` + north + "]}")
    expect reached_by("news") == []

    _ = ann.client.put("/lists/north/opt-out", "")
    for office in [`"north"`, "null", `"north"`] {
      expect set_attributes(ann.id, `{"office":` + office + "}").status() == 204
    }

    expect reached_by("north") == [] and reached_by("news") == [ann.id]
  })
}

test "a write that says more than its route reads is refused" {
  with_server(() => {
    (bo, cy) = (add_user("bo"), add_user("cy"))
    _ = add_list("news", cy, `{"people":[2,3]}`)
    di = [row("Di", "di")]
    expect admin().post("/people/import?preview=true", import_body(di)).status() == 400
    expect ids_in(admin().get("/people")) == [1, 2, 3]

    emptied = `{"definition":{"people":[]},"version":1}`
    expect admin().put("/lists/news/definition?preview=true", emptied).status() == 400
    expect admin().get("/lists/news").int_at("version") == 1

    path = "/lists/news/opt-out"
    expect bo.client.put("{path}?person_id=3", "").status() == 400
    expect bo.client.put(path, `{"person_id":3}`).status() == 400
    expect reached_by("news") == [2, 3]
    expect bo.client.put(path, "").status() == 204 and reached_by("news") == [3]
    expect bo.client.delete("{path}?person_id=3").status() == 400 and reached_by("news") == [3]
    expect bo.client.call("DELETE", path, `{}`).status() == 204 and reached_by("news") == [2, 3]
    expect preview_import(di, "?list=news").status() == 200
  })
}
