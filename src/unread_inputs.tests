// A write mustn't go ahead while ignoring part of what it was asked.
import server/scenarios { anonymous }
import ./scenes {
  add_list, add_user, admin, all_saved, ids_in, import_body, preview_import, reached_by, row,
  with_server, with_sue,
}

with scenarios

test "every write refuses any query, after its caller's checks, and saves nothing" {
  query = each("?preview=true", "?limit=1", "?dry_run", "?list=", "?=1", "?%ff=1&a=2")
  with_sue(sue => {
    member = add_user("cy").client
    for plain in scenes.writes() {
      (sample, saved) = (scenes.Sample { ..copy plain, path: plain.path + query }, all_saved())
      expect (sample.path, [sue, member, anonymous()].map(client => sample.send(client).status()))
        == (sample.path, [400, if sample.least == :member { 400 } else { 403 }, 401])
      expect all_saved() == saved
      expect plain.send(sue).status() < 300
    }
  })
}

test "every read and preview ignores a query parameter that it doesn't know" {
  with_sue(sue => {
    for plain in scenes.reads() {
      reply = scenes.Sample { ..copy plain, path: plain.path + "?preview=true" }.send(sue)
      expect reply.status() == 200 and reply.body == plain.send(sue).body
    }
  })
}

test "an opt-out or a return takes no body but an empty one or an empty object" {
  (method, undo) = each(("PUT", "DELETE"), ("DELETE", "PUT"))
  kind: scenarios.BodyType = each(:json, :form, :text)
  with_sue(sue => {
    path = "/lists/news/opt-out"
    for body in ["", `{}`, "\{ }\n"] {
      expect sue.call(method, path, body, kind).status() == 204
      expect reached_by("news").has(2) == (method == "DELETE")
      _ = sue.call(undo, path, "")
    }

    saved = all_saved()
    for body in [
      `{"person_id":2}`,
      `{"a":null}`,
      "person_id=3",
      "[]",
      "null",
      "3",
      `""`,
      " ",
      `{`,
      `{}{}`,
    ] {
      expect (body, sue.call(method, path, body, kind).status()) == (body, 400)
    }

    expect all_saved() == saved
  })
}

test "a write that says more than its route reads is refused" {
  with_server(() => {
    (bo, cy) = (add_user("bo"), add_user("cy"))
    _ = add_list("news", cy, `{"people":[2,3]}`)
    di = [row("Di", "di")]
    expect admin().post("/people/import?preview=true", import_body(di)).status() == 400
    expect ids_in(admin().get("/people")) == [1, 2, 3]

    emptied = `{"definition":{"people":[]},"version":1}`
    expect admin().put("/lists/news/definition?preview=true", emptied).status() == 400
    expect admin().get("/lists/news").int_at("version") == 1

    path = "/lists/news/opt-out"
    expect bo.client.put("{path}?person_id=3", "").status() == 400
    expect bo.client.put(path, `{"person_id":3}`).status() == 400
    expect reached_by("news") == [2, 3]
    expect bo.client.put(path, "").status() == 204 and reached_by("news") == [3]
    expect bo.client.delete("{path}?person_id=3").status() == 400 and reached_by("news") == [3]
    expect bo.client.call("DELETE", path, `{}`).status() == 204 and reached_by("news") == [2, 3]
    expect preview_import(di, "?list=news").status() == 200
  })
}
