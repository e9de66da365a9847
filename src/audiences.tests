import tasks
import server/db { Db }
import server/scenarios { kill, start }
import server/test_db
import ./scenes { add_list, add_user, admin, edit_list, ids_in, request_audience, with_server }

with scenarios

test "an audience has each person once, and stays as it was frozen" {
  with_server(() => {
    (ann, bo, sam) = (add_user("ann"), add_user("bo"), add_user("sam", "sender"))
    _ = add_list("north", ann, `{"people":[2,3]}`)
    _ = add_list("managers", ann, `{"people":[2]}`)
    to = `{"union":[{"list":"north"},{"list":"managers"},{"people":[2]}]}`
    expect request_audience(sam.client, to).int_at("size") == 2

    _ = bo.client.put("/lists/north/opt-out", "")
    expect edit_list(ann, "north", `{"people":[3,4]}`).status() == 200
    expect admin().patch("/people/2", `{"name":"Anne","email":"anne@example.com"}`).status() == 204
    kill()
    start([])

    expect sam.client.get("/audiences/1").json_at("to") == to
    expect sam.client.get("/audiences/1/recipients").json_at("items")
      == `[{"id":2,"name":"ann","email":"ann@example.com"},{"id":3,"name":"bo","email":"bo@example.com"}]`

    expect request_audience(sam.client, to).int_at("id") == 2
    next = sam.client.get("/audiences/2/recipients?limit=1").text_at("next")
    expect ids_in(sam.client.get("/audiences/2/recipients?after={next}")) == [sam.id]
  })
}

test "only senders ask for audiences, and only its sender or staff see one" {
  with_server(() => {
    (ann, sam, sid) = (add_user("ann"), add_user("sam", "sender"), add_user("sid", "sender"))
    _ = add_list("empty", ann, `{"people":[]}`)
    expect request_audience(ann.client, `{"list":"empty"}`).status() == 403
    expect request_audience(sam.client, `{"list":"other"}`).text_at("code") == "unknown_list"
    expect request_audience(sam.client, `{"list":"empty"}`).int_at("size") == 0

    for path in ["/audiences/1", "/audiences/1/recipients"] {
      expect [ann.client, sam.client, sid.client, admin()].map(client => client.get(path).status())
        == [403, 200, 404, 200]
    }

    expect ids_in(sam.client.get("/audiences")) == [1]
      and ids_in(sid.client.get("/audiences")) == []
  })
}

test "the database refuses any change to a frozen audience" {
  with_server(() => {
    sam = add_user("sam", "sender")
    _ = request_audience(sam.client, `{"people":[2]}`)
    _ = request_audience(sam.client, `{"people":[]}`)
    with db.Pool = db.new_pool(), Db = test_db.of_scene() {
      expect db.execute("update person set name = 'Sam' where id = 2") == 1
      expect db.execute("update audience set message = 'other'") fails _
      expect db.execute("delete from audience where size = 0") fails _
      expect db.execute("update recipient set email = 'other@example.com'") fails _
      expect db.execute("delete from recipient") fails _
      expect db.execute("truncate audience, recipient") fails _
      expect db.execute("insert into recipient values (1, 1, 'admin', 'admin@example.com')") fails _
      expect db.execute("insert into recipient values (1, 2, 'sam', 'other@example.com')") fails _
    }

    expect ids_in(sam.client.get("/audiences/1/recipients")) == [sam.id]
  })
}

test "requests that share an idempotency key make one audience, even if they come at once" {
  with_server(() => {
    sam = add_user("sam", "sender").client.with_header("idempotency-key", "k")
    to = `{"people":[1,2]}`
    (first, twin) = tasks.all(() => request_audience(sam, to), () => request_audience(sam, to))
    expect first.status() == 201 and twin.status() == 201 and twin.body == first.body
    for other in [`{"people":[1]}`, `{"list":"unknown"}`] {
      expect request_audience(sam, other).text_at("code") == "key_reused"
    }

    expect ids_in(sam.get("/audiences")) == [first.int_at("id")]
  })
}

test "whatever fails, a retry leaves one whole audience" {
  set_time_limit(5m)
  with_server(() => {
    sam = add_user("sam", "sender").client.with_header("idempotency-key", "k")
    _ = simulate(() => request_audience(sam, `{"people":[1,2]}`))
    expect scenarios.becomes_true(
      1m,
      () => request_audience(sam, `{"people":[1,2]}`).end is :status(201),
    )
    [id] = ids_in(sam.get("/audiences")) else panic("there isn't exactly one audience")
    expect ids_in(sam.get("/audiences/{id}/recipients")) == [1, 2]
  })
}
