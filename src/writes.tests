import server/scenarios
import ./scenes {
  User, add_list, add_user, admin, edit_list, ids_in, request_audience, with_server,
}

with scenarios

fn with_key(user: User, key: Str) -> User {
  User { id: user.id, client: user.client.with_header("idempotency-key", key) }
}

// Sue is staff, and owns `news`.
fn with_owner(scene: fn(User)) {
  with_server(() => {
    sue = add_user("sue", "staff")
    _ = add_list("news", sue, `{"people":[]}`)
    scene(sue)
  })
}

fn lower_to_sender(user: User) {
  expect admin().patch("/people/{user.id}", `{"role":"sender"}`).status() == 204
}

test "an edit that's repeated with its key gets the first reply, and without it is out of date" {
  with_owner(sue => {
    for _ in 0..2 {
      saved = edit_list(with_key(sue, "k"), "news", `{"people":[2]}`)
      expect saved.status() == 200 and saved.int_at("version") == 2
    }

    stale = edit_list(sue, "news", `{"people":[2]}`)
    expect stale.status() == 409 and stale.text_at("code") == "stale_version"
  })
}

test "under a lower role, a repeated edit, handover or opt-out gets `already_done`" {
  with_owner(sue => {
    writes = [
      ("definition", `{"definition":{"people":[2]},"version":1}`),
      ("owner", `{"owner_id":2}`),
      ("opt-out", ""),
    ]
    for (part, body) in writes {
      expect with_key(sue, part).client.put("/lists/news/{part}", body).status() < 300
    }

    lower_to_sender(sue)
    for (part, body) in writes {
      repeat = with_key(sue, part).client.put("/lists/news/{part}", body)
      expect (part, repeat.status(), repeat.text_at("code")) == (part, 409, "already_done")
    }

    expect admin().get("/lists/news").int_at("version") == 2
  })
}

test "under a lower role, a repeated freeze gets `role_lowered`" {
  with_owner(sue => {
    sender = with_key(sue, "f").client
    expect request_audience(sender, `{"list":"news"}`).status() == 201

    lower_to_sender(sue)
    repeat = request_audience(sender, `{"list":"news"}`)
    expect repeat.status() == 409 and repeat.header("x-key-conflict") == "role_lowered"
    expect repeat.body
      == `{"error":"this key was used before your role changed","code":"role_lowered"}`
    expect ids_in(admin().get("/audiences")) == [1]
  })
}

test "a large body isn't waited for if its caller may not make the write" {
  path = each("/people", "/people/import", "/audiences", "/lists")
  with_server(() => {
    slow = add_user("bo").client.with_slow_body(20s)
    started = Clock.monotonic()
    expect slow.post(path, " ".repeat(40_000)).status() == 403
    expect Clock.monotonic() - started < 10s
  })
}
