// A caller's token or role changes while their request is still sending its body.
import tasks
import server/scenarios { Reply, TestClient, wait }
import ./access { Role }
import ./scenes {
  add_user, admin, all_saved, ids_in, request_audience, with_new_token, with_server, with_sue,
}

with scenarios

// Makes `change` halfway through the body. Returns the status, and what `change` returned.
fn hold<R: Owned>(
  client: TestClient,
  request: fn(TestClient) -> Reply,
  change: fn() -> R,
  time: Duration = 1s,
) -> (Int, R) {
  tasks.all(
    () => request(client.with_slow_body(time)).status(),
    () => {
      wait(time / 2)
      change()
    },
  )
}

fn set_role(role: Str) -> Int {
  admin().patch("/people/2", `{"role":"` + role + `"}`).status()
}

fn replace_token() -> TestClient { with_new_token("sue", 2).client }

fn freeze(client: TestClient) -> Reply { request_audience(client, `{"people":[1]}`) }

test "a held request can't use a role that was taken away" {
  with_server(() => {
    sue = add_user("sue", "staff").client
    expect hold(sue, slow => slow.patch("/people/2", `{"role":"staff"}`), () => set_role("member"))
      == (403, 204)
    expect sue.get("/me").text_at("role") == "member"

    _ = set_role("sender")
    expect hold(sue, freeze, () => set_role("member")) == (403, 204)
    expect ids_in(admin().get("/audiences")) == []

    _ = set_role("staff")
    expect hold(sue, freeze, () => set_role("sender")) == (201, 204)
  })
}

test "a held request can't use a token that was replaced" {
  with_server(() => {
    first = add_user("sue", "staff").client
    (status, second) = hold(first, slow => slow.post("/people/2/token", `{}`), replace_token)
    expect status == 401 and second.get("/me").status() == 200
    expect hold(
      second,
      slow => slow.post("/people/import/preview", `{"people":[]}`),
      replace_token,
    ).0 == 401
  })
}

// Holds a request to each route, as the role `before`, across `change`. It has to be answered as
// the role `after` would be, or as a stranger if that's none.
fn hold_each_request(before: Role, change: fn(), after: Role?) {
  time = each(1s, 10s)  // After 3 s, the library signs the caller in again.
  with_sue(_ => {
    for sample in scenes.reads() + scenes.writes() {
      _ = set_role(before.name)
      (status, saved) = hold(
        replace_token(),
        slow => sample.send(slow),
        () => {
          change()
          all_saved()
        },
        time,
      )

      refusal: Int? = match after {
        none => 401
        some(role) => if Int(role) < Int(sample.least) { 403 } else { none }
      }

      expect (sample.path, if status < 300 { none } else { some(status) }) == (sample.path, refusal)
      expect refusal is none or all_saved() == saved
    }
  })
}

test "on every route, a held request goes by the role that its caller has afterwards" {
  set_time_limit(5m)
  (before, after) = (each(Role.all), each(Role.all))
  hold_each_request(before, () => { _ = set_role(after.name) }, after)
}

test "on every route, a held request is a stranger's once its token is replaced" {
  set_time_limit(5m)
  hold_each_request(each(Role.all), () => { _ = replace_token() }, none)
}

test "a held request doesn't see another sender's audience once its caller isn't staff" {
  part = each("", "/recipients", "/why/1")
  with_sue(sue => {
    path = "/audiences/{freeze(admin()).int_at("id")}{part}"
    expect hold(sue, slow => slow.call("GET", path, `{}`), () => set_role("sender")) == (404, 204)
  })
}

test "a repeat is recognized under a new token, but isn't shown the first reply under a lower role" {
  with_sue(sue => {
    first = freeze(sue.with_header("idempotency-key", "k"))
    again = replace_token().with_header("idempotency-key", "k")
    expect freeze(again).body == first.body
    _ = set_role("sender")
    expect freeze(again).status() == 409
  })
}
