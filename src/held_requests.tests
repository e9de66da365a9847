// A caller's token or role changes while their request is still sending its body.
import tasks
import server/scenarios { Reply, TestClient, wait }
import ./scenes { add_user, admin, ids_in, request_audience, with_server, with_token }

with scenarios

// Makes `change` halfway through the body. Returns the status, and what `change` returned.
fn hold<R: Owned>(
  client: TestClient,
  request: fn(TestClient) -> Reply,
  change: fn() -> R,
  time: Duration = 1s,
) -> (Int, R) {
  tasks.all(
    () => request(client.with_slow_body(time)).status(),
    () => {
      wait(time / 2)
      change()
    },
  )
}

fn set_role(role: Str) -> Int {
  admin().patch("/people/2", `{"role":"` + role + `"}`).status()
}

fn replace_token() -> TestClient {
  with_token("sue", admin().post("/people/2/token", "").text_at("token"))
}

fn freeze(client: TestClient) -> Reply { request_audience(client, `{"people":[1]}`) }

test "a held request can't use a role that was taken away" {
  with_server(() => {
    sue = add_user("sue", "staff").client
    expect hold(sue, slow => slow.patch("/people/2", `{"role":"staff"}`), () => set_role("member"))
      == (403, 204)
    expect sue.get("/me").text_at("role") == "member"

    _ = set_role("sender")
    expect hold(sue, freeze, () => set_role("member")) == (403, 204)
    expect ids_in(admin().get("/audiences")) == []

    _ = set_role("staff")
    expect hold(sue, freeze, () => set_role("sender")) == (201, 204)
  })
}

test "a held request can't use a token that was replaced" {
  with_server(() => {
    first = add_user("sue", "staff").client
    (status, second) = hold(first, slow => slow.post("/people/2/token", `{}`), replace_token)
    expect status == 401 and second.get("/me").status() == 200
    expect hold(
      second,
      slow => slow.post("/people/import/preview", `{"people":[]}`),
      replace_token,
    ).0 == 401
  })
}
