// Who is in a list, who has opted out or is switched off, and what attributes they have are
// private. Each test plays a scene with and without a secret about Cy, and then has a member try
// every route. They must be sent the same bytes in both.
import server/scenarios { TestClient, anonymous }
import server/two_worlds { Worlds }
import ./scenes {
  User, add_list, add_user, admin, edit_list, request_audience, set_active, set_attributes,
  with_server,
}

with scenarios

data Office { ann: User, bo: User, cy: User }

// Ann (2) owns the lists, and Bo (3) and Cy (4) are members.
fn set_up() -> Office {
  (ann, bo, cy) = (add_user("ann"), add_user("bo"), add_user("cy"))
  _ = add_list("north", ann, `{"people":[3]}`)
  _ = add_list("south", ann, `{"people":[4]}`)
  _ = add_list("temps", ann, `{"people":[]}`)
  _ = add_list(
    "staff",
    ann,
    `{"except":{"from":{"union":[{"list":"north"},{"list":"south"}]},"without":{"list":"temps"}}}`,
  )
  _ = add_list("news", ann, `{"union":[{"list":"south"},{"list":"temps"}]}`)
  Office { ann, bo, cy }
}

fn Office.outsiders(self) -> List<TestClient> { [copy @bo.client, anonymous()] }

fn explanations() -> List<Text> {
  [
    "/lists/north", "/lists/south", "/lists/temps", "/lists/staff", "/lists/news", "/audiences/1",
  ].flat_map(path => [3, 4].map(person => "{path}/why/{person}"))
}

// Plays `scene`, which makes the secret, in both worlds. Bo then opts out of the list `bo_leaves`,
// if there is one.
fn check_secret_is_kept(bo_leaves: Str? = none, scene: concurrent fn(edit Worlds, Office)) {
  two_worlds.run(
    play => with_server(play),
    worlds => {
      office = set_up()
      scene(edit worlds, office)

      // two_worlds makes up a body for these two routes, which they refuse, so it needs examples.
      for method in ["PUT", "DELETE"] {
        _ = office.bo.client.call(method, "/lists/{bo_leaves else "south"}/opt-out", "")
      }

      if bo_leaves is some(list) { _ = office.bo.client.put("/lists/{list}/opt-out", "") }
      worlds.also_get(explanations())
    },
  )
}

fn freeze_staff() { _ = request_audience(admin(), `{"list":"staff"}`) }

test "a member can't tell who else is in a list" {
  set_time_limit(5m)
  (list, definition) =
    each(("north", `{"people":[3,4]}`), ("south", `{"people":[]}`), ("temps", `{"people":[4]}`))
  check_secret_is_kept(bo_leaves: list, (worlds, office) => {
    _ = worlds.secretly(
      owner: office.ann.client,
      office.outsiders(),
      () => edit_list(office.ann, list, definition),
    )
    freeze_staff()
  })
}

test "a member can't tell who else has opted out" {
  set_time_limit(5m)
  list = each("south", "staff")
  check_secret_is_kept(bo_leaves: list, (worlds, office) => {
    _ = worlds.secretly(
      owner: office.cy.client,
      office.outsiders(),
      () => office.cy.client.put("/lists/{list}/opt-out", ""),
    )
    freeze_staff()
  })
}

test "a member can't tell whom else a message was sent to" {
  set_time_limit(5m)
  check_secret_is_kept((worlds, office) => {
    _ = worlds.secretly_either(
      owner: admin(),
      office.outsiders(),
      () => request_audience(admin(), `{"people":[2,4]}`),
      () => request_audience(admin(), `{"people":[]}`),
    )
  })
}

test "a member can't tell what attributes anyone else has" {
  set_time_limit(5m)
  check_secret_is_kept((worlds, office) => {
    _ = edit_list(office.ann, "north", `{"having":{"attribute":"office","values":["north"]}}`)
    _ = worlds.secretly(
      owner: admin(),
      office.outsiders(),
      () => set_attributes(office.cy.id, `{"office":"north","grade":"manager"}`),
    )
    _ = set_attributes(office.bo.id, `{"office":"north"}`)
    freeze_staff()
  })
}

test "a member can't tell who else is switched off" {
  set_time_limit(5m)
  check_secret_is_kept((worlds, office) => {
    _ = worlds.secretly(owner: admin(), office.outsiders(), () => set_active(office.cy.id, false))
    freeze_staff()
  })
}
