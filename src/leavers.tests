// People leave and come back, and no list has to be edited.
import server/scenarios
import ./scenes {
  User, add_list, add_user, admin, admin_user, counts_in, edit_list, ids_in, import_rows,
  reached_by, request_audience, row, set_active, with_new_token, with_server,
}

with scenarios

fn active_in_directory() -> List<Text> {
  page = admin().get("/people")
  List.filled_by(Size(page.int_at("items.size")), i => Text(page.json_at("items.{i}.active")))
}

// The ids in `with_leaver`'s scene.
const ann = 2
const bo = 3
const cy = 4

const in_north: Str = `{"office":"north"}`
const having_north: Str = `{"having":{"attribute":"office","values":["north"]}}`

fn reached_by_each() -> List<List<Int>> {
  ["north", "committee", "everyone"][..].map(name => reached_by(name))
}

// Ann and Bo are in the north, and Cy is in the south. Bo has opted out of `north`, and owns
// `committee`, which names him and Cy. `everyone` is made from those two. Then Bo is switched off,
// and `scene` is given him with the token that he had.
fn with_leaver(scene: fn(User)) {
  with_server(() => {
    _ = import_rows([
      row("Ann", "ann", in_north),
      row("Bo", "bo", in_north),
      row("Cy", "cy", `{"office":"south"}`),
    ])
    expect active_in_directory() == ["true", "true", "true", "true"]

    owner = with_new_token("bo", bo)
    _ = add_list("north", admin_user(), having_north)
    _ = add_list("committee", owner, `{"people":[3,4]}`)
    _ = add_list("everyone", admin_user(), `{"union":[{"list":"north"},{"list":"committee"}]}`)
    expect owner.client.put("/lists/north/opt-out", "").status() == 204
    expect reached_by_each() == [[ann], [bo, cy], [ann, bo, cy]]

    expect set_active(bo, false).status() == 204
    scene(owner)
  })
}

test "no list or audience reaches a leaver, whether it names or selects them" {
  with_leaver(_ => {
    expect reached_by_each() == [[ann], [cy], [ann, cy]]
    expect request_audience(admin(), `{"people":[3]}`).int_at("size") == 0
    expect request_audience(admin(), having_north).int_at("size") == 1
    expect ids_in(admin().get("/audiences/2/recipients")) == [ann]
  })
}

test "a leaver keeps their attributes, and their place in definitions" {
  with_leaver(_ => {
    expect active_in_directory() == ["true", "true", "false", "true"]
    expect admin().get("/people").json_at("items.2.attributes") == in_north
    expect admin().get("/lists/committee").body
      == `{"name":"committee","owner_id":3,"version":1,"definition":{"people":[3,4]}}`
  })
}

test "a leaver is explained as switched off, even in a list that they opted out of" {
  with_leaver(_ => {
    for name in ["everyone", "north"] {
      expect admin().get("/lists/{name}/why/{bo}").body
        == `{"standing":"left_out","because":["they are switched off"],"lists":[]}`
    }
  })
}

test "a leaver's token does nothing, but staff can edit their list and hand it over" {
  with_leaver(owner => {
    expect owner.client.get("/me").status() == 401
    expect owner.client.delete("/lists/north/opt-out").status() == 401
    expect edit_list(owner, "committee", `{"people":[3]}`).status() == 401
    expect edit_list(admin_user(), "committee", `{"people":[2,3,4]}`).status() == 200
    expect reached_by("committee") == [ann, cy]
    expect admin().put("/lists/committee/owner", `{"owner_id":2}`).status() == 204
  })
}

test "a row that doesn't give `active` changes a leaver, who stays switched off" {
  with_leaver(_ => {
    expect counts_in(import_rows([row("Bo", "bo", `{"grade":"manager"}`)])) == [0, 1, 0]
    expect active_in_directory()[2] == "false"
    expect admin().get("/people").json_at("items.2.attributes")
      == `{"grade":"manager","office":"north"}`
  })
}

test "someone who comes back has their token, their lists and their opt-outs again" {
  with_leaver(owner => {
    _ = edit_list(admin_user(), "committee", `{"people":[2,3,4]}`)
    _ = import_rows([row("Bo", "bo", `{"grade":"manager"}`)])

    expect set_active(bo, true).status() == 204
    expect owner.client.get("/me").json_at("active") == "true"
    expect reached_by_each() == [[ann], [ann, bo, cy], [ann, bo, cy]]
    expect admin().get("/lists/north/why/{bo}").text_at("standing") == "opted_out"
  })
}

test "an import switches people off, newcomers too, and changes nothing when it's repeated" {
  with_leaver(_ => {
    _ = edit_list(admin_user(), "committee", `{"people":[2,3,4]}`)
    _ = set_active(bo, true)

    rows = [
      row("Ann", "ann", active: "true"),
      row("Cy", "cy", active: "false"),
      row("Di", "di", in_north, active: "false"),
    ]
    expect counts_in(import_rows(rows)) == [1, 1, 1]
    expect reached_by_each() == [[ann], [ann, bo], [ann, bo]]
    expect counts_in(import_rows(rows)) == [0, 0, 3]
    expect active_in_directory() == ["true", "true", "true", "false", "false"]
  })
}

test "a patch or an import that's refused switches nobody" {
  with_leaver(_ => {
    expect set_active(1, false).status() == 409
    refused = import_rows([
      row("Ann", "ann", active: "false"),
      `{"name":"admin","email":"admin@example.invalid","active":false}`,
    ])
    expect refused.status() == 400 and refused.text_at("field") == "people[1].active"
    for bad in [`{"active":"no"}`, `{"active":null}`] {
      expect admin().patch("/people/{ann}", bad).status() == 400
    }

    sam = add_user("sam", "sender")
    expect sam.client.patch("/people/{ann}", `{"active":false}`).status() == 403
    expect active_in_directory() == ["true", "true", "false", "true", "true"]
  })
}

test "a newcomer at a leaver's address takes over their role and their token" {
  with_server(() => {
    sue = add_user("sue", "staff")
    _ = set_active(sue.id, false)
    expect counts_in(import_rows([row("Susan", "sue", active: "true")])) == [0, 1, 0]
    expect sue.client.get("/me").text_at("role") == "staff"
  })
}

test "a newcomer at a leaver's former address is someone else" {
  with_server(() => {
    leaver = add_user("bo", "staff")
    gone = `{"active":false,"email":"gone@example.com"}`
    expect admin().patch("/people/{leaver.id}", gone).status() == 204
    expect counts_in(import_rows([row("Bob", "bo", active: "true")])) == [1, 0, 0]
    expect admin().get("/people?email=bo@example.com").text_at("items.0.role") == "member"
    expect leaver.client.get("/me").status() == 401
  })
}
