import server/scenarios { Reply, TestClient }
import ./scenes {
  add_list, add_user, admin, admin_user, counts_in, ids_in, import_body, import_rows, preview_edit,
  preview_import, reached_by, request_audience, row, set_attributes, with_new_token, with_server,
}

with scenarios

fn having(attribute: Str, values: [Str]) -> Text {
  selection = json.object().text("attribute", attribute).raw("values", json.encode(values))
  json.object().object("having", selection).finish()
}

// Each list's name, and who joins and leaves it.
fn lines(preview: Reply) -> List<Text> {
  List.filled_by(Size(preview.int_at("lists.size")), i => {
    (joining, leaving) =
      (preview.json_at("lists.{i}.joining"), preview.json_at("lists.{i}.leaving"))
    "{preview.text_at("lists.{i}.list")} +{joining} -{leaving}"
      .replace("example.com", "")
      .replace(`"`, "")
  })
}

fn reason_in_north(explanation: Reply) -> Text {
  expect explanation.text_at("lists.0.list") == "north"
  expect explanation.int_at("lists.0.because.size") == 1
  "{explanation.text_at("lists.0.standing")}: {explanation.text_at("lists.0.because.0")}"
}

// The ids in `with_offices`'s scene, and the one that `moves` gives Di.
const ann = 2
const bo = 3
const cy = 4
const di = 5

const office_lists: List<Text> = ["north", "north-managers", "managers", "employees"]

fn first_records() -> List<Text> {
  [
    row("Ann", "ann", `{"office":"north","grade":"manager"}`),
    row("Bo", "bo", `{"office":"north","contract":"agency"}`),
    row("Cy", "cy", `{"office":"south","grade":"manager"}`),
  ]
}

// Ann goes south, Bo is taken on as a manager, and Di is new.
fn moves() -> List<Text> {
  [
    row("Ann", "ANN", `{"office":"south"}`),
    row("Bo", "bo", `{"grade":"manager","contract":null}`),
    row("Di", "di", `{"office":"north","grade":"manager"}`),
  ]
}

// The first records have been imported, and each of `office_lists` follows them.
fn with_offices(scene: fn()) {
  with_server(() => {
    expect counts_in(import_rows(first_records())) == [3, 0, 0]
    (staff, agency) = (admin_user(), having("contract", ["agency"]))
    _ = add_list("north", staff, having("office", ["north"]))
    _ = add_list("managers", staff, having("grade", ["manager"]))
    _ = add_list("north-managers", staff, `{"overlap":[{"list":"north"},{"list":"managers"}]}`)
    _ = add_list(
      "employees",
      staff,
      `{"except":{"from":` + having("office", ["north", "south"]) + `,"without":` + agency + "}}",
    )
    scene()
  })
}

fn opt_bo_out_of_north() -> TestClient {
  client = with_new_token("bo", bo).client
  expect client.put("/lists/north/opt-out", "").status() == 204
  client
}

test "importing the same records again changes nobody" {
  with_offices(() => { expect counts_in(import_rows(first_records())) == [0, 0, 3] })
}

test "a selection has those whose value is exactly one of its own, and needs at least one" {
  with_offices(() => {
    expect office_lists.map(name => reached_by(name)) == [[ann, bo], [ann], [ann, cy], [ann, cy]]
    expect request_audience(admin(), having("office", ["North"])).int_at("size") == 0
    expect add_list("nobody", admin_user(), having("office", [])).status() == 400
  })
}

test "a preview shows who'd join or leave each list that follows the directory, and saves nothing" {
  with_offices(() => {
    _ = opt_bo_out_of_north()
    directory = admin().get("/people").body
    previewed = preview_import(moves())
    expect counts_in(previewed) == [1, 2, 0]
    expect lines(previewed) == [
      "employees +[bo@,di@] -[]",
      "managers +[bo@,di@] -[]",
      "north +[di@] -[ann@]",
      "north-managers +[di@] -[ann@]",
    ]
    expect admin().get("/people").body == directory
  })
}

test "lists follow an import without being edited, and opt-outs outlast it" {
  with_offices(() => {
    as_bo = opt_bo_out_of_north()
    expect counts_in(import_rows(moves())) == [1, 2, 0]
    expect office_lists.map(name => reached_by(name))
      == [[di], [di], [ann, bo, cy, di], [ann, bo, cy, di]]
    expect admin().get("/people").json_at("items.1")
      == `{"id":2,"name":"Ann","email":"ann@example.com","role":"member","active":true,"attributes":{"grade":"manager","office":"south"}}`
    expect as_bo.get("/lists/north-managers/why/{bo}").text_at("standing") == "opted_out"
    for name in office_lists { expect admin().get("/lists/{name}").int_at("version") == 1 }
  })
}

test "an import changes a list's explanation, but not an earlier audience or its explanation" {
  with_offices(() => {
    expect request_audience(admin(), `{"list":"north"}`).int_at("size") == 2
    _ = opt_bo_out_of_north()
    _ = import_rows(moves())

    expect ids_in(admin().get("/audiences/1/recipients")) == [ann, bo]
    in_south = "left_out: their office is south, which the definition doesn't select"
    expect [ann, cy, di][..].map(id => reason_in_north(admin().get("/audiences/1/why/{id}"))) == [
      "included: their office is north, which the definition selects",
      in_south,
      "left_out: they have no office",
    ]
    expect reason_in_north(admin().get("/lists/north/why/{ann}")) == in_south
  })
}

test "lists and an edit's preview follow a patch that removes an attribute" {
  with_offices(() => {
    _ = opt_bo_out_of_north()
    _ = import_rows(moves())

    expect set_attributes(cy, `{"grade":null}`).status() == 204
    expect admin().get("/people").json_at("items.3.attributes") == `{"office":"south"}`
    expect reached_by("managers") == [ann, bo, di]
    expect lines(preview_edit(admin_user(), "north", having("office", ["north", "south"])))
      == ["north +[2,4] -[]", "north-managers +[2] -[]"]
  })
}

test "an import that repeats an address is refused, as is its preview, and nothing is saved" {
  with_offices(() => {
    rows = [row("Ed", "ed"), row("Cy", "cy", `{"office":"north"}`), row("Ed", "ED")]
    for refused in [import_rows(rows), preview_import(rows)] {
      expect refused.status() == 400 and refused.text_at("field") == "people[2].email"
    }

    expect ids_in(admin().get("/people")) == [1, ann, bo, cy]
    expect admin().get("/people").text_at("items.3.attributes.office") == "south"
  })
}

test "a sender can't make an import, or preview one" {
  with_server(() => {
    sam = add_user("sam", "sender")
    for path in ["/people/import", "/people/import/preview"] {
      expect sam.client.post(path, import_body(first_records())).status() == 403
    }
  })
}

test "a preview shows whom a row switches off or on, even in a list that only names them" {
  with_server(() => {
    in_north = `{"office":"north"}`
    _ = import_rows([
      row("Ann", "ann", in_north),
      row("Bo", "bo", in_north, active: "false"),
      row("Cy", "cy", active: "false"),
    ])
    staff = admin_user()
    _ = add_list("north", staff, having("office", ["north"]))
    _ = add_list("named", staff, `{"people":[2,3,4]}`)
    _ = add_list("outer", staff, `{"list":"named"}`)

    // Cy stays switched off, and Di starts out so.
    rows = [
      row("Ann", "ann", active: "false"),
      row("Bo", "bo", active: "true"),
      row("Cy", "cy", in_north),
      row("Di", "di", in_north, active: "false"),
    ]
    expect lines(preview_import(rows))
      == ["named +[bo@] -[ann@]", "north +[bo@] -[ann@]", "outer +[bo@] -[ann@]"]
    expect lines(preview_import(rows, "?list=outer")) == ["outer +[bo@] -[ann@]"]
    expect lines(preview_import(rows[2..])) == []
    expect counts_in(preview_import(rows)) == [1, 3, 0]
      and counts_in(import_rows(rows)) == [1, 3, 0]
    for name in ["named", "north", "outer"] { expect reached_by(name) == [3] }
  })
}

test "a preview shows the first 100 in row order, or all of one list, changed or not" {
  with_server(() => {
    owner = add_user("ann")
    _ = add_list("west", owner, having("office", ["west"]))
    _ = add_list("named", owner, `{"people":[2]}`)
    _ = add_list("a-both", owner, `{"union":[{"list":"west"},{"list":"named"}]}`)

    // Ann has the lowest id, and the last row.
    users = List.filled_by(101, i => "P{100 - i}") + ["ANN"]
    rows = users.map(user => row("P", user, `{"office":"west"}`))
    emails = users.map(user => "{user.replace("ANN", "ann")}@example.com")

    previewed = preview_import(rows)
    expect previewed.int_at("lists.size") == 2
    for i, (list, count) in [("a-both", 101), ("west", 102)] {
      expect previewed.text_at("lists.{i}.list") == list
      expect previewed.int_at("lists.{i}.joining_count") == count
      expect previewed.json_at("lists.{i}.joining") == json.encode(emails[..100])
    }

    expect preview_import(rows, "?list=west").json_at("lists.0.joining") == json.encode(emails)
    expect lines(preview_import(rows, "?list=a-both")).size == 1
    expect preview_import(rows, "?list=named").json_at("lists")
      == `[{"list":"named","joining_count":0,"leaving_count":0,"joining":[],"leaving":[]}]`
    for name in ["east", "West", "%00"] {
      expect preview_import(rows, "?list={name}").status() == 404
    }
  })
}

test "a preview finds a selection in any kind of part, however its owner spelled it" {
  with_server(() => {
    _ = add_user("ann")
    (north, nobody) = (having("office", ["north"]), `{"people":[]}`)
    for (name, definition) in [
      ("a", `{"union":[` + nobody + "," + north + "]}"),
      ("b", `{"overlap":[` + north + "]}"),
      ("c", `{"except":{"from":` + north + `,"without":` + nobody + "}}"),
      ("d", `{"except":{"from":{"people":[2]},"without":` + north + "}}"),
      ("e", north.replace(`"having":`, `"h\u0061ving" :`)),
    ] {
      expect add_list(name, admin_user(), definition).status() == 201
    }

    expect lines(preview_import([row("Ann", "ann", `{"office":"north"}`)]))
      == ["a +[ann@] -[]", "b +[ann@] -[]", "c +[ann@] -[]", "d +[] -[ann@]", "e +[ann@] -[]"]
  })
}
