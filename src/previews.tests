import random
import server/scenarios
import ./samples { model_recipients, name_at }
import ./scenes { add_list, add_user, edit_list, preview_edit, reached_by, set_active, with_server }

with scenarios

test "a preview shows who'd join or leave every dependent list, and saves nothing" {
  with_server(() => {
    (ann, bo, cy) = (add_user("ann"), add_user("bo"), add_user("cy"))
    _ = add_list("contractors", ann, `{"people":[3]}`)
    _ = add_list("staff", bo, `{"people":[2,3,4]}`)
    _ = add_list(
      "employees",
      bo,
      `{"except":{"from":{"list":"staff"},"without":{"list":"contractors"}}}`,
    )
    _ = add_list("news", bo, `{"list":"employees"}`)
    _ = add_list("party", bo, `{"union":[{"list":"news"},{"list":"staff"}]}`)
    _ = cy.client.put("/lists/news/opt-out", "")

    shown = preview_edit(ann, "contractors", `{"people":[4]}`)
    expect shown.int_at("lists.size") == 4
    expect List.filled_by(4, i => {
      "{shown.text_at("lists.{i}.list")} +{shown.json_at("lists.{i}.joining")} -{shown.json_at("lists.{i}.leaving")}"
    }) == ["contractors +[4] -[3]", "employees +[3] -[4]", "news +[3] -[]", "party +[] -[]"]

    expect shown.text_at("people.0.name") == "bo" and shown.text_at("people.1.name") == "cy"
    expect reached_by("employees") == [ann.id, cy.id]

    expect edit_list(ann, "contractors", `{"people":[4]}`, shown.int_at("version")).status() == 200
    expect reached_by("employees") == [ann.id, bo.id]
  })
}

test "a preview is refused when the edit would be" {
  with_server(() => {
    (ann, bo) = (add_user("ann"), add_user("bo"))
    _ = add_list("a", ann, `{"people":[]}`)
    _ = add_list("b", bo, `{"list":"a"}`)
    expect preview_edit(bo, "a", `{"people":[]}`).status() == 403
    expect preview_edit(ann, "a", `{"list":"b"}`).text_at("code") == "circular"
    expect preview_edit(ann, "a", `{"list":"c"}`).text_at("code") == "unknown_list"
    expect preview_edit(ann, "a", `{"people":[9]}`).text_at("code") == "unknown_person"
  })
}

test "a preview doesn't have someone who's switched off joining or leaving" {
  with_server(() => {
    (ann, bo, cy) = (add_user("ann"), add_user("bo"), add_user("cy"))
    _ = add_list("a", ann, `{"people":[3]}`)
    for user in [bo, cy] { _ = set_active(user.id, false) }
    expect preview_edit(ann, "a", `{"people":[2,4]}`).json_at("lists")
      == `[{"list":"a","joining_count":1,"leaving_count":0,"joining":[2],"leaving":[]}]`
  })
}

test "a long preview comes in pages, with whole counts" {
  with_server(() => {
    (ann, _) = (add_user("ann"), add_user("bo"))
    _ = add_list("a", ann, `{"people":[2]}`)
    _ = add_list("b", ann, `{"list":"a"}`)
    expect preview_edit(ann, "a", `{"people":[1,3]}`, "?list=b&limit=2").json_at("lists")
      == `[{"list":"b","joining_count":2,"leaving_count":1,"joining":[1],"leaving":[2],"next":2}]`
    expect preview_edit(ann, "a", `{"people":[1,3]}`, "?list=b&limit=1&after=2").json_at("lists")
      == `[{"list":"b","joining_count":2,"leaving_count":1,"joining":[3],"leaving":[]}]`
  })
}

// The proof takes a bit set's count on trust, so this compares it with the model's.
test "following a list's pages gives each change once, and as many as its counts say" (seed: u64) {
  var rng = random.new(seed)
  before = Catalog.of(samples.random_lists(edit rng))
  at = rng.below(before.lists.size)
  after = Catalog.redefined(before.lists, name_at(at), samples.random_definition(edit rng, at))
  limit = PageSize(1 + rng.below(3))
  people = samples.random_people(edit rng)
  directory = samples.directory_of(people)

  for first in pages(before, after, directory, name_at(at), Paging { limit }) {
    list = ListName(first.list)
    was = model_recipients(before.lists, people, :list(list))
    now = model_recipients(after.lists, people, :list(list))

    var joining = copy first.joining, leaving = copy first.leaving, next = first.next
    while next is some(last) {
      [page] = pages(before, after, directory, name_at(at), Paging { after: last, limit, list })
        else panic("one list was asked for")
      joining += page.joining
      leaving += page.leaving
      next = page.next
    }

    expect joining == now.filter(id => not was.has(id)) and first.joining_count == joining.size
    expect leaving == was.filter(id => not now.has(id)) and first.leaving_count == leaving.size
  }
}
