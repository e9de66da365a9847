import random
import ./samples { everyone, except, model_has, office }

fn lines(catalog: Catalog, list: ListName, person: PersonId) -> List<Text> {
  explain(catalog, :list(list), person).lists
    .map(each => "{each.list}: {each.standing}: {each.because.join("; ")}")
}

test "an inclusion shows the routes that lead to the person" {
  expect lines(office(), "employees", 3) == [
    "employees: included: they are in staff; they aren't excluded (they aren't in contractors)",
    "staff: included: they are in north",
    "contractors: left_out: they aren't named in the definition",
    "north: included: they are named in the definition",
  ]
}

test "an overlap names the part that's missing" {
  expect lines(office(), "north-managers", 1) == [
    "north-managers: left_out: they aren't in north",
    "north: left_out: they aren't named in the definition",
  ]
}

test "an opt-out is traced to its list, and the other routes are ruled out" {
  expect lines(office([("north", 3)]), "staff", 3) == [
    "staff: opted_out: they aren't in managers; they are in north, but an opt-out stops its mail; they aren't in contractors",
    "contractors: left_out: they aren't named in the definition",
    "north: opted_out: they are named in the definition; they opted out of north",
    "managers: left_out: they aren't named in the definition",
  ]
}

test "an exclusion is named, even if the person opted out of the excluded list" {
  to = except(:union([:people([1]), :people([4])]), :list("contractors"))
  expect explain(office(), to, 4).because
    == ["they are named in except.from.union[1]", "they are excluded (they are in contractors)"]
  expect explain(office([("contractors", 4)]), to, 4).because[1]
    == "they are excluded (they are in contractors, but an opt-out stops its mail), and opting out doesn't lift an exclusion"
}

expect explain(office(), :union([]), 1).because == ["the definition is an empty union"]

fn model_standing(lists: [MailingList], to: Definition, person: PersonId) -> Standing {
  if model_has(lists, to, person) { return :included }
  if model_has(lists, to, person, heeds_opt_outs: false) { :opted_out } else { :left_out }
}

test "each standing agrees with the model, and each list that's named is explained" (seed: u64) {
  var rng = random.new(seed)
  lists = samples.random_lists(edit rng)
  to = samples.random_definition(edit rng, lists.size)
  for person in everyone {
    explanation = explain(Catalog.of(lists), to, person)
    expect explanation.standing == model_standing(lists, to, person)
    expect not explanation.because.is_empty()

    var said = explanation.because.join("\n")
    for each in explanation.lists {
      expect each.standing == model_standing(lists, :list(ListName(each.list)), person)
      expect not each.because.is_empty()
      said += each.because.join("\n")
    }

    for list in lists {
      expect explanation.lists.count(each => each.list == list.name)
        == if said.contains("in {list.name}") { 1 } else { 0 }
    }

    expect explanation.standing != :opted_out or said.contains("they opted out of")
  }
}
