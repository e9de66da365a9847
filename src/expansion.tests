import random
import ./samples { directory_of, list, model_recipients, name_at, office }

fn reached(catalog: Catalog, to: Definition, switched_off: [PersonId] = []) -> List<PersonId> {
  recipients(catalog, Directory.of(Map(), switched_off), to)
}

test "someone whom several lists lead to is there once" {
  expect reached(office(), :list("staff")) == [1, 2, 3, 4]
  expect reached(office(), :union([:people([3, 3]), :list("north")])) == [2, 3]
}

test "an exclusion leaves people out, and an overlap needs every part" {
  expect reached(office(), :list("employees")) == [1, 2, 3]
  expect reached(office(), :list("north-managers")) == [2]
}

test "an opt-out stops only what comes through that list" {
  catalog = office([("north", 2), ("north", 3)])
  expect reached(catalog, :list("north")) == []
  expect reached(catalog, :list("north-managers")) == []
  expect reached(catalog, :list("employees")) == [1, 2]  // Bo is a manager too.
  expect reached(office([("staff", 1)]), :list("managers")) == [1, 2]
}

test "opting out of an excluded list doesn't let someone in" {
  catalog = office([("contractors", 1), ("contractors", 4)])
  expect reached(catalog, samples.except(:people([1, 4]), :list("contractors"))) == [1]
}

test "someone who's switched off isn't reached, even as an exception to an exclusion" {
  expect reached(office(), :list("staff"), [2, 4]) == [1, 3]
  expect reached(office(), :people([2]), [2]) == []
  kept = samples.except(:list("staff"), samples.except(:list("contractors"), :people([4])))
  expect reached(office(), kept) == [1, 2, 3, 4] and reached(office(), kept, [4]) == [1, 2, 3]
}

test "a long chain whose routes double at each step is expanded" {
  var lists: List<MailingList> = [list(name_at(0), :people([1, 2]), [2])]
  for i in 1..2_000 {
    below = Definition.list(name_at(i - 1))
    lists.push(list(name_at(i), :union([below, below])))
  }

  expect reached(Catalog.of(lists.reversed()), :list(name_at(1_999))) == [1]
}

test "expansion agrees with following every route" (seed: u64) {
  var rng = random.new(seed)
  var lists = samples.random_lists(edit rng)
  to = samples.random_definition(edit rng, lists.size)
  rng.shuffle(edit lists)
  people = samples.random_people(edit rng)
  expect recipients(Catalog.of(lists), directory_of(people), to)
    == model_recipients(lists, people, to)
}
