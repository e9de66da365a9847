import random
import tasks
import ./attributes { Person }
import ./catalogs { MailingList }
import ./definitions { PersonId }
import ./explanations
import ./samples { name_at }

// Two of the five people keep low ids, and the last gets a million.
fn far_id(id: PersonId) -> PersonId { id * id * id / 8 }

fn spread_out(definition: Definition) -> Definition {
  match definition {
    :people(ids) => :people(ids.map(id => far_id(id)))
    :having(selection) => :having(selection)
    :list(name) => :list(name)
    :union(parts) => :union(parts.map(spread_out))
    :overlap(parts) => :overlap(parts.map(spread_out))
    :except(exclusion) => samples.except(spread_out(exclusion.from), spread_out(exclusion.without))
  }
}

// These lists have five people between them. With a bit for each id, one set would take 125 KB.
test "a list takes memory for its own people, and not for the whole directory" (seed: u64) {
  var rng = random.new(seed)
  lists = samples.random_lists(edit rng, 200).map(
    list => samples.list(
      list.name,
      spread_out(list.definition),
      list.opted_out.map(id => far_id(id)),
    )
  )
  to = spread_out(samples.random_definition(edit rng, lists.size))
  before = Catalog.of(lists)
  after = Catalog.redefined(lists, name_at(0), spread_out(samples.random_definition(edit rng, 0)))
  people = samples.random_people(edit rng)
    .map(person => Person { ..copy person, id: far_id(PersonId(person.id)) })
  directory = samples.directory_of(people)

  tasks.isolated(limits: tasks.Limits { memory: 4 << 20 }, () => {
    _ = expansion.recipients(before, directory, to)
    _ = explanations.explain(before, to, people[4])
    _ = between(before, after, directory, name_at(0))
  })
}
