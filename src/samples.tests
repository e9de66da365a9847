// Small catalogs for the tests, and a slow model that they compare with.
import random
import ./attributes { Attribute, AttributeName, AttributeValue, Attributes, Person }
import ./catalogs { Catalog, MailingList }
import ./definitions { Definition, Exclusion, ListName, PersonId, Selection, Values }
import ./directories { Directory, Holders }

pub fn list(name: Str, definition: Definition, opted_out: List<PersonId> = []) -> MailingList {
  MailingList { name, definition, opted_out }
}

pub fn except(from: Definition, without: Definition) -> Definition {
  :except(Exclusion { from, without })
}

pub fn having(attribute: AttributeName, values: Values) -> Definition {
  :having(Selection { attribute, values })
}

// These fall on both sides of a bit set's words.
pub const everyone: List<PersonId> = [1, 2, 63, 64, 200]

pub fn name_at(index: Int) -> ListName { ListName("l{index}") }

fn some_people(edit rng: random.Rng, one_in: Size) -> List<PersonId> {
  everyone.filter(_ => rng.below(one_in) == 0)
}

// Each attribute can have each value, and two values differ only in case.
pub const attribute_names: List<AttributeName> = ["office", "team"]
pub const attribute_values: List<AttributeValue> = ["north", "North", "é \"2\""]

// Each of `everyone`, with some attributes. One in six is switched off.
pub fn random_people(edit rng: random.Rng) -> List<Person> {
  everyone.map(id => {
    var own = Attributes()
    for name in attribute_names {
      if attribute_values.get(rng.below(4)) is some(value) { own[name] = value }
    }

    Person.of(id, own, rng.below(6) > 0)
  })
}

pub fn directory_of(people: [Person]) -> Directory {
  var holders = Holders()
  for person in people {
    for attribute in person.attributes {
      holders.get_or_insert(attribute, []).push(PersonId(person.id))
    }
  }

  Directory.of(
    holders,
    people.filter(person => not person.is_active).map(person => PersonId(person.id)),
  )
}

fn random_selection(edit rng: random.Rng) -> Definition {
  values = List.filled_by(1 + rng.below(2), _ => copy attribute_values[rng.below(3)])
  having(attribute_names[rng.below(2)], Values(values))
}

// It may be made from the first `list_count` lists.
pub fn random_definition(edit rng: random.Rng, list_count: Size, levels: Int = 2) -> Definition {
  kind = rng.below(if levels == 0 { 3 } else { 7 })
  if kind == 0 or (kind < 3 and list_count == 0) {
    return if rng.below(2) == 0 {
      :people(some_people(edit rng, 2))
    } else {
      random_selection(edit rng)
    }
  }

  if kind < 3 { return :list(name_at(rng.below(list_count))) }

  if kind == 6 and rng.below(8) == 0 { return :union([]) }
  part_count = if kind == 3 { 2 } else { 1 + rng.below(3) }
  parts = List.filled_by(part_count, _ => random_definition(edit rng, list_count, levels - 1))
  match kind {
    3 => except(parts[0], parts[1])
    4 => :overlap(parts)
    else => :union(parts)
  }
}

pub fn random_lists(edit rng: random.Rng, count: Size = 6) -> List<MailingList> {
  List.filled_by(
    count,
    i => list(name_at(i), random_definition(edit rng, i), some_people(edit rng, 4)),
  )
}

// The model follows every route for one person, and takes the lists in any order.
pub fn model_has(
  lists: [MailingList],
  to: Definition,
  person: Person,
  heeds_opt_outs: Bool = true,
) -> Bool {
  if not person.is_active { return false }
  match to {
    :people(ids) => ids.any(id => id == person.id)
    :having(selection) => selection.values.any(value => {
      person.attributes.has(Attribute { name: selection.attribute, value })
    })
    :list(name) => lists.any(each => {
      each.name == name
        and not (heeds_opt_outs and each.opted_out.any(id => id == person.id))
        and model_has(lists, each.definition, person, heeds_opt_outs)
    })
    :union(parts) => parts.any(part => model_has(lists, part, person, heeds_opt_outs))
    :overlap(parts) => parts.all(part => model_has(lists, part, person, heeds_opt_outs))
    :except(exclusion) => model_has(lists, exclusion.from, person, heeds_opt_outs)
      and not model_has(lists, exclusion.without, person, false)
  }
}

pub fn model_recipients(lists: [MailingList], people: [Person], to: Definition) -> List<PersonId> {
  people.filter(person => model_has(lists, to, person)).map(person => PersonId(person.id))
}

// Ann (1) and Bo (2) are managers, Bo and Cy (3) are in the north, and Di (4) is a contractor.
pub fn office(opt_outs: [(Str, PersonId)] = []) -> Catalog {
  var lists = [
    list("managers", :people([1, 2])),
    list("north", :people([2, 3])),
    list("contractors", :people([4])),
    list("staff", :union([:list("managers"), :list("north"), :list("contractors")])),
    list("employees", except(:list("staff"), :list("contractors"))),
    list("north-managers", :overlap([:list("managers"), :list("north")])),
  ]
  for edit each in lists {
    for (name, person) in opt_outs {
      if each.name == name { each.opted_out.push(person) }
    }
  }

  Catalog.of(copy lists[..]) catch _ { panic("the office has no circle") }
}
