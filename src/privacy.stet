// Cuts lists down to what they say about one person. An explanation is made from that alone, so it
// can't give away who else is in a list, or who else has opted out.
part proofs/privacy

import ./attributes { Person }
import ./catalogs { Catalog, MailingList, is_in_order, is_made_from }
import ./definitions { Definition, Exclusion, PersonId }
import ./meaning { belongs, has_opted_out, part_count, reaches }

// Whether two definitions differ only in which other people they name.
pub spec fn agree_on(person: Int, a: Definition, b: Definition) -> Bool {
  match a {
    :people(ids) => b is :people(others)
      and (any id in ids { id == person }) == (any id in others { id == person })
    :having(selection) => b is :having(other) and selection == other
    :list(name) => b is :list(other) and name == other
    :union(parts) => b is :union(others)
      and parts.size == others.size
      and every i in 0..parts.size { agree_on(person, parts[i], others[i]) }
    :overlap(parts) => b is :overlap(others)
      and parts.size == others.size
      and every i in 0..parts.size { agree_on(person, parts[i], others[i]) }
    :except(exclusion) => b is :except(other)
      and agree_on(person, exclusion.from, other.from)
      and agree_on(person, exclusion.without, other.without)
  }
}

// Whether the lists differ only in which other people they name, and which others have opted out.
pub spec fn lists_agree_on(person: Int, a: [MailingList], b: [MailingList]) -> Bool {
  a.size == b.size and every i in 0..a.size {
    a[i].name == b[i].name
      and agree_on(person, a[i].definition, b[i].definition)
      and has_opted_out(a[i], person) == has_opted_out(b[i], person)
  }
}

spec fn is_just(person: Int, ids: [PersonId]) -> Bool {
  ids.size == 0 or (ids.size == 1 and ids[0] == person)
}

pub spec fn names_just(person: Int, definition: Definition) -> Bool {
  match definition {
    :people(ids) => is_just(person, ids)
    :having(_) | :list(_) => true
    :union(parts) | :overlap(parts) => every part in parts { names_just(person, part) }
    :except(exclusion) =>
      names_just(person, exclusion.from) and names_just(person, exclusion.without)
  }
}

pub spec fn lists_name_just(person: Int, lists: [MailingList]) -> Bool {
  every list in lists {
    names_just(person, list.definition) and is_just(person, list.opted_out)
  }
}

pub fn own_catalog(catalog: Catalog, person: Int) -> Catalog {
  claim lists_agree_on(person, catalog.lists, result.lists)
    and lists_name_just(person, result.lists)

  lists = catalog.lists.map(list => MailingList {
    name: list.name,
    definition: own_definition(list.definition, person),
    opted_out: own_ids(list.opted_out, person),
  })

  proof agreeing_lists_are_in_order(person, catalog.lists, lists)
  Catalog.of_sorted(lists) else panic("leaving people out doesn't change the order")
}

pub fn own_definition(definition: Definition, person: Int) -> Definition {
  claim agree_on(person, definition, result) and names_just(person, result)

  match definition {
    :people(ids) => :people(own_ids(ids, person))
    :having(selection) => :having(selection)
    :list(name) => :list(name)
    :union(parts) => :union(parts.map(part => own_definition(part, person)))
    :overlap(parts) => :overlap(parts.map(part => own_definition(part, person)))
    :except(exclusion) => :except(Exclusion {
      from: own_definition(exclusion.from, person),
      without: own_definition(exclusion.without, person),
    })
  }
}

fn own_ids(ids: [PersonId], person: Int) -> List<PersonId> {
  if ids.first_where(id => id == person) is some(id) { [id] } else { [] }
}
