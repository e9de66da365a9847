// Some lists, along with all that they're made from, in an order that shows there's no circle.
import graph
import json { Json }
import ./definitions { Definition, PersonId }

pub data MailingList { name: Text, definition: Definition, opted_out: List<PersonId> }
pub MailingList is Json { is_saved = true }

pub type Catalog { pub readonly lists: List<MailingList> = [] }
  // Each list is made only from lists that come before it, and no name comes twice. So following
  // definitions always leads further back, and never around.
  claim every i in 0..@lists.size { is_made_from(@lists[i].definition, @lists[..i]) }
  claim every i in 0..@lists.size { not has_name(@lists[..i], @lists[i].name) }

spec fn has_name(lists: [MailingList], name: Str) -> Bool {
  any list in lists { list.name == name }
}

spec fn is_made_from(definition: Definition, lists: [MailingList]) -> Bool {
  match definition {
    :people(_) => true
    :list(name) => has_name(lists, name)
    :union(parts) | :overlap(parts) => every part in parts { is_made_from(part, lists) }
    :except(exclusion) =>
      is_made_from(exclusion.from, lists) and is_made_from(exclusion.without, lists)
  }
}

// Each list is made from the next, and the last from the first.
pub data Circle { names: List<Text> }

// `lists` may be in any order, but has to have each list that one of them is made from, once.
pub fn Catalog.of(take lists: List<MailingList>) -> Catalog {
  var edges = List<(Text, Text)>()
  for list in lists {
    for used in list.definition.outline().lists { edges.push((list.name, used)) }
  }

  order = match graph.dependency_order(lists.map(list => copy list.name), edges) {
    :sorted(names) => names
    :cycle(names) => fail Circle { names }
  }

  var waiting = Map<Text, MailingList>()
  for list in take lists { waiting[copy list.name] = list }

  var sorted = List<MailingList>()
  for name in order {
    sorted.push(waiting.swap_remove(name) else panic("a list that's used wasn't given"))
  }

  Catalog.of_sorted(sorted) else panic("the lists weren't put in order")
}

// Returns none unless each list has a new name, and is made only from those before it.
pub fn Catalog.of_sorted(take lists: List<MailingList>) -> Catalog? {
  claim if result is some(catalog) { catalog.lists == old lists }

  var names = Set<Text>()
  for at, list in lists {
    invariant every name: Text { names.has(name) == has_name(lists[..at], name) }
    invariant every i in 0..at { is_made_from(lists[i].definition, lists[..i]) }

    if names.has(list.name) or not uses_only(list.definition, names) { return none }
    names.add(list.name)
  }

  Catalog { lists }
}

fn uses_only(definition: Definition, names: Set<Text>) -> Bool {
  claim every lists: [MailingList] {
    if result and every name in names { has_name(lists, name) } { is_made_from(definition, lists) }
  }

  match definition {
    :people(_) => true
    :list(name) => names.has(name)
    :union(parts) | :overlap(parts) => parts.all(part => uses_only(part, names))
    :except(exclusion) => uses_only(exclusion.from, names) and uses_only(exclusion.without, names)
  }
}

pub fn Catalog.encode(self) -> Text {
  json.encode_deep(@lists) catch _ { panic("a definition's nesting is limited") }
}

// Reads what `encode` wrote.
pub fn Catalog.decode(stored: Str) -> Catalog {
  lists = json.decode<List<MailingList>>(stored) catch e {
    panic("a stored catalog is damaged: {e}")
  }

  Catalog.of_sorted(lists) else panic("a stored catalog is out of order")
}
