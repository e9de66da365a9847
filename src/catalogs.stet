// Some lists, along with all that they're made from, in an order that shows there's no circle.
import graph
import json { Json }
import ./attributes { Attribute }
import ./definitions { Definition, PersonId, selects_by }

pub data MailingList { name: Text, definition: Definition, opted_out: List<PersonId> }
pub MailingList is Json { is_saved = true }

pub type Catalog { pub readonly lists: List<MailingList> = [] }
  claim is_in_order(@lists)

// Each list is made only from lists that come before it, and no name comes twice. So following
// definitions always leads further back, and never around.
pub spec fn is_in_order(lists: [MailingList]) -> Bool {
  (every i in 0..lists.size { is_made_from(lists[i].definition, lists[..i]) })
    and (every i in 0..lists.size { not has_name(lists[..i], lists[i].name) })
}

pub spec fn has_name(lists: [MailingList], name: Str) -> Bool {
  any list in lists { list.name == name }
}

// Whether the definition needs no other lists. An empty overlap isn't made from anything.
pub spec fn is_made_from(definition: Definition, lists: [MailingList]) -> Bool {
  match definition {
    :people(_) | :having(_) => true
    :list(name) => has_name(lists, name)
    :union(parts) => every part in parts { is_made_from(part, lists) }
    :overlap(parts) => parts.size > 0 and every part in parts { is_made_from(part, lists) }
    :except(exclusion) =>
      is_made_from(exclusion.from, lists) and is_made_from(exclusion.without, lists)
  }
}

pub proof fn lists_are_covered(lists: [MailingList]) {
  require is_in_order(lists)
  claim every list in lists { is_made_from(list.definition, lists) }

  prove every i in 0..lists.size { is_made_from(lists[i].definition, lists) } by {
    more_lists_cover(lists[i].definition, lists[..i], lists)
  }
}

pub proof fn more_lists_cover(definition: Definition, few: [MailingList], more: [MailingList]) {
  require is_made_from(definition, few), every list in few { has_name(more, list.name) }
  claim is_made_from(definition, more)

  match definition {
    :people(_) | :having(_) | :list(_) => {}
    :union(parts) | :overlap(parts) => {
      prove every part in parts { is_made_from(part, more) } by {
        more_lists_cover(part, few, more)
      }
    }
    :except(exclusion) => {
      more_lists_cover(exclusion.from, few, more)
      more_lists_cover(exclusion.without, few, more)
    }
  }
}

// Each list is made from the next, and the last from the first.
pub data Circle { names: List<Text> }

// `lists` may be in any order, but has to have each list that one of them is made from, once.
pub fn Catalog.of(take lists: List<MailingList>) -> Catalog {
  // Only their order changes, so no definition or opt-out is lost.
  claim if succeeds { is_permutation(result.lists, old lists) }

  places = places_in_order(lists)
  lists.sort_by_int(list => places[list.name])
  Catalog.of_sorted(lists) else panic("a list is missing, is given twice or has an empty overlap")
}

// Gives each list a greater number than those that it's made from. `of_sorted` checks the outcome.
fn places_in_order(lists: [MailingList]) -> Map<Text, Int> {
  var edges = List<(Text, Text)>()
  for list in lists {
    for used in list.definition.outline().lists { edges.push((list.name, used)) }
  }

  order = match graph.dependency_order(lists.map(list => copy list.name), edges) {
    :sorted(names) => names
    :cycle(names) => fail Circle { names }
  }

  var places = Map<Text, Int>()
  for at, name in order { places[name] = at }
  places
}

// Returns the catalog that `lists` would be if the one called `name` had this definition, or fails
// if that would make a circle.
pub fn Catalog.redefined(
  take lists: List<MailingList>,
  name: Str,
  definition: Definition,
) -> Catalog {
  claim if succeeds { is_edit(old lists, result.lists, name, definition) }

  if lists.find_where(list => list.name == name) is some(at) {
    lists[at].definition = definition
  } else {
    lists.push(MailingList { name, definition, opted_out: [] })
  }

  Catalog.of(lists)
}

// Whether all that has changed, apart from the order, is that one list has this definition.
pub spec fn is_edit(
  before: [MailingList],
  after: [MailingList],
  name: Str,
  definition: Definition,
) -> Bool {
  (every list in before { list.name == name or after.has(list) })
    and (every list in after { list.name == name or before.has(list) })
    and any edited in after {
      edited.name == name
        and edited.definition == definition
        and if has_name(before, name) {
          any list in before { list.name == name and list.opted_out == edited.opted_out }
        } else {
          edited.opted_out.is_empty()
        }
    }
}

// Returns none unless each list has a new name, and is made only from those before it.
pub fn Catalog.of_sorted(take lists: List<MailingList>) -> Catalog? {
  claim (result is not none) == is_in_order(old lists)
  claim if result is some(catalog) { catalog.lists == old lists }

  var names = Set<Text>()
  for at, list in lists {
    if names.has(list.name) or not uses_only(list.definition, names, proof_only(lists[..at])) {
      return none
    }

    names.add(list.name)
  }

  Catalog { lists }
}

// Whether the catalog has all that's needed to expand `to`.
pub fn Catalog.covers(self, to: Definition) -> Bool {
  claim result == is_made_from(to, @lists)

  var names = Set<Text>()
  for at, list in @lists {
    invariant are_names_of(names, @lists[..at])

    names.add(list.name)
  }

  uses_only(to, names, proof_only(@lists))
}

spec fn are_names_of(names: Set<Text>, lists: [MailingList]) -> Bool {
  every name: Text { names.has(name) == has_name(lists, name) }
}

fn uses_only(definition: Definition, names: Set<Text>, lists: ProofOnly<[MailingList]>) -> Bool {
  proved require are_names_of(names, lists)
  claim result == is_made_from(definition, lists)

  match definition {
    :people(_) | :having(_) => true
    :list(name) => names.has(name)
    :union(parts) => parts.all(part => uses_only(part, names, lists))
    :overlap(parts) => not parts.is_empty() and parts.all(part => uses_only(part, names, lists))
    :except(exclusion) =>
      uses_only(exclusion.from, names, lists) and uses_only(exclusion.without, names, lists)
  }
}

// Returns each value that one of the lists selects by.
pub fn Catalog.selected(self) -> Set<Attribute> {
  claim every attribute: Attribute {
    result.has(attribute) == any list in @lists { selects_by(list.definition, attribute) }
  }

  var selected = Set<Attribute>()
  for list in @lists { list.definition.add_selected(edit selected) }
  selected
}

pub fn Catalog.encode(self) -> Text {
  json.encode_deep(@lists) catch _ { panic("a definition's nesting is limited") }
}

// Reads what `encode` wrote.
pub fn Catalog.decode(stored: Str) -> Catalog {
  lists = json.decode<List<MailingList>>(stored) catch e {
    panic("a stored catalog is damaged: {e}")
  }

  Catalog.of_sorted(lists) else panic("a stored catalog is out of order")
}
