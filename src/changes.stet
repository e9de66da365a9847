// Compares whom lists reach before and after an edit, or a change of attributes.
import ./catalogs { Catalog, has_name }
import ./definitions { Definition, ListName }
import ./directories { Directory }
import ./expansion
import ./meaning {
  means_same, mentions, mentions_look_back, names_any, reaches, unaffected_means_same,
}
import ./packed_sets { PackedSet }

pub data Change { list: ListName, joining: PackedSet, leaving: PackedSet }

pub fn Change.is_empty(self) -> Bool {
  claim result == every id: Int { not @joining.has(id) and not @leaving.has(id) }

  @joining.unpack().is_empty() and @leaving.unpack().is_empty()
}

// Returns a change for the edited list, and then for each that's made from it, in order of name.
pub fn between(
  before: Catalog,
  after: Catalog,
  directory: Directory,
  edited: ListName,
) -> List<Change> {
  require before.covers(:list(edited))
  proved require has_name(after.lists, edited)
  proved require every list in before.lists { list.name == edited or after.lists.has(list) }
  claim result.map(change => Text(change.list)) == affected_by(before, edited)
  claim every change in result { is_exact(change, before, directory, after, directory) }

  // Nobody joins or leaves a list that's left out.
  claim every name: ListName {
    if has_name(before.lists, name) and is_changed(name, before, after, directory) {
      any change in result { change.list == name }
    }
  }

  names = affected_by(before, edited)
  prove every name: ListName {
    if has_name(before.lists, name) and not names.has(name) {
      not is_changed(name, before, after, directory)
    }
  } by {
    prove every id: Int {
      means_same(before.lists, after.lists, :list(name), directory.person(id))
    } by {
      unaffected_means_same(before.lists, after.lists, names, :list(name), directory.person(id))
    }
  }

  compare(names, before, directory, after, directory)
}

// Returns a change for every list, in order of name.
pub fn between_directories(catalog: Catalog, before: Directory, after: Directory) -> List<Change> {
  claim result.map(change => Text(change.list))
    == catalog.lists.map(list => copy list.name).sorted()
  claim every change in result { is_exact(change, catalog, before, catalog, after) }

  compare(catalog.lists.map(list => copy list.name).sorted(), catalog, before, catalog, after)
}

// Returns a change for each of these lists.
fn compare(
  names: [Text],
  before: Catalog,
  old_directory: Directory,
  after: Catalog,
  new_directory: Directory,
) -> List<Change> {
  claim result.map(change => Text(change.list)) == names
  claim every change in result {
    is_exact(change, before, old_directory, after, new_directory)
  }

  (old_groups, new_groups) =
    (expansion.groups_of(before, old_directory), expansion.groups_of(after, new_directory))
  names.map(name => Change {
    list: ListName(name),
    joining: difference(new_groups[name].reached, old_groups[name].reached),
    leaving: difference(old_groups[name].reached, new_groups[name].reached),
  })
}

pub spec fn is_changed(
  name: ListName,
  before: Catalog,
  after: Catalog,
  directory: Directory,
) -> Bool {
  any id: Int {
    reaches(before.lists, :list(name), directory.person(id))
      != reaches(after.lists, :list(name), directory.person(id))
  }
}

// Returns the edited list, and then those that are made from it at any depth, in order of name.
pub fn affected_by(catalog: Catalog, edited: Str) -> List<Text> {
  claim result.first() == edited
  claim every i in 0..result.size {
    every j in 0..i { result[j] != result[i] }
  }

  claim every name in result { name == edited or has_name(catalog.lists, name) }
  claim every list in catalog.lists {
    result.has(list.name) == (list.name == edited or names_any(list.definition, result))
  }

  // A list comes after those that it's made from, so one pass finds them all.
  proof mentions_look_back(catalog.lists)
  var found = Set<Text>()
  found.add(edited)
  for at, list in catalog.lists {
    invariant found.has(edited)
    invariant every name in found { name == edited or has_name(catalog.lists[..at], name) }
    invariant every done in catalog.lists[..at] {
      found.has(done.name)
        == (done.name == edited or any name in found { mentions(done.definition, name) })
    }

    if uses_any(list.definition, found) { found.add(list.name) }
  }

  names = [Text(edited)] + found.keys().filter(name => name != edited).sorted()
  prove every name in names { found.has(name) }
  prove every name in found { names.has(name) }
  names
}

fn uses_any(definition: Definition, names: Set<Text>) -> Bool {
  claim result == any name in names { mentions(definition, name) }

  match definition {
    :people(_) | :having(_) => false
    :list(name) => names.has(name)
    :union(parts) | :overlap(parts) => parts.any(part => uses_any(part, names))
    :except(exclusion) => uses_any(exclusion.from, names) or uses_any(exclusion.without, names)
  }
}

pub spec fn is_exact(
  change: Change,
  before: Catalog,
  old_directory: Directory,
  after: Catalog,
  new_directory: Directory,
) -> Bool {
  every id: Int {
    was_reached = reaches(before.lists, :list(change.list), old_directory.person(id))
    is_reached = reaches(after.lists, :list(change.list), new_directory.person(id))
    change.joining.has(id) == (is_reached and not was_reached)
      and change.leaving.has(id) == (was_reached and not is_reached)
  }
}

fn difference(people: PackedSet, others: PackedSet) -> PackedSet {
  var left = people.unpack()
  left.remove_all(others.unpack())
  PackedSet.of(left)
}
