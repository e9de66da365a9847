// Works out who is in each list, for everyone at once.
import bitset { BitSet }
import ./catalogs { Catalog, MailingList, has_name, is_made_from }
import ./definitions { Definition, ListName, PersonId }
import ./directories { Directory }
import ./meaning { belongs, reaches }
import ./packed_sets { PackedSet }

// `members` ignores opt-outs, and `reached` is those of them who get the mail. An exclusion goes by
// `members`, or opting out of the excluded list would let someone in.
data Group { members: BitSet, reached: BitSet }

// How a list's group is kept, while others are worked out.
pub data PackedGroup { members: PackedSet, reached: PackedSet }

// Every group is made from these, so none has anyone who's switched off.
fn Group.of_active(take people: BitSet, directory: Directory) -> Group {
  people.remove_all(directory.switched_off)
  Group { members: people, reached: people }
}

spec fn is_group_of(
  group: Group,
  lists: [MailingList],
  directory: Directory,
  to: Definition,
) -> Bool {
  every id: Int {
    group.members.has(id) == belongs(lists, to, directory.person(id))
      and group.reached.has(id) == reaches(lists, to, directory.person(id))
  }
}

pub spec fn are_groups_of(
  groups: Map<Text, PackedGroup>,
  lists: [MailingList],
  directory: Directory,
) -> Bool {
  every name: ListName {
    if groups.get(name) is some(group) {
      every id: Int {
        group.members.has(id) == belongs(lists, :list(name), directory.person(id))
          and group.reached.has(id) == reaches(lists, :list(name), directory.person(id))
      }
    } else {
      not has_name(lists, name)
    }
  }
}

// Returns who gets a message that's sent to `to`, in order of id.
pub fn recipients(catalog: Catalog, directory: Directory, to: Definition) -> List<PersonId> {
  require catalog.covers(to)
  claim never panics except ["deep recursion"]
  claim every id: PersonId {
    result.has(id) == reaches(catalog.lists, to, directory.person(id))
  }

  // Nobody who's switched off is there, whatever `to` and the lists say.
  claim every id in result { not directory.switched_off.has(id) }

  // Nobody is there twice.
  claim every i in 0..result.size {
    every j in 0..i { result[j] < result[i] }
  }

  group_of(to, groups_of(catalog, directory), directory, proof_only(catalog.lists)).reached.list()
}

// Whoever else is switched off or on, someone gets the same mail. So does someone who's back.
pub proof fn a_switch_changes_nobody_else(
  catalog: Catalog,
  before: Directory,
  after: Directory,
  to: Definition,
  id: PersonId,
) {
  require catalog.covers(to), identical(before.holders, after.holders)
  require before.switched_off.has(id) == after.switched_off.has(id)
  claim recipients(catalog, before, to).has(id) == recipients(catalog, after, to).has(id)
}

// Each list is expanded once, however many others are made from it.
pub fn groups_of(catalog: Catalog, directory: Directory) -> Map<Text, PackedGroup> {
  claim are_groups_of(result, catalog.lists, directory)

  lists = catalog.lists
  var groups = Map<Text, PackedGroup>()
  for at, list in lists {
    invariant are_groups_of(groups, lists[..at], directory)

    var group = group_of(list.definition, groups, directory, proof_only(lists[..at]))
    group.reached.remove_all(BitSet.of(list.opted_out))
    groups[list.name] = PackedGroup {
      members: PackedSet.of(group.members),
      reached: PackedSet.of(group.reached),
    }
  }

  groups
}

fn group_of(
  definition: Definition,
  groups: Map<Text, PackedGroup>,
  directory: Directory,
  lists: ProofOnly<[MailingList]>,
) -> Group {
  proved require are_groups_of(groups, lists, directory), is_made_from(definition, lists)
  claim is_group_of(result, lists, directory, definition)

  match definition {
    :people(ids) => Group.of_active(BitSet.of(ids), directory)
    :having(selection) => Group.of_active(directory.selected_by(selection), directory)
    :list(name) => Group {
      members: groups[name].members.unpack(),
      reached: groups[name].reached.unpack(),
    }
    :union(parts) => {
      var group = Group { members: BitSet.new(), reached: BitSet.new() }
      for at, part in parts {
        invariant every id: Int {
          group.members.has(id)
              == (any done in parts[..at] { belongs(lists, done, directory.person(id)) })
            and group.reached.has(id)
              == (any done in parts[..at] { reaches(lists, done, directory.person(id)) })
        }

        other = group_of(part, groups, directory, lists)
        group.members.add_all(other.members)
        group.reached.add_all(other.reached)
      }

      group
    }
    :overlap(parts) => {
      var group = group_of(parts[0], groups, directory, lists)
      for at in 1..parts.size {
        invariant every id: Int {
          group.members.has(id)
              == (every done in parts[..at] { belongs(lists, done, directory.person(id)) })
            and group.reached.has(id)
              == (every done in parts[..at] { reaches(lists, done, directory.person(id)) })
        }

        other = group_of(parts[at], groups, directory, lists)
        group.members.retain_all(other.members)
        group.reached.retain_all(other.reached)
      }

      group
    }
    :except(exclusion) => {
      var group = group_of(exclusion.from, groups, directory, lists)
      excluded = group_of(exclusion.without, groups, directory, lists).members
      group.members.remove_all(excluded)
      group.reached.remove_all(excluded)
      group
    }
  }
}
