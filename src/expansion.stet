// Works out who is in each list, for everyone at once.
import bitset { BitSet }
import ./catalogs { Catalog, MailingList, has_name, is_made_from }
import ./definitions { Definition, ListName, PersonId }
import ./meaning { belongs, reaches }
import ./packed_sets { PackedSet }

// `members` ignores opt-outs, and `reached` is those of them who get the mail. An exclusion goes by
// `members`, or opting out of the excluded list would let someone in.
data Group { members: BitSet, reached: BitSet }

// How a list's group is kept, while others are worked out.
pub data PackedGroup { members: PackedSet, reached: PackedSet }

spec fn is_group_of(group: Group, lists: [MailingList], to: Definition) -> Bool {
  every person: Int {
    group.members.has(person) == belongs(lists, to, person)
      and group.reached.has(person) == reaches(lists, to, person)
  }
}

pub spec fn are_groups_of(groups: Map<Text, PackedGroup>, lists: [MailingList]) -> Bool {
  every name: ListName {
    if groups.get(name) is some(group) {
      every person: Int {
        group.members.has(person) == belongs(lists, :list(name), person)
          and group.reached.has(person) == reaches(lists, :list(name), person)
      }
    } else {
      not has_name(lists, name)
    }
  }
}

// Returns who gets a message that's sent to `to`, in order of id.
pub fn recipients(catalog: Catalog, to: Definition) -> List<PersonId> {
  require catalog.covers(to)
  claim never panics except ["deep recursion"]
  claim every person: PersonId { result.has(person) == reaches(catalog.lists, to, person) }

  // Nobody is there twice.
  claim every i in 0..result.size {
    every j in 0..i { result[j] < result[i] }
  }

  group_of(to, groups_of(catalog), proof_only(catalog.lists)).reached.list()
}

// Each list is expanded once, however many others are made from it.
pub fn groups_of(catalog: Catalog) -> Map<Text, PackedGroup> {
  claim are_groups_of(result, catalog.lists)

  lists = catalog.lists
  var groups = Map<Text, PackedGroup>()
  for at, list in lists {
    invariant are_groups_of(groups, lists[..at])

    var group = group_of(list.definition, groups, proof_only(lists[..at]))
    group.reached.remove_all(BitSet.of(list.opted_out))
    groups[list.name] = PackedGroup {
      members: PackedSet.of(group.members),
      reached: PackedSet.of(group.reached),
    }
  }

  groups
}

fn group_of(
  definition: Definition,
  groups: Map<Text, PackedGroup>,
  lists: ProofOnly<[MailingList]>,
) -> Group {
  proved require are_groups_of(groups, lists), is_made_from(definition, lists)
  claim is_group_of(result, lists, definition)

  match definition {
    :people(ids) => {
      named = BitSet.of(ids)
      Group { members: named, reached: named }
    }
    :list(name) => Group {
      members: groups[name].members.unpack(),
      reached: groups[name].reached.unpack(),
    }
    :union(parts) => {
      var group = Group { members: BitSet.new(), reached: BitSet.new() }
      for at, part in parts {
        invariant every person: Int {
          group.members.has(person) == (any done in parts[..at] { belongs(lists, done, person) })
            and group.reached.has(person)
              == (any done in parts[..at] { reaches(lists, done, person) })
        }

        other = group_of(part, groups, lists)
        group.members.add_all(other.members)
        group.reached.add_all(other.reached)
      }

      group
    }
    :overlap(parts) => {
      var group = group_of(parts[0], groups, lists)
      for at in 1..parts.size {
        invariant every person: Int {
          group.members.has(person) == (every done in parts[..at] { belongs(lists, done, person) })
            and group.reached.has(person)
              == (every done in parts[..at] { reaches(lists, done, person) })
        }

        other = group_of(parts[at], groups, lists)
        group.members.retain_all(other.members)
        group.reached.retain_all(other.reached)
      }

      group
    }
    :except(exclusion) => {
      var group = group_of(exclusion.from, groups, lists)
      excluded = group_of(exclusion.without, groups, lists).members
      group.members.remove_all(excluded)
      group.reached.remove_all(excluded)
      group
    }
  }
}
