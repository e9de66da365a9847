// Works out who is in each list, for everyone at once.
import bitset { BitSet }
import ./catalogs { Catalog, MailingList }
import ./definitions { Definition, PersonId }

// `members` ignores opt-outs, and `reached` is those of them who get the mail. An exclusion goes by
// `members`, or opting out of the excluded list would let someone in.
pub data Group { members: BitSet, reached: BitSet }

// Returns who gets a message that's sent to `to`, in order of id.
pub fn recipients(catalog: Catalog, to: Definition) -> List<PersonId> {
  group_of(to, groups_of(catalog.lists)).reached.list()
}

// Each list is expanded once, however many others are made from it.
pub fn groups_of(lists: [MailingList]) -> Map<Text, Group> {
  var groups = Map<Text, Group>()
  for list in lists {
    var group = group_of(list.definition, groups)
    group.reached.remove_all(BitSet.of(list.opted_out))
    groups[list.name] = group
  }

  groups
}

fn group_of(definition: Definition, groups: Map<Text, Group>) -> Group {
  match definition {
    :people(ids) => {
      named = BitSet.of(ids)
      Group { members: named, reached: named }
    }
    :list(name) => groups.get(name) else panic("a catalog has every list that's used")
    :union(parts) => {
      var group = Group { members: BitSet.new(), reached: BitSet.new() }
      for part in parts {
        other = group_of(part, groups)
        group.members.add_all(other.members)
        group.reached.add_all(other.reached)
      }

      group
    }
    :overlap(parts) => {
      if parts.is_empty() { panic("an empty overlap is refused where it comes in") }
      var group = group_of(parts[0], groups)
      for at in 1..parts.size {
        other = group_of(parts[at], groups)
        group.members.retain_all(other.members)
        group.reached.retain_all(other.reached)
      }

      group
    }
    :except(exclusion) => {
      var group = group_of(exclusion.from, groups)
      excluded = group_of(exclusion.without, groups).members
      group.members.remove_all(excluded)
      group.reached.remove_all(excluded)
      group
    }
  }
}
