// What a definition means for one person, for claims to use. None of this is built, so it can be
// slow and plain. `lists` is a catalog's, so a list's own definition looks only at earlier ones.
import ./catalogs { MailingList }
import ./definitions { Definition }

// Whether the definitions lead to the person, whatever they've opted out of.
pub spec fn belongs(lists: [MailingList], to: Definition, person: Int) -> Bool {
  decreases (lists.size, part_count(to))

  match to {
    :people(ids) => any id in ids { id == person }
    :list(name) => {
      last = lists.last() else return false
      belongs(lists[..lists.size - 1], if last.name == name { last.definition } else { to }, person)
    }
    :union(parts) => any part in parts { belongs(lists, part, person) }
    :overlap(parts) => every part in parts { belongs(lists, part, person) }
    :except(exclusion) =>
      belongs(lists, exclusion.from, person) and not belongs(lists, exclusion.without, person)
  }
}

pub spec fn has_opted_out(list: MailingList, person: Int) -> Bool {
  any id in list.opted_out { id == person }
}

// Whether a message that's sent to `to` gets to the person.
pub spec fn reaches(lists: [MailingList], to: Definition, person: Int) -> Bool {
  decreases (lists.size, part_count(to))

  match to {
    :people(ids) => any id in ids { id == person }
    :list(name) => {
      last = lists.last() else return false
      earlier = lists[..lists.size - 1]
      if last.name != name { return reaches(earlier, to, person) }
      not has_opted_out(last, person) and reaches(earlier, last.definition, person)
    }
    :union(parts) => any part in parts { reaches(lists, part, person) }
    :overlap(parts) => every part in parts { reaches(lists, part, person) }
    :except(exclusion) =>
      reaches(lists, exclusion.from, person) and not belongs(lists, exclusion.without, person)
  }
}

// This shows that the functions above come to an end.
pub spec fn part_count(definition: Definition) -> Int {
  claim result >= 1

  match definition {
    :people(_) | :list(_) => 1
    :union(parts) | :overlap(parts) => 1 + parts.sum(part => part_count(part))
    :except(exclusion) => 1 + part_count(exclusion.from) + part_count(exclusion.without)
  }
}
