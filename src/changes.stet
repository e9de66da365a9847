// Compares whom lists reach before and after an edit.
import bitset { BitSet }
import ./catalogs { Catalog }
import ./definitions { ListName }
import ./expansion
import ./meaning { reaches }

pub data Change { list: ListName, joining: BitSet, leaving: BitSet }

// Returns a change for each of `names`, which both catalogs have to have.
pub fn between(before: Catalog, after: Catalog, names: [ListName]) -> List<Change> {
  claim result.size == names.size and every i in 0..names.size { result[i].list == names[i] }
  claim every change in result { is_exact(change, before, after) }

  (old_groups, new_groups) = (expansion.groups_of(before), expansion.groups_of(after))
  names.map(name => Change {
    list: name,
    joining: difference(new_groups[name].reached, old_groups[name].reached),
    leaving: difference(old_groups[name].reached, new_groups[name].reached),
  })
}

pub spec fn is_exact(change: Change, before: Catalog, after: Catalog) -> Bool {
  every person: Int {
    was_reached = reaches(before.lists, :list(change.list), person)
    is_reached = reaches(after.lists, :list(change.list), person)
    change.joining.has(person) == (is_reached and not was_reached)
      and change.leaving.has(person) == (was_reached and not is_reached)
  }
}

fn difference(take people: BitSet, others: BitSet) -> BitSet {
  people.remove_all(others)
  people
}
