// Who has each value of an attribute, so that selecting people doesn't go through everyone, and who
// is switched off.
import bitset { BitSet }
import ./attributes { Attribute, Person }
import ./definitions { PersonId, Selection }
import ./meaning
import ./packed_sets { PackedSet }

// A request only loads the values that its definitions select.
pub data Directory { holders: Map<Attribute, PackedSet>, switched_off: BitSet }

pub type Holders = Map<Attribute, List<PersonId>>

pub fn Directory.of(holders: Holders, switched_off: [PersonId]) -> Directory {
  claim every id: Int {
    result.switched_off.has(id) == any each in switched_off { each == id }
  }

  claim every attribute: Attribute {
    every id: Int {
      result.has(id, attribute)
        == (holders.get(attribute) is some(ids) and any each in ids { each == id })
    }
  }

  var packed = Map<Attribute, PackedSet>()
  for attribute, ids in holders {
    invariant every done: Attribute {
      packed.has(done) == (holders.has(done) and not _rest.has(done))
    }

    invariant every done, people in packed {
      every id: Int {
        people.has(id) == any each in holders[done] { each == id }
      }
    }

    packed[attribute] = PackedSet.of(BitSet.of(ids))
  }

  Directory { holders: packed, switched_off: BitSet.of(switched_off) }
}

pub spec fn Directory.has(self, id: Int, attribute: Attribute) -> Bool {
  @holders.get(attribute) is some(people) and people.has(id)
}

// All that the directory says about one person.
pub spec fn Directory.person(self, id: Int) -> Person {
  claim result.id == id and result.is_active == not @switched_off.has(id)
  claim every attribute: Attribute { result.attributes.has(attribute) == @has(id, attribute) }

  Person {
    id,
    attributes: @holders.keys().filter(attribute => @has(id, attribute)),
    is_active: not @switched_off.has(id),
  }
}

pub fn Directory.selected_by(self, selection: Selection) -> BitSet {
  claim every id: Int {
    result.has(id) == meaning.is_selected(selection, @person(id))
  }

  var selected = BitSet.new()
  for value in selection.values {
    if @holders.get(Attribute { name: selection.attribute, value }) is some(people) {
      selected.add_all(people.unpack())
    }
  }

  selected
}
