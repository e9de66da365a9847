// What the personnel records say about someone, such as {"office": "north"}.
import ./definitions { ListName }

pub type AttributeName = ListName

// Postgres can't store a NUL.
pub type AttributeValue = Text
  where 1 <= it.char_count() <= 200 and not it.has('\0'), "must be 1 to 200 characters, with no NUL"

pub type Attributes = Map<AttributeName, AttributeValue>

// In JSON, none is null.
pub type AttributeChanges = Map<AttributeName, AttributeValue?>

pub const max_attributes = 50

// Sets those that are given, removes those that are given as none, and keeps the rest.
pub fn changed(take attributes: Attributes, changes: AttributeChanges) -> Attributes {
  claim every name: AttributeName {
    result.get(name)
      == if changes.get(name) is some(value) { value } else { (old attributes).get(name) }
  }

  for name, change in changes {
    if change is some(value) { attributes[name] = value } else { _ = attributes.swap_remove(name) }
  }

  attributes
}

pub data Attribute { name: Text, value: Text }

// All that a definition can go by. Someone who's switched off isn't active.
pub data Person { id: Int, attributes: List<Attribute>, is_active: Bool }

pub fn Person.of(id: Int, attributes: Attributes, is_active: Bool) -> Person {
  Person { id, attributes: attributes.map((name, value) => Attribute { name, value }), is_active }
}
