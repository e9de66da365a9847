// What an owner writes to say who is in a list.
import json { Json }
import ./attributes { Attribute, AttributeName, AttributeValue }

pub type PersonId = Size

const name_bytes = ascii_set("abcdefghijklmnopqrstuvwxyz0123456789-")

// A list's name has only one spelling, and can go in a path as it is.
pub type ListName = Text
  where 1 <= it.size <= 64 and it.bytes.all(byte => name_bytes.has(byte)),
    "must be 1 to 64 lower-case letters, digits and hyphens"

// In JSON, "all staff except contractors" is
// {"except": {"from": {"list": "staff"}, "without": {"list": "contractors"}}}.
pub type Definition =
  | people(List<PersonId>)
  | list(ListName)
  | union(List<Definition>)
  | overlap(List<Definition>)
  | except(Exclusion)
  | having(Selection)

pub data Exclusion { from: Definition, without: Definition }

pub type Values = List<AttributeValue> where 1 <= it.size <= 100, "must have 1 to 100 values"

// Everyone whose attribute has one of the values.
pub data Selection { attribute: AttributeName, values: Values }

pub Definition is Json { is_saved = true }

// These limit one definition. Lists can be made from lists to any depth.
pub const max_nesting = 16
pub const max_parts = 200
pub const max_named = 100_000

// What a definition refers to, and how large it is.
pub data Outline {
  lists: Set<Text> = Set(),
  people: List<PersonId> = [],
  parts: Int = 0,
  selections: Int = 0,
  nesting: Int = 0,
  has_empty_overlap: Bool = false,
}

pub fn Definition.outline(self) -> Outline {
  var outline = Outline {}
  outline.add(self, 1)
  outline
}

fn Outline.add(edit self, definition: Definition, level: Int) {
  @parts += 1
  @nesting = max(@nesting, level)
  match definition {
    :people(ids) => @people.extend(ids)
    :having(_) => @selections += 1
    :list(name) => @lists.add(name)
    :union(parts) => for part in parts { @add(part, level + 1) }
    :overlap(parts) => {
      if parts.is_empty() { @has_empty_overlap = true }
      for part in parts { @add(part, level + 1) }
    }
    :except(exclusion) => {
      @add(exclusion.from, level + 1)
      @add(exclusion.without, level + 1)
    }
  }
}

// Whether the definition itself selects by this value, even in an exclusion.
pub spec fn selects_by(definition: Definition, attribute: Attribute) -> Bool {
  match definition {
    :people(_) | :list(_) => false
    :having(selection) => attribute.name == selection.attribute
      and any value in selection.values { value == attribute.value }
    :union(parts) | :overlap(parts) => any part in parts { selects_by(part, attribute) }
    :except(exclusion) =>
      selects_by(exclusion.from, attribute) or selects_by(exclusion.without, attribute)
  }
}

pub fn Definition.add_selected(self, edit selected: Set<Attribute>) {
  claim every attribute: Attribute {
    selected.has(attribute) == ((old selected).has(attribute) or selects_by(self, attribute))
  }

  match self {
    :people(_) | :list(_) => {}
    :having(selection) => for value in selection.values {
      selected.add(Attribute { name: selection.attribute, value })
    }
    :union(parts) | :overlap(parts) => for part in parts { part.add_selected(edit selected) }
    :except(exclusion) => {
      exclusion.from.add_selected(edit selected)
      exclusion.without.add_selected(edit selected)
    }
  }
}

pub type Flaw = empty_overlap | too_deep | too_many_parts | too_many_people

// Says why a definition can't be accepted, whatever lists and people there are.
pub fn Outline.flaw(self) -> Flaw? {
  if @has_empty_overlap { return :empty_overlap }  // It could as well mean everyone as nobody.
  if @nesting > max_nesting { return :too_deep }
  if @parts > max_parts { return :too_many_parts }
  if @people.size > max_named { return :too_many_people }
  none
}

// Only call this on a definition that has no flaw.
pub fn Definition.encode(self) -> Text {
  json.encode_deep(self) catch _ { panic("a definition's nesting is limited") }
}

// Reads what `encode` wrote.
pub fn Definition.decode(stored: Str) -> Definition {
  json.decode<Definition>(stored) catch e { panic("a stored definition is damaged: {e}") }
}
