// An audience that would be too large to explain isn't frozen. Within these limits, the route that
// explains it always has enough memory and time (slow/largest_audiences.py).
import ./catalogs { Catalog }
import ./definitions { Definition }
import ./refusals

const max_counted_parts = 1_000_000
const max_stored_bytes = 100_000_000

// Explaining a part takes at most 400 bytes of JSON, as explanations.tests checks. A `having` also
// quotes the person's value, which can take 1,200 more, and so it counts as four parts.
const parts_per_having = 4

pub fn counted_parts(definition: Definition) -> Int {
  outline = definition.outline()
  other_parts = outline.parts - outline.selections
  other_parts + parts_per_having * outline.selections
}

// Returns the lists as they're saved with an audience, or fails if that's past a limit.
pub fn encode_within_limits(catalog: Catalog, to: Definition) -> Text {
  parts = counted_parts(to) + catalog.lists.sum(list => counted_parts(list.definition))
  if parts > max_counted_parts { fail refusals.too_large("they have over a million parts") }

  stored = catalog.encode()
  if stored.size > max_stored_bytes { fail refusals.too_large("they take over 100 MB") }
  stored
}
