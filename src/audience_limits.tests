import error
import ./samples { having, list }

test "an audience's lists and its `to` can have a million parts, where a selection counts as four" {
  (part, count) = each<(Definition, Size)>((:people([]), 199), (having("a", ["x"]), 31))
  definition = Definition.union(List.filled(count, part))
  per_list = if part is :having(_) { 125 } else { 200 }
  catalog = Catalog.of(List.filled_by(1_000_000 / per_list - 1, i => list("l{i}", definition)))
  expect encode_within_limits(catalog, definition) == catalog.encode()
  expect encode_within_limits(catalog, :union([definition])) fails error.Error { status: 409, .. }
}
