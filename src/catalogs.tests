import random
import ./definitions { Exclusion, ListName }
import ./samples { list }

test "each list comes after those that it's made from" {
  catalog = Catalog.of([
    list("top", :union([:list("middle"), :list("bottom")])),
    list("bottom", :people([1])),
    list("middle", :list("bottom")),
  ])
  expect catalog.lists.map(each => copy each.name) == ["bottom", "middle", "top"]
}

test "a circle is refused, through any kind of part" {
  nobody = Definition.people([])
  back = each(
    Definition.list("a"),
    Definition.union([nobody, :list("a")]),
    Definition.overlap([nobody, :list("a")]),
    Definition.except(Exclusion { from: :list("a"), without: nobody }),
    Definition.except(Exclusion { from: nobody, without: :list("a") }),
  )
  expect Catalog.of([list("a", back)]) fails Circle { names: ["a"] }
  expect Catalog.of([list("a", :list("b")), list("b", back)]) fails Circle { names: ["a", "b"] }
}

// Each of the nine bits says whether one of three lists is made from another.
test "of all the ways to link three lists, just those with a circle are refused" {
  bits = each(0..512)
  links = List.filled_by(3, from => [0, 1, 2].filter(to => (bits >> (from * 3 + to)) & 1 == 1))
  lists = List.filled_by(3, from => {
    list("l{from}", :union(links[from].map(to => Definition.list(ListName("l{to}")))))
  })

  // With only three lists, a walk of three links has been to one of them twice.
  has_circle = links.any(first => first.any(b => links[b].any(c => not links[c].is_empty())))
  if has_circle {
    expect Catalog.of(lists) fails Circle { .. }
  } else {
    expect Catalog.of(lists).lists.size == 3
  }
}

test "a catalog has no missing list, repeated name or empty overlap" {
  second = each(list("b", :list("c")), list("a", :people([2])), list("b", :union([:overlap([])])))
  expect Catalog.of_sorted([list("a", :people([1])), second]) is none
}

test "what's saved with an audience reads back the same" (seed: u64) {
  var rng = random.new(seed)
  catalog = Catalog.of(samples.random_lists(edit rng))
  to = samples.random_definition(edit rng, catalog.lists.size, 3)
  expect Catalog.decode(catalog.encode()).lists == catalog.lists
  expect Definition.decode(to.encode()) == to
}
