test "a set unpacks as it was, in either form" (ids: List<u8>) {
  spacing = each(1, 100)
  people = BitSet.of(ids.map(id => Size(Int(id) * spacing)))
  expect PackedSet.of(people).unpack().list() == people.list()
}

expect PackedSet.of(BitSet.of([1, 100_000])) is :sparse(_)
expect PackedSet.of(BitSet.of([1, 2, 3])) is :dense(_)
