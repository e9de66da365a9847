fn parse(text: Str) -> Definition { json.decode_strict<Definition>(text) }

test "an outline has every list and person, however deep" {
  outline = parse("""
    \{"except": \{
      "from": \{"union": [\{"list": "a"}, \{"overlap": [\{"list": "b"}, \{"people": [7, 8]}]}]},
      "without": \{"list": "c"}}}
    """)
    .outline()
  expect outline.lists == Set.of<Text>(["a", "b", "c"]) and outline.people == [7, 8]
  expect outline.parts == 7 and outline.nesting == 4 and outline.flaw() is none
}

test "what isn't a definition is refused" {
  text = each(
    `{}`,
    `{"list":"Staff"}`,
    `{"list":""}`,
    `{"people":[-1]}`,
    `{"list":"a","people":[1]}`,
    `{"except":{"from":{"list":"a"}}}`,
    `{"having":{"attribute":"office"}}`,
    `{"having":{"attribute":"office","values":[]}}`,
    `{"having":{"attribute":"office","values":[""]}}`,
    `{"having":{"attribute":"office","values":["a\u0000"]}}`,
    `{"having":{"attribute":"Office","values":["north"]}}`,
  )
  expect parse(text) fails json.Error { .. }
}

test "a selection takes up to 100 values, and is one part" {
  start = `{"having":{"attribute":"office","values":["a"` + `,"b"`.repeat(99)
  expect parse(start + "]}}").outline().parts == 1
  expect parse(start + `,"c"]}}`) fails json.Error { .. }
}

fn nested(levels: Int) -> Definition {
  if levels == 1 { :people([]) } else { :union([nested(levels - 1)]) }
}

fn flaw_of(definition: Definition) -> Flaw? { definition.outline().flaw() }

expect flaw_of(:union([])) is none
expect flaw_of(:union([:overlap([])])) == :empty_overlap
expect flaw_of(nested(16)) is none and flaw_of(nested(17)) == :too_deep
expect flaw_of(:union(List.filled(199, nested(1)))) is none
expect flaw_of(:union(List.filled(200, nested(1)))) == :too_many_parts
expect flaw_of(:people(List.filled<PersonId>(100_000, 1))) is none
expect flaw_of(:people(List.filled<PersonId>(100_001, 1))) == :too_many_people
