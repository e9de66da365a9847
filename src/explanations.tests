import random
import ./audience_limits { counted_parts }
import ./attributes { Attribute }
import ./samples { except, having, model_has, office }

fn plain(id: Int) -> Person { Person { id, attributes: [], is_active: true } }

fn lines(catalog: Catalog, list: ListName, id: Int) -> List<Text> {
  explain(catalog, :list(list), plain(id)).lists
    .map(each => "{each.list}: {each.standing}: {each.because.join("; ")}")
}

test "an inclusion shows the routes that lead to the person" {
  expect lines(office(), "employees", 3) == [
    "employees: included: they are in staff; they aren't excluded (they aren't in contractors)",
    "staff: included: they are in north",
    "contractors: left_out: they aren't named in the definition",
    "north: included: they are named in the definition",
  ]
}

test "an overlap names the part that's missing" {
  expect lines(office(), "north-managers", 1) == [
    "north-managers: left_out: they aren't in north",
    "north: left_out: they aren't named in the definition",
  ]
}

test "an opt-out is traced to its list, and the other routes are ruled out" {
  expect lines(office([("north", 3)]), "staff", 3) == [
    "staff: opted_out: they aren't in managers; they are in north, but an opt-out stops its mail; they aren't in contractors",
    "contractors: left_out: they aren't named in the definition",
    "north: opted_out: they are named in the definition; they opted out of north",
    "managers: left_out: they aren't named in the definition",
  ]
}

test "an exclusion is named, even if the person opted out of the excluded list" {
  to = except(:union([:people([1]), :people([4])]), :list("contractors"))
  expect explain(office(), to, plain(4)).because
    == ["they are named in except.from.union[1]", "they are excluded (they are in contractors)"]
  expect explain(office([("contractors", 4)]), to, plain(4)).because[1]
    == "they are excluded (they are in contractors, but an opt-out stops its mail), and opting out doesn't lift an exclusion"
}

expect explain(office(), :union([]), plain(1)).because == ["the definition is an empty union"]

test "a selection gives the person's own value, and its place" {
  person = Person { ..plain(9), attributes: [Attribute { name: "office", value: "south" }] }
  to = except(:union([:people([1]), having("office", ["north", "south"])]), having("grade", ["a"]))
  expect explain(office(), to, person).because == [
    "their office is south, which except.from.union[1] selects",
    "they aren't excluded (they have no grade)",
  ]
  expect explain(office(), having("office", ["South"]), person).because
    == ["their office is south, which the definition doesn't select"]
}

test "someone who's switched off gets that one reason, even if they've opted out" {
  expect explain(office([("north", 3)]), :list("staff"), Person { ..plain(3), is_active: false })
    == Explanation { standing: :left_out, because: ["they are switched off"], lists: [] }
}

fn model_standing(lists: [MailingList], to: Definition, person: Person) -> Standing {
  if model_has(lists, to, person) { return :included }
  if model_has(lists, to, person, heeds_opt_outs: false) { :opted_out } else { :left_out }
}

test "each standing agrees with the model, and each list that's named is explained" (seed: u64) {
  var rng = random.new(seed)
  lists = samples.random_lists(edit rng)
  to = samples.random_definition(edit rng, lists.size)
  for person in samples.random_people(edit rng) {
    explanation = explain(Catalog.of(lists), to, person)
    expect explanation.standing == model_standing(lists, to, person)
    expect not explanation.because.is_empty()

    var said = explanation.because.join("\n")
    for each in explanation.lists {
      expect each.standing == model_standing(lists, :list(ListName(each.list)), person)
      expect not each.because.is_empty()
      said += each.because.join("\n")
    }

    for list in lists {
      expect explanation.lists.count(each => each.list == list.name)
        == if said.contains("in {list.name}") { 1 } else { 0 }
    }

    expect explanation.standing != :opted_out or said.contains("they opted out of")
  }
}

// ## Reading an explanation as its user does, from the words alone

// Returns the definition and each part inside it, under the name that a reason gives it.
fn places_in(definition: Definition, path: Str = "") -> List<(Text, Definition)> {
  own: Text = if path.is_empty() { "the definition" } else { path[1..] }
  [(own, copy definition)]
    + steps_into(definition).flat_map(((step, part)) => places_in(part, "{path}.{step}"))
}

fn steps_into(definition: Definition) -> List<(Text, Definition)> {
  match definition {
    :people(_) | :having(_) | :list(_) => []
    :union(parts) => List.filled_by(parts.size, i => ("union[{i}]", copy parts[i]))
    :overlap(parts) => List.filled_by(parts.size, i => ("overlap[{i}]", copy parts[i]))
    :except(exclusion) => [
      ("except.from", copy exclusion.from),
      ("except.without", copy exclusion.without),
    ]
  }
}

// What the reasons have said about each list, and each place that names or selects people.
type Facts = Map<Text, Standing>

// Returns the worst and the best standing that someone could have, for all that the facts say.
fn bounds(definition: Definition, path: Str, facts: Facts) -> (Int, Int) {
  inner = steps_into(definition).map(((step, part)) => bounds(part, "{path}.{step}", facts))
  (worst, best) = (inner.map(each => each.0), inner.map(each => each.1))
  match definition {
    :people(_) | :having(_) => bounds_of(facts.get(places_in(definition, path)[0].0))
    :list(name) => bounds_of(facts.get(name))
    :union(_) => (worst.max() else 0, best.max() else 0)
    :overlap(_) => (worst.min() else 2, best.min() else 2)
    :except(_) => (if best[1] == 0 { worst[0] } else { 0 }, if worst[1] == 0 { best[0] } else { 0 })
  }
}

table bounds_of(standing: Standing?) -> (Int, Int) {
  some(:left_out)  => (0, 0)
  some(:opted_out) => (1, 1)
  some(:included)  => (2, 2)
  none             => (0, 2)
}

// Splits at each "; " that isn't in parentheses.
fn split_reasons(text: Str) -> List<Text> {
  var reasons = List<Text>(), open = List<Text>()
  for piece in text.split_text("; ") {
    open.push(piece)
    reason = open.join("; ")
    if reason.count("(") == reason.count(")") {
      reasons.push(reason)
      open.clear()
    }
  }

  expect open.is_empty()
  reasons
}

fn between(text: Str, start: Str, end: Str) -> Str? {
  (try text.strip_prefix(start)).strip_suffix(end)
}

// Expects each reason to be one that's known here, and true in the model. Returns what they say.
fn read_reasons(
  because: [Text],
  definition: Definition,
  lists: [MailingList],
  person: Person,
) -> Facts {
  places = Map.of_pairs(places_in(definition))
  var facts = Facts()
  for reason in because {
    var readings = 0
    for (start, end, said) in [
      ("they are named in ", "", Standing.included),
      ("they aren't named in ", "", Standing.left_out),
    ] {
      place = between(reason, start, end) else continue
      expect places[place] is :people(ids) and ids.has(Size(person.id)) == (said == :included)
      facts[place] = said
      readings += 1
    }

    for (start, end, said) in [
      ("they are in ", "", Standing.included),
      ("they are in ", ", but an opt-out stops its mail", Standing.opted_out),
      ("they aren't in ", "", Standing.left_out),
    ] {
      name = ListName.of(between(reason, start, end) else continue) else continue
      expect places.any((_, part) => part == :list(name))
      expect model_standing(lists, :list(name), person) == said
      facts[name] = said
      readings += 1
    }

    for (start, end, said) in [
      ("they are excluded (", ")", Standing.included),
      ("they are excluded (", "), and opting out doesn't lift an exclusion", Standing.opted_out),
      ("they aren't excluded (", ")", Standing.left_out),
    ] {
      // The reasons in parentheses have to settle one of the exclusions by themselves.
      inner = read_reasons(
        split_reasons(between(reason, start, end) else continue),
        definition,
        lists,
        person,
      )
      expect places.any((place, part) => {
        place.ends_with("except.without") and bounds(part, ".{place}", inner) == bounds_of(said)
      })

      for subject, standing in inner { facts[subject] = standing }
      readings += 1
    }

    for place, part in places {
      :having(selection) = part else continue
      name = selection.attribute
      for (verb, said) in [("selects", Standing.included), ("doesn't select", Standing.left_out)] {
        value = between(reason, "their {name} is ", ", which {place} {verb}") else continue
        expect person.attributes.has(Attribute { name, value })
        expect selection.values.any(each => each == value) == (said == :included)
        facts[place] = said
        readings += 1
      }
    }

    // This settles each place that selects by that attribute.
    if reason.strip_prefix("they have no ") is some(name) {
      expect person.attributes.all(attribute => attribute.name != name)
      settled = places.filter_map((place, part) => {
        if part is :having(selection) and selection.attribute == name { copy place } else { none }
      })

      expect not settled.is_empty()
      for place in settled { facts[place] = :left_out }
      readings += 1
    }

    if between(reason, "", " is an empty union") is some(place) {
      expect places[place] == :union([])
      readings += 1
    }

    // This settles every place, and every list.
    if reason == "they are switched off" {
      expect not person.is_active
      for place, _ in places { facts[place] = :left_out }
      for list in lists { facts[list.name] = :left_out }
      readings += 1
    }

    expect readings == 1
  }

  facts
}

test "each reason is true, and together they settle the answer" (seed: u64) {
  var rng = random.new(seed)
  lists = samples.random_lists(edit rng)
  to = samples.random_definition(edit rng, lists.size, 3)
  for person in samples.random_people(edit rng) {
    explanation = explain(Catalog.of(lists), to, person)
    facts = read_reasons(explanation.because, to, lists, person)
    expect bounds(to, "", facts) == bounds_of(explanation.standing)

    for entry in explanation.lists {
      list = lists.first_where(each => each.name == entry.list) else panic("there's no such list")
      opt_out = "they opted out of {list.name}"
      expect entry.because.has(opt_out) == list.opted_out.has(Size(person.id))

      others = entry.because.filter(reason => reason != opt_out)
      (worst, best) =
        bounds(list.definition, "", read_reasons(others, list.definition, lists, person))
      most = if entry.because.has(opt_out) { 1 } else { 2 }
      expect (min(worst, most), min(best, most)) == bounds_of(entry.standing)
    }
  }
}

fn longest_name(name: Str) -> ListName { ListName(name.pad_end(64, '-')) }

// Gives each list and attribute the longest name that it could have.
fn stretched(definition: Definition) -> Definition {
  match definition {
    :people(ids) => :people(ids)
    :having(selection) => having(longest_name(selection.attribute), selection.values)
    :list(name) => :list(longest_name(name))
    :union(parts) => :union(parts.map(part => stretched(part)))
    :overlap(parts) => :overlap(parts.map(part => stretched(part)))
    :except(exclusion) => except(stretched(exclusion.from), stretched(exclusion.without))
  }
}

test "nobody's explanation takes over 400 bytes for each counted part" (seed: u64) {
  var rng = random.new(seed)
  lists = samples.random_lists(edit rng)
    .map(list => samples.list(longest_name(list.name), stretched(list.definition), list.opted_out))

  // The deepest parts have the longest places.
  var to = stretched(:union(List.filled_by(20, _ => samples.random_definition(edit rng, 6, 0))))
  for _ in 0..rng.below(15) { to = except(:people(samples.everyone), to) }

  allowed = 400 * (counted_parts(to) + lists.sum(list => counted_parts(list.definition)))
  value = each("\u{1}", "\u{2028}", "\u{1f600}").repeat(200)
  attributes = samples.attribute_names.map(name => Attribute { name: longest_name(name), value })
  for id in samples.everyone {
    person = Person { id, attributes, is_active: true }
    expect json.encode(explain(Catalog.of(lists), to, person)).size <= allowed
  }
}
