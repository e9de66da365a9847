// Says in words why a person is in or out.
import json { Json }
import ./attributes { Person }
import ./catalogs { Catalog, MailingList, has_name, is_made_from, lists_are_covered }
import ./definitions { Definition, ListName }
import ./privacy { agree_on, lists_agree_on, own_catalog, own_definition }
import ./standings { Standing, are_standings, is_standing, standing_in, standings_of }

// `lists` goes on to explain each list that a reason names, from the outermost inward. Each is
// there once, since the routes through them may be far too many to show.
pub data Explanation is Json {
  standing: Standing,
  because: List<Text>,
  lists: List<ListExplanation>,
}

pub data ListExplanation is Json { list: Text, standing: Standing, because: List<Text> }

pub fn explain(catalog: Catalog, to: Definition, person: Person) -> Explanation {
  require catalog.covers(to)
  claim never panics except ["deep recursion"]
  claim is_standing(result.standing, catalog.lists, to, person)
  claim every each in result.lists { is_right(each, catalog.lists, person) }
  claim if not person.is_active {
    result.standing == :left_out
      and result.because == ["they are switched off"]
      and result.lists.is_empty()
  }

  if not person.is_active {
    return Explanation { standing: :left_out, because: ["they are switched off"], lists: [] }
  }

  (own, own_to) = (own_catalog(catalog, person.id), own_definition(to, person.id))
  proof privacy.agreeing_is_made_from(person.id, catalog.lists, own.lists, to, own_to)
  proof privacy.agreeing_stands_alike(person, catalog.lists, own.lists, to, own_to)
  prove every name: ListName {
    privacy.stands_alike(person, catalog.lists, own.lists, :list(name), :list(name))
  }

  explain_own(own, own_to, person)
}

// No word of an explanation depends on who else is named in a list, or who else has opted out. Nor
// can it depend on their attributes, since `explain` is only given this person's.
pub proof fn others_are_hidden(
  a: Catalog,
  b: Catalog,
  to_a: Definition,
  to_b: Definition,
  person: Person,
) {
  require a.covers(to_a), b.covers(to_b)
  require lists_agree_on(person.id, a.lists, b.lists), agree_on(person.id, to_a, to_b)
  claim explain(a, to_a, person) == explain(b, to_b, person)

  privacy.own_lists_are_equal(
    person.id,
    a.lists,
    b.lists,
    own_catalog(a, person.id).lists,
    own_catalog(b, person.id).lists,
  )
  privacy.own_definitions_are_equal(
    person.id,
    to_a,
    to_b,
    own_definition(to_a, person.id),
    own_definition(to_b, person.id),
  )
}

fn explain_own(catalog: Catalog, to: Definition, person: Person) -> Explanation {
  proved require is_made_from(to, catalog.lists)
  claim is_standing(result.standing, catalog.lists, to, person)
  claim every each in result.lists { is_right(each, catalog.lists, person) }

  proof lists_are_covered(catalog.lists)
  known = standings_of(catalog.lists, person)
  explainer = Explainer { person, standings: known, all_lists: proof_only(catalog.lists) }
  var cited = Set<Text>()
  because = explainer.reasons(to, "", edit cited)

  // A list comes after those that it's made from, so going backward finds each that's cited.
  var lists = List<ListExplanation>()
  for list in reverse catalog.lists {
    if cited.has(list.name) { lists.push(explainer.explain_list(list, edit cited)) }
  }

  Explanation {
    standing: standing_in(to, known, person, proof_only(catalog.lists)),
    because,
    lists,
  }
}

pub spec fn is_right(entry: ListExplanation, lists: [MailingList], person: Person) -> Bool {
  has_name(lists, entry.list) and every name: ListName {
    if name == entry.list { is_standing(entry.standing, lists, :list(name), person) }
  }
}

type Explainer {
  person: Person,
  standings: Map<Text, Standing>,
  all_lists: ProofOnly<[MailingList]>,
}
  claim are_standings(@standings, @all_lists, @person)

fn Explainer.standing(self, definition: Definition) -> Standing {
  proved require is_made_from(definition, @all_lists)

  standing_in(definition, @standings, @person, @all_lists)
}

fn Explainer.explain_list(self, list: MailingList, edit cited: Set<Text>) -> ListExplanation {
  proved require is_made_from(list.definition, @all_lists), @standings.has(list.name)
  claim result.list == list.name and result.standing == @standings[list.name]

  var because = @reasons(list.definition, "", edit cited)
  if list.opted_out.any(id => id == @person.id) { because.push("they opted out of {list.name}") }
  ListExplanation { list: list.name, standing: @standings[list.name], because }
}

// Returns the facts that decide the person's standing. `path` says where this part is in its
// definition, as in ".union[1]". Each list that a reason names is added to `cited`.
fn Explainer.reasons(self, definition: Definition, path: Str, edit cited: Set<Text>) -> List<Text> {
  proved require is_made_from(definition, @all_lists)

  standing = @standing(definition)
  place = if path.is_empty() { "the definition" } else { path.trim_prefix(".") }
  match definition {
    :people(_) => [
      if standing == :included {
        "they are named in {place}"
      } else {
        "they aren't named in {place}"
      },
    ]
    :having(selection) => {
      own = @person.attributes.first_where(attribute => attribute.name == selection.attribute)
        else return ["they have no {selection.attribute}"]
      verb = if standing == :included { "selects" } else { "doesn't select" }
      ["their {own.name} is {own.value}, which {place} {verb}"]
    }
    :list(name) => {
      cited.add(name)
      [
        match standing {
          :included => "they are in {name}"
          :opted_out => "they are in {name}, but an opt-out stops its mail"
          :left_out => "they aren't in {name}"
        },
      ]
    }
    :union([]) => ["{place} is an empty union"]
    :union(parts) => @reasons_of_parts(
      parts,
      "{path}.union",
      if standing == :included { standing } else { none },
      edit cited,
    )
    :overlap(parts) => @reasons_of_parts(
      parts,
      "{path}.overlap",
      if standing == :left_out { standing } else { none },
      edit cited,
    )
    :except(exclusion) => {
      because = @reasons(exclusion.from, "{path}.except.from", edit cited)
      if @standing(exclusion.from) == :left_out { return because }

      why = @reasons(exclusion.without, "{path}.except.without", edit cited).join("; ")
      because + [
        match @standing(exclusion.without) {
          :included => "they are excluded ({why})"
          :opted_out => "they are excluded ({why}), and opting out doesn't lift an exclusion"
          :left_out => "they aren't excluded ({why})"
        },
      ]
    }
  }
}

// One part is enough to get into a union, or to be left out of an overlap. So if there's a
// `deciding` standing, parts that have another are skipped.
fn Explainer.reasons_of_parts(
  self,
  parts: [Definition],
  path: Str,
  deciding: Standing?,
  edit cited: Set<Text>,
) -> List<Text> {
  proved require every part in parts { is_made_from(part, @all_lists) }

  var because = Set<Text>()
  for at, part in parts {
    if deciding is none or deciding == @standing(part) {
      for reason in @reasons(part, "{path}[{at}]", edit cited) { because.add(reason) }
    }
  }

  because.keys()
}
