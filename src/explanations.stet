// Says in words why a person is in or out.
import json { Json }
import ./catalogs { Catalog, MailingList }
import ./definitions { Definition, ListName, PersonId }
import ./standings { Standing, are_standings, is_standing, standing_in, standings_of }

// `lists` goes on to explain each list that a reason names, from the outermost inward. Each is
// there once, since the routes through them may be far too many to show.
pub data Explanation is Json {
  standing: Standing,
  because: List<Text>,
  lists: List<ListExplanation>,
}

pub data ListExplanation is Json { list: Text, standing: Standing, because: List<Text> }

pub fn explain(catalog: Catalog, to: Definition, person: PersonId) -> Explanation {
  claim is_standing(result.standing, catalog.lists, to, person)

  known = standings_of(catalog.lists, person)
  var explainer = Explainer { person, standings: known, all_lists: proof_only(catalog.lists) }
  because = explainer.reasons(to, "")

  // A list comes after those that it's made from, so going backward finds each that's cited.
  var lists = List<ListExplanation>()
  for list in reverse catalog.lists {
    if explainer.cited.has(list.name) { lists.push(explainer.explain_list(list)) }
  }

  Explanation {
    standing: standing_in(to, known, person, proof_only(catalog.lists)),
    because,
    lists,
  }
}

type Explainer {
  person: PersonId,
  standings: Map<Text, Standing>,
  all_lists: ProofOnly<[MailingList]>,
  cited: Set<Text> = Set(),
}
  claim are_standings(@standings, @all_lists, @person)

fn Explainer.standing(self, definition: Definition) -> Standing {
  standing_in(definition, @standings, @person, @all_lists)
}

fn Explainer.explain_list(edit self, list: MailingList) -> ListExplanation {
  var because = @reasons(list.definition, "")
  if list.opted_out.has(@person) { because.push("they opted out of {list.name}") }
  ListExplanation { list: list.name, standing: @standings[list.name], because }
}

// Returns the facts that decide the person's standing. `path` says where this part is in its
// definition, as in ".union[1]".
fn Explainer.reasons(edit self, definition: Definition, path: Str) -> List<Text> {
  standing = @standing(definition)
  place = if path.is_empty() { "the definition" } else { path.trim_prefix(".") }
  match definition {
    :people(_) => [
      if standing == :included {
        "they are named in {place}"
      } else {
        "they aren't named in {place}"
      },
    ]
    :list(name) => {
      @cited.add(name)
      [
        match standing {
          :included => "they are in {name}"
          :opted_out => "they are in {name}, but an opt-out stops its mail"
          :left_out => "they aren't in {name}"
        },
      ]
    }
    :union([]) => ["{place} is an empty union"]
    :union(parts) =>
      @reasons_of_parts(parts, "{path}.union", if standing == :included { standing } else { none })
    :overlap(parts) => @reasons_of_parts(
      parts,
      "{path}.overlap",
      if standing == :left_out { standing } else { none },
    )
    :except(exclusion) => {
      because = @reasons(exclusion.from, "{path}.except.from")
      if @standing(exclusion.from) == :left_out { return because }

      why = @reasons(exclusion.without, "{path}.except.without").join("; ")
      because + [
        match @standing(exclusion.without) {
          :included => "they are excluded ({why})"
          :opted_out => "they are excluded ({why}), and opting out doesn't lift an exclusion"
          :left_out => "they aren't excluded ({why})"
        },
      ]
    }
  }
}

// One part is enough to get into a union, or to be left out of an overlap. So if there's a
// `deciding` standing, parts that have another are skipped.
fn Explainer.reasons_of_parts(
  edit self,
  parts: [Definition],
  path: Str,
  deciding: Standing?,
) -> List<Text> {
  var because = List<Text>()
  for at, part in parts {
    if deciding is none or deciding == @standing(part) {
      for reason in @reasons(part, "{path}[{at}]") { because.push_unique(reason) }
    }
  }

  because
}
