// Works out where one person stands with each list, which is what an explanation is made from.
import json { Json }
import ./attributes { Person }
import ./catalogs { MailingList, has_name, is_in_order, is_made_from }
import ./definitions { Definition, ListName }
import ./meaning { belongs, reaches }

// Someone is `opted_out` if they would be included, but for their opt-outs.
pub type Standing = included | opted_out | left_out
pub Standing is Json

pub spec fn is_standing(
  standing: Standing,
  lists: [MailingList],
  to: Definition,
  person: Person,
) -> Bool {
  (standing == :included) == reaches(lists, to, person)
    and (standing != :left_out) == belongs(lists, to, person)
}

pub spec fn are_standings(
  standings: Map<Text, Standing>,
  lists: [MailingList],
  person: Person,
) -> Bool {
  every name: ListName {
    if standings.get(name) is some(standing) {
      is_standing(standing, lists, :list(name), person)
    } else {
      not has_name(lists, name)
    }
  }
}

pub fn standings_of(lists: [MailingList], person: Person) -> Map<Text, Standing> {
  proved require is_in_order(lists)
  claim never panics except ["deep recursion"]
  claim are_standings(result, lists, person)

  var standings = Map<Text, Standing>()
  for at, list in lists {
    standing = standing_in(list.definition, standings, person, proof_only(lists[..at]))
    is_stopped = standing == :included and list.opted_out.any(id => id == person.id)
    standings[list.name] = if is_stopped { :opted_out } else { standing }
  }

  standings
}

pub fn standing_in(
  definition: Definition,
  standings: Map<Text, Standing>,
  person: Person,
  lists: ProofOnly<[MailingList]>,
) -> Standing {
  proved require are_standings(standings, lists, person), is_made_from(definition, lists)
  claim never panics except ["deep recursion"]
  claim is_standing(result, lists, definition, person)

  if not person.is_active { return :left_out }
  match definition {
    :people(ids) => if ids.any(id => id == person.id) { :included } else { :left_out }
    :having(selection) => {
      is_selected = person.attributes.any(attribute => {
        attribute.name == selection.attribute
          and selection.values.any(value => value == attribute.value)
      })

      if is_selected { :included } else { :left_out }
    }
    :list(name) => standings[name]
    :union(parts) => {
      var best = Standing.left_out
      for at, part in parts {
        invariant (best == :included) == any done in parts[..at] { reaches(lists, done, person) }
        invariant (best != :left_out) == any done in parts[..at] { belongs(lists, done, person) }

        standing = standing_in(part, standings, person, lists)
        if best != :included and standing != :left_out { best = standing }
      }

      best
    }
    :overlap(parts) => {
      var worst = Standing.included
      for at, part in parts {
        invariant (worst == :included) == every done in parts[..at] { reaches(lists, done, person) }
        invariant (worst != :left_out) == every done in parts[..at] { belongs(lists, done, person) }

        standing = standing_in(part, standings, person, lists)
        if worst != :left_out and standing != :included { worst = standing }
      }

      worst
    }
    :except(exclusion) => {
      if standing_in(exclusion.without, standings, person, lists) != :left_out { return :left_out }
      standing_in(exclusion.from, standings, person, lists)
    }
  }
}
