// What a definition means for one person, for claims to use. None of this is built, so it can be
// slow and plain. `lists` is a catalog's, so a list's own definition looks only at earlier ones.
part proofs/meaning

import ./attributes { Attribute, Person }
import ./catalogs { MailingList, has_name, is_in_order, is_made_from, lists_are_covered }
import ./definitions { Definition, ListName, Selection, selects_by }

pub spec fn is_selected(selection: Selection, person: Person) -> Bool {
  any attribute in person.attributes {
    attribute.name == selection.attribute
      and any value in selection.values { value == attribute.value }
  }
}

// Whether the definitions lead to the person, whatever they've opted out of.
pub spec fn belongs(lists: [MailingList], to: Definition, person: Person) -> Bool {
  decreases (lists.size, part_count(to))

  if not person.is_active { return false }
  match to {
    :people(ids) => any id in ids { id == person.id }
    :having(selection) => is_selected(selection, person)
    :list(name) => {
      last = lists.last() else return false
      belongs(lists[..lists.size - 1], if last.name == name { last.definition } else { to }, person)
    }
    :union(parts) => any part in parts { belongs(lists, part, person) }
    :overlap(parts) => every part in parts { belongs(lists, part, person) }
    :except(exclusion) =>
      belongs(lists, exclusion.from, person) and not belongs(lists, exclusion.without, person)
  }
}

pub spec fn has_opted_out(list: MailingList, person: Int) -> Bool {
  any id in list.opted_out { id == person }
}

// Whether a message that's sent to `to` gets to the person.
pub spec fn reaches(lists: [MailingList], to: Definition, person: Person) -> Bool {
  decreases (lists.size, part_count(to))

  if not person.is_active { return false }
  match to {
    :people(ids) => any id in ids { id == person.id }
    :having(selection) => is_selected(selection, person)
    :list(name) => {
      last = lists.last() else return false
      earlier = lists[..lists.size - 1]
      if last.name != name { return reaches(earlier, to, person) }
      not has_opted_out(last, person.id) and reaches(earlier, last.definition, person)
    }
    :union(parts) => any part in parts { reaches(lists, part, person) }
    :overlap(parts) => every part in parts { reaches(lists, part, person) }
    :except(exclusion) =>
      reaches(lists, exclusion.from, person) and not belongs(lists, exclusion.without, person)
  }
}

// This shows that the functions above come to an end.
pub spec fn part_count(definition: Definition) -> Int {
  claim result >= 1

  match definition {
    :people(_) | :having(_) | :list(_) => 1
    :union(parts) | :overlap(parts) => 1 + parts.sum(part => part_count(part))
    :except(exclusion) => 1 + part_count(exclusion.from) + part_count(exclusion.without)
  }
}

// ## What an opt-out can and can't do

// Whether `to` is made from the list that's called `source`, at any depth.
spec fn draws_on(lists: [MailingList], to: Definition, source: Str) -> Bool {
  decreases (lists.size, part_count(to))

  match to {
    :people(_) | :having(_) => false
    :list(name) => {
      last = lists.last() else return false
      earlier = lists[..lists.size - 1]
      if last.name != name { return draws_on(earlier, to, source) }
      last.name == source or draws_on(earlier, last.definition, source)
    }
    :union(parts) | :overlap(parts) => any part in parts { draws_on(lists, part, source) }
    :except(exclusion) => draws_on(lists, exclusion.from, source)  // An exclusion sends no mail.
  }
}

// Whether all that has changed is that `who` has opted out of the list that's called `left`.
spec fn is_opt_out(before: [MailingList], after: [MailingList], left: Str, who: Int) -> Bool {
  before.size == after.size and every i in 0..before.size {
    after[i].name == before[i].name
      and after[i].definition == before[i].definition
      and every person: Int {
        has_opted_out(after[i], person)
          == (has_opted_out(before[i], person) or (person == who and before[i].name == left))
      }
  }
}

spec fn is_harmless(
  before: [MailingList],
  after: [MailingList],
  left: Str,
  who: Int,
  to: Definition,
  person: Person,
) -> Bool {
  // It lifts no exclusion, and brings nobody more mail.
  if belongs(after, to, person) != belongs(before, to, person) { return false }
  if reaches(after, to, person) { return reaches(before, to, person) }

  // Only they lose any mail, and only mail that draws on that list.
  not reaches(before, to, person) or (person.id == who and draws_on(before, to, left))
}

pub proof fn opting_out_does_no_harm(
  before: [MailingList],
  after: [MailingList],
  left: Str,
  who: Int,
  to: Definition,
  person: Person,
) {
  require is_opt_out(before, after, left, who)
  decreases (before.size, part_count(to))
  claim is_harmless(before, after, left, who, to, person)

  // The list itself no longer reaches them.
  claim if to is :list(name) and name == left and person.id == who {
    not reaches(after, to, person)
  }

  match to {
    :people(_) | :having(_) => {}
    :list(name) => if before.last() is some(last) {
      end = before.size - 1
      next = if last.name == name { last.definition } else { to }
      opting_out_does_no_harm(before[..end], after[..end], left, who, next, person)
    }
    :union(parts) | :overlap(parts) => {
      prove every part in parts { is_harmless(before, after, left, who, part, person) } by {
        opting_out_does_no_harm(before, after, left, who, part, person)
      }
    }
    :except(exclusion) => {
      opting_out_does_no_harm(before, after, left, who, exclusion.from, person)
      opting_out_does_no_harm(before, after, left, who, exclusion.without, person)
    }
  }
}

// ## An opt-out stops just what comes only through that list

// One way for mail to get to a person. It takes one part of a union, but all of an overlap's.
spec type Route = named | selected | through(Text, Route) | all_of(List<Route>)

spec fn goes_through(route: Route, list: Str) -> Bool {
  match route {
    :named | :selected => false
    :through(name, rest) => name == list or goes_through(rest, list)
    :all_of(branches) => any branch in branches { goes_through(branch, list) }
  }
}

// Whether a message that's sent to `to` gets to the person by this route.
spec fn is_route(route: Route, lists: [MailingList], to: Definition, person: Person) -> Bool {
  decreases (lists.size, part_count(to))

  if not person.is_active { return false }
  match to {
    :people(ids) => route is :named and any id in ids { id == person.id }
    :having(selection) => route is :selected and is_selected(selection, person)
    :list(name) => {
      last = lists.last() else return false
      earlier = lists[..lists.size - 1]
      if last.name != name { return is_route(route, earlier, to, person) }
      :through(first, rest) = route else return false
      first == name
        and not has_opted_out(last, person.id)
        and is_route(rest, earlier, last.definition, person)
    }
    :union(parts) => any part in parts { is_route(route, lists, part, person) }
    :overlap(parts) => {
      :all_of(branches) = route else return false
      branches.size == parts.size
        and every i in 0..parts.size { is_route(branches[i], lists, parts[i], person) }
    }
    :except(exclusion) => is_route(route, lists, exclusion.from, person)
      and not belongs(lists, exclusion.without, person)
  }
}

pub proof fn opting_out_stops_just_that_list(
  before: [MailingList],
  after: [MailingList],
  left: Str,
  who: Person,
  to: Definition,
) {
  require is_opt_out(before, after, left, who.id)

  // They lose all that reached them only through that list.
  claim if every route: Route {
    if is_route(route, before, to, who) { goes_through(route, left) }
  } {
    not reaches(after, to, who)
  }

  // They keep all that reached them another way.
  claim every route: Route {
    if is_route(route, before, to, who) and not goes_through(route, left) {
      reaches(after, to, who)
    }
  }

  remaining_route_avoids(before, after, left, who, to)
  prove every route: Route {
    if is_route(route, before, to, who) and not goes_through(route, left) {
      reaches(after, to, who)
    }
  } by {
    other_route_remains(before, after, left, who, to, route)
  }
}

// ## The meaning doesn't depend on how the lists were loaded

// Whether the definition itself names this list, even in an exclusion.
pub spec fn mentions(definition: Definition, list: Str) -> Bool {
  match definition {
    :people(_) | :having(_) => false
    :list(name) => name == list
    :union(parts) | :overlap(parts) => any part in parts { mentions(part, list) }
    :except(exclusion) => mentions(exclusion.from, list) or mentions(exclusion.without, list)
  }
}

pub spec fn names_any(definition: Definition, names: [Text]) -> Bool {
  any name in names { mentions(definition, name) }
}

pub spec fn means_same(
  lists: [MailingList],
  other_lists: [MailingList],
  to: Definition,
  person: Person,
) -> Bool {
  belongs(lists, to, person) == belongs(other_lists, to, person)
    and reaches(lists, to, person) == reaches(other_lists, to, person)
}

// Whether a list's people are those of its definition, less any opt-out, wherever it is in `lists`.
pub spec fn follows_definition(
  lists: [MailingList],
  list: MailingList,
  name: ListName,
  person: Person,
) -> Bool {
  belongs(lists, :list(name), person) == belongs(lists, list.definition, person)
    and reaches(lists, :list(name), person)
      == (reaches(lists, list.definition, person) and not has_opted_out(list, person.id))
}

pub proof fn a_list_is_its_definition(
  lists: [MailingList],
  list: MailingList,
  name: ListName,
  person: Person,
) {
  require is_in_order(lists), lists.has(list), list.name == name
  decreases lists.size
  claim follows_definition(lists, list, name, person)

  end = lists.size - 1
  if lists[end] != list {
    lists_are_covered(lists[..end])
    a_list_is_its_definition(lists[..end], list, name, person)
  }

  last_is_unused(lists, list.definition, person)
}

// Each request loads its own lists, in its own order. Neither that order nor the lists that it
// didn't need make any difference, so an audience, an explanation and a preview all agree.
pub proof fn loading_makes_no_difference(
  few: [MailingList],
  more: [MailingList],
  to: Definition,
  person: Person,
) {
  require is_in_order(few), is_in_order(more), is_made_from(to, few)
  require every list in few { more.has(list) }
  claim means_same(few, more, to, person)

  unaffected_means_same(few, more, [], to, person)
}

// ## What a change of attributes can and can't do

// Whether these are the same person, active or not alike, and differ in no value that the
// definition itself selects by.
pub spec fn are_alike_to(definition: Definition, a: Person, b: Person) -> Bool {
  a.id == b.id and a.is_active == b.is_active and every attribute: Attribute {
    if selects_by(definition, attribute) {
      a.attributes.has(attribute) == b.attributes.has(attribute)
    }
  }
}

pub spec fn fare_alike(lists: [MailingList], to: Definition, a: Person, b: Person) -> Bool {
  belongs(lists, to, a) == belongs(lists, to, b) and reaches(lists, to, a) == reaches(lists, to, b)
}

// An expansion only loads the values that are selected, and an explanation all of one person's.
// This is why they agree, and why lists that select nothing answer as they did without attributes.
pub proof fn only_selected_values_matter(
  lists: [MailingList],
  to: Definition,
  a: Person,
  b: Person,
) {
  require are_alike_to(to, a, b), every list in lists { are_alike_to(list.definition, a, b) }
  decreases (lists.size, part_count(to))
  claim fare_alike(lists, to, a, b)

  match to {
    :people(_) | :having(_) => {}
    :list(name) => if lists.last() is some(last) {
      next = if last.name == name { last.definition } else { to }
      only_selected_values_matter(lists[..lists.size - 1], next, a, b)
    }
    :union(parts) | :overlap(parts) => {
      prove every part in parts { fare_alike(lists, part, a, b) } by {
        only_selected_values_matter(lists, part, a, b)
      }
    }
    :except(exclusion) => {
      only_selected_values_matter(lists, exclusion.from, a, b)
      only_selected_values_matter(lists, exclusion.without, a, b)
    }
  }
}

// Whatever attributes someone comes to have, a list that they've opted out of doesn't reach them.
pub proof fn no_attributes_undo_an_opt_out(
  lists: [MailingList],
  list: MailingList,
  name: ListName,
  person: Person,
) {
  require is_in_order(lists), lists.has(list), list.name == name, has_opted_out(list, person.id)
  claim not reaches(lists, :list(name), person)
}
