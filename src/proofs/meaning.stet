// The inductions behind meaning.stet's claims.
part of meaning

// A route to the person, if there's any.
spec fn some_route(lists: [MailingList], to: Definition, person: Person) -> Route {
  decreases (lists.size, part_count(to), 0)

  match to {
    :people(_) => :named
    :having(_) => :selected
    :list(name) => {
      last = lists.last() else return :named
      earlier = lists[..lists.size - 1]
      if last.name != name { return some_route(earlier, to, person) }
      :through(name, some_route(earlier, last.definition, person))
    }
    :union(parts) => {
      at = parts.find_where(part => reaches(lists, part, person)) else return :named
      some_route(lists, parts[at], person)
    }
    :overlap(parts) => :all_of(some_routes(lists, parts, person))
    :except(exclusion) => some_route(lists, exclusion.from, person)
  }
}

spec fn some_routes(lists: [MailingList], parts: [Definition], person: Person) -> [Route] {
  decreases (lists.size, parts.sum(part => part_count(part)), 1)
  claim result.size == parts.size
  claim every i in 0..parts.size { result[i] == some_route(lists, parts[i], person) }

  last = parts.last() else return []
  some_routes(lists, parts[..parts.size - 1], person) + [some_route(lists, last, person)]
}

proof fn remaining_route_avoids(
  before: [MailingList],
  after: [MailingList],
  left: Str,
  who: Person,
  to: Definition,
) {
  require is_opt_out(before, after, left, who.id)
  decreases (before.size, part_count(to))
  claim if reaches(after, to, who) {
    is_route(some_route(after, to, who), before, to, who)
      and not goes_through(some_route(after, to, who), left)
  }

  match to {
    :people(_) | :having(_) => {}
    :list(name) => if before.last() is some(last) {
      end = before.size - 1
      next = if last.name == name { last.definition } else { to }
      remaining_route_avoids(before[..end], after[..end], left, who, next)
    }
    :union(parts) | :overlap(parts) => {
      prove every part in parts {
        if reaches(after, part, who) {
          is_route(some_route(after, part, who), before, part, who)
            and not goes_through(some_route(after, part, who), left)
        }
      } by {
        remaining_route_avoids(before, after, left, who, part)
      }
    }
    :except(exclusion) => {
      remaining_route_avoids(before, after, left, who, exclusion.from)
      opting_out_does_no_harm(before, after, left, who.id, exclusion.without, who)
    }
  }
}

proof fn other_route_remains(
  before: [MailingList],
  after: [MailingList],
  left: Str,
  who: Person,
  to: Definition,
  route: Route,
) {
  require is_opt_out(before, after, left, who.id)
  require is_route(route, before, to, who), not goes_through(route, left)
  decreases (before.size, part_count(to))
  claim reaches(after, to, who)

  match to {
    :people(_) | :having(_) => {}
    :list(name) => if before.last() is some(last) {
      end = before.size - 1
      if last.name != name {
        other_route_remains(before[..end], after[..end], left, who, to, route)
      } else if route is :through(_, rest) {
        other_route_remains(before[..end], after[..end], left, who, last.definition, rest)
      }
    }
    :union(parts) => {
      prove every part in parts {
        if is_route(route, before, part, who) { reaches(after, part, who) }
      } by {
        other_route_remains(before, after, left, who, part, route)
      }
    }
    :overlap(parts) => if route is :all_of(branches) {
      prove every i in 0..parts.size { reaches(after, parts[i], who) } by {
        other_route_remains(before, after, left, who, parts[i], branches[i])
      }
    }
    :except(exclusion) => {
      other_route_remains(before, after, left, who, exclusion.from, route)
      opting_out_does_no_harm(before, after, left, who.id, exclusion.without, who)
    }
  }
}

proof fn earlier_are_in_order(lists: [MailingList]) {
  require is_in_order(lists), lists.size > 0
  claim is_in_order(lists[..lists.size - 1])
}

proof fn last_is_unused(lists: [MailingList], to: Definition, person: Person) {
  require is_in_order(lists), lists.size > 0, is_made_from(to, lists[..lists.size - 1])
  claim means_same(lists, lists[..lists.size - 1], to, person)

  match to {
    :people(_) | :having(_) | :list(_) => {}
    :union(parts) | :overlap(parts) => {
      prove every part in parts { means_same(lists, lists[..lists.size - 1], part, person) } by {
        last_is_unused(lists, part, person)
      }
    }
    :except(exclusion) => {
      last_is_unused(lists, exclusion.from, person)
      last_is_unused(lists, exclusion.without, person)
    }
  }
}

// `other` has each of `lists`, apart from those that are affected, which no others are made from.
pub proof fn unaffected_means_same(
  lists: [MailingList],
  other: [MailingList],
  affected: [Text],
  to: Definition,
  person: Person,
) {
  require is_in_order(lists),
    is_in_order(other),
    is_made_from(to, lists),
    not names_any(to, affected)
  require every list in lists {
    affected.has(list.name) or (other.has(list) and not names_any(list.definition, affected))
  }

  decreases (lists.size, part_count(to))
  claim means_same(lists, other, to, person)

  match to {
    :people(_) | :having(_) => {}
    :list(name) => if lists.last() is some(last) {
      earlier = lists[..lists.size - 1]
      earlier_are_in_order(lists)
      if last.name == name {
        a_list_is_its_definition(other, last, name, person)
        unaffected_means_same(earlier, other, affected, last.definition, person)
      } else {
        unaffected_means_same(earlier, other, affected, to, person)
      }
    }
    :union(parts) | :overlap(parts) => {
      prove every part in parts { means_same(lists, other, part, person) } by {
        unaffected_means_same(lists, other, affected, part, person)
      }
    }
    :except(exclusion) => {
      unaffected_means_same(lists, other, affected, exclusion.from, person)
      unaffected_means_same(lists, other, affected, exclusion.without, person)
    }
  }
}

pub proof fn mentions_only_its_lists(definition: Definition, lists: [MailingList], name: Str) {
  require is_made_from(definition, lists)
  claim if mentions(definition, name) { has_name(lists, name) }
}

// No list mentions itself, or one that comes after it.
pub proof fn mentions_look_back(lists: [MailingList]) {
  require is_in_order(lists)
  claim every j in 0..lists.size {
    every i in 0..=j { not mentions(lists[i].definition, lists[j].name) }
  }

  prove every j in 0..lists.size {
    every i in 0..=j { not mentions(lists[i].definition, lists[j].name) }
  } by {
    mentions_only_its_lists(lists[i].definition, lists[..i], lists[j].name)
  }
}
