// Lists that agree on a person mean the same for them, and are cut down to the same lists.
part of privacy

pub proof fn agreeing_is_made_from(
  person: Int,
  a: [MailingList],
  b: [MailingList],
  to_a: Definition,
  to_b: Definition,
) {
  require lists_agree_on(person, a, b), agree_on(person, to_a, to_b), is_made_from(to_a, a)
  claim is_made_from(to_b, b)

  match to_a {
    :people(_) | :having(_) | :list(_) => {}
    :union(parts) | :overlap(parts) => if to_b is :union(others) | :overlap(others) {
      prove every i in 0..parts.size { is_made_from(others[i], b) } by {
        agreeing_is_made_from(person, a, b, parts[i], others[i])
      }
    }
    :except(exclusion) => if to_b is :except(other) {
      agreeing_is_made_from(person, a, b, exclusion.from, other.from)
      agreeing_is_made_from(person, a, b, exclusion.without, other.without)
    }
  }
}

proof fn agreeing_lists_are_in_order(person: Int, a: [MailingList], b: [MailingList]) {
  require lists_agree_on(person, a, b), is_in_order(a)
  claim is_in_order(b)

  prove every i in 0..b.size { is_made_from(b[i].definition, b[..i]) } by {
    agreeing_is_made_from(person, a[..i], b[..i], a[i].definition, b[i].definition)
  }
}

pub spec fn stands_alike(
  person: Person,
  a: [MailingList],
  b: [MailingList],
  to_a: Definition,
  to_b: Definition,
) -> Bool {
  belongs(a, to_a, person) == belongs(b, to_b, person)
    and reaches(a, to_a, person) == reaches(b, to_b, person)
}

pub proof fn agreeing_stands_alike(
  person: Person,
  a: [MailingList],
  b: [MailingList],
  to_a: Definition,
  to_b: Definition,
) {
  require lists_agree_on(person.id, a, b), agree_on(person.id, to_a, to_b)
  decreases (a.size, part_count(to_a))
  claim stands_alike(person, a, b, to_a, to_b)

  match to_a {
    :people(_) | :having(_) => {}
    :list(name) => if a.last() is some(last) {
      end = a.size - 1
      if last.name == name {
        agreeing_stands_alike(person, a[..end], b[..end], last.definition, b[end].definition)
      } else {
        agreeing_stands_alike(person, a[..end], b[..end], to_a, to_b)
      }
    }
    :union(parts) | :overlap(parts) => if to_b is :union(others) | :overlap(others) {
      prove every i in 0..parts.size { stands_alike(person, a, b, parts[i], others[i]) } by {
        agreeing_stands_alike(person, a, b, parts[i], others[i])
      }
    }
    :except(exclusion) => if to_b is :except(other) {
      agreeing_stands_alike(person, a, b, exclusion.from, other.from)
      agreeing_stands_alike(person, a, b, exclusion.without, other.without)
    }
  }
}

// `own_a` is cut down from `a`, and `own_b` from `b`.
pub proof fn own_definitions_are_equal(
  person: Int,
  a: Definition,
  b: Definition,
  own_a: Definition,
  own_b: Definition,
) {
  require agree_on(person, a, b), agree_on(person, a, own_a), agree_on(person, b, own_b)
  require names_just(person, own_a), names_just(person, own_b)
  claim own_a == own_b

  match a {
    :people(_) | :having(_) | :list(_) => {}
    :union(parts) | :overlap(parts) => {
      if b is :union(others) | :overlap(others)
          and own_a is :union(own_parts) | :overlap(own_parts)
          and own_b is :union(own_others) | :overlap(own_others) {
        prove every i in 0..parts.size { own_parts[i] == own_others[i] } by {
          own_definitions_are_equal(person, parts[i], others[i], own_parts[i], own_others[i])
        }
      }
    }
    :except(first) => if b is :except(second)
        and own_a is :except(own_first)
        and own_b is :except(own_second) {
      own_definitions_are_equal(person, first.from, second.from, own_first.from, own_second.from)
      own_definitions_are_equal(
        person, first.without, second.without, own_first.without, own_second.without,
      )
    }
  }
}

pub proof fn own_lists_are_equal(
  person: Int,
  a: [MailingList],
  b: [MailingList],
  own_a: [MailingList],
  own_b: [MailingList],
) {
  require lists_agree_on(person, a, b),
    lists_agree_on(person, a, own_a),
    lists_agree_on(person, b, own_b)
  require lists_name_just(person, own_a), lists_name_just(person, own_b)
  claim own_a == own_b

  prove every i in 0..a.size { own_a[i] == own_b[i] } by {
    own_definitions_are_equal(
      person,
      a[i].definition,
      b[i].definition,
      own_a[i].definition,
      own_b[i].definition,
    )
  }
}
