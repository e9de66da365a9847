// Runs random edits, opt-outs, changes of attributes, switches, imports and sends on both the
// server and the slow model in samples.tests.
import json
import random
import server/scenarios { Reply, kill, start }
import ./attributes { Attribute, AttributeChanges, Person }
import ./catalogs { MailingList }
import ./definitions { Definition, ListName, PersonId }
import ./samples { attribute_names, attribute_values, everyone, model_recipients, name_at }
import ./scenes {
  User, add_list, admin, admin_user, counts_in, edit_list, ids_in, import_rows, preview_edit,
  preview_import, row, reached_by, request_audience, set_active, set_attributes, with_new_token,
  with_server,
}

with scenarios

const list_count = 4

// Whether following `definition` comes to the list called `name`.
fn leads_to(lists: [MailingList], definition: Definition, name: Str) -> Bool {
  match definition {
    :people(_) | :having(_) => false
    :list(next) => next == name
      or lists.any(each => each.name == next and leads_to(lists, each.definition, name))
    :union(parts) | :overlap(parts) => parts.any(part => leads_to(lists, part, name))
    :except(exclusion) =>
      leads_to(lists, exclusion.from, name) or leads_to(lists, exclusion.without, name)
  }
}

fn check_preview(
  shown: Reply,
  before: [MailingList],
  after: [MailingList],
  people: [Person],
  edited: Int,
) {
  others = List
    .filled_by(list_count, i => name_at(i))
    .filter(name => name != name_at(edited) and leads_to(before, :list(name), name_at(edited)))
  expect shown.int_at("lists.size") == 1 + others.size

  var changed = Set<PersonId>()
  for i, name in [name_at(edited)] + others {
    (was, now) =
      (model_recipients(before, people, :list(name)), model_recipients(after, people, :list(name)))
    expect shown.text_at("lists.{i}.list") == name
    (joining, leaving) = (now.filter(id => not was.has(id)), was.filter(id => not now.has(id)))
    expect shown.json_at("lists.{i}.joining") == json.encode(joining)
    expect shown.json_at("lists.{i}.leaving") == json.encode(leaving)
    expect shown.int_at("lists.{i}.joining_count") == joining.size
    expect shown.int_at("lists.{i}.leaving_count") == leaving.size
    changed.extend(joining + leaving)
  }

  expect shown.int_at("people.size") == changed.size
  for i, id in changed.keys().sorted() { expect shown.int_at("people.{i}.id") == id }
}

fn edit_both(
  edit lists: List<MailingList>,
  people: [Person],
  owner: User,
  at: Int,
  definition: Definition,
) {
  name = name_at(at)
  version = owner.client.get("/lists/{name}").int_at("version")
  shown = preview_edit(owner, name, definition.encode())
  saved = edit_list(owner, name, definition.encode(), version)
  if leads_to(lists, definition, name) {
    expect shown.text_at("code") == "circular" and saved.text_at("code") == "circular"
    return
  }

  before = copy lists
  lists[at].definition = definition
  expect saved.status() == 200
  check_preview(shown, before, lists, people, at)
}

fn toggle_opt_out(edit list: MailingList, user: User, is_active: Bool) {
  path = "/lists/{list.name}/opt-out"
  if not is_active {
    expect user.client.put(path, "").status() == 401 and user.client.delete(path).status() == 401
  } else if list.opted_out.has(user.id) {
    expect user.client.delete(path).status() == 204
    list.opted_out.retain(id => id != user.id)
  } else {
    expect user.client.put(path, "").status() == 204
    list.opted_out.push(user.id)
  }
}

fn random_changes(edit rng: random.Rng) -> AttributeChanges {
  var changes = AttributeChanges()
  for name in attribute_names {
    if rng.below(3) > 0 {
      changes[name] = attribute_values.get(rng.below(4)).map(value => copy value)
    }
  }

  changes
}

fn model_change(edit person: Person, changes: AttributeChanges) {
  for name, change in changes {
    person.attributes.retain(attribute => attribute.name != name)
    if change is some(value) { person.attributes.push(Attribute { name, value }) }
  }
}

fn change_both(edit person: Person, changes: AttributeChanges) {
  expect set_attributes(person.id, json.encode(changes)).status() == 204
  model_change(edit person, changes)
}

fn switch_both(edit person: Person, active: Bool) {
  is_refused = person.id == 1 and not active
  expect set_active(person.id, active).status() == if is_refused { 409 } else { 204 }
  if not is_refused { person.is_active = active }
}

// Imports some of the people, apart from the admin, and one newcomer, in a drawn order. Half of the
// imports switch nobody, and so preview only the lists that follow the directory.
fn import_both(edit people: List<Person>, lists: [MailingList], edit rng: random.Rng) {
  before = copy people
  people.push(Person { id: before[before.size - 1].id + 1, attributes: [], is_active: true })
  var places =
    List.filled_by(before.size - 1, i => i + 1).filter(_ => rng.below(4) > 0) + [before.size]
  rng.shuffle(edit places)

  gives_active = rng.below(2) == 0
  var rows = List<Text>(), changed = 0
  for at in places {
    (id, changes) = (people[at].id, random_changes(edit rng))
    var active: Str? = none
    if gives_active and rng.below(3) > 0 {
      people[at].is_active = rng.below(3) > 0
      active = if people[at].is_active { "true" } else { "false" }
    }

    rows.push(
      row("p{id}", if at < before.size { "P{id}" } else { "p{id}" }, json.encode(changes), active)
    )
    model_change(edit people[at], changes)
    if before.get(at) is some(was)
        and (Set.of(was.attributes) != Set.of(people[at].attributes)
          or was.is_active != people[at].is_active) {
      changed += 1
    }
  }

  shown = preview_import(rows)
  expect counts_in(shown) == [1, changed, rows.size - 1 - changed]
  expect counts_in(import_rows(rows)) == counts_in(shown)

  ids = places.map(at => PersonId(people[at].id))
  var entries = List<Text>()
  for list in lists {
    to = Definition.list(ListName(list.name))
    (was, now) = (model_recipients(lists, before, to), model_recipients(lists, people, to))
    if was == now { continue }

    joining = ids.filter(id => now.has(id) and not was.has(id)).map(id => "p{id}@example.com")
    leaving = ids.filter(id => was.has(id) and not now.has(id)).map(id => "p{id}@example.com")
    entries.push(
      json.object()
        .text("list", list.name)
        .int("joining_count", joining.size)
        .int("leaving_count", leaving.size)
        .put("joining", joining)
        .put("leaving", leaving)
        .finish()
    )
  }

  expect shown.json_at("lists") == "[{entries.join(",")}]"
}

data Sent { id: Int, recipients: List<PersonId>, explanations: List<Text> }

// Each person asks for their own, and staff ask for those who are switched off.
fn explanations_of(audience_id: Int, users: [User], people: [Person]) -> List<Text> {
  List.filled_by(users.size, i => {
    asker = if people[i].is_active { copy users[i].client } else { admin() }
    Text(asker.get("/audiences/{audience_id}/why/{users[i].id}").body)
  })
}

test "the server agrees with the model" {
  set_time_limit(5m)
  var rng = random.new(u64(each(0..6)))
  with_server(
    inserts: [
      """
        insert into person (name, email, role)
        select 'p' || n, 'p' || n || '@example.com', 'member' from generate_series(2, 200) n
        """,
    ],
    () => {
      users = everyone.map(id => if id == 1 { admin_user() } else { with_new_token("p{id}", id) })
      var lists = List.filled_by(
        list_count,
        i => samples.list(name_at(i), samples.random_definition(edit rng, i)),
      )
      for list in lists {
        expect add_list(list.name, users[1], list.definition.encode()).status() == 201
      }

      var people = everyone.map(id => Person { id, attributes: [], is_active: true })
      for edit person in people { change_both(edit person, random_changes(edit rng)) }

      var sent = List<Sent>()
      for _ in 0..54 {
        at = rng.below(list_count)
        editor = if people[1].is_active { users[1] } else { users[0] }
        match rng.below(9) {
          0 => edit_both(edit lists, people, editor, at, samples.random_definition(edit rng, at))
          1 => edit_both(
            edit lists,
            people,
            editor,
            at,
            samples.random_definition(edit rng, list_count, 1),
          )
          2 => {
            to = samples.random_definition(edit rng, list_count)
            id = request_audience(admin(), to.encode()).int_at("id")
            sent.push(Sent {
              id,
              recipients: model_recipients(lists, people, to),
              explanations: explanations_of(id, users, people),
            })
          }
          3 | 4 => import_both(edit people, lists, edit rng)
          5 => {
            who = rng.below(people.size)
            change_both(edit people[who], random_changes(edit rng))
          }
          6 => {
            who = rng.below(users.size)
            switch_both(edit people[who], rng.below(2) == 0)
          }
          else => {
            who = rng.below(users.size)
            toggle_opt_out(edit lists[at], users[who], people[who].is_active)
          }
        }

        for i in 0..list_count {
          expect reached_by(name_at(i)) == model_recipients(lists, people, :list(name_at(i)))
        }
      }

      for edit person in people[..users.size] { switch_both(edit person, true) }
      kill()
      start([])
      for audience in sent {
        expect ids_in(admin().get("/audiences/{audience.id}/recipients")) == audience.recipients
        expect explanations_of(audience.id, users, people) == audience.explanations
        for user in users {
          standing = user.client.get("/audiences/{audience.id}/why/{user.id}").text_at("standing")
          expect (standing == "included") == audience.recipients.has(user.id)
        }
      }
    },
  )
}
