// Staff keep the directory of people, and hand out their tokens.
import error
import json { Json }
import smtp
import sql { Row }
import server/auth
import server/db { Page, Tx }
import server/http { Created }
import server/owned
import server/row
import server/verbs { Verbs }
import ./access { Member, Organizer, Profile, Registrar, Role }
import ./attributes { AttributeChanges }
import ./definitions { PersonId }
import ./refusals
import ./stored_directory
import ./updates { State, Update }
import ./writes

pub fn add_routes(edit router: http.Router<access.Bearer>) {
  // Fifty attributes take up to 125 KB, if the client escapes every character.
  router.with(http.Options { max_body: 256 << 10 }, group => {
    writes.change_in_turn(edit group, "POST /people", add_person)
    writes.change_in_turn(edit group, "PATCH /people/:id", change_person)
  })

  router.query("GET /people", list_people)
  router.read("GET /me", show_me)

  // A token is never stored, so a retry can't be sent the same one. It gets a new one.
  writes.change_in_turn(edit router, "POST /people/:id/token", replace_token, key: :ignored)
}

pub type Name = Text where 1 <= it.char_count() <= 100
pub type Email = Text where smtp.Address.parse(it) is not none, "must be an email address"

data Added is Json, Row { id: Int }

// A new person, or one as a patch leaves them. Its `attributes` are only the changes to theirs.
data Given is Json {
  name: Name,
  email: Email,
  role: Role = :member,
  active: Bool = true,
  attributes: AttributeChanges = Map(),
}

Given is Row { skip attributes }

fn add_person(registrar: Registrar, edit tx: Tx, new: Given) -> Created<Added> {
  added = tx.execute_one<Added>("""
    insert into {access.people_to_change(registrar)} (name, email, role)
    values ({new.name}, {new.email}, {new.role})
    on conflict do nothing returning id
    """)
    else fail refusals.email_taken()

  revise(edit tx, registrar, added.id, new, was_active: true)
  Created(added)
}

fn change_person(registrar: Registrar, edit tx: Tx, id: Int, patch: http.Patch<Given>) {
  people = access.people_to_change(registrar)
  current =
    error.found(tx.one<Given>("select name, email, role, active from {people} where id = {id}"))
  given = patch.applied_to(current)
  if id == access.admin_id and given.role != :staff { fail refusals.admin_is_staff() }
  if updates.switches_off_admin(id, given.active) { fail refusals.admin_is_active() }

  holder = tx.one<Int>("select id from {people} where lower(email) = lower({given.email})")
  if holder is some(other) and other != id { fail refusals.email_taken() }

  revise(edit tx, registrar, id, given, was_active: current.active)
  if given.name != current.name or given.email != current.email or given.role != current.role {
    tx.execute("""
      update {people} set name = {given.name}, email = {given.email}, role = {given.role}
      where id = {id}
      """)
  }
}

// Saves what's given for the person's attributes and `active`, in one revision.
fn revise(edit tx: Tx, registrar: Registrar, id: Int, given: Given, was_active: Bool) {
  if given.attributes.is_empty() and given.active == was_active { return }

  before = State {
    is_active: was_active,
    attributes: stored_directory.current_attributes(edit tx, id),
  }

  update = Update.of(before, given.active, given.attributes)
  if update.has_too_many_attributes() { fail refusals.too_many_attributes("attributes") }

  revision = stored_directory.next_revision(edit tx, registrar)
  stored_directory.save(edit tx, registrar, revision, [(PersonId(id), update)])
}

// The person's last token stops working. No request can end the admin's, so they get no other.
fn replace_token(registrar: Registrar, edit tx: Tx, id: Int) -> http.Response {
  if id == access.admin_id { fail refusals.admin_token() }

  token = auth.new_token()
  tx.must_change(
    "update {access.people_to_change(registrar)} set token_hash = {token.hash} where id = {id}"
  )
  http.json_with_token(201, "token", token)
}

// How a person is shown in a list.
pub data Contact is Json, Row { id: Int, name: Text, email: Text }

fn show_me(caller: Member) -> Profile {
  row.required(db.one<Profile>("select * from {access.with_attributes(access.own_person(caller))}"))
}

data Search is http.Query { email: Text? = none }

fn list_people(
  organizer: Organizer,
  edit tx: Tx,
  search: Search,
  paging: owned.Wanted<1_000>,
) -> Page<Profile> {
  var people = access.directory(organizer)
  if search.email is some(email) { people = people.where("lower(email) = lower({email})") }
  tx.page<Profile>(access.with_attributes(people), "id", paging.page())
}
