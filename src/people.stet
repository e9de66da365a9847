// Staff keep the directory of people, and hand out their tokens.
import error
import json { Json }
import smtp
import sql { Row }
import server/auth
import server/db { Page, Tx }
import server/http { Created }
import server/owned
import server/row
import server/verbs { Verbs }
import ./access { Member, Organizer, Profile, Registrar, Role }
import ./attributes { AttributeChanges, Attributes }
import ./definitions { PersonId }
import ./refusals
import ./stored_directory
import ./writes

pub fn add_routes(edit router: http.Router<access.Bearer>) {
  // Fifty attributes take up to 125 KB, if the client escapes every character.
  router.with(http.Options { max_body: 256 << 10 }, group => {
    writes.change_in_turn(edit group, "POST /people", add_person)
    writes.change_in_turn(edit group, "PATCH /people/:id", change_person)
  })

  router.query("GET /people", list_people)
  router.read("GET /me", show_me)

  // A token is never stored, so a retry can't be sent the same one. It gets a new one.
  writes.change_in_turn(edit router, "POST /people/:id/token", replace_token, key: :ignored)
}

pub type Name = Text where 1 <= it.char_count() <= 100
pub type Email = Text where smtp.Address.parse(it) is not none, "must be an email address"

data Details is Row { name: Name, email: Email, role: Role = :member }
data Added is Json, Row { id: Int }

data Given is Json {
  name: Name,
  email: Email,
  role: Role = :member,
  active: Bool = true,
  attributes: AttributeChanges = Map(),
}

fn add_person(registrar: Registrar, edit tx: Tx, new: Given) -> Created<Added> {
  added = tx.execute_one<Added>("""
    insert into {access.people_to_change(registrar)} (name, email, role)
    values ({new.name}, {new.email}, {new.role})
    on conflict do nothing returning id
    """)
    else fail refusals.email_taken()

  revise(edit tx, registrar, added.id, new.attributes, is_switched: not new.active)
  Created(added)
}

data Editable is Row { id: Int, details: Details, active: Bool }

fn change_person(registrar: Registrar, edit tx: Tx, id: Int, patch: http.Patch<Given>) {
  people = access.people_to_change(registrar)
  current = error.found(tx.find<Editable>(people, id))
  Details { name, email, role } = current.details
  given = patch.applied_to(Given { name, email, role, active: current.active })
  if id == access.admin_id and given.role != :staff { fail refusals.admin_is_staff() }
  if id == access.admin_id and not given.active { fail refusals.admin_is_active() }

  holder = tx.one<Int>("select id from {people} where lower(email) = lower({given.email})")
  if holder is some(other) and other != id { fail refusals.email_taken() }

  revise(edit tx, registrar, id, given.attributes, is_switched: given.active != current.active)
  details = Details { name: given.name, email: given.email, role: given.role }
  tx.save(people, current, Editable { id, details, active: current.active })
}

// Changes the person's attributes, and may switch them off or on, in one revision.
fn revise(
  edit tx: Tx,
  registrar: Registrar,
  id: Int,
  changes: AttributeChanges,
  is_switched: Bool,
) {
  if changes.is_empty() and not is_switched { return }

  revision = stored_directory.next_revision(edit tx, registrar)
  if is_switched {
    stored_directory.switch(edit tx, registrar, revision, [PersonId(id)])
  }

  before = stored_directory.current_attributes(edit tx, id)
  after = attributes.changed(before, changes)
  if after.size > attributes.max_attributes { fail refusals.too_many_attributes("attributes") }
  if after != before {
    stored_directory.save(edit tx, registrar, revision, [(PersonId(id), after)])
  }
}

// The person's last token stops working. No request can end the admin's, so they get no other.
fn replace_token(registrar: Registrar, edit tx: Tx, id: Int) -> http.Response {
  if id == access.admin_id { fail refusals.admin_token() }

  token = auth.new_token()
  tx.must_change(
    "update {access.people_to_change(registrar)} set token_hash = {token.hash} where id = {id}"
  )
  http.json_with_token(201, "token", token)
}

// How a person is shown in a list.
pub data Contact is Json, Row { id: Int, name: Text, email: Text }

fn show_me(caller: Member) -> Profile {
  row.required(db.one<Profile>("select * from {access.with_attributes(access.own_person(caller))}"))
}

data Search is http.Query { email: Text? = none }

fn list_people(
  organizer: Organizer,
  edit tx: Tx,
  search: Search,
  paging: owned.Wanted<1_000>,
) -> Page<Profile> {
  var people = access.directory(organizer)
  if search.email is some(email) { people = people.where("lower(email) = lower({email})") }
  tx.page<Profile>(access.with_attributes(people), "id", paging.page())
}
