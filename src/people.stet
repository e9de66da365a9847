// Staff keep the directory of people, and hand out their tokens.
import error
import json { Json }
import smtp
import sql { Row }
import server/auth
import server/db { Page, Tx }
import server/http { Created, SignedIn, Staff }
import server/owned
import server/row
import server/verbs { Verbs }
import ./access { Organizer, Role }

pub fn add_routes(edit router: http.Router<Text>) {
  router.change("POST /people", add_person)
  router.change("PATCH /people/:id", change_person)
  router.query("GET /people", list_people)
  router.read("GET /me", show_me)

  // A token is never stored, so a retry can't be sent the same one. It gets a new one.
  router.change("POST /people/:id/token", replace_token, key: :ignored)
}

type Name = Text where 1 <= it.char_count() <= 100
type Email = Text where smtp.Address.parse(it) is not none, "must be an email address"

data Details is Json, Row { name: Name, email: Email, role: Role = :member }
data Added is Json, Row { id: Int }

fn add_person(staff: Staff<Text>, edit tx: Tx, new: Details) -> Created<Added> {
  Created(
    tx.execute_one<Added>("""
      insert into {access.people_for_staff(staff)} (name, email, role)
      values ({new.name}, {new.email}, {new.role})
      on conflict do nothing returning id
      """)
      else fail email_taken()
  )
}

data Editable is Row { id: Int, details: Details }

fn change_person(staff: Staff<Text>, edit tx: Tx, id: Int, patch: http.Patch<Details>) {
  people = access.people_for_staff(staff)
  current = error.found(tx.find<Editable>(people, id))
  details = patch.applied_to(current.details)
  if id == access.admin_id and details.role != :staff {
    fail error.conflict("the admin is always staff", code: "admin_is_staff")
  }

  holder = tx.one<Int>("select id from {people} where lower(email) = lower({details.email})")
  if holder is some(other) and other != id { fail email_taken() }
  tx.save(people, current, Editable { id, details })
}

fn email_taken() -> error.Error {
  error.conflict("someone already has that address", code: "email_taken")
}

// The person's last token stops working. No request can end the admin's, so they get no other.
fn replace_token(staff: Staff<Text>, edit tx: Tx, id: Int) -> http.Response {
  if id == access.admin_id {
    fail error.conflict("the admin's token is the ADMIN_TOKEN setting", code: "admin_token")
  }

  token = auth.new_token()
  tx.must_change(
    "update {access.people_for_staff(staff)} set token_hash = {token.hash} where id = {id}"
  )
  http.json_with_token(201, "token", token)
}

// How a person is shown in a list.
pub data Contact is Json, Row { id: Int, name: Text, email: Text }

data Person is Json, Row { id: Int, name: Text, email: Text, role: Role }

fn show_me(caller: SignedIn<Text>) -> Person {
  row.required(db.one<Person>("select id, name, email, role from {access.own_person(caller)}"))
}

data Search is http.Query { email: Text? = none }

fn list_people(
  organizer: Organizer,
  edit tx: Tx,
  search: Search,
  paging: owned.Wanted<1_000>,
) -> Page<Person> {
  var people = access.directory(organizer)
  if search.email is some(email) { people = people.where("lower(email) = lower({email})") }
  tx.page<Person>(people, "id", paging.page())
}
