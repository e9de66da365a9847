// Staff add lists and say who owns each.
import error
import json { AsText, Json }
import sql { Row }
import server/db { Page, Tx }
import server/http { Created, SignedIn, Staff }
import server/owned
import server/verbs { Verbs }
import ./access { Organizer }
import ./definitions { Definition, ListName, PersonId }
import ./refusals
import ./stored_lists

pub fn add_routes(edit router: http.Router<Text>) {
  router.change("POST /lists", create_list)
  router.read("GET /lists", list_lists)
  router.query("GET /lists/:name", show_list)
}

data NewList is Json { name: ListName, owner_id: PersonId, definition: Definition = :people([]) }
data Saved is Json, Row { version: Int }

fn create_list(staff: Staff<Text>, edit tx: Tx, new: NewList) -> Created<Saved> {
  check_owner(edit tx, new.owner_id)
  used = stored_lists.check_for_list(edit tx, new.name, new.definition)
  saved = tx.execute_one<Saved>("""
    insert into {access.lists_for_staff(staff)} (name, owner_id, definition)
    values ({new.name}, {new.owner_id}, {new.definition.encode()}::json)
    on conflict (name) do nothing returning version
    """)
    else fail error.conflict("a list already has that name", code: "name_taken")

  stored_lists.record_uses(edit tx, new.name, used)
  Created(saved)
}

fn check_owner(edit tx: Tx, id: PersonId) {
  if access.unknown_person(edit tx, [id]) is not none { fail refusals.unknown_person(id) }
}

data Summary is Json, Row { name: Text, owner_id: Int }

fn list_lists(_: SignedIn<Text>, paging: owned.Wanted<1_000>) -> Page<Summary> {
  db.page<Summary>(access.lists(), "name", paging.page())
}

data Details is Json, Row {
  name: Text,
  owner_id: Int,
  version: Int,
  definition: AsText<json.RawJson>,
}

fn show_list(_: Organizer, edit tx: Tx, name: ListName) -> Details {
  error.found(tx.one<Details>("select * from {access.lists()} where name = {name}"))
}
