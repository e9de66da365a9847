// Staff add lists and say who owns each, and owners write their definitions.
import error
import json { AsText, Json }
import sql { Row }
import server/db { Page, Tx }
import server/http { Created }
import server/owned
import server/verbs { Verbs }
import ./access { ListOwner, Member, Organizer, Staff }
import ./definitions { Definition, ListName, PersonId }
import ./refusals
import ./stored_lists

pub fn add_routes(edit router: http.Router<access.Bearer>) {
  router.change("POST /lists", create_list)
  router.read("GET /lists", list_lists)
  router.query("GET /lists/:name", show_list)
  router.change("PUT /lists/:name/definition", redefine)
  router.change("PUT /lists/:name/owner", hand_over)
}

data NewList is Json { name: ListName, owner_id: PersonId, definition: Definition = :people([]) }
data Saved is Json, Row { version: Int }

fn create_list(staff: Staff, edit tx: Tx, new: NewList) -> Created<Saved> {
  check_owner(edit tx, new.owner_id)
  used = stored_lists.check_for_list(edit tx, new.name, new.definition)
  saved = tx.execute_one<Saved>("""
    insert into {access.lists_for_staff(staff)} (name, owner_id, definition)
    values ({new.name}, {new.owner_id}, {new.definition.encode()}::json)
    on conflict (name) do nothing returning version
    """)
    else fail refusals.name_taken()

  stored_lists.record_uses(edit tx, new.name, used)
  Created(saved)
}

fn check_owner(edit tx: Tx, id: PersonId) {
  if access.unknown_person(edit tx, [id]) is not none { fail refusals.unknown_person(id) }
}

data Summary is Json, Row { name: Text, owner_id: Int }

fn list_lists(_: Member, paging: owned.Wanted<1_000>) -> Page<Summary> {
  db.page<Summary>(access.lists(), "name", paging.page())
}

data Details is Json, Row {
  name: Text,
  owner_id: Int,
  version: Int,
  definition: AsText<json.RawJson>,
}

fn show_list(_: Organizer, edit tx: Tx, name: ListName) -> Details {
  error.found(tx.one<Details>("select * from {access.lists()} where name = {name}"))
}

// `version` is the one that the owner read or previewed, so that no edit undoes another unseen.
data Edit is Json { definition: Definition, version: Int }

fn redefine(owner: ListOwner, edit tx: Tx, wanted: Edit) -> Saved {
  used = stored_lists.check_for_list(edit tx, owner.list, wanted.definition)
  saved = tx.execute_one<Saved>("""
    update {access.own_list(owner)}
    set definition = {wanted.definition.encode()}::json, version = version + 1
    where version = {wanted.version} returning version
    """)
    else fail refusals.stale_version()

  stored_lists.record_uses(edit tx, owner.list, used)
  saved
}

data NewOwner is Json { owner_id: PersonId }

fn hand_over(owner: ListOwner, edit tx: Tx, new: NewOwner) {
  check_owner(edit tx, new.owner_id)
  tx.must_change("update {access.own_list(owner)} set owner_id = {new.owner_id}")
}
