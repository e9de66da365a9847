// Members opt out of lists, and organizers see whom a list reaches.
import json { Json }
import sql { Row }
import server/db { Page, Tx }
import server/http
import server/owned
import server/verbs { Verbs }
import ./access { Member, Organizer }
import ./definitions { ListName }
import ./expansion
import ./people { Contact }
import ./refusals
import ./stored_directory
import ./stored_lists

pub fn add_routes(edit router: http.Router<access.Bearer>) {
  router.change("PUT /lists/:name/opt-out", opt_out)
  router.change("DELETE /lists/:name/opt-out", opt_back_in)
  router.read("GET /me/opt-outs", list_opt_outs)
  router.query("GET /lists/:name/recipients", list_recipients)
}

data NoFields is Json {}

// A body could only name someone else, or ask for something that wouldn't be done.
fn check_empty(body: http.Body) {
  if body.bytes.is_empty() { return }
  _ = json.decode_strict<NoFields>(body.bytes) catch _ { fail refusals.unread_body() }
}

// The caller needn't be in the list yet, and the opt-out outlasts any edit to it.
fn opt_out(caller: Member, edit tx: Tx, name: ListName, body: http.Body) {
  check_empty(body)
  stored_lists.check_exists(edit tx, name)
  tx.execute("""
    insert into {access.own_opt_outs(caller)} (list, person_id) values ({name}, {caller.id})
    on conflict do nothing
    """)
}

fn opt_back_in(caller: Member, edit tx: Tx, name: ListName, body: http.Body) {
  check_empty(body)
  stored_lists.check_exists(edit tx, name)
  tx.execute("delete from {access.own_opt_outs(caller)} where list = {name}")
}

data OptOut is Json, Row { list: Text, since: Moment }

fn list_opt_outs(caller: Member, paging: owned.Wanted<1_000>) -> Page<OptOut> {
  db.page<OptOut>(access.own_opt_outs(caller), "list", paging.page())
}

// Who would get a message that was sent to the list now.
fn list_recipients(
  organizer: Organizer,
  edit tx: Tx,
  name: ListName,
  paging: owned.Wanted<1_000>,
) -> Page<Contact> {
  stored_lists.check_exists(edit tx, name)
  catalog = stored_lists.catalog(edit tx, [name])
  directory = stored_directory.load(edit tx, catalog, :list(name))
  ids = expansion.recipients(catalog, directory, :list(name))
  tx.page<Contact>(access.directory(organizer).where("id = any({ids})"), "id", paging.page())
}
