// A sender asks for a message's audience, which is frozen as it's made.
import error
import json { AsText, Json, RawJson }
import sql { Row }
import server/db { Page, Tx }
import server/http { Created }
import server/owned
import server/row
import server/verbs { Verbs }
import ./access { Sender }
import ./definitions { Definition }
import ./expansion
import ./stored_attributes
import ./stored_lists

pub fn add_routes(edit router: http.Router<access.Bearer>) {
  router.change("POST /audiences", freeze)
  router.read("GET /audiences", list_audiences)
  router.read("GET /audiences/:id", show_audience)
  router.query("GET /audiences/:id/recipients", list_recipients)
}

// A subject, or any other label that the sender knows the message by.
type Message = Text where 1 <= it.char_count() <= 1_000

data NewAudience is Json { message: Message, to: Definition }
data Receipt is Json, Row { id: Int, size: Int, frozen_at: Moment }

// The lists and opt-outs are saved too, as they are now, along with the directory's revision, so
// that the audience can still be explained once they've changed.
fn freeze(sender: Sender, edit tx: Tx, new: NewAudience) -> Created<Receipt> {
  catalog = stored_lists.catalog(edit tx, stored_lists.check_definition(edit tx, new.to))
  ids = expansion.recipients(catalog, stored_attributes.directory(edit tx, catalog, new.to), new.to)

  receipt = row.required(tx.execute_one<Receipt>("""
    insert into {access.audiences(sender)} (sender_id, message, size, sent_to, lists, revision)
    values ({sender.id}, {new.message}, {ids.size},
      {new.to.encode()}::json, {catalog.encode()}::json, (select revision from {access.revision()}))
    returning id, size, frozen_at
    """))
  tx.execute("""
    insert into {access.new_recipients(sender)} (audience_id, person_id, name, email)
    select {receipt.id}, id, name, email from {access.people_for_sender(sender)} where id = any({ids})
    """)
  Created(receipt)
}

data Summary is Json, Row { id: Int, sender_id: Int, message: Text, size: Int, frozen_at: Moment }

fn list_audiences(sender: Sender, paging: owned.Wanted<100>) -> Page<Summary> {
  db.page<Summary>(access.audiences(sender), "id desc", paging.page())
}

data Details is Json, Row {
  id: Int,
  sender_id: Int,
  message: Text,
  size: Int,
  frozen_at: Moment,
  to: AsText<RawJson>,
}

fn show_audience(sender: Sender, id: Int) -> Details {
  error.found(db.one<Details>("""
    select id, sender_id, message, size, frozen_at, sent_to as "to"
    from {access.audiences(sender)} where id = {id}
    """))
}

data Recipient is Json { id: Int, name: Text, email: Text }
Recipient is Row { id as "person_id" }

fn list_recipients(
  sender: Sender,
  edit tx: Tx,
  id: Int,
  paging: owned.Wanted<10_000>,
) -> Page<Recipient> {
  tx.page<Recipient>(access.recipients(edit tx, sender, id), "person_id", paging.page())
}
