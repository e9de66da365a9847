// A sender asks for a message's audience, which is frozen as it's made.
import error
import json { AsText, Json, RawJson }
import sql { Row }
import server/db { Page, Tx }
import server/http { Created }
import server/owned
import server/row
import server/verbs { Verbs }
import ./access { Sender }
import ./audience_limits
import ./definitions { Definition, PersonId }
import ./expansion
import ./people { Contact }
import ./stored_directory
import ./stored_lists
import ./writes

pub fn add_routes(edit router: http.Router<access.Bearer>) {
  // In one serializable transaction, two freezes would conflict, since Postgres takes the checks on
  // each one's rows to have read the other's. So an audience is drafted from a snapshot. The draft
  // is kept until it's saved, so this needs more memory than a read of the same lists.
  router.with(http.Options { memory: 512 << 20 }, group => {
    writes.change_from_snapshot(edit group, "POST /audiences", draft_of, save)
  })

  router.read("GET /audiences", list_audiences)
  router.read("GET /audiences/:id", show_audience)
  router.query("GET /audiences/:id/recipients", list_recipients)
}

// A subject, or any other label that the sender knows the message by.
type Message = Text where 1 <= it.char_count() <= 1_000

data NewAudience is Json { message: Message, to: Definition }
data Receipt is Json, Row { id: Int, size: Int, frozen_at: Moment }

// An audience as it was at one moment. The lists and opt-outs are saved too, along with the
// directory's revision, so that it can still be explained once they've changed.
data Draft { new: NewAudience, lists: Text, when: When, recipients: List<Contact> }

data When is Row { now: Moment, revision: Int }

fn draft_of(sender: Sender, edit tx: Tx, take new: NewAudience) -> Draft {
  when = row.required(tx.one<When>("select now(), revision from {access.revision()}"))
  (ids, lists) = expand(edit tx, new.to)
  recipients = tx.all<Contact>(
    "select id, name, email from {access.people_for_sender(sender)} where id = any({ids})"
  )
  Draft { new, lists, when, recipients }
}

// Returns who gets the message, and the encoded lists behind that.
fn expand(edit tx: Tx, to: Definition) -> (List<PersonId>, Text) {
  catalog = stored_lists.catalog(edit tx, stored_lists.check_definition(edit tx, to))
  ids = expansion.recipients(catalog, stored_directory.load(edit tx, catalog, to), to)
  (ids, audience_limits.encode_within_limits(catalog, to))
}

fn save(sender: Sender, edit tx: Tx, draft: Draft) -> Created<Receipt> {
  Draft { new, lists, when, recipients } = draft
  receipt = row.required(tx.execute_one<Receipt>("""
    insert into {access.audiences(sender)}
      (sender_id, message, size, frozen_at, sent_to, lists, revision)
    values ({sender.id}, {new.message}, {recipients.size}, {when.now},
      {new.to.encode()}::json, {lists}::json, {when.revision})
    returning id, size, frozen_at
    """))
  for batch in recipients.chunks(10_000) {
    _ = tx.execute_and_count("""
      insert into {access.new_recipients(sender)} (audience_id, person_id, name, email)
      select {receipt.id}, id, name, email from unnest(
        {batch.map(each => each.id)}::bigint[],
        {batch.map(each => copy each.name)}::text[],
        {batch.map(each => copy each.email)}::text[]) as given (id, name, email)
      """)
  }

  Created(receipt)
}

data Summary is Json, Row { id: Int, sender_id: Int, message: Text, size: Int, frozen_at: Moment }

fn list_audiences(sender: Sender, paging: owned.Wanted<100>) -> Page<Summary> {
  db.page<Summary>(access.audiences(sender), "id desc", paging.page())
}

data Details is Json, Row {
  id: Int,
  sender_id: Int,
  message: Text,
  size: Int,
  frozen_at: Moment,
  to: AsText<RawJson>,
}

fn show_audience(sender: Sender, id: Int) -> Details {
  error.found(db.one<Details>("""
    select id, sender_id, message, size, frozen_at, sent_to as "to"
    from {access.audiences(sender)} where id = {id}
    """))
}

data Recipient is Json { id: Int, name: Text, email: Text }
Recipient is Row { id as "person_id" }

fn list_recipients(
  sender: Sender,
  edit tx: Tx,
  id: Int,
  paging: owned.Wanted<10_000>,
) -> Page<Recipient> {
  tx.page<Recipient>(access.recipients(edit tx, sender, id), "person_id", paging.page())
}
