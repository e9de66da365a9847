// Takes people's attributes to and from the database. Each change makes a new revision of the
// directory, and what it replaces is kept.
import json { AsText }
import sql { Row }
import server/db { Tx }
import server/http { Staff }
import server/row
import ./access
import ./attributes { Attributes }
import ./definitions { PersonId }

pub fn current(edit tx: Tx, id: Int) -> Attributes {
  stored = tx.one<AsText<Attributes>>(
    "select attributes from {access.current_attributes()} where person_id = {id}"
  )
  if stored is some(found) { found.value } else { Attributes() }
}

// The counter stays locked until the commit, so revisions are committed in order.
fn next_revision(edit tx: Tx, staff: Staff<Text>) -> Int {
  row.required(
    tx.execute_one<Int>(
      "update {access.revision_for_staff(staff)} set revision = revision + 1 returning revision"
    )
  )
}

data NewSet is Row { person_id: PersonId, since: Int, attributes: AsText<Attributes> }

// Replaces all the attributes of each of these people.
pub fn save(edit tx: Tx, staff: Staff<Text>, people: [(PersonId, Attributes)]) {
  if people.is_empty() { return }

  (sets, since) = (access.attribute_sets_for_staff(staff), next_revision(edit tx, staff))
  tx.execute("""
    update {sets} set until = {since}
    where until is null and person_id = any({people.map(person => person.0)})
    """)
  _ = tx.insert_all(sets, people.map(((id, attributes)) => NewSet {
    person_id: id,
    since,
    attributes: AsText(attributes),
  }))
}
