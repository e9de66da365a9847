// Staff load the personnel records into the directory, in one transaction.
import error
import json { Json }
import sql { Row }
import server/db { Tx }
import server/http
import ./access { Profile, Registrar, Staff }
import ./attributes { AttributeChanges }
import ./definitions { PersonId }
import ./people { Email, Name }
import ./refusals
import ./stored_directory
import ./updates { State, Update }
import ./writes

pub fn add_routes(edit router: http.Router<access.Bearer>) {
  writes.change_in_turn(edit router, "POST /people/import", import_people)
}

// The database would refuse a NUL too, but without naming the row, and not in a preview.
type RowName = Name where not it.has('\0'), "can't have a NUL"

data ImportRow {
  email: Email,
  name: RowName,
  active: Bool? = none,
  attributes: AttributeChanges = Map(),
}

ImportRow is Json { null_is_none = false }

type ImportRows = List<ImportRow> where it.size <= 20_000, "can have at most 20,000 rows"

pub type Import { people: ImportRows }
pub Import is Json

pub fn Import.may_switch(self) -> Bool { @people.any(row => row.active is not none) }

pub data Counts is Json { added: Int = 0, changed: Int = 0, unchanged: Int = 0 }

// What one row does. `id` is none for someone new, and `email` is as the directory will have it.
pub data Step { id: PersonId?, email: Text, name: Text, is_renamed: Bool, update: Update }

fn step_for(row: ImportRow, known: Profile?) -> Step {
  before = if known is some(person) {
    State { is_active: person.active, attributes: person.attributes.value }
  } else {
    State {}
  }

  Step {
    id: known?.id,
    email: known?.email else row.email,
    name: row.name,
    is_renamed: known is some(person) and person.name != row.name,
    update: Update.of(before, row.active, row.attributes),
  }
}

fn Counts.add(edit self, step: Step) {
  if step.id is none {
    @added += 1
  } else if step.is_renamed or step.update.is_switch() or step.update.changes_attributes() {
    @changed += 1
  } else {
    @unchanged += 1
  }
}

// A person may already have 43 KB of attributes, and saving a batch takes several copies of those.
const batch_size = 250

// Works out what the rows do, and passes their steps to `visit` in order, a batch at a time. Fails
// at a bad row. Both an import and its preview go through this, so that they agree.
pub fn Import.plan(
  self,
  edit tx: Tx,
  staff: Staff,
  visit: fn(edit Tx, [Step]) fails error.Error,
) -> Counts {
  var counts = Counts {}, seen = Set<Text>()
  for batch in @people.chunks(batch_size) {
    known = known_people(edit tx, staff, batch.map(row => Text(row.email)))
    var steps = List<Step>()
    for row in batch {
      (at, address) = (seen.size, row.email.lower_ascii())
      if not seen.add(address) { fail refusals.repeated_address("people[{at}].email") }

      step = step_for(row, known.get(address))
      if step.update.has_too_many_attributes() {
        fail refusals.too_many_attributes("people[{at}].attributes")
      }

      if updates.switches_off_admin(step.id, row.active) {
        fail refusals.admin_is_active("people[{at}].active")
      }

      counts.add(step)
      steps.push(step)
    }

    visit(edit tx, steps)
  }

  counts
}

// Returns those who have these addresses, by their address in lower case.
fn known_people(edit tx: Tx, staff: Staff, emails: [Text]) -> Map<Text, Profile> {
  people =
    access.people_for_staff(staff).where("lower(email) in (select lower(unnest({emails}::text[])))")
  found = tx.all<Profile>("select * from {access.with_attributes(people)}")
  Map.of(found, person => (person.email.lower_ascii(), copy person))
}

fn import_people(registrar: Registrar, edit tx: Tx, given: Import) -> Counts {
  revision = stored_directory.next_revision(edit tx, registrar)
  given.plan(edit tx, registrar.staff, (same, steps) => save(edit same, registrar, revision, steps))
}

data Added is Row { email: Text, id: PersonId }

fn save(edit tx: Tx, registrar: Registrar, revision: Int, steps: [Step]) {
  people = access.people_to_change(registrar)
  new = steps.filter(step => step.id is none)
  added = tx.execute_all<Added>("""
    insert into {people} (name, email, role)
    select name, email, 'member'
    from unnest({new.map(step => copy step.name)}::text[], {new.map(step => copy step.email)}::text[])
      with ordinality as given (name, email, place)
    order by place returning email, id
    """)
  new_ids = Map.of(added, person => (copy person.email, person.id))

  renamed = steps.filter(step => step.is_renamed)
  ids = renamed.filter_map(step => step.id)
  tx.execute("""
    update {people}
    set name = ({renamed.map(step => copy step.name)}::text[])[array_position({ids}::bigint[], id)]
    where id = any({ids})
    """)

  var with_ids = List<(PersonId, read Update)>()
  for step in steps {
    with_ids.push((step.id else new_ids[step.email], step.update))
  }

  stored_directory.save(edit tx, registrar, revision, with_ids)
}
