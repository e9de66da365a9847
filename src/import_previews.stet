// Staff see who would join or leave each list if they made an import, and nothing is saved.
import bitset { BitSet }
import error
import json { Json }
import server/db { Tx }
import server/http
import server/row
import server/verbs { Verbs }
import ./access { Staff }
import ./attributes { Attribute }
import ./changes { Change }
import ./definitions { ListName, PersonId }
import ./directories { Directory, Holders }
import ./imports { Import, Step }
import ./stored_lists
import ./updates { State }

pub fn add_routes(edit router: http.Router<access.Bearer>) {
  router.query("POST /people/import/preview", preview)
}

data Only is http.Query { list: Text? = none }

data Preview is Json { added: Int, changed: Int, unchanged: Int, lists: List<ListPreview> }

data ListPreview is Json {
  list: Text,
  joining_count: Int,
  leaving_count: Int,
  joining: List<Text>,
  leaving: List<Text>,
}

const max_shown = 100

fn preview(staff: Staff, edit tx: Tx, given: Import, only: Only) -> Preview {
  catalog = stored_lists.catalog(edit tx, lists_to_compare(edit tx, given, only))
  var trial = Trial { selected: catalog.selected(), first_free_id: first_free_id(edit tx, staff) }
  counts = given.plan(edit tx, staff, (_, steps) => {
    for step in steps { trial.add(step) }
  })

  all = changes.between_directories(catalog, trial.before.directory(), trial.after.directory())
  Preview {
    added: counts.added,
    changed: counts.changed,
    unchanged: counts.unchanged,
    lists: lists_to_show(all, trial.subjects, only),
  }
}

fn lists_to_compare(edit tx: Tx, given: Import, only: Only) -> List<Text> {
  if only.list is some(name) {
    stored_lists.check_exists(edit tx, error.found(ListName.of(name)))
    return [name]
  }

  // A switch also changes lists that only name people.
  if given.may_switch() { return stored_lists.all_names(edit tx) }
  stored_lists.following_attributes(edit tx)
}

// ## The directory before and after

// Nobody's mail depends on anyone else's row, so this has only the rows' people, and only the
// values that the lists select by.
type Trial {
  selected: Set<Attribute>,
  first_free_id: Int,
  subjects: List<Subject> = [],
  before: Side = Side {},
  after: Side = Side {},
}

// The person in one row.
data Subject { id: PersonId, email: Text }

fn first_free_id(edit tx: Tx, staff: Staff) -> Int {
  1 + row.required(
    tx.one<Int>("select id from {access.people_for_staff(staff)} order by id desc limit 1")
  )
}

fn Trial.add(edit self, step: Step) {
  // Someone new gets an id that nobody has, so no list names them.
  id = step.id else PersonId(@first_free_id + @subjects.size)
  @subjects.push(Subject { id, email: step.email })
  @before.add(id, step.update.before, @selected)
  @after.add(id, step.update.after, @selected)
}

type Side { holders: Holders = Map(), switched_off: List<PersonId> = [] }

fn Side.add(edit self, id: PersonId, state: State, selected: Set<Attribute>) {
  if not state.is_active { @switched_off.push(id) }
  for name, value in state.attributes {
    attribute = Attribute { name, value }
    if selected.has(attribute) { @holders.get_or_insert(attribute, []).push(id) }
  }
}

fn Side.directory(self) -> Directory { Directory.of(@holders, @switched_off) }

// ## The reply

// Returns all of the list that's asked for, or else the start of each that would change.
fn lists_to_show(all: [Change], subjects: [Subject], only: Only) -> List<ListPreview> {
  if only.list is some(name) {
    all.filter(change => change.list == name).map(change => shown(change, subjects, subjects.size))
  } else {
    all.filter(change => not change.is_empty()).map(change => shown(change, subjects, max_shown))
  }
}

fn shown(change: Change, subjects: [Subject], limit: Size) -> ListPreview {
  (joining, leaving) = (change.joining.unpack(), change.leaving.unpack())
  ListPreview {
    list: change.list,
    joining_count: joining.count(),
    leaving_count: leaving.count(),
    joining: first_addresses(joining, subjects, limit),
    leaving: first_addresses(leaving, subjects, limit),
  }
}

// Returns the addresses of up to `limit` of these people, in row order.
fn first_addresses(people: BitSet, subjects: [Subject], limit: Size) -> List<Text> {
  claim result
    == subjects
      .filter(subject => people.has(subject.id))
      .map(subject => copy subject.email)
      .first_items(limit)

  var emails = List<Text>()
  for subject in subjects {
    if emails.size == limit { break }
    if people.has(subject.id) { emails.push(subject.email) }
  }

  emails
}
