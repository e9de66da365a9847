// Staff see who would join or leave each list if they made an import, and nothing is saved.
import bitset { BitSet }
import error
import json { Json }
import server/db { Tx }
import server/http
import server/row
import server/verbs { Verbs }
import ./access { Staff }
import ./attributes { Attribute, Attributes }
import ./changes { Change }
import ./definitions { ListName, PersonId }
import ./directories { Directory, Holders }
import ./imports { Import }
import ./stored_lists

pub fn add_routes(edit router: http.Router<access.Bearer>) {
  router.query("POST /people/import/preview", preview)
}

data Only is http.Query { list: Text? = none }

data Preview is Json { added: Int, changed: Int, unchanged: Int, lists: List<ListPreview> }

data ListPreview is Json {
  list: Text,
  joining_count: Int,
  leaving_count: Int,
  joining: List<Text>,
  leaving: List<Text>,
}

// The person in one row.
data Subject { id: PersonId, email: Text, was_active: Bool, is_active: Bool }

const max_shown = 100

fn preview(staff: Staff, edit tx: Tx, given: Import, only: Only) -> Preview {
  names = if only.list is some(name) {
    stored_lists.check_exists(edit tx, error.found(ListName.of(name)))
    [name]
  } else if given.may_switch() {
    stored_lists.all_names(edit tx)  // A switch also changes lists that only name people.
  } else {
    stored_lists.following_attributes(edit tx)
  }

  catalog = stored_lists.catalog(edit tx, names)
  selected = catalog.selected()

  // Nobody's mail depends on anyone else's row, so only the rows' people are compared. Those
  // who are new get ids that nobody has, so no list names them.
  last_id = row.required(
    tx.one<Int>("select id from {access.people_for_staff(staff)} order by id desc limit 1")
  )
  var subjects = List<Subject>(), before = Holders(), after = Holders()
  counts = given.plan(edit tx, staff, (_, steps) => {
    for step in steps {
      id = step.id else PersonId(last_id + 1 + subjects.size)
      subjects.push(Subject {
        id,
        email: step.email,
        was_active: step.update.before.is_active,
        is_active: step.update.after.is_active,
      })

      add_holder(edit before, id, step.update.before.attributes, selected)
      add_holder(edit after, id, step.update.after.attributes, selected)
    }
  })

  all = changes.between_directories(
    catalog,
    Directory.of(before, subjects.filter(each => not each.was_active).map(each => each.id)),
    Directory.of(after, subjects.filter(each => not each.is_active).map(each => each.id)),
  )
  Preview {
    added: counts.added,
    changed: counts.changed,
    unchanged: counts.unchanged,
    lists: if only.list is some(name) {
      all
        .filter(change => change.list == name)
        .map(change => shown(change, subjects, subjects.size))
    } else {
      all.filter(change => not change.is_empty()).map(change => shown(change, subjects, max_shown))
    },
  }
}

fn add_holder(edit holders: Holders, id: PersonId, own: Attributes, selected: Set<Attribute>) {
  for name, value in own {
    attribute = Attribute { name, value }
    if selected.has(attribute) { holders.get_or_insert(attribute, []).push(id) }
  }
}

fn shown(change: Change, subjects: [Subject], limit: Size) -> ListPreview {
  (joining, leaving) = (change.joining.unpack(), change.leaving.unpack())
  ListPreview {
    list: change.list,
    joining_count: joining.count(),
    leaving_count: leaving.count(),
    joining: first_addresses(joining, subjects, limit),
    leaving: first_addresses(leaving, subjects, limit),
  }
}

// Returns the addresses of up to `limit` of these people, in row order.
fn first_addresses(people: BitSet, subjects: [Subject], limit: Size) -> List<Text> {
  claim result
    == subjects
      .filter(subject => people.has(subject.id))
      .map(subject => copy subject.email)
      .first_items(limit)

  var emails = List<Text>()
  for subject in subjects {
    if emails.size == limit { break }
    if people.has(subject.id) { emails.push(subject.email) }
  }

  emails
}
