// An owner sees who would join or leave each list that an edit affects, and nothing is saved.
import json { Json }
import server/db { Tx }
import server/http
import server/row
import server/verbs { Verbs }
import ./access { ListOwner }
import ./catalogs { Catalog, Circle, has_name }
import ./changes { Change }
import ./definitions { Definition, ListName, PersonId }
import ./directories { Directory }
import ./packed_sets { PackedSet }
import ./people { Contact }
import ./refusals
import ./stored_directory
import ./stored_lists

pub fn add_routes(edit router: http.Router<access.Bearer>) {
  router.query("POST /lists/:name/preview", preview)
}

data Proposal is Json { definition: Definition }

type PageSize = Int where 1 <= it <= 1_000

// Each list shows up to `limit` of the people who'd join or leave it, from the first id past
// `after`.
data Paging is http.Query { after: PersonId = 0, limit: PageSize = 100, list: ListName? = none }

// `version` is the one to send with the edit, and `people` says whose the ids in `lists` are.
data Preview is Json { version: Int, lists: List<ListPreview>, people: List<Contact> }

data ListPreview is Json {
  list: Text,
  joining_count: Int,
  leaving_count: Int,
  joining: List<PersonId>,
  leaving: List<PersonId>,
  next: PersonId?,
}

fn preview(owner: ListOwner, edit tx: Tx, proposal: Proposal, paging: Paging) -> Preview {
  used = stored_lists.check_definition(edit tx, proposal.definition, owner.list)
  dependents = stored_lists.dependents(edit tx, owner.list)
  before = stored_lists.catalog(edit tx, [Text(owner.list)] + dependents + used)
  after = Catalog.redefined(before.lists, owner.list, proposal.definition) catch Circle(circle) {
    fail refusals.circular(circle)
  }

  directory = stored_directory.load(edit tx, before, proposal.definition)
  lists = pages(before, after, directory, owner.list, paging)

  var shown = Set<PersonId>()
  for list in lists { shown.extend(list.joining + list.leaving) }

  Preview {
    version: row.required(tx.one<Int>("select version from {access.own_list(owner)}")),
    lists,
    people: tx.all<Contact>("""
      select id, name, email from {access.people_for_owner(owner)}
      where id = any({shown.keys()}) order by id
      """),
  }
}

// Returns a page of each change that's asked for, and no others.
fn pages(
  before: Catalog,
  after: Catalog,
  directory: Directory,
  edited: ListName,
  paging: Paging,
) -> List<ListPreview> {
  require before.covers(:list(edited))
  proved require has_name(after.lists, edited)
  proved require every list in before.lists { list.name == edited or after.lists.has(list) }
  claim every change in changes.between(before, after, directory, edited) {
    if paging.wants(change.list) {
      any page in result { is_page_of(page, change, paging) }
    }
  }

  claim result.size
    == changes.between(before, after, directory, edited).count(change => paging.wants(change.list))

  changes.between(before, after, directory, edited)
    .filter(change => paging.wants(change.list))
    .map(change => page_of(change, paging))
}

fn Paging.wants(self, name: Str) -> Bool {
  if @list is some(only) { only == name } else { true }
}

spec fn is_page_of(page: ListPreview, change: Change, paging: Paging) -> Bool {
  shown = page.joining.size + page.leaving.size
  page.list == change.list
    and page.joining_count == change.joining.unpack().count()
    and page.leaving_count == change.leaving.unpack().count()
    and is_stretch(page.joining, change.joining, paging.after, page.next)
    and is_stretch(page.leaving, change.leaving, paging.after, page.next)
    // There's a next page only if this one is full and someone is left, so paging comes to an end.
    and if page.next is some(next) {
      shown == paging.limit and next > paging.after and any id: Int {
        id > next and (change.joining.has(id) or change.leaving.has(id))
      }
    } else {
      shown <= paging.limit
    }
}

// Whether `ids` has each of these people from past `after` up to `last`, once and in order.
spec fn is_stretch(ids: [PersonId], people: PackedSet, after: Int, last: PersonId?) -> Bool {
  (every id: PersonId {
    ids.has(id) == (people.has(id) and id > after and id <= (last else id))
  }) and every i in 1..ids.size { ids[i - 1] < ids[i] }
}

fn page_of(change: Change, paging: Paging) -> ListPreview {
  proved require every id: Int { not (change.joining.has(id) and change.leaving.has(id)) }
  claim is_page_of(result, change, paging)

  (all_joining, all_leaving) = (change.joining.unpack(), change.leaving.unpack())
  var changed = copy all_joining
  changed.add_all(all_leaving)

  var joining = List<PersonId>(), leaving = List<PersonId>()
  var last = paging.after, next: PersonId? = none
  while changed.first_from(last + 1) is some(id) {
    invariant next is none and last >= paging.after
    invariant is_stretch(joining, change.joining, paging.after, last)
    invariant is_stretch(leaving, change.leaving, paging.after, last)
    invariant joining.size + leaving.size == 0 or last > paging.after

    if joining.size + leaving.size == paging.limit {
      next = last
      break
    }

    if all_joining.has(id) { joining.push(id) } else { leaving.push(id) }
    last = id
  }

  ListPreview {
    list: change.list,
    joining_count: all_joining.count(),
    leaving_count: all_leaving.count(),
    joining,
    leaving,
    next,
  }
}
