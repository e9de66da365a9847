// An owner sees who would join or leave each list that an edit affects, and nothing is saved.
import json { Json }
import server/db { Tx }
import server/http
import server/row
import server/verbs { Verbs }
import ./access { ListOwner }
import ./catalogs { Catalog, Circle }
import ./changes { Change }
import ./definitions { Definition, ListName, PersonId }
import ./people { Contact }
import ./refusals
import ./stored_lists

pub fn add_routes(edit router: http.Router<Text>) {
  router.query("POST /lists/:name/preview", preview)
}

data Proposal is Json { definition: Definition }

type PageSize = Int where 1 <= it <= 1_000

// Each list shows up to `limit` of the people who'd join or leave it, from the first id past
// `after`.
data Paging is http.Query { after: PersonId = 0, limit: PageSize = 100, list: ListName? = none }

// `version` is the one to send with the edit, and `people` says whose the ids in `lists` are.
data Preview is Json { version: Int, lists: List<ListPreview>, people: List<Contact> }

data ListPreview is Json {
  list: Text,
  joining_count: Int,
  leaving_count: Int,
  joining: List<PersonId>,
  leaving: List<PersonId>,
  next: PersonId?,
}

fn preview(owner: ListOwner, edit tx: Tx, proposal: Proposal, paging: Paging) -> Preview {
  used = stored_lists.check_definition(edit tx, proposal.definition, owner.list)
  dependents = stored_lists.dependents(edit tx, owner.list)
  before = stored_lists.catalog(edit tx, [Text(owner.list)] + dependents + used)
  after = Catalog.redefined(before.lists, owner.list, proposal.definition) catch Circle(circle) {
    fail refusals.circular(circle)
  }

  lists = changes.between(before, after, owner.list)
    .filter(change => paging.list is none or paging.list == change.list)
    .map(change => page_of(change, paging))

  var shown = Set<PersonId>()
  for list in lists { shown.extend(list.joining + list.leaving) }

  Preview {
    version: row.required(tx.one<Int>("select version from {access.own_list(owner)}")),
    lists,
    people: tx.all<Contact>("""
      select id, name, email from {access.people_for_owner(owner)}
      where id = any({shown.keys()}) order by id
      """),
  }
}

fn page_of(change: Change, paging: Paging) -> ListPreview {
  var changed = copy change.joining
  changed.add_all(change.leaving)

  var ids = List<PersonId>(), next: PersonId? = none
  for id in changed.iter_from(paging.after + 1) {
    if ids.size == paging.limit {
      next = ids.last()
      break
    }

    ids.push(id)
  }

  ListPreview {
    list: change.list,
    joining_count: change.joining.count(),
    leaving_count: change.leaving.count(),
    joining: ids.filter(id => change.joining.has(id)),
    leaving: ids.filter(id => change.leaving.has(id)),
    next,
  }
}
