// Takes definitions to and from the database.
import error
import sql { Row }
import server/db { Tx }
import ./access
import ./catalogs { Catalog, Circle, MailingList }
import ./definitions { Definition, ListName, PersonId }
import ./refusals

// Fails with 404 unless there's such a list.
pub fn check_exists(edit tx: Tx, name: Str) {
  _ = error.found(tx.one<Text>("select name from {access.lists()} where name = {name}"))
}

// Fails unless the definition is within the limits, and all that it names exists, apart from the
// list that it's for. Returns the lists that it names.
pub fn check_definition(edit tx: Tx, definition: Definition, own_name: Str? = none) -> List<Text> {
  outline = definition.outline()
  if outline.flaw() is some(flaw) { fail refusals.flawed(flaw) }
  if access.unknown_person(edit tx, outline.people) is some(id) { fail refusals.unknown_person(id) }

  used = outline.lists.keys()
  found = tx.all<Text>("select name from {access.lists()} where name = any({used})")
  for name in used {
    if not found.has(name) and own_name != name { fail refusals.unknown_list(name) }
  }

  used
}

data StoredList is Row { name: Text, definition: Text, opted_out: List<PersonId> }

// Returns these lists and all that they're made from, in order of name. That decides the order of
// an explanation, and the table's own order would show a member which list was edited last.
fn load(edit tx: Tx, names: [Text]) -> List<MailingList> {
  // The opt-outs are read in one pass. If most are from one list, Postgres would scan them all for
  // each list's subquery.
  rows = tx.all<StoredList>("""
    with recursive needed (name) as (
      select unnest({names}::text[])
      union
      select list_use.used from {access.list_uses()} join needed on list_use.list = needed.name),
    opted_out as materialized (
      select list, array_agg(person_id) as ids from {access.all_opt_outs()}
      where list in (select name from needed) group by list)
    select name, definition, coalesce(opted_out.ids, '\{}') as opted_out
    from {access.lists()} left join opted_out on opted_out.list = mailing_list.name
    where name in (select name from needed) order by name
    """)
  rows.map(row => MailingList {
    name: row.name,
    definition: Definition.decode(row.definition),
    opted_out: row.opted_out,
  })
}

// Returns a catalog of these lists and all that they're made from.
pub fn catalog(edit tx: Tx, names: [Text]) -> Catalog {
  Catalog.of(load(edit tx, names)) catch Circle(_) { panic("the stored lists have a circle") }
}

// Returns the lists that are made from this one, at any depth, in no order.
pub fn dependents(edit tx: Tx, name: Str) -> List<Text> {
  tx.all<Text>("""
    with recursive dependent (name) as (
      select list from {access.list_uses()} where used = {name}
      union
      select list_use.list from {access.list_uses()} join dependent on list_use.used = dependent.name)
    select name from dependent
    """)
}

// Returns every list, in no order.
pub fn all_names(edit tx: Tx) -> List<Text> { tx.all<Text>("select name from {access.lists()}") }

// Returns each list that selects by an attribute, or is made from one that does, in no order.
pub fn following_attributes(edit tx: Tx) -> List<Text> {
  // Searching the text spares Postgres from parsing every definition. It finds each selection, at
  // any depth, since a `json` column keeps the text that `Definition.encode` wrote, and that has
  // "having": with no escapes or spaces. It finds nothing else, since no other key is spelled that
  // way, and a quote inside a value is escaped.
  tx.all<Text>("""
    with recursive follower (name) as (
      select name from {access.lists()} where strpos(definition::text, '"having":') > 0
      union
      select list_use.list from {access.list_uses()} join follower on list_use.used = follower.name)
    select name from follower
    """)
}

// Fails unless the list may have this definition. Returns the lists that it names, for
// `record_uses`. Call both in each transaction that saves a definition. Two edits that would make a
// circle between them then each read what the other writes, so they can't both commit.
pub fn check_for_list(edit tx: Tx, name: Str, definition: Definition) -> List<Text> {
  used = check_definition(edit tx, definition, name)
  _ = Catalog.redefined(load(edit tx, used), name, definition) catch Circle(circle) {
    fail refusals.circular(circle)
  }

  used
}

data Use is Row { list: Text, used: Text }

pub fn record_uses(edit tx: Tx, name: Str, used: [Text]) {
  tx.execute("delete from {access.list_uses()} where list = {name}")
  _ = tx.insert_all(access.list_uses(), used.map(each => Use { list: name, used: each }))
}
