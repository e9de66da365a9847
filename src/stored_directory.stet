// Takes the directory to and from the database: people's attributes, and whether they're active.
// Each change to those makes a new revision of the directory, and what it replaces is kept.
import json { AsText }
import sql { Row }
import server/db { Tx }
import server/row
import ./access { Inquirer, Registrar }
import ./attributes { Attribute, Attributes, Person }
import ./catalogs { Catalog }
import ./definitions { Definition, PersonId }
import ./directories { Directory }
import ./updates { Update }

pub fn current_attributes(edit tx: Tx, id: Int) -> Attributes {
  stored = tx.one<AsText<Attributes>>(
    "select attributes from {access.current_attributes()} where person_id = {id}"
  )
  stored?.value else Attributes()
}

// This comes after every revision, so it stands for the directory as it is now.
pub const latest = Int.max_value()

data StoredState is Row { is_active: Bool, attributes: AsText<Attributes>? }

// Returns the person who's asked about, as they were at that revision. Everyone starts out active,
// with no attributes.
pub fn person_at(edit tx: Tx, inquirer: Inquirer, revision: Int) -> Person {
  stored = row.required(tx.one<StoredState>("""
    select
      (select count(*) % 2 = 0 from unnest(person.switched_at) as switch (at)
        where at <= {revision}) as is_active,
      (select attributes from {access.attribute_sets_to_explain(inquirer)}
        where since <= {revision} order by since desc limit 1) as attributes
    from {access.person_to_explain(inquirer)}
    """))
  Person.of(inquirer.about, stored.attributes?.value else Attributes(), stored.is_active)
}

fn switched_off(edit tx: Tx) -> List<PersonId> {
  tx.all<PersonId>("select id from {access.switched_off_people()}")
}

data StoredValue is Row { attribute: Attribute, ids: List<PersonId> }

// Returns who now has each value that these lists or `other` select by, and who is switched off.
pub fn load(edit tx: Tx, catalog: Catalog, other: Definition) -> Directory {
  var selected = catalog.selected()
  other.add_selected(edit selected)
  if selected.is_empty() { return Directory.of(Map(), switched_off(edit tx)) }

  // Postgres looks a value up in this object, where a join might compare it with each.
  var wanted = Map<Text, Map<Text, Bool>>()
  for attribute in selected {
    wanted.get_or_insert(attribute.name, Map())[attribute.value] = true
  }

  rows = tx.all<StoredValue>("""
    select name, attributes ->> name as value, array_agg(person_id) as ids
    from {access.current_attributes()}, unnest({wanted.keys()}::text[]) as selected (name)
    where (select {AsText(wanted)}::jsonb) #> array[name, attributes ->> name] is not null
    group by 1, 2
    """)
  Directory.of(Map.of(rows, row => (copy row.attribute, copy row.ids)), switched_off(edit tx))
}

// Call this once in a transaction that saves attributes or switches anyone. The counter stays
// locked until the commit, so revisions are committed in order.
pub fn next_revision(edit tx: Tx, registrar: Registrar) -> Int {
  row.required(
    tx.execute_one<Int>(
      "update {access.revision_to_change(registrar)} set revision = revision + 1 returning revision"
    )
  )
}

// Saves what these updates change, as part of that revision.
pub fn save(edit tx: Tx, registrar: Registrar, revision: Int, updates: [(PersonId, read Update)]) {
  var switched = List<PersonId>(), new_sets = List<NewSet>()
  for (id, update) in updates {
    if update.is_switch() { switched.push(id) }
    if update.changes_attributes() {
      attributes = AsText(update.after.attributes)
      new_sets.push(NewSet { person_id: id, since: revision, attributes })
    }
  }

  if not switched.is_empty() { switch(edit tx, registrar, revision, switched) }
  if not new_sets.is_empty() { replace_sets(edit tx, registrar, revision, new_sets) }
}

// Switches each of these people off if they're active, and otherwise on. Nothing else may write
// `active`, since the database wants each switch's revision to be recorded with it.
fn switch(edit tx: Tx, registrar: Registrar, revision: Int, ids: [PersonId]) {
  tx.execute("""
    update {access.people_to_change(registrar)}
    set active = not active, switched_at = array_append(switched_at, {revision}::bigint)
    where id = any({ids})
    """)
}

data NewSet is Row { person_id: PersonId, since: Int, attributes: AsText<Attributes> }

fn replace_sets(edit tx: Tx, registrar: Registrar, revision: Int, new_sets: [NewSet]) {
  sets = access.attribute_sets_to_change(registrar)
  tx.execute("""
    update {sets} set until = {revision}
    where until is null and person_id = any({new_sets.map(set => set.person_id)})
    """)
  _ = tx.insert_all(sets, new_sets)
}
