// The tables. The tests check every statement in the program against them.
import server/db
import server/db_rules
import server/idempotency_sql

pub type Migrations {}

// At startup the server runs any of these that it hasn't run before. To change a table, add a step
// at the end, and never edit one that has run.
pub Migrations is db.Schema {
  steps = [
    // Another app has another id, so neither starts on the other's database.
    db.app_id("9a0f09ee5ce5c7fd"),
    idempotency_sql.create_table,
    db.step(
      "create_person",
      """
        create table person (
          id bigserial primary key,
          name text not null,
          email text not null,
          role text not null check (role in ('member', 'sender', 'staff')),
          token_hash bytea unique);
        create unique index one_person_for_each_address on person (lower(email));
        insert into person (name, email, role) values ('admin', 'admin@example.invalid', 'staff')
        """,
    ),
    db.step(
      "create_mailing_list",
      """
        create table mailing_list (
          name text primary key,
          owner_id bigint not null references person,
          version bigint not null default 1,
          definition json not null);
        create index list_by_owner on mailing_list (owner_id);

        -- The lists that each definition names, so that a query can follow them either way.
        create table list_use (
          list text not null references mailing_list,
          used text not null references mailing_list,
          primary key (list, used),
          check (list <> used));
        create index use_by_used on list_use (used, list)
        """,
    ),
    db.step(
      "create_opt_out",
      """
        create table opt_out (
          list text not null references mailing_list,
          person_id bigint not null references person,
          since timestamptz not null default now(),
          primary key (list, person_id));
        create index opt_out_by_person on opt_out (person_id, list)
        """,
    ),
    db.step(
      "create_audience",
      """
        create table audience (
          id bigserial primary key,
          sender_id bigint not null references person,
          message text not null,
          size bigint not null,
          frozen_at timestamptz not null default now(),
          sent_to json not null,
          lists json not null);
        create index audience_by_sender on audience (sender_id, id);

        -- The name and the address are copies, since a person's may change.
        create table recipient (
          audience_id bigint not null references audience,
          person_id bigint not null references person,
          name text not null,
          email text not null,
          primary key (audience_id, person_id))
        """,
    ),
    db_rules.on_update("audience_is_frozen", "audience", "false"),
    db_rules.on_delete("audience_is_kept", "audience", "false"),
    db_rules.on_update("recipient_is_frozen", "recipient", "false"),
    db_rules.on_delete("recipient_is_kept", "recipient", "false"),

    // The size can't change, so nobody can be added later.
    db_rules.always(
      "audience_is_whole",
      "audience",
      "size = (select count(*) from recipient where audience_id = audience.id)",
    ),

    // Loading a list, finding its dependents and refusing a circle all go by list_use.
    db_rules.always(
      "uses_match_definition",
      "mailing_list",
      """
        array(select used from list_use where list = mailing_list.name order by 1)
          = array(
            select distinct jsonb_path_query(definition::jsonb, 'strict $.**.list', silent => true) #>> '\{}'
            order by 1)
        """,
    ),

    // So uses only change along with their list's row. `always` would follow every list's uses on
    // each edit.
    db_rules.on_insert("new_list_has_no_circle", "mailing_list", is_on_no_circle),
    db_rules.on_update("edited_list_has_no_circle", "mailing_list", is_on_no_circle),

    // A stored token would outlast a change of ADMIN_TOKEN.
    db.step(
      "admin_has_no_stored_token",
      """
        update person set token_hash = null where id = 1;
        alter table person add constraint admin_has_no_stored_token check (id <> 1 or token_hash is null)
        """,
    ).ignorable(),

    // A change to a column that a foreign key could refer to makes any transaction that goes on to
    // refer to that row start over, and a freeze refers to every recipient. No foreign key can use
    // a partial index, so give one to any unique column of person that changes.
    db.step(
      "token_is_not_a_key",
      """
        alter table person drop constraint person_token_hash_key;
        create unique index person_token_hash_key on person (token_hash) where token_hash is not null
        """,
    ).ignorable(),
    db.step(
      "create_attribute_set",
      """
        -- Its one row counts the changes to anyone's attributes.
        create table directory (revision bigint not null);
        create unique index directory_has_one_row on directory ((true));
        insert into directory values (0);

        -- All of a person's attributes, from the revision `since` until just before `until`.
        create table attribute_set (
          person_id bigint not null references person,
          since bigint not null,
          until bigint check (until > since),
          attributes jsonb not null,
          primary key (person_id, since));
        create unique index one_current_set on attribute_set (person_id) where until is null
        """,
    ),
    db_rules.on_delete("attribute_set_is_kept", "attribute_set", "false"),

    // A rule holds on to each value that it compares until the commit, which is too much for a
    // large import. So it's access.stet that fixes the other columns.
    db_rules.on_update(
      "attribute_set_ends_once",
      "attribute_set",
      "old.until is null and new.until = (select revision from directory)",
    ),

    // An audience is explained by the attribute sets of its revision.
    db.step(
      "add_audience_revision",
      "alter table audience add column revision bigint not null default 0",
    ),

    // An older build would send mail to those who are switched off, and accept their tokens.
    db.step(
      "add_person_active",
      """
        -- `switched_at` has each revision at which they were switched off or on. So the directory
        -- now counts those changes too.
        alter table person
          add column active boolean not null default true,
          add column switched_at bigint[] not null default '\{}',
          add constraint each_switch_is_recorded check (active = (cardinality(switched_at) % 2 = 0)),
          add constraint admin_is_active check (id <> 1 or active);
        create index switched_off on person (id) where not active
        """,
    ).block_rollback(),
    db_rules.on_update(
      "switches_are_kept",
      "person",
      "new.switched_at[1:cardinality(old.switched_at)] = old.switched_at",
    ),
  ]
}

// This is part of two steps, so don't edit it.
const is_on_no_circle: Literal = """
  not exists (
    with recursive below (name) as (
      select list_use.used from list_use where list_use.list = new.name
      union
      select list_use.used from list_use join below on list_use.list = below.name)
    select 1 from below where below.name = new.name)
  """
