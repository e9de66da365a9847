// The tables. The tests check every statement in the program against them.
import server/db
import server/idempotency_sql

pub type Migrations {}

// At startup the server runs any of these that it hasn't run before. To change a table, add a step
// at the end, and never edit one that has run.
pub Migrations is db.Schema {
  steps = [
    // Another app has another id, so neither starts on the other's database.
    db.app_id("9a0f09ee5ce5c7fd"),
    idempotency_sql.create_table,
    db.step(
      "create_person",
      """
        create table person (
          id bigserial primary key,
          name text not null,
          email text not null,
          role text not null check (role in ('member', 'sender', 'staff')),
          token_hash bytea unique);
        create unique index one_person_for_each_address on person (lower(email));
        insert into person (name, email, role) values ('admin', 'admin@example.invalid', 'staff')
        """,
    ),
    db.step(
      "create_mailing_list",
      """
        create table mailing_list (
          name text primary key,
          owner_id bigint not null references person,
          version bigint not null default 1,
          definition json not null);
        create index list_by_owner on mailing_list (owner_id);

        -- The lists that each definition names, so that a query can follow them either way.
        create table list_use (
          list text not null references mailing_list,
          used text not null references mailing_list,
          primary key (list, used),
          check (list <> used));
        create index use_by_used on list_use (used, list)
        """,
    ),
    db.step(
      "create_opt_out",
      """
        create table opt_out (
          list text not null references mailing_list,
          person_id bigint not null references person,
          since timestamptz not null default now(),
          primary key (list, person_id));
        create index opt_out_by_person on opt_out (person_id, list)
        """,
    ),
  ]
}
