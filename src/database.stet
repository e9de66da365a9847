// The tables. The tests check every statement in the program against them.
import server/db
import server/idempotency_sql

pub type Migrations {}

// At startup the server runs any of these that it hasn't run before. To change a table, add a step
// at the end, and never edit one that has run.
pub Migrations is db.Schema {
  steps = [
    // Another app has another id, so neither starts on the other's database.
    db.app_id("9a0f09ee5ce5c7fd"),
    idempotency_sql.create_table,
    db.step(
      "create_person",
      """
        create table person (
          id bigserial primary key,
          name text not null,
          email text not null,
          role text not null check (role in ('member', 'sender', 'staff')),
          token_hash bytea unique);
        create unique index one_person_for_each_address on person (lower(email));
        insert into person (name, email, role) values ('admin', 'admin@example.invalid', 'staff')
        """,
    ),
  ]
}
