// The tables.
import server/db
import server/idempotency_sql

pub type Migrations {}

// At startup the server runs any of these that it hasn't run before. To change a table, add a step
// at the end, and never edit one that has run.
pub Migrations is db.Schema {
  steps = [
    db.app_id("2f3cbc2a85806b8b"),
    idempotency_sql.create_table,
    db.step(
      "create_api_key",
      """
        create table api_key (
          id bigserial primary key,
          name text not null,
          role text not null check (role in ('client', 'agent')),
          token_hash bytea not null unique)
        """,
    ),
    db.step(
      "create_label",
      """
        create table label (name text primary key, kind text not null);
        insert into label values ('region', 'text'), ('role', 'text'), ('version', 'number')
        """,
    ),
  ]
}
