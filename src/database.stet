// The tables.
import server/db
import server/db_rules
import server/idempotency_sql
import server/jobs_sql

pub type Migrations {}

// At startup the server runs any of these that it hasn't run before. To change a table, add a step
// at the end, and never edit one that has run.
pub Migrations is db.Schema {
  steps = [
    db.app_id("2f3cbc2a85806b8b"),
    idempotency_sql.create_table,
    db.step(
      "create_api_key",
      """
        create table api_key (
          id bigserial primary key,
          name text not null,
          role text not null check (role in ('client', 'agent')),
          token_hash bytea not null unique)
        """,
    ),
    db.step(
      "create_label",
      """
        create table label (name text primary key, kind text not null);
        insert into label values ('region', 'text'), ('role', 'text'), ('version', 'number')
        """,
    ),
    db.step(
      "create_endpoint",
      """
        create table endpoint (
          id bigserial primary key,
          agent_id bigint not null references api_key on delete cascade,
          name text not null,
          address text not null,
          labels jsonb not null,
          damping float8,
          x float8 not null,
          y float8 not null,
          z float8 not null,
          unique (agent_id, name))
        """,
    ),
    db.step(
      "add_api_key_rule",
      """
        alter table api_key add column rule text not null default 'false'
        """,
    ),
    db.step(
      "create_spring",
      """
        create table spring (
          from_id bigint references endpoint on delete cascade,
          to_id bigint references endpoint on delete cascade,
          rtt_ms float8 not null,
          samples bigint not null,
          primary key (from_id, to_id));
        create index spring_by_to on spring (to_id)
        """,
    ),
    jobs_sql.create_calls_table,
    db.step(
      "create_layout",
      """
        create table layout (
          round bigint primary key,
          relax_at timestamptz not null,
          replaced_at timestamptz);
        create unique index one_latest_layout on layout ((true)) where replaced_at is null;
        insert into layout (round, relax_at) values (0, now());
        
        -- An endpoint may be removed during a round, so endpoint_id is no foreign key.
        create table coordinates (
          round bigint references layout on delete cascade,
          endpoint_id bigint,
          x float8 not null,
          y float8 not null,
          z float8 not null,
          samples bigint not null,
          primary key (round, endpoint_id))
        """,
    ),

    // A saved visibility rule only keeps its meaning if the labels do.
    db_rules.on_update("label_never_changes", "label", "false"),
    db_rules.on_delete("label_is_never_removed", "label", "false"),

    // A lookup's later pages rank by these, and would otherwise repeat or skip.
    db_rules.on_update("coordinates_never_change", "coordinates", "false"),

    // A round reads every spring, so one that's out of range would stop them all.
    db.step(
      "check_spring",
      """
        alter table spring add constraint spring_is_valid
          check (from_id <> to_id and rtt_ms between 0 and 60000 and samples >= 1) not valid
        """,
    ),
    db.step("validate_spring", "alter table spring validate constraint spring_is_valid"),

    // A key that has a `purge_at` is deleted. An older build would show its endpoints again.
    db.step(
      "add_api_key_purge_at",
      """
        alter table api_key
          add column purge_at timestamptz,
          alter column token_hash drop not null,
          add constraint deleted_key_has_no_token check ((purge_at is null) = (token_hash is not null));
        create index api_key_by_purge_at on api_key (purge_at, id) where purge_at is not null
        """,
    ).block_rollback(),

    // An older build would offer endpoints that are down.
    db.step(
      "add_endpoint_lease",
      """
        alter table endpoint
          add column ttl_seconds integer,
          add column renewed_at timestamptz not null default now()
        """,
    ).block_rollback(),

    // Each endpoint's last heartbeat. With a foreign key, deleting the endpoint would conflict with
    // heartbeats (heartbeats.stet), so removal.stet clears up.
    db.step(
      "create_heartbeat",
      "create table heartbeat (endpoint_id bigint primary key, renewed_at timestamptz not null)",
    ),
    db.step(
      "add_endpoint_remove_after",
      "alter table endpoint add column remove_after_seconds integer",
    ),
  ]
}
