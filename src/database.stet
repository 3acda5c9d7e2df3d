// The tables, and the engineers' accounts that the library keeps beside them.
import server/api_keys_sql
import server/db
import server/idempotency_sql
import server/members_sql
import server/session_sql

pub const accounts = members_sql.Accounts {}

pub type Migrations {}

// At startup the server runs any of these that it hasn't run before. To change a table, add a step
// at the end, and never edit one that has run.
pub Migrations is db.Schema {
  steps = [
    db.app_id("e3e2b1ff13c9db9a"),
    idempotency_sql.create_table,
    members_sql.create_table,
    session_sql.create_table,
    db.step(
      "create_router",
      "create table router (id bigserial primary key, name text not null unique)",
    ),
    db.step(
      "create_port",
      """
        create table port (
          id bigserial primary key,
          router_id bigint not null references router,
          kind text not null check (kind in ('source', 'destination')),
          name text not null,
          attributes jsonb not null,
          unique (router_id, kind, name),
          unique (router_id, id))
        """,
    ),
    db.step(
      "create_panel",
      "create table panel (id bigserial primary key, name text not null unique)",
    ),
    api_keys_sql.create_table,
    db.step(
      "create_rule",
      """
        create table rule (
          id bigserial primary key,
          panel_id bigint not null references panel,
          name text not null,
          forbids text not null);
        create index rule_by_panel on rule (panel_id, id)
        """,
    ),
  ]
}
