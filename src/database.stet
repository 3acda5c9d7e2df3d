// The tables, and the engineers' accounts that the library keeps beside them.
import server/api_keys_sql
import server/db
import server/db_group
import server/db_rules
import server/idempotency_sql
import server/members_sql
import server/session_sql

pub const accounts = members_sql.Accounts {}

pub type Migrations {}

// At startup the server runs any of these that it hasn't run before. To change a table, add a step
// at the end, and never edit one that has run.
pub Migrations is db.Schema {
  steps = [
    db.app_id("e3e2b1ff13c9db9a"),
    idempotency_sql.create_table,
    members_sql.create_table,
    session_sql.create_table,
    db.step(
      "create_router",
      "create table router (id bigserial primary key, name text not null unique)",
    ),
    db.step(
      "create_port",
      """
        create table port (
          id bigserial primary key,
          router_id bigint not null references router,
          kind text not null check (kind in ('source', 'destination')),
          name text not null,
          attributes jsonb not null,
          unique (router_id, kind, name),
          unique (router_id, id))
        """,
    ),
    db.step(
      "create_panel",
      "create table panel (id bigserial primary key, name text not null unique)",
    ),
    api_keys_sql.create_table,
    db.step(
      "create_rule",
      """
        create table rule (
          id bigserial primary key,
          panel_id bigint not null references panel,
          name text not null,
          forbids text not null);
        create index rule_by_panel on rule (panel_id, id)
        """,
    ),
    db_group.create_table,

    // A crosspoint can't be saved without its entry in the log, nor an entry without its change.
    db.step(
      "create_crosspoint_and_log_entry",
      """
        create sequence salvo_id;
        create table log_entry (
          id bigserial primary key,
          salvo_id bigint not null,
          panel_id bigint not null references panel,
          made_at timestamptz not null,
          router_id bigint not null,
          destination_id bigint not null,
          previous_source_id bigint,
          source_id bigint not null,
          foreign key (router_id, destination_id) references port (router_id, id),
          foreign key (router_id, source_id) references port (router_id, id),
          constraint entry_is_a_change check (previous_source_id is distinct from source_id),
          constraint one_entry_for_each_change unique (salvo_id, destination_id));
        create table crosspoint (
          router_id bigint not null,
          destination_id bigint primary key,
          source_id bigint not null,
          salvo_id bigint not null,
          foreign key (router_id, destination_id) references port (router_id, id),
          foreign key (router_id, source_id) references port (router_id, id),
          constraint change_is_logged foreign key (salvo_id, destination_id)
            references log_entry (salvo_id, destination_id) deferrable initially deferred);
        create index crosspoint_by_router on crosspoint (router_id, destination_id)
        """,
    ),
    db_rules.on_insert(
      "entry_matches_its_crosspoint",
      "log_entry",
      """
        exists (select 1 from crosspoint where destination_id = new.destination_id
          and salvo_id = new.salvo_id and source_id = new.source_id)
        """,
    ),
    db_rules.on_update("each_change_has_a_new_entry", "crosspoint", "new.salvo_id <> old.salvo_id"),
    db_rules.on_update("entry_is_never_edited", "log_entry", "false"),
    db_rules.on_delete("entry_is_never_removed", "log_entry", "false"),
    db.step(
      "create_tie_line",
      """
        create table tie_line (
          id bigserial primary key,
          from_router_id bigint not null,
          destination_id bigint not null unique,
          to_router_id bigint not null check (to_router_id <> from_router_id),
          source_id bigint not null unique,
          foreign key (from_router_id, destination_id) references port (router_id, id),
          foreign key (to_router_id, source_id) references port (router_id, id));
        create index tie_line_by_from_router on tie_line (from_router_id);
        create index tie_line_by_to_router on tie_line (to_router_id, id)
        """,
    ),
    db.step(
      "add_take_to_log_entry",
      """
        alter table log_entry
          add column take_source_id bigint not null references port,
          add column take_destination_id bigint not null references port
        """,
    ),
    db.step(
      "index_log_entry",
      """
        create index log_by_panel on log_entry (panel_id, id);
        create index log_by_router on log_entry (router_id, id);
        create index log_by_destination on log_entry (destination_id, id);
        create index log_by_take_destination on log_entry (take_destination_id, id);
        create index log_by_time on log_entry (made_at)
        """,
    ),

    // With these, a destination's entries are its whole history, each going on from the last.
    // Older builds keep them too, so they're ignorable.
    db_rules.on_delete("crosspoint_is_never_removed", "crosspoint", "false").ignorable(),
    db_rules.on_insert(
      "first_entry_has_no_previous_source",
      "crosspoint",
      """
        exists (select 1 from log_entry where salvo_id = new.salvo_id
          and destination_id = new.destination_id and previous_source_id is null)
        """,
    ).ignorable(),
    db_rules.on_update(
      "entry_describes_the_change",
      "crosspoint",
      """
        new.destination_id = old.destination_id and
        (select id from log_entry where salvo_id = new.salvo_id
          and destination_id = new.destination_id
          and previous_source_id = old.source_id and source_id = new.source_id)
        > (select id from log_entry where salvo_id = old.salvo_id
          and destination_id = old.destination_id)
        """,
    ).ignorable(),

    // An older build would switch a held destination, so it mustn't start.
    db.step(
      "create_hold",
      """
        create table hold (
          destination_id bigint primary key references port,
          panel_id bigint not null references panel,
          mode text not null check (mode in ('protect', 'lock')),
          reason text,
          since timestamptz not null);
        create index hold_by_panel on hold (panel_id, destination_id)
        """,
    ).block_rollback(),

    // `engineer` is a name and not a reference, since it has to outlast the account.
    db.step(
      "create_hold_entry",
      """
        create table hold_entry (
          id bigserial primary key,
          action text not null check (action in ('placed', 'changed', 'released')),
          made_at timestamptz not null,
          destination_id bigint not null references port,
          panel_id bigint not null references panel,
          mode text not null check (mode in ('protect', 'lock')),
          reason text,
          salvo_id bigint check ((salvo_id is null) = (action = 'released')),
          engineer text check (engineer is null or action = 'released'));
        create index hold_entry_by_destination on hold_entry (destination_id, id);
        create index newest_hold_entry on hold_entry (destination_id, (-id));
        create index hold_entry_by_panel on hold_entry (panel_id, id)
        """,
    ),
    db_rules.on_update("hold_entry_is_never_edited", "hold_entry", "false"),
    db_rules.on_delete("hold_entry_is_never_removed", "hold_entry", "false"),

    // A hold can't be placed, changed or released unless its destination's newest entry says so.
    // By `id desc`, Postgres may look for that by reading the whole history backward, but only
    // newest_hold_entry has the order `-id`.
    db_rules.on_insert(
      "placing_has_an_entry",
      "hold",
      """
        (select action = 'placed' and made_at = new.since from hold_entry
          where destination_id = new.destination_id order by -id limit 1)
        """,
    ),
    db_rules.on_update(
      "change_of_hold_has_an_entry",
      "hold",
      """
        (new.destination_id, new.panel_id, new.since) = (old.destination_id, old.panel_id, old.since)
        and (select action = 'changed' and mode = new.mode and reason is not distinct from new.reason
          from hold_entry where destination_id = new.destination_id order by -id limit 1)
        """,
    ),
    db_rules.on_delete(
      "release_has_an_entry",
      "hold",
      """
        (select action = 'released' and panel_id = old.panel_id and mode = old.mode
            and reason is not distinct from old.reason
          from hold_entry where destination_id = old.destination_id order by -id limit 1)
        """,
    ),

    // Nor can an entry be added for something that didn't happen, or that already has one.
    db_rules.on_insert(
      "hold_entry_matches_its_hold",
      "hold_entry",
      """
        coalesce(
          (select new.action <> 'released' and panel_id = new.panel_id and mode = new.mode
              and reason is not distinct from new.reason
            from hold where destination_id = new.destination_id),
          new.action = 'released')
        """,
    ),
    db_rules.on_insert(
      "hold_entry_follows_the_last",
      "hold_entry",
      """
        coalesce(
          (select case new.action
              when 'placed' then action = 'released'
              when 'changed' then action <> 'released'
                and (mode <> new.mode or reason is distinct from new.reason)
              else action <> 'released' end
            from hold_entry where destination_id = new.destination_id and -id > -new.id
            order by -id limit 1),
          new.action = 'placed')
        """,
    ),

    // The reply to each of a panel's accepted calls that had an Idempotency-Key.
    db.step(
      "create_reply",
      """
        create table reply (
          panel_id bigint not null references panel,
          key_sum bytea not null,
          request_sum bytea not null,
          body text not null,
          made_at timestamptz not null,
          primary key (panel_id, key_sum));
        create index reply_by_time on reply (panel_id, made_at)
        """,
    ),
  ]
}
