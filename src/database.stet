// The tables, and the rules that the database keeps whichever route writes to them.
import server/db
import server/db_rules
import server/idempotency_sql

pub type Migrations {}

// At startup the server runs any of these that it hasn't run before. To change a table, add a step
// at the end, and never edit one that has run.
pub Migrations is db.Schema {
  steps = [
    db.app_id("97b5550865cee57d"),
    idempotency_sql.create_table,
    db.step(
      "create_account",
      """
        create table account (
          id bigserial primary key,
          name text not null,
          role text not null check (role in ('vendor', 'auditor', 'clerk')))
        """,
    ),
    db.step(
      "add_tokens",
      """
        alter table account
          add column token_hash bytea unique,
          add column is_invitation boolean not null default false,
          add column token_number bigint not null default 0
        """,
    ),
    db.step(
      "create_vendor",
      """
        create table vendor (
          id bigint primary key references account,
          menu text[] not null default '\{}',
          menu_key text check ((menu_key is null) = (menu = '\{}')));
        insert into vendor (id) select id from account where role = 'vendor'
        """,
    ),
    db.step(
      "create_permit",
      """
        create table permit (
          id bigserial primary key,
          vendor_id bigint not null references vendor,
          first_day date not null,
          last_day date not null check (last_day >= first_day),
          is_revoked boolean not null default false);
        create index permit_by_vendor on permit (vendor_id, id)
        """,
    ),
    db.step(
      "create_pitch",
      """
        create table pitch (
          id bigserial primary key,
          name text not null unique,
          is_offered boolean not null);
        create table neighbor (
          pitch_id bigint not null references pitch,
          neighbor_id bigint not null references pitch check (pitch_id < neighbor_id),
          primary key (pitch_id, neighbor_id));
        create index neighbor_reversed on neighbor (neighbor_id, pitch_id)
        """,
    ),
    db.step(
      "create_week",
      """
        create table week (
          starts_on date primary key check (extract(isodow from starts_on) = 1),
          closes_at timestamptz not null)
        """,
    ),
    // `token_number` is that of the token which the entry was made with.
    db.step(
      "create_entry",
      """
        create table entry (
          week date not null references week,
          vendor_id bigint not null references vendor,
          ranking bigint[] not null,
          token_number bigint not null,
          primary key (week, vendor_id));
        create index entry_by_vendor on entry (vendor_id, week)
        """,
    ),
    db_rules.on_insert(
      "entered_in_time",
      "entry",
      "exists (select 1 from week where starts_on = new.week and now() < closes_at)",
    ),
    db_rules.on_update(
      "changed_in_time",
      "entry",
      "new.week = old.week and exists (select 1 from week where starts_on = old.week and now() < closes_at)",
    ),
    db_rules.on_delete(
      "withdrawn_in_time",
      "entry",
      "exists (select 1 from week where starts_on = old.week and now() < closes_at)",
    ),

    // An earlier deadline would unseal the rankings, and a later one could reopen the week to
    // someone who has seen them.
    db_rules.on_update(
      "deadline_is_kept",
      "week",
      "new.closes_at = old.closes_at or not exists (select 1 from entry where week = old.starts_on)",
      message: "The deadline can't change once a vendor has entered.",
    ),
    // `inputs` is a lottery.Inputs, as JSON.
    db.step(
      "create_draw",
      """
        create table draw (
          week date primary key references week,
          seed text not null,
          drawn_by bigint not null,
          drawn_at timestamptz not null default now(),
          inputs text not null);
        create table outcome (
          week date not null references draw,
          vendor_id bigint not null,
          turn bigint not null,
          result text not null check (result in ('won', 'no_permit', 'nothing_left')),
          pitch_id bigint references pitch check ((pitch_id is not null) = (result = 'won')),
          primary key (vendor_id, week),
          foreign key (week, vendor_id) references entry,
          unique (week, turn),
          constraint one_vendor_a_pitch unique (week, pitch_id))
        """,
    ),
    db_rules.on_update("draw_is_final", "draw", "false"),
    db_rules.on_delete("draw_is_kept", "draw", "false"),
    db_rules.on_update("outcome_is_final", "outcome", "false"),
    db_rules.on_delete("outcome_is_kept", "outcome", "false"),
    db_rules.on_update(
      "drawn_week_is_final",
      "week",
      "not exists (select 1 from draw where week = old.starts_on)",
      message: "That week has been drawn.",
    ),
  ]
}
