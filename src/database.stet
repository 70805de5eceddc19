// The tables, and the rules that the database keeps whichever route writes to them.
import server/db
import server/db_rules
import server/idempotency_sql

pub type Migrations {}

// At startup the server runs any of these that it hasn't run before. To change a table, add a step
// at the end, and never edit one that has run. So this is a history, and a later step may alter or
// drop what an earlier one made.
pub Migrations is db.Schema {
  steps = [
    db.app_id("97b5550865cee57d"),
    idempotency_sql.create_table,
    db.step(
      "create_account",
      """
        create table account (
          id bigserial primary key,
          name text not null,
          role text not null check (role in ('vendor', 'auditor', 'clerk')))
        """,
    ),
    db.step(
      "add_tokens",
      """
        alter table account
          add column token_hash bytea unique,
          add column is_invitation boolean not null default false,
          add column token_number bigint not null default 0
        """,
    ),
    db.step(
      "create_vendor",
      """
        create table vendor (
          id bigint primary key references account,
          menu text[] not null default '\{}',
          menu_key text check ((menu_key is null) = (menu = '\{}')));
        insert into vendor (id) select id from account where role = 'vendor'
        """,
    ),
    db.step(
      "create_permit",
      """
        create table permit (
          id bigserial primary key,
          vendor_id bigint not null references vendor,
          first_day date not null,
          last_day date not null check (last_day >= first_day),
          is_revoked boolean not null default false);
        create index permit_by_vendor on permit (vendor_id, id)
        """,
    ),
    db.step(
      "create_pitch",
      """
        create table pitch (
          id bigserial primary key,
          name text not null unique,
          is_offered boolean not null);
        create table neighbor (
          pitch_id bigint not null references pitch,
          neighbor_id bigint not null references pitch check (pitch_id < neighbor_id),
          primary key (pitch_id, neighbor_id));
        create index neighbor_reversed on neighbor (neighbor_id, pitch_id)
        """,
    ),
    db.step(
      "create_week",
      """
        create table week (
          starts_on date primary key check (extract(isodow from starts_on) = 1),
          closes_at timestamptz not null)
        """,
    ),
    // `token_number` is that of the token which the entry was made with.
    db.step(
      "create_entry",
      """
        create table entry (
          week date not null references week,
          vendor_id bigint not null references vendor,
          ranking bigint[] not null,
          token_number bigint not null,
          primary key (week, vendor_id));
        create index entry_by_vendor on entry (vendor_id, week)
        """,
    ),
    db_rules.on_insert(
      "entered_in_time",
      "entry",
      "exists (select 1 from week where starts_on = new.week and now() < closes_at)",
    ),
    db_rules.on_update(
      "changed_in_time",
      "entry",
      "new.week = old.week and exists (select 1 from week where starts_on = old.week and now() < closes_at)",
    ),
    db_rules.on_delete(
      "withdrawn_in_time",
      "entry",
      "exists (select 1 from week where starts_on = old.week and now() < closes_at)",
    ),

    // This no longer applies. A later step drops it for `deadline_is_only_put_off`.
    db_rules.on_update(
      "deadline_is_kept",
      "week",
      "new.closes_at = old.closes_at or not exists (select 1 from entry where week = old.starts_on)",
      message: "The deadline can't change once a vendor has entered.",
    ),
    // `inputs` is a lottery.Inputs, as JSON.
    db.step(
      "create_draw",
      """
        create table draw (
          week date primary key references week,
          seed text not null,
          drawn_by bigint not null,
          drawn_at timestamptz not null default now(),
          inputs text not null);
        create table outcome (
          week date not null references draw,
          vendor_id bigint not null,
          turn bigint not null,
          result text not null check (result in ('won', 'no_permit', 'nothing_left')),
          pitch_id bigint references pitch check ((pitch_id is not null) = (result = 'won')),
          primary key (vendor_id, week),
          foreign key (week, vendor_id) references entry,
          unique (week, turn),
          constraint one_vendor_a_pitch unique (week, pitch_id))
        """,
    ),
    db_rules.on_update("draw_is_final", "draw", "false"),
    db_rules.on_delete("draw_is_kept", "draw", "false"),
    db_rules.on_update("outcome_is_final", "outcome", "false"),
    db_rules.on_delete("outcome_is_kept", "outcome", "false"),
    db_rules.on_update(
      "drawn_week_is_final",
      "week",
      "not exists (select 1 from draw where week = old.starts_on)",
      message: "That week has been drawn.",
    ),

    // lottery.stet proves its rules of the inputs that it's given. These hold what's saved to the
    // tables themselves, as they are when the draw is committed. Each is one query for the whole
    // draw, since a rule on each outcome would double the time of a large one.
    db_rules.on_insert(
      "drawn_after_deadline",
      "draw",
      "exists (select 1 from week where starts_on = new.week and closes_at <= now())",
    ),

    // Each outcome refers to a different entry, so it's enough to count them. That also leaves no
    // room to add an outcome later, unchecked.
    db_rules.on_insert(
      "each_entry_has_a_turn",
      "draw",
      """
        (select count(*) from outcome where week = new.week)
          = (select count(*) from entry where week = new.week)
        """,
    ),

    // This no longer applies. A later step drops it for `outcomes_follow_each_days_permit`.
    db_rules.on_insert(
      "outcomes_follow_permits",
      "draw",
      """
        not exists (
          select 1 from outcome
          where outcome.week = new.week and (outcome.result = 'no_permit') = exists (
            select 1 from permit
            where permit.vendor_id = outcome.vendor_id and not permit.is_revoked
              and permit.first_day <= new.week and new.week + 6 <= permit.last_day))
        """,
    ),
    db_rules.on_insert(
      "pitches_are_offered_and_ranked",
      "draw",
      """
        not exists (
          select 1 from outcome
          where outcome.week = new.week and outcome.result = 'won' and not (
            (select is_offered from pitch where pitch.id = outcome.pitch_id)
            and (
              select outcome.pitch_id = any(entry.ranking) from entry
              where entry.week = outcome.week and entry.vendor_id = outcome.vendor_id)))
        """,
    ),

    // The menus are compared as well as their keys, in case a key is stale. Postgres expects a new
    // week to have few outcomes, and if they were joined it might try every pair of them.
    db_rules.on_insert(
      "same_menus_are_apart",
      "draw",
      """
        not exists (
          select 1 from neighbor
          where (
            select ours.menu_key = theirs.menu_key or ours.menu = theirs.menu
            from vendor ours, vendor theirs
            where ours.id = (
                select vendor_id from outcome
                where outcome.week = new.week and outcome.pitch_id = neighbor.pitch_id)
              and theirs.id = (
                select vendor_id from outcome
                where outcome.week = new.week and outcome.pitch_id = neighbor.neighbor_id)))
        """,
    ),

    // The deadline goes by when a transaction began, so by itself it would let a slow one in after
    // the draw. An outcome's foreign key keeps its entry from being deleted.
    db_rules.on_insert(
      "entered_before_draw",
      "entry",
      "not exists (select 1 from draw where week = new.week)",
    ),
    db_rules.on_update(
      "changed_before_draw",
      "entry",
      "not exists (select 1 from draw where week = old.week)",
    ),

    // This is a copy of `menu_key`, if that was worked out by today's rules. A release with the
    // earlier rules doesn't write it, so its keys are noticed even after a rollback.
    db.step("add_checked_key", "alter table vendor add column checked_key text"),

    // Several permits may share a week. An earlier release would replay such a draw wrongly.
    db_rules.on_insert(
      "outcomes_follow_each_days_permit",
      "draw",
      """
        not exists (
          select 1 from outcome
          where outcome.week = new.week and (outcome.result = 'no_permit') = (
            select coalesce(
              range_agg(daterange(permit.first_day, permit.last_day, '[]'))
                @> daterange(new.week, new.week + 6, '[]'),
              false)
            from permit where permit.vendor_id = outcome.vendor_id and not permit.is_revoked))
        """,
    ).block_rollback(),
    db_rules.drop("outcomes_follow_permits"),

    // The invitations that were made for vendors. The hash stays in `account`, so one only works
    // while its account has the same `token_number`. `issued_by` is null for the admin.
    db.step(
      "create_invitation",
      """
        create table invitation (
          id bigserial primary key,
          vendor_id bigint not null references vendor,
          token_number bigint not null,
          issued_by bigint,
          issued_at timestamptz not null default clock_timestamp(),
          used_at timestamptz,
          unique (vendor_id, token_number));
        create index invitation_by_issuer on invitation (issued_by)
        """,
    ),
    db_rules.on_delete("invitation_is_kept", "invitation", "false"),

    // What has happened since a week's draw. Its holders aren't stored, and are worked out from
    // these and the outcomes. An earlier build would check a new menu against the wrong neighbors.
    db.step(
      "create_change",
      """
        create table change (
          id bigserial primary key,
          week date not null,
          kind text not null check (kind in ('released', 'granted')),
          vendor_id bigint not null,
          pitch_id bigint references pitch check (pitch_id is not null or kind = 'released'),
          clerk_id bigint,
          made_at timestamptz not null default clock_timestamp(),
          foreign key (vendor_id, week) references outcome,
          unique (vendor_id, week, kind));
        create index change_by_week on change (week, id);
        create index change_by_pitch on change (pitch_id, week)
        """,
    ).block_rollback(),
    db_rules.on_update("change_is_final", "change", "false"),
    db_rules.on_delete("change_is_kept", "change", "false"),
    db_rules.on_insert(
      "release_names_the_pitch_held",
      "change",
      """
        new.kind <> 'released' or new.pitch_id is not distinct from coalesce(
          (select pitch_id from outcome where vendor_id = new.vendor_id and week = new.week),
          (select pitch_id from change
            where vendor_id = new.vendor_id and week = new.week and kind = 'granted'))
        """,
    ),
    db_rules.on_insert(
      "grant_is_to_someone_waiting",
      "change",
      """
        new.kind <> 'granted' or (
          (select result <> 'won' from outcome where vendor_id = new.vendor_id and week = new.week)
          and not exists (
            select 1 from change
            where vendor_id = new.vendor_id and week = new.week and kind = 'released'))
        """,
    ),

    // Each holder but the new one has given the pitch up.
    db_rules.on_insert(
      "granted_pitch_was_free",
      "change",
      """
        new.kind <> 'granted' or 1 =
          (select count(*) from outcome where week = new.week and pitch_id = new.pitch_id)
          + (select sum(case kind when 'granted' then 1 else -1 end) from change
            where pitch_id = new.pitch_id and week = new.week)
        """,
    ),
    db_rules.on_insert(
      "grant_has_each_days_permit",
      "change",
      """
        new.kind <> 'granted' or daterange(new.week, new.week + 6, '[]') <@ (
          select range_agg(daterange(first_day, last_day, '[]'))
          from permit where vendor_id = new.vendor_id and not is_revoked)
        """,
    ),

    // Keys from an earlier release don't count, so the menus themselves are compared too.
    db_rules.on_insert(
      "granted_menus_are_apart",
      "change",
      """
        new.kind <> 'granted' or not exists (
          select 1
          from (
            select neighbor_id as id from neighbor where pitch_id = new.pitch_id
            union all
            select pitch_id from neighbor where neighbor_id = new.pitch_id) beside
          where (
            select ours.menu = theirs.menu
              or ours.menu_key = all(array[ours.checked_key, theirs.menu_key, theirs.checked_key])
            from vendor ours, vendor theirs
            where ours.id = new.vendor_id and theirs.id = (
              select vendor_id from outcome where week = new.week and pitch_id = beside.id
              union
              select vendor_id from change where week = new.week and pitch_id = beside.id
              except
              select vendor_id from change
              where week = new.week and pitch_id = beside.id and kind = 'released')))
        """,
    ),

    // These menus have an ı or a dot above a letter, so their keys have to be worked out again. An
    // earlier build would vouch for a key that tells the forms of i apart.
    db.step(
      "count_i_as_one_letter",
      """
        update vendor set checked_key = null
        where normalize(array_to_string(menu, ' '), nfkd) ~ '[\u{131}\u{307}]'
        """,
    ).block_rollback(),

    // Each issue and edit of a permit. The old terms are null for a new one. An earlier build would
    // have all of its changes to permits refused.
    db.step(
      "create_permit_change",
      """
        drop index permit_by_vendor;
        create unique index permit_by_vendor on permit (vendor_id, id);
        create table permit_change (
          id bigserial primary key,
          permit_id bigint not null,
          vendor_id bigint not null references vendor,
          old_first_day date,
          old_last_day date,
          old_is_revoked boolean,
          first_day date not null,
          last_day date not null,
          is_revoked boolean not null,
          clerk_id bigint not null,
          clerk_name text not null,
          made_at timestamptz not null default clock_timestamp(),
          foreign key (vendor_id, permit_id) references permit (vendor_id, id));
        create index permit_change_by_vendor on permit_change (vendor_id, id);
        create index permit_change_by_permit on permit_change (permit_id, id)
        """,
    ).block_rollback(),
    db_rules.on_update("permit_change_is_final", "permit_change", "false"),
    db_rules.on_delete("permit_change_is_kept", "permit_change", "false"),
    db_rules.on_delete("permit_is_kept", "permit", "false"),
    db_rules.on_insert(
      "new_permit_is_listed",
      "permit",
      """
        exists (
          select 1 from permit_change
          where permit_id = new.id and vendor_id = new.vendor_id and old_first_day is null
            and (first_day, last_day, is_revoked) = (new.first_day, new.last_day, new.is_revoked))
        """,
    ),

    // Only the permit's latest row counts, so an edit can't be made again on the strength of an old
    // one.
    db_rules.on_update(
      "permit_edit_is_listed",
      "permit",
      """
        (new.id, new.vendor_id) = (old.id, old.vendor_id) and exists (
          select 1 from permit_change
          where id = (select max(id) from permit_change where permit_id = new.id)
            and permit_id = new.id and vendor_id = new.vendor_id
            and (old_first_day, old_last_day, old_is_revoked)
              = (old.first_day, old.last_day, old.is_revoked)
            and (first_day, last_day, is_revoked) = (new.first_day, new.last_day, new.is_revoked))
        """,
    ),

    // `now()` is from before the draw has its locks, and a permit may change in between.
    db.step(
      "time_draw_under_its_locks",
      "alter table draw alter column drawn_at set default clock_timestamp()",
    ),

    // An earlier deadline would unseal the rankings, and one that had passed could be moved to
    // reopen the week to someone who has seen them. A later one unseals nothing, if it's committed
    // while entries are open. An earlier build wouldn't wait for that commit before it showed the
    // rankings.
    db_rules.on_update(
      "deadline_is_only_put_off",
      "week",
      """
        new.closes_at = old.closes_at
          or (new.closes_at > old.closes_at and clock_timestamp() < old.closes_at)
          or not exists (select 1 from entry where week = old.starts_on)
        """,
      message: "Once a vendor has entered, the deadline can only move later, while entries are open.",
    ).block_rollback(),
    db_rules.drop("deadline_is_kept"),
  ]
}
