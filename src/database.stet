// The tables, and the rules that the database keeps about their rows. This comment and `Rule` say
// what holds today. The migrations after them are its history, so they have parts that no longer
// do.
//
// Each table has an `id`, apart from those whose keys are in brackets:
// - account: name, roles, token_hash
// - corridor: name, cycle, cycle_set_by
// - intersection: corridor_id, name
// - movement: intersection_id, name, crossing_length, walking_speed
// - movement_conflict [intersection_id, first_id, second_id], with the lower id first
// - site_edit: intersection_id, editor_id, next_number, transaction_id
// - retiming: corridor_id, cycle, opener_id, status
// - plan_version: intersection_id, number, status, cycle, author_id, created_at, contributor_ids,
//   recent_contributor_ids, retiming_id, activated_before
// - phase [version_id, ring, position]: intersection_id, and the fields of a `timing.Phase`
// - version_layout [version_id]: the fields of a `layouts.LayoutRow`, which a trigger saves
// - review: version_id, reviewer_id, decision, comment, created_at
//
// Unique indexes allow a corridor one open retiming, and a version one review. An intersection may
// have one approved version, and in progress, one everyday version and one of a retiming's.
import server/db
import server/db_rules
import server/idempotency_sql

// Every rule and checking trigger that's in force, by the name that it has in the migrations.
// database.tests compares this with the database. lifecycle.stet says which versions are live.
pub type Rule =
  // Sizes
  | corridor_quota      // A corridor has at most 200 intersections.
  | intersection_quota  // An intersection has at most 64 movements.

  // A version keeps the safety rules that there were when it was saved.
  | rings_fill_cycle
  | new_version_meets_barriers
  | new_version_has_no_overlap
  | new_version_clears_crossings
  | new_version_has_yellows
  | new_version_walks_on_green
  | new_version_has_rings_that_agree
  | new_version_serves_movements

  // A version starts as a draft, and only its status moves on.
  | version_starts_as_newest_draft
  | version_only_moves_on_2
  | activation_names_next_version  // Activation alone sets `activated_before`.

  // What's final is never updated, and what's kept is never deleted.
  | phase_is_final
  | phase_is_kept
  | layout_is_final
  | layout_is_kept
  | review_is_final
  | review_is_kept
  | edit_is_final
  | edit_is_kept
  | conflict_is_final
  | intersection_stays_put  // It never moves to another corridor.

  // No version stays live once what it was checked against has changed.
  | live_version_has_cycle_2
  | new_crossing_lapses_2    // A movement's crossing is set or removed.
  | added_crossing_lapses_2  // A movement is added with a crossing.
  | new_conflict_lapses_2
  | lost_conflict_lapses_2

  // Each edit is recorded in site_edit, by the transaction that makes it.
  | movement_has_editor
  | conflict_has_editor
  | cycle_has_editor            // That's at each intersection, unless an activation gave it a plan.
  | inherited_cycle_has_editor  // A new intersection has whoever set the cycle.
  | edit_names_next_version

  // A new version lists everyone whose work it is.
  | contributors_are_complete_2  // They drafted or edited there since the last approved version.
  | contributors_have_earlier_authors  // They drafted the same timings there.
  | contributors_have_retimers  // They opened its retiming, or drafted in that there.

  // A version is staged, approved or superseded only if someone who isn't listed has approved it.
  | review_is_independent
  | approval_has_review_2
  | superseded_had_review

  // Retimings
  | retiming_only_closes
  | new_cycle_closes_retiming
  | retiming_cycle_needs_activation  // None is cancelled as its corridor takes its cycle.
  | version_is_on_corridor
  | version_follows_retiming  // It's in progress only while that's open, and approved only by it.
  | approval_lapses_staged
  | activation_is_whole  // The corridor takes the cycle, and no intersection loses its plan.

pub type Migrations {}

// At startup the server runs any of these that it hasn't run before. To change a table, add a step
// at the end, and never edit one that has run. Keep the summary above true, and leave a comment on
// whatever the step replaces.
pub Migrations is db.Schema {
  steps = [
    // Another app has another id, so neither starts on the other's database.
    db.app_id("0169bd3738cbed14"),
    idempotency_sql.create_table,
    db.step(
      "create_account",
      """
        create table account (
          id bigserial primary key,
          name text not null unique,
          roles text[] not null check (roles <@ array['engineer', 'reviewer', 'technician']),
          token_hash bytea unique)
        """,
    ),
    db.step(
      "create_corridor",
      """
        create table corridor (
          id bigserial primary key,
          name text not null unique,
          cycle numeric(5, 1) not null check (cycle > 0));
        create table intersection (
          id bigserial primary key,
          corridor_id bigint not null references corridor,
          name text not null,
          unique (corridor_id, name))
        """,
    ),
    db_rules.always(
      "corridor_quota",
      "corridor",
      "(select count(*) from intersection where corridor_id = corridor.id) <= 200",
      message: "A corridor can have at most 200 intersections.",
    ),
    db.step(
      "create_movement",
      """
        create table movement (
          id bigserial primary key,
          intersection_id bigint not null references intersection,
          name text not null,
          crossing_length numeric(6, 2) check (crossing_length > 0),
          walking_speed numeric(4, 2) check (walking_speed > 0),
          check ((crossing_length is null) = (walking_speed is null)),
          unique (intersection_id, name),
          unique (intersection_id, id));
        create table movement_conflict (
          intersection_id bigint not null,
          first_id bigint not null,
          second_id bigint not null,
          primary key (intersection_id, first_id, second_id),
          check (first_id < second_id),
          foreign key (intersection_id, first_id) references movement (intersection_id, id),
          foreign key (intersection_id, second_id) references movement (intersection_id, id))
        """,
    ),
    db_rules.always(
      "intersection_quota",
      "intersection",
      "(select count(*) from movement where intersection_id = intersection.id) <= 64",
      message: "An intersection can have at most 64 movements.",
    ),

    // `add_retiming_versions` has replaced the check on `status`, and `one_version_in_progress`.
    db.step(
      "create_plan_version",
      """
        create table plan_version (
          id bigserial primary key,
          intersection_id bigint not null references intersection,
          number bigint not null,
          status text not null check (status in
            ('draft', 'submitted', 'approved', 'rejected', 'replaced', 'superseded', 'lapsed')),
          cycle numeric(5, 1) not null,
          author_id bigint not null references account,
          created_at timestamptz not null default now(),
          unique (intersection_id, number),
          unique (intersection_id, id));
        create unique index one_version_in_progress on plan_version (intersection_id)
          where status in ('draft', 'submitted');
        create table phase (
          version_id bigint not null,
          intersection_id bigint not null,
          ring smallint not null check (ring in (1, 2)),
          position smallint not null,
          movement_id bigint not null,
          green numeric(5, 1) not null check (green > 0),
          yellow numeric(5, 1) not null check (yellow >= 0),
          all_red numeric(5, 1) not null check (all_red >= 0),
          walk numeric(5, 1) check (walk > 0),
          barrier_after boolean not null,
          primary key (version_id, ring, position),
          foreign key (intersection_id, version_id) references plan_version (intersection_id, id),
          foreign key (intersection_id, movement_id) references movement (intersection_id, id))
        """,
    ),
    db.step(
      "create_review",
      """
        alter table plan_version
          add contributor_ids bigint[] not null,
          add check (author_id = any(contributor_ids));
        create unique index one_version_approved on plan_version (intersection_id)
          where status = 'approved';
        create table review (
          id bigserial primary key,
          version_id bigint not null unique references plan_version,
          reviewer_id bigint not null references account,
          decision text not null check (decision in ('approve', 'reject')),
          comment text not null,
          created_at timestamptz not null default now())
        """,
    ),

    // No route should be able to break the rules below. They're here for the one that's added
    // later.
    db_rules.on_insert(
      "review_is_independent",
      "review",
      """
        exists (select 1 from plan_version
          where id = new.version_id and new.reviewer_id <> all(contributor_ids))
        """,
    ),

    // `approval_has_review_2` has replaced this.
    db_rules.always(
      "approval_has_review",
      "plan_version",
      """
        status <> 'approved' or exists (
          select 1 from review where version_id = plan_version.id and decision = 'approve')
        """,
    ),
    db_rules.on_update("review_is_final", "review", "false"),
    db_rules.on_delete("review_is_kept", "review", "false"),

    // `version_only_moves_on_2` has replaced this.
    db_rules.on_update(
      "version_only_moves_on",
      "plan_version",
      """
        (new.intersection_id, new.number, new.cycle, new.author_id, new.contributor_ids)
          = (old.intersection_id, old.number, old.cycle, old.author_id, old.contributor_ids)
        and case old.status
          when 'draft' then new.status in ('submitted', 'replaced', 'lapsed')
          when 'submitted' then new.status in ('approved', 'rejected', 'replaced', 'lapsed')
          when 'approved' then new.status in ('superseded', 'lapsed')
          else false end
        """,
    ),
    db_rules.on_update("phase_is_final", "phase", "false"),
    db_rules.on_delete("phase_is_kept", "phase", "false"),

    // Every phase takes some time, so this also keeps one from being added later.
    db_rules.always(
      "rings_fill_cycle",
      "plan_version",
      """
        cycle = (select sum(green + yellow + all_red) from phase
          where version_id = plan_version.id and ring = 1)
        and cycle = (select sum(green + yellow + all_red) from phase
          where version_id = plan_version.id and ring = 2)
        """,
    ),

    // `live_version_has_cycle_2` has replaced this.
    db_rules.always(
      "live_version_has_cycle",
      "plan_version",
      """
        status not in ('draft', 'submitted', 'approved') or exists (
          select 1 from intersection join corridor on corridor.id = intersection.corridor_id
          where intersection.id = plan_version.intersection_id
            and corridor.cycle = plan_version.cycle)
        """,
    ),

    // `new_crossing_lapses_2` has replaced this.
    db_rules.on_update(
      "new_crossing_lapses",
      "movement",
      """
        not exists (select 1 from plan_version where intersection_id = new.intersection_id
          and status in ('draft', 'submitted', 'approved'))
        """,
    ),

    // `new_conflict_lapses_2` has replaced this.
    db_rules.on_insert(
      "new_conflict_lapses",
      "movement_conflict",
      """
        not exists (select 1 from plan_version where intersection_id = new.intersection_id
          and status in ('draft', 'submitted', 'approved'))
        """,
    ),

    // `lost_conflict_lapses_2` has replaced this.
    db_rules.on_delete(
      "lost_conflict_lapses",
      "movement_conflict",
      """
        not exists (select 1 from plan_version where intersection_id = old.intersection_id
          and status in ('draft', 'submitted', 'approved'))
        """,
    ),
    db_rules.on_update("conflict_is_final", "movement_conflict", "false"),

    // Who has edited what an intersection's plans are checked against. `next_number` is that of the
    // first version to be drafted afterward. An older build would let them approve it.
    db.step(
      "create_site_edit",
      """
        create table site_edit (
          id bigserial primary key,
          intersection_id bigint not null references intersection,
          editor_id bigint not null references account,
          next_number bigint not null);
        create index site_edit_by_number on site_edit (intersection_id, next_number)
        """,
    ).block_rollback(),

    // It's null for a cycle that was set before this step.
    db.step("add_cycle_set_by", "alter table corridor add cycle_set_by bigint references account"),

    // Every edit is recorded by the transaction that makes it, and that record stands. These are
    // plain triggers, since a rule can't ask which transaction it's in, and would have all of an
    // engineer's edits take turns. `accept_reviewed_cycle` has replaced `require_cycle_editor`.
    db.step(
      "require_editors",
      """
        alter table site_edit add transaction_id xid8 not null default pg_current_xact_id();
        create index site_edit_by_transaction on site_edit (intersection_id, transaction_id);

        create function require_layout_editor() returns trigger language plpgsql as $$ begin
          if not exists (select 1 from site_edit
            where intersection_id = coalesce(new.intersection_id, old.intersection_id)
              and transaction_id = pg_current_xact_id())
          then raise check_violation using constraint = tg_name; end if;
          return null;
        end $$;
        create constraint trigger movement_has_editor
          after insert or update or delete on movement initially deferred
          for each row execute function require_layout_editor();
        create constraint trigger conflict_has_editor
          after insert or delete on movement_conflict initially deferred
          for each row execute function require_layout_editor();

        create function require_cycle_editor() returns trigger language plpgsql as $$ begin
          if new.cycle_set_by is null or exists (
            select 1 from intersection where corridor_id = new.id and not exists (
              select 1 from site_edit where intersection_id = intersection.id
                and transaction_id = pg_current_xact_id() and editor_id = new.cycle_set_by))
          then raise check_violation using constraint = tg_name; end if;
          return null;
        end $$;
        create constraint trigger cycle_has_editor
          after insert or update of cycle, cycle_set_by on corridor initially deferred
          for each row execute function require_cycle_editor();

        create function require_inherited_editor() returns trigger language plpgsql as $$ begin
          if exists (
            select 1 from corridor where id = new.corridor_id and cycle_set_by is not null
              and not exists (select 1 from site_edit
                where intersection_id = new.id and editor_id = corridor.cycle_set_by))
          then raise check_violation using constraint = tg_name; end if;
          return null;
        end $$;
        create constraint trigger inherited_cycle_has_editor
          after insert on intersection initially deferred
          for each row execute function require_inherited_editor()
        """,
    ),
    db_rules.on_update(
      "intersection_stays_put",
      "intersection",
      "new.corridor_id = old.corridor_id",
    ),
    db_rules.on_insert(
      "edit_names_next_version",
      "site_edit",
      """
        new.next_number = (select coalesce(max(number), 0) + 1 from plan_version
          where intersection_id = new.intersection_id)
        """,
    ),
    db_rules.on_update("edit_is_final", "site_edit", "false"),
    db_rules.on_delete("edit_is_kept", "site_edit", "false"),

    // `review_is_independent` goes by a version's list of contributors, so that has to name
    // everyone with work since the last approval. The two rules after it keep that from being
    // faked. `contributors_are_complete_2` has replaced this one.
    db_rules.on_insert(
      "contributors_are_complete",
      "plan_version",
      """
        not exists (select 1 from plan_version drafted
          where drafted.intersection_id = new.intersection_id
            and drafted.author_id <> all(new.contributor_ids)
            and drafted.number > (select coalesce(max(number), 0) from plan_version
              where intersection_id = new.intersection_id and status in ('approved', 'superseded')))
        and not exists (select 1 from site_edit
          where site_edit.intersection_id = new.intersection_id
            and site_edit.editor_id <> all(new.contributor_ids)
            and site_edit.next_number > (select coalesce(max(number), 0) from plan_version
              where intersection_id = new.intersection_id and status in ('approved', 'superseded')))
        """,
    ),
    db_rules.on_insert(
      "version_starts_as_newest_draft",
      "plan_version",
      """
        new.status = 'draft' and not exists (select 1 from plan_version
          where intersection_id = new.intersection_id and number > new.number)
        """,
    ),
    db_rules.always(
      "superseded_had_review",
      "plan_version",
      """
        status <> 'superseded' or exists (
          select 1 from review where version_id = plan_version.id and decision = 'approve')
        """,
    ),

    // The rest of safety_spec.stet, for the rows as they're stored. Checking a version once is
    // enough, since its phases are final, and it lapses if a crossing or a conflict changes. Every
    // table of a rule is tied to `new` by the same column, or all drafts would have to take turns.
    db_rules.on_insert(
      "new_version_meets_barriers",
      "plan_version",
      """
        not exists (
          select 1 from (
            select barrier_after,
              sum(green + yellow + all_red) over (partition by ring order by position) as ends
            from phase where version_id = new.id) timed
          where timed.barrier_after group by timed.ends having count(*) <> 2)
        """,
    ),

    // As each phase starts, this takes the movement of the latest to have started in each ring.
    // That's much quicker than trying every pair of phases.
    db_rules.on_insert(
      "new_version_has_no_overlap",
      "plan_version",
      """
        not exists (
          select 1 from (
            select
              (max(timed.turn) filter (where timed.ring = 1) over (order by timed.starts))[2] as one,
              (max(timed.turn) filter (where timed.ring = 2) over (order by timed.starts))[2] as other
            from (
              select ring, array[position, movement_id] as turn,
                sum(green + yellow + all_red) over (partition by ring order by position)
                  - (green + yellow + all_red) as starts
              from phase where intersection_id = new.intersection_id and version_id = new.id
            ) timed
          ) going
          where 0 < (select count(*) from movement_conflict
            where intersection_id = new.intersection_id
              and first_id = least(going.one, going.other)
              and second_id = greatest(going.one, going.other)))
        """,
    ),
    db_rules.on_insert(
      "new_version_clears_crossings",
      "plan_version",
      """
        not exists (
          select 1 from phase join movement on movement.id = phase.movement_id
          where phase.version_id = new.id and phase.intersection_id = new.intersection_id
            and movement.intersection_id = new.intersection_id
            and ((phase.walk is null) <> (movement.crossing_length is null)
              or movement.crossing_length
                > (phase.green + phase.yellow + phase.all_red - phase.walk) * movement.walking_speed))
        """,
    ),

    // Versions that were saved before these rules may break them, so they're only for new ones. An
    // older build would approve such a version.
    db_rules.on_insert(
      "new_version_has_yellows",
      "plan_version",
      "not exists (select 1 from phase where version_id = new.id and yellow < 3)",
    ).block_rollback(),
    db_rules.on_insert(
      "new_version_walks_on_green",
      "plan_version",
      "not exists (select 1 from phase where version_id = new.id and walk > green)",
    ),

    // With a movement's phases in the order that they start, each has to follow the one before it
    // or be just the same. That covers every pair.
    db_rules.on_insert(
      "new_version_has_rings_that_agree",
      "plan_version",
      """
        not exists (
          select 1 from (
            select timed.starts, timed.times,
              lag(timed.ends) over (partition by timed.movement_id order by timed.starts) as last_ends,
              lag(timed.times) over (partition by timed.movement_id order by timed.starts) as last_times
            from (
              select ended.movement_id, ended.ends, ended.ends - ended.lasts as starts,
                ended.intervals || ended.ends as times
              from (
                select movement_id, green + yellow + all_red as lasts,
                  array[green, yellow, all_red, walk] as intervals,
                  sum(green + yellow + all_red) over (partition by ring order by position) as ends
                from phase where version_id = new.id
              ) ended
            ) timed
          ) paired
          where paired.starts < paired.last_ends and paired.times <> paired.last_times)
        """,
    ),

    // `added_crossing_lapses_2` has replaced this.
    db_rules.on_insert(
      "added_crossing_lapses",
      "movement",
      """
        new.crossing_length is null or not exists (
          select 1 from plan_version where intersection_id = new.intersection_id
            and status in ('draft', 'submitted', 'approved'))
        """,
    ),
    db_rules.on_insert(
      "new_version_serves_movements",
      "plan_version",
      """
        not exists (
          select 1 from (
            select id from movement
            where intersection_id = new.intersection_id and crossing_length is not null
            union all select unnest(array[first_id, second_id]) from movement_conflict
            where intersection_id = new.intersection_id
          ) needed
          where needed.id not in (select movement_id from phase
            where intersection_id = new.intersection_id and version_id = new.id))
        """,
    ),

    // The contributors that a technician is shown. It's null for a version from before this step,
    // which has no others. An older build would show them all.
    db.step(
      "add_recent_contributor_ids",
      "alter table plan_version add recent_contributor_ids bigint[]",
    ).block_rollback(),

    // Both versions' rings fill the cycle, so if the earlier has no phase that the new one lacks,
    // they're the same.
    db_rules.on_insert(
      "contributors_have_earlier_authors",
      "plan_version",
      """
        not exists (select 1 from plan_version earlier
          where earlier.intersection_id = new.intersection_id and earlier.cycle = new.cycle
            and earlier.author_id <> all(new.contributor_ids)
            and (
              select 1 from phase
              where intersection_id = new.intersection_id and version_id = earlier.id
                and (ring, position, movement_id, green, yellow, all_red, coalesce(walk, 0), barrier_after)
                  not in (
                    select
                      ring, position, movement_id, green, yellow, all_red, coalesce(walk, 0), barrier_after
                    from phase where intersection_id = new.intersection_id and version_id = new.id)
              limit 1) is null)
        """,
    ),

    // An older build would leave a retiming open when it changed the cycle.
    db.step(
      "create_retiming",
      """
        create table retiming (
          id bigserial primary key,
          corridor_id bigint not null references corridor,
          cycle numeric(5, 1) not null check (cycle > 0),
          opener_id bigint not null references account,
          status text not null check (status in ('open', 'activated', 'cancelled')));
        create index retiming_by_corridor on retiming (corridor_id, id);
        create unique index one_retiming_open on retiming (corridor_id) where status = 'open'
        """,
    ).block_rollback(),
    db_rules.on_update(
      "retiming_only_closes",
      "retiming",
      """
        (new.corridor_id, new.cycle, new.opener_id) = (old.corridor_id, old.cycle, old.opener_id)
        and old.status = 'open'
        """,
    ),
    db_rules.on_update(
      "new_cycle_closes_retiming",
      "corridor",
      """
        new.cycle = old.cycle
        or not exists (select 1 from retiming where corridor_id = new.id and status = 'open')
        """,
    ),

    // An intersection may have an everyday version in progress, and a retiming's beside it.
    db.step(
      "add_retiming_versions",
      """
        alter table plan_version
          add retiming_id bigint references retiming,
          drop constraint plan_version_status_check,
          add constraint plan_version_status_check check (status in ('draft', 'submitted', 'staged',
            'approved', 'rejected', 'replaced', 'superseded', 'lapsed'));
        create index version_by_retiming on plan_version (retiming_id, intersection_id)
          where retiming_id is not null;
        drop index one_version_in_progress;
        create unique index one_version_in_progress
          on plan_version (intersection_id, (retiming_id is null))
          where status in ('draft', 'submitted', 'staged')
        """,
    ).block_rollback(),

    // These are earlier rules again, now with a retiming's versions.
    db_rules.drop("version_only_moves_on"),
    db_rules.on_update(
      "version_only_moves_on_2",
      "plan_version",
      """
        (new.intersection_id, new.number, new.cycle, new.author_id, new.contributor_ids)
          = (old.intersection_id, old.number, old.cycle, old.author_id, old.contributor_ids)
        and new.retiming_id is not distinct from old.retiming_id
        and case old.status
          when 'draft' then new.status in ('submitted', 'replaced', 'lapsed')
          when 'submitted' then new.status in ('rejected', 'replaced', 'lapsed',
            case when old.retiming_id is null then 'approved' else 'staged' end)
          when 'staged' then new.status in ('approved', 'replaced', 'lapsed')
          when 'approved' then new.status in ('superseded', 'lapsed')
          else false end
        """,
    ),
    db_rules.drop("approval_has_review"),
    db_rules.always(
      "approval_has_review_2",
      "plan_version",
      """
        status not in ('staged', 'approved') or exists (
          select 1 from review where version_id = plan_version.id and decision = 'approve')
        """,
    ),
    db_rules.drop("live_version_has_cycle"),
    db_rules.always(
      "live_version_has_cycle_2",
      "plan_version",
      """
        not (status = 'approved' or (status in ('draft', 'submitted') and retiming_id is null))
        or exists (
          select 1 from intersection join corridor on corridor.id = intersection.corridor_id
          where intersection.id = plan_version.intersection_id
            and corridor.cycle = plan_version.cycle)
        """,
    ),
    db_rules.drop("new_crossing_lapses"),
    db_rules.on_update(
      "new_crossing_lapses_2",
      "movement",
      """
        not exists (select 1 from plan_version where intersection_id = new.intersection_id
          and status in ('draft', 'submitted', 'staged', 'approved'))
        """,
    ),
    db_rules.drop("added_crossing_lapses"),
    db_rules.on_insert(
      "added_crossing_lapses_2",
      "movement",
      """
        new.crossing_length is null
        or not exists (select 1 from plan_version where intersection_id = new.intersection_id
          and status in ('draft', 'submitted', 'staged', 'approved'))
        """,
    ),
    db_rules.drop("new_conflict_lapses"),
    db_rules.on_insert(
      "new_conflict_lapses_2",
      "movement_conflict",
      """
        not exists (select 1 from plan_version where intersection_id = new.intersection_id
          and status in ('draft', 'submitted', 'staged', 'approved'))
        """,
    ),
    db_rules.drop("lost_conflict_lapses"),
    db_rules.on_delete(
      "lost_conflict_lapses_2",
      "movement_conflict",
      """
        not exists (select 1 from plan_version where intersection_id = old.intersection_id
          and status in ('draft', 'submitted', 'staged', 'approved'))
        """,
    ),

    // A retiming's version is in progress only while that's open, and approved only once that's
    // activated.
    db_rules.always(
      "version_follows_retiming",
      "plan_version",
      """
        retiming_id is null or exists (
          select 1 from retiming where retiming.id = plan_version.retiming_id
            and retiming.cycle = plan_version.cycle
            and (retiming.status = 'open' or plan_version.status not in ('draft', 'submitted', 'staged'))
            and (retiming.status = 'activated' or plan_version.status not in ('approved', 'superseded')))
        """,
    ),
    db_rules.on_insert(
      "contributors_have_retimers",
      "plan_version",
      """
        new.retiming_id is null or (
          exists (select 1 from retiming
            where id = new.retiming_id and opener_id = any(new.contributor_ids))
          and not exists (select 1 from plan_version drafted
            where drafted.retiming_id = new.retiming_id
              and drafted.intersection_id = new.intersection_id
              and drafted.author_id <> all(new.contributor_ids)))
        """,
    ),

    // For a version that a retiming put in force, this is the number of the first to be drafted
    // there afterward. The index has each intersection's versions in the order of their approval.
    db.step(
      "add_activated_before",
      """
        alter table plan_version add activated_before bigint;
        create index version_by_approval
          on plan_version (intersection_id, coalesce(activated_before, number), number)
          where status in ('approved', 'superseded')
        """,
    ).block_rollback(),
    db_rules.on_update(
      "activation_names_next_version",
      "plan_version",
      """
        new.activated_before is not distinct from
          case when old.status = 'staged' and new.status = 'approved'
          then (select max(number) + 1 from plan_version where intersection_id = new.intersection_id)
          else old.activated_before end
        """,
    ),
    db_rules.drop("contributors_are_complete"),
    db_rules.on_insert(
      "contributors_are_complete_2",
      "plan_version",
      """
        not exists (select 1 from plan_version drafted
          where drafted.intersection_id = new.intersection_id
            and drafted.author_id <> all(new.contributor_ids)
            and drafted.number > coalesce((select number from plan_version
              where intersection_id = new.intersection_id and status in ('approved', 'superseded')
              order by coalesce(activated_before, number) desc, number desc limit 1), 0))
        and not exists (select 1 from site_edit
          where site_edit.intersection_id = new.intersection_id
            and site_edit.editor_id <> all(new.contributor_ids)
            and site_edit.next_number > coalesce((select number from plan_version
              where intersection_id = new.intersection_id and status in ('approved', 'superseded')
              order by coalesce(activated_before, number) desc, number desc limit 1), 0))
        """,
    ),

    // Where a retiming gave an intersection its plan, that plan's review covered the opener's
    // cycle.
    db.step(
      "accept_reviewed_cycle",
      """
        create or replace function require_cycle_editor() returns trigger language plpgsql as $$ begin
          if new.cycle_set_by is null or exists (
            select 1 from intersection where corridor_id = new.id
              and not exists (
                select 1 from site_edit where intersection_id = intersection.id
                  and transaction_id = pg_current_xact_id() and editor_id = new.cycle_set_by)
              and not exists (
                select 1 from plan_version join retiming on retiming.id = plan_version.retiming_id
                where intersection_id = intersection.id and plan_version.status = 'approved'
                  and retiming.cycle = new.cycle and opener_id = new.cycle_set_by))
          then raise check_violation using constraint = tg_name; end if;
          return null;
        end $$
        """,
    ),

    // A retiming's versions are on its corridor. When it's activated, that takes its cycle, and
    // wherever a plan was ever approved, one still is. These are plain triggers, since no column
    // ties all of their tables together, so as rules they'd have every write take turns.
    db.step(
      "require_whole_retimings",
      """
        create function require_own_corridor() returns trigger language plpgsql as $$ begin
          if (select corridor_id from retiming where id = new.retiming_id)
            <> (select corridor_id from intersection where id = new.intersection_id)
          then raise check_violation using constraint = tg_name; end if;
          return null;
        end $$;
        create constraint trigger version_is_on_corridor
          after insert on plan_version
          for each row when (new.retiming_id is not null) execute function require_own_corridor();

        create function require_whole_activation() returns trigger language plpgsql as $$ begin
          if not exists (select 1 from corridor
            where id = new.corridor_id and cycle = new.cycle and cycle_set_by = new.opener_id)
          or exists (
            select 1 from intersection where corridor_id = new.corridor_id
              and not exists (select 1 from plan_version
                where intersection_id = intersection.id and status = 'approved')
              and exists (
                select 1 from plan_version join review on review.version_id = plan_version.id
                where intersection_id = intersection.id and decision = 'approve'
                  and (retiming_id is null or activated_before is not null)))
          then raise check_violation using constraint = tg_name; end if;
          return null;
        end $$;
        create constraint trigger activation_is_whole
          after update on retiming initially deferred
          for each row when (new.status = 'activated') execute function require_whole_activation()
        """,
    ),

    // A staged version was reviewed beside the plan that was in force then, so it mustn't outlast
    // another's approval. One that did so before this step stands. An older build would leave it.
    db_rules.on_update(
      "approval_lapses_staged",
      "plan_version",
      """
        new.status <> 'approved' or not exists (select 1 from plan_version
          where intersection_id = new.intersection_id and status = 'staged')
        """,
    ).block_rollback(),

    // The crossings and conflicts that each version was drafted under. A trigger saves them, so no
    // route can forget to. They're arrays, since an intersection may have 2,016 conflicts. A
    // version from before this step has a row only if it was approved or in progress then.
    db.step(
      "create_version_layout",
      """
        create table version_layout (
          version_id bigint primary key references plan_version,
          crossed_ids bigint[] not null,
          crossing_lengths numeric(6, 2)[] not null,
          walking_speeds numeric(4, 2)[] not null,
          first_ids bigint[] not null,
          second_ids bigint[] not null);

        create function save_layout(version plan_version) returns void language plpgsql as $$ begin
          with crossed as (select * from movement
              where intersection_id = version.intersection_id and crossing_length is not null),
            pair as (select * from movement_conflict where intersection_id = version.intersection_id)
          insert into version_layout values (
            version.id,
            array(select id from crossed order by id),
            array(select crossing_length from crossed order by id),
            array(select walking_speed from crossed order by id),
            array(select first_id from pair order by first_id, second_id),
            array(select second_id from pair order by first_id, second_id));
        end $$;
        create function save_new_layout() returns trigger language plpgsql as $$ begin
          perform save_layout(new);
          return null;
        end $$;
        create trigger version_has_layout
          after insert on plan_version for each row execute function save_new_layout();

        select save_layout(plan_version) from plan_version
        where status in ('draft', 'submitted', 'staged', 'approved')
        """,
    ),
    db_rules.on_update("layout_is_final", "version_layout", "false"),
    db_rules.on_delete("layout_is_kept", "version_layout", "false"),

    // A transaction that can write holds its caller's account until it ends, so a change to that
    // waits for it. If the change came first, `for share` fails the transaction, which runs again
    // and sees it. Postgres lets one such row lock after another pass a change that's waiting, but
    // an advisory lock has a fair queue. An older build would hold neither.
    db.step(
      "create_hold_account",
      """
        create function account_lock(account_id bigint) returns bigint language sql stable
          return hashtextextended(current_schema() || '.account', account_id);

        create function hold_account(account_id bigint) returns void language plpgsql as $$ begin
          if current_setting('transaction_read_only') = 'off' then
            perform pg_advisory_xact_lock_shared(account_lock(account_id));
            perform from account where id = account_id for share;
          end if;
        end $$
        """,
    ).block_rollback(),

    // A corridor takes an open retiming's cycle only by its activation. Doing that any other way
    // would throw away the plans that were staged for it.
    db_rules.on_update(
      "retiming_cycle_needs_activation",
      "retiming",
      """
        new.status <> 'cancelled'
        or not exists (select 1 from corridor where id = new.corridor_id and cycle = new.cycle)
        """,
    ),

    // Like `version_by_approval`, but a comparison also looks for one that has lapsed.
    db.step(
      "index_versions_once_in_force",
      """
        create index version_by_approval_or_lapse
          on plan_version (intersection_id, coalesce(activated_before, number), number)
          where status in ('approved', 'superseded', 'lapsed')
        """,
    ),
  ]
}
