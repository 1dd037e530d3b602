// The server starts on what earlier releases could leave.
import json
import keys
import sql
import server/db { Schema }
import server/scenarios { TestClient }
import server/test_db
import ./database { Migrations }
import ./main
import ./scenes {
  add_junction, approve, created, draft_and_submit, junction_plan, reject, retimed, statuses,
  with_long_walk, with_southbound, with_token,
}
import ./lifecycle { Status }
import ./timing { Timing }

with scenarios
with keys.Keys, KeyChecks = scenes.test_keys()

// What `with_junction` lays out, and a corridor with a blank name. People's tokens are their names.
const layout: Sql = """
  insert into account (name, roles, token_hash) values
    ('ann', array['engineer'], sha256('ann')), ('sam', array['engineer', 'reviewer'], sha256('sam')),
    ('rae', array['reviewer'], sha256('rae')), ('tom', array['technician'], sha256('tom'));
  insert into corridor (name, cycle, cycle_set_by) values ('Main Street', 60, 1), (' ', 60, 1);
  with junction as (insert into intersection (corridor_id, name) values (1, 'Oak')),
    movements as (
      insert into movement (intersection_id, name, crossing_length, walking_speed)
      values (1, 'north', 21.6, 1.2), (1, 'south', null, null), (1, 'side', null, null)),
    conflicts as (insert into movement_conflict values (1, 1, 3), (1, 2, 3))
  insert into site_edit (intersection_id, editor_id, next_number) values (1, 1, 1)
  """

data Saved { status: Status, timing: Timing, author_id: Int = 1 }

fn approving_review(number: Int) -> Sql {
  "insert into review (version_id, reviewer_id, decision, comment) values ({number}, 3, 'approve', '')"
}

// Ann opens a retiming for 90 s, and stages this plan in it.
fn save_staged(number: Int, timing: Timing) {
  drafting: List<Sql> = [
    "insert into retiming (corridor_id, cycle, opener_id, status) values (1, 90, 1, 'open')",
    """
      insert into plan_version
        (id, intersection_id, number, status, cycle, author_id, contributor_ids, retiming_id)
      values ({number}, 1, {number}, 'draft', 90, 1, array[1], 1)
      """,
  ]

  expect scenes.refusal(drafting + scenes.phase_inserts(number, timing)) is none
  expect scenes.refusal([
    "update plan_version set status = 'submitted' where id = {number}",
    "update plan_version set status = 'staged' where id = {number}",
    approving_review(number),
  ]) is none
}

// Takes a version to its status as those releases did. Rae is its reviewer.
fn save(number: Int, saved: Saved) {
  if saved.status == :staged { return save_staged(number, saved.timing) }
  var statements = scenes.unchecked_draft(number, saved.timing, saved.author_id)
  if saved.status != :draft {
    statements.push("update plan_version set status = 'submitted' where id = {number}")
  }

  expect scenes.refusal(statements) is none
  if saved.status is :draft | :submitted { return }
  expect scenes.refusal([
    "update plan_version set status = 'superseded' where status = 'approved'",
    "update plan_version set status = 'approved' where id = {number}",
    approving_review(number),
  ]) is none
  if saved.status == :lapsed {
    expect scenes.refusal(["update plan_version set status = 'lapsed' where id = {number}"]) is none
  }
}

// How many migrations each release had.
const without_editors = 22    // up to `conflict_is_final`
const with_fewer_rules = 35   // up to `new_version_clears_crossings`
const without_retimings = 42  // up to `contributors_have_earlier_authors`
const without_layouts = 68    // up to `require_whole_retimings`

fn after_upgrade(history: [Saved], scene: fn()) {
  after_upgrade_from(with_fewer_rules, history, scene)
}

fn after_upgrade_from(release: Size, history: [Saved], scene: fn()) {
  test_db.run(main.main, Migrations.steps[..release], autostart: false, inserts: [layout], () => {
    for i, saved in history { save(i + 1, saved) }

    expect scenes.refusal(["select setval('plan_version_id_seq', {history.size})"]) is none
    scenes.start_and_migrate()
    scene()
  })
}

fn person(name: Str) -> TestClient { with_token(name, name) }

// What the first release could leave, which recorded no editors. Ann's plan is approved by Rae.
const first_release_rows: Sql = """
  insert into account (name, roles, token_hash) values
    ('ann', array['engineer'], sha256('ann')), ('rae', array['reviewer'], sha256('rae'));
  insert into corridor (name, cycle) values ('Main Street', 60);
  insert into intersection (corridor_id, name) values (1, 'Oak');
  insert into movement (intersection_id, name) values (1, 'north');
  with version as (
    insert into plan_version (intersection_id, number, status, cycle, author_id, contributor_ids)
    values (1, 1, 'approved', 60, 1, array[1])
  ), phases as (
    insert into phase select 1, 1, ring, 1, 1, 55, 3, 2, null, false from generate_series(1, 2) ring)
  insert into review (version_id, reviewer_id, decision, comment) values (1, 2, 'approve', '')
  """

test "a database from before edits were recorded keeps its approvals, and can still be edited" {
  steps = Migrations.steps[..without_editors]
  test_db.run(main.main, steps, autostart: false, inserts: [first_release_rows], () => {
    scenes.start_and_migrate()
    (ann, rae) = (person("ann"), person("rae"))
    expect test_db.rows("select 1 from corridor where cycle_set_by is null").size == 1
    timing = json.decode<Timing>(ann.get("/intersections/1/approved").json_at("timing"))
    expect approve(rae, draft_and_submit(ann, timing)).text_at("status") == "approved"

    _ = add_junction(ann, 1, "Elm")
    expect ann.put("/corridors/1/cycle", `{"cycle":90}`).json_at("lapsed_version_ids") == "[2]"
  })
}

test "an unsafe plan that was approved stands, and one that was waiting can only be rejected" {
  (no_yellow, long_walk) = (with_southbound(35, 0, 0), with_long_walk(16.9, 3, 15.1))
  history = [
    Saved { status: :approved, timing: no_yellow },
    Saved { status: :submitted, timing: long_walk },
  ]
  after_upgrade(history, () => {
    (ann, rae) = (person("ann"), person("rae"))
    in_force = person("tom").get("/intersections/1/approved")
    expect in_force.json_at("timing") == json.encode(no_yellow)
    expect in_force.json_at("contributor_ids") == "[1]"

    report = rae.get("/corridors/1/cycle-check?cycle=60")
    expect report.json_at("passing") == "[]" and report.int_at("failing.0.faults.size") == 1
    expect report.text_at("failing.0.faults.0.rule") == "short_yellow"

    waiting = rae.get("/versions/2")
    expect waiting.json_at("timing") == json.encode(long_walk)
    refused = approve(rae, 2)
    expect refused.status() == 422 and refused.int_at("faults.size") == 1
    expect refused.text_at("faults.0.rule") == "walk_outlasts_green"
    expect statuses() == ["approved", "submitted"] and rae.get("/versions/2").body == waiting.body

    _ = created(reject(rae, 2))
    _ = created(approve(rae, draft_and_submit(ann)))
    expect statuses() == ["superseded", "rejected", "approved"]
  })
}

test "the report and an approval also apply the other new rules to saved plans" {
  rule = each("rings_disagree", "unserved_movement")
  var timing = junction_plan()
  if rule == "rings_disagree" {
    timing.ring2[1] = retimed(timing.ring2[1], 10, 3, 12)
  } else {
    timing.ring1 = timing.ring2
  }

  after_upgrade([Saved { status: :approved, timing }, Saved { status: :draft, timing }], () => {
    rae = person("rae")
    expect rae.get("/corridors/1/cycle-check?cycle=60").text_at("failing.0.faults.0.rule") == rule
    expect person("ann").post("/versions/2/submit", "").status() == 200
    expect approve(rae, 2).text_at("faults.0.rule") == rule
    expect statuses() == ["approved", "submitted"]
  })
}

test "a saved copy keeps its contributors, and a new one has the authors from before the upgrade" {
  history = [
    Saved { status: :approved, timing: junction_plan(), author_id: 2 },
    Saved { status: :submitted, timing: junction_plan() },
  ]

  after_upgrade(history, () => {
    expect person("rae").get("/versions/2").json_at("contributor_ids") == "[1]"
    expect approve(person("sam"), draft_and_submit(person("ann"))).text_at("code") == "own_work"
  })
}

test "a corridor with a blank name is still listed and read" {
  after_upgrade([Saved { status: :approved, timing: junction_plan() }], () => {
    tom = person("tom")
    expect tom.get("/corridors").text_at("items.1.name") == " "
    expect tom.get("/corridors/2").text_at("name") == " "
  })
}

test "a corridor from before there were retimings can be retimed" {
  (release, status) = (each(with_fewer_rules, without_retimings), each(Status.approved, :lapsed))
  history = [
    Saved { status, timing: junction_plan() },
    Saved { status: :submitted, timing: junction_plan(28, 22), author_id: 2 },
  ]

  after_upgrade_from(release, history, () => {
    (ann, _) = (person("ann"), scenes.open_retiming(person("ann")))
    street = scenes.Street { ann, sam: person("sam"), rae: person("rae"), tom: person("tom") }
    expect scenes.activate(ann).json_at("missing_intersection_ids") == "[1]"
    expect ann.get("/versions/{street.stage(scenes.oak)}").json_at("contributor_ids") == "[1,2]"
    expect statuses() == [status.name, "submitted", "staged"]
    expect scenes.activate(ann).json_at("lapsed_version_ids") == "[2]"
    expect street.runs(scenes.oak, :q)
  })
}

// Q was staged as version 2, and stayed so when the longer yellow was approved as version 3.
fn after_overtaken_staging(scene: fn()) {
  history = [
    Saved { status: :approved, timing: junction_plan() },
    Saved { status: :staged, timing: junction_plan(50, 30) },
    Saved { status: :approved, timing: scenes.long_yellow() },
  ]

  after_upgrade_from(without_layouts, history, scene)
}

test "an upgrade doesn't lapse a version that was staged before the last approval" {
  after_overtaken_staging(() => {
    expect statuses() == ["superseded", "staged", "approved"]
    expect person("rae").get("/versions/2/changes").int_at("from_version_id") == 3
    expect person("rae").get("/versions/3/changes").int_at("from_version_id") == 1
    expect scenes.activate(person("ann")).status() == 200
  })
}

test "a version has the layout of the upgrade if it was live then, and otherwise none" {
  after_overtaken_staging(() => {
    (ann, rae) = (person("ann"), person("rae"))
    expect rae.get("/versions/2/changes").json_at("layout_changes") == scenes.layout_json()
    for path in ["3/changes", "1/changes?from=3", "1/changes?from=1"] {
      reply = rae.get("/versions/{path}")
      expect reply.contains("from_version_id") and not reply.contains("layout_changes")
    }

    _ = ann.delete("/intersections/1/conflicts/2/3")
    compared = rae.get("/versions/{scenes.draft(ann, scenes.long_yellow())}/changes")
    expect compared.int_at("from_version_id") == 3
    expect compared.json_at("layout_changes")
      == scenes.layout_json(removed: `{"first_id":2,"second_id":3}`)
  })
}

test "a waiting version gets the layout of the upgrade, and a lapsed one doesn't" {
  (release, status) = (each(with_fewer_rules, without_layouts), each(Status.draft, :submitted))
  history = [
    Saved { status: :lapsed, timing: junction_plan() },
    Saved { status, timing: junction_plan() },
  ]
  after_upgrade_from(release, history, () => {
    (ann, rae) = (person("ann"), person("rae"))
    expect not rae.get("/versions/2/changes").contains("layout_changes")

    _ = ann.put("/movements/1/crossing", `{"length":21.6,"walking_speed":1.21}`)
    compared = rae.get("/versions/{scenes.draft(ann)}/changes?from=2")
    expect compared.json_at("layout_changes") == scenes.layout_json(
      `{"movement_id":1,"before":{"length":21.60,"walking_speed":1.20},`
        + `"after":{"length":21.60,"walking_speed":1.21}}`
    )
  })
}
