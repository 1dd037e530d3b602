// These go around the routes, to show that the database itself refuses a bad write.
import json
import keys
import random
import sql
import server/scenarios
import server/test_db
import ./scenes {
  Street, add_junction, add_person, approve, draft_and_submit, junction_plan, refusal, reject,
  statuses, unchecked_draft, with_junction, with_server,
}
import ./faults { Fault }
import ./safety
import ./timing { Conflict, Crossing, Layout, Phase, Ring, Seconds, Site, Timing }

with scenarios
with keys.Keys, KeyChecks = scenes.test_keys()

// One name may be the start of another, so this looks for the whole of it.
fn names_rule(reason: Str, name: Str) -> Bool {
  reason.split_in(ascii_set_where(c => c is not 'a'..='z' | '0'..='9' | '_')).has(name)
}

fn reason_against(statements: [Sql]) -> Text { refusal(statements) else "the database allowed it" }

fn expect_broken(rule: Rule, statement: Sql) { expect_all_broken(rule, [statement]) }

fn expect_all_broken(rule: Rule, statements: [Sql]) {
  expect names_rule(reason_against(statements), rule.name)
}

test "`Rule` lists just the rules that are in force" {
  with_server(() => {
    // The library gives each of its rules several triggers. `version_has_layout` checks nothing.
    in_force = test_db.rows("""
      select distinct regexp_replace(tgname, '^st_rule_(.*)_[0-9]+$', '\\1') from pg_trigger
      where not tgisinternal and tgname <> 'version_has_layout'
      """)
    expect in_force.map(row => row[0] else "null").sorted().join(" ")
      == Rule.all.map(rule => rule.name).sorted().join(" ")
  })
}

// Version 1 is approved, and version 2 is submitted. Both are by account 1, and account 2 reviews.
fn with_two_versions(scene: fn()) {
  with_junction(ann => {
    _ = approve(add_person("rae", [:reviewer]), draft_and_submit(ann))
    _ = draft_and_submit(ann)
    scene()
    expect statuses() == ["approved", "submitted"]
  })
}

test "the database refuses an approval that isn't independent" {
  with_two_versions(() => {
    expect_broken(
      :review_is_independent,
      "insert into review (version_id, reviewer_id, decision, comment) values (2, 1, 'approve', '')",
    )
    expect_broken(:approval_has_review_2, """
      with ended as (update plan_version set status = 'superseded' where id = 1 returning id)
      update plan_version set status = 'approved' where id = (select id + 1 from ended)
      """)
    expect_broken(:review_is_final, "update review set reviewer_id = 1")
  })
}

// Saves version 1's timings again, as account 1.
fn copy_of_first(number: Int, status: Str, contributor_ids: [Int]) -> Sql {
  """
    with added as (
      insert into plan_version (intersection_id, number, status, cycle, author_id, contributor_ids)
      values (1, {number}, {status}, 60, 1, {contributor_ids}::int8[]) returning id)
    insert into phase select added.id, intersection_id, ring, position, movement_id, green, yellow,
      all_red, walk, barrier_after
    from phase, added where version_id = 1
    """
}

type Work = rejected_draft | lapsed_approval | edit_of_layout

test "the database refuses a version that leaves out a contributor" {
  work = each(Work.all)
  with_junction(ann => {
    (sam, rae) = (add_person("sam", [:engineer]), add_person("rae", [:reviewer]))
    _ = approve(rae, draft_and_submit(ann))

    // Sam's timings are his own, so that the copy breaks no other rule.
    own = junction_plan(25, 25)
    match work {
      :rejected_draft => _ = reject(rae, draft_and_submit(sam, own))
      :lapsed_approval => {
        _ = approve(rae, draft_and_submit(sam, own))
        _ = ann.delete("/intersections/1/conflicts/1/3")
      }
      :edit_of_layout => _ = sam.delete("/intersections/1/conflicts/1/3")
    }

    expect_broken(:contributors_are_complete_2, copy_of_first(3, "draft", [1]))
    expect refusal([copy_of_first(3, "draft", [1, 2])]) is none
  })
}

test "the database refuses a copy that leaves out an earlier author, but not a near copy" {
  with_junction(ann => {
    (sam, rae) = (add_person("sam", [:engineer]), add_person("rae", [:reviewer]))
    _ = ann.post("/intersections/1/movements", `{"name":"bus"}`)
    _ = approve(rae, draft_and_submit(sam, scenes.split_plan()))

    expect_all_broken(:contributors_have_earlier_authors, unchecked_draft(2, scenes.split_plan()))
    for i, near in scenes.near_copies() { expect refusal(unchecked_draft(i + 2, near)) is none }
  })
}

test "the database refuses a history that would pass work off as approved" {
  with_two_versions(() => {
    expect_broken(:version_starts_as_newest_draft, copy_of_first(3, "rejected", [1]))
    expect_all_broken(:version_starts_as_newest_draft, [
      "update plan_version set status = 'replaced' where id = 2",
      copy_of_first(0, "draft", [1]),
    ])
    expect_all_broken(:superseded_had_review, [
      "update plan_version set status = 'superseded' where id = 1",
      "update plan_version set status = 'approved' where id = 2",
      "update plan_version set status = 'superseded' where id = 2",
    ])
  })
}

test "the database refuses to change a saved version" {
  with_two_versions(() => {
    expect_broken(:phase_is_final, "update phase set green = green + yellow, yellow = 0")
    expect_broken(:phase_is_kept, "delete from phase where position = 2")
    expect_broken(:layout_is_final, "update version_layout set crossing_lengths = array[2.16]")
    expect_broken(:layout_is_kept, "delete from version_layout")
    expect_broken(
      :rings_fill_cycle,
      "insert into phase values (1, 1, 1, 3, 2, 5, 0, 0, null, false)",
    )
    expect_broken(:version_only_moves_on_2, "update plan_version set status = 'draft' where id = 2")
    expect_broken(
      :version_only_moves_on_2,
      "update plan_version set status = 'lapsed', author_id = 2, contributor_ids = array[2]",
    )
  })
}

test "the database refuses an edit that doesn't say who made it" {
  with_junction(_ => {
    expect_broken(
      :movement_has_editor,
      "insert into movement (intersection_id, name) values (1, 'bus')",
    )
    expect_broken(:movement_has_editor, "update movement set crossing_length = 2 where id = 1")
    expect_broken(:conflict_has_editor, "insert into movement_conflict values (1, 1, 2)")
    expect_broken(:conflict_has_editor, "delete from movement_conflict")
    expect_broken(
      :cycle_has_editor,
      "insert into corridor (name, cycle) values ('High Street', 60)",
    )
    expect_broken(:cycle_has_editor, "update corridor set cycle = 90")
    expect_broken(:cycle_has_editor, "update corridor set cycle_set_by = null")
    expect_broken(
      :inherited_cycle_has_editor,
      "insert into intersection (corridor_id, name) values (1, 'Elm')",
    )
  })
}

test "the database refuses to hide who made an edit" {
  with_two_versions(() => {
    expect_broken(:edit_is_final, "update site_edit set editor_id = 2")
    expect_broken(:edit_is_kept, "delete from site_edit")
    expect_broken(
      :edit_names_next_version,
      "insert into site_edit (intersection_id, editor_id, next_number) values (1, 2, 1)",
    )
  })
}

test "the database refuses to move an intersection under a cycle that someone else set" {
  with_junction(_ => {
    _ = add_person("sam", [:engineer]).post("/corridors", `{"name":"High Street","cycle":60}`)
    expect_broken(:intersection_stays_put, "update intersection set corridor_id = 2")
  })
}

// Records an edit by account 1, so that the statement after it breaks no rule about that.
const recorded: Sql = """
  with recorded as (insert into site_edit (intersection_id, editor_id, next_number) values (1, 1, 3))
  """

fn expect_layout_is_held() {
  expect_broken(
    :new_crossing_lapses_2,
    "{recorded} update movement set crossing_length = 40 where id = 1",
  )
  expect_broken(
    :added_crossing_lapses_2,
    "{recorded} insert into movement values (99, 1, 'trail', 9, 1.2)",
  )
  expect_broken(:new_conflict_lapses_2, "{recorded} insert into movement_conflict values (1, 1, 2)")
  expect_broken(:lost_conflict_lapses_2, "{recorded} delete from movement_conflict")
}

test "the database refuses a change that leaves an approval standing" {
  with_two_versions(() => {
    expect_broken(:live_version_has_cycle_2, "{recorded} update corridor set cycle = 90")
    expect_layout_is_held()
    expect_broken(
      :conflict_is_final,
      "update movement_conflict set second_id = 2 where first_id = 1",
    )
  })
}

test "the database refuses to change or reopen a retiming, or to leave one open past its cycle" {
  with_junction(ann => {
    _ = scenes.open_retiming(ann)
    expect_broken(:retiming_only_closes, "update retiming set cycle = 100")
    expect_all_broken(:new_cycle_closes_retiming, [
      "insert into site_edit (intersection_id, editor_id, next_number) values (1, 1, 1)",
      "update corridor set cycle = 90",
    ])

    _ = ann.post("/retimings/1/cancel", "")
    expect_broken(:retiming_only_closes, "update retiming set status = 'open'")
  })
}

// Sets the cycle as account 1, and cancels the retiming.
fn direct_change(cycle: Int) -> List<Sql> {
  [
    "insert into site_edit (intersection_id, editor_id, next_number) values (1, 1, 1)",
    "update corridor set cycle = {cycle}",
    "update retiming set status = 'cancelled'",
  ]
}

test "the database refuses to cancel a retiming as its corridor takes its cycle" {
  with_junction(ann => {
    _ = scenes.open_retiming(ann)
    expect_all_broken(:retiming_cycle_needs_activation, direct_change(90))
    expect refusal(direct_change(100)) is none
  })
}

// Account 2 has opened a retiming. Version 3 is staged at Oak, and version 4 is submitted at Elm.
fn with_retiming(scene: fn(Street)) {
  scenes.with_street(street => {
    _ = (scenes.open_retiming(street.sam), street.stage(scenes.oak))
    _ = street.submit(scenes.created(scenes.draft_retimed(street.ann, scenes.elm, :q)))
    scene(street)
  })
}

// What activating that retiming has to write, once both of its versions are staged.
const activation: [Sql] = [
  "update corridor set cycle = 90, cycle_set_by = 2",
  "update plan_version set status = 'superseded' where status = 'approved'",
  "update plan_version set status = 'approved', activated_before = 3 where status = 'staged'",
  "update retiming set status = 'activated'",
]

test "the database refuses an activation that leaves out any of its parts" {
  with_retiming(street => {
    _ = approve(street.rae, 4)
    for chosen in 1..15 {
      // The second alone doesn't touch the retiming, and an approval may end at any time.
      if chosen == 2 { continue }
      var parts = List<Sql>()
      for i, statement in activation {
        if ((chosen >> i) & 1) == 1 { parts.push(statement) }
      }

      expect refusal(parts) is not none
    }

    expect refusal(activation) is none
  })
}

test "the database refuses an activation that takes a plan away, or approves an unreviewed one" {
  with_retiming(_ => {
    abandon: List<Sql> = [
      "update plan_version set status = 'lapsed' where id = 4",
      "insert into site_edit (intersection_id, editor_id, next_number) values (2, 2, 3)",
    ]
    expect_all_broken(:activation_is_whole, abandon + activation)
    expect_broken(:approval_has_review_2, "update plan_version set status = 'staged' where id = 4")
  })
}

test "the database refuses to take a version out of its retiming, or to leave it in a closed one" {
  with_retiming(_ => {
    lapse: Sql = "update plan_version set status = 'lapsed'"
    expect_broken(:version_only_moves_on_2, "{lapse}, retiming_id = null where id = 3")
    expect_broken(:activation_names_next_version, "{lapse}, activated_before = 3 where id = 3")
    expect_broken(:version_follows_retiming, "update retiming set status = 'cancelled'")
  })
}

test "the database refuses a change that leaves a staged version standing" {
  with_retiming(_ => {
    expect refusal(["update plan_version set status = 'lapsed' where id = 1"]) is none
    expect_layout_is_held()
  })
}

test "the database refuses an approval that leaves a version staged there" {
  with_retiming(street => {
    id = street.submit(street.draft(scenes.oak, :p2))
    approval: List<Sql> = [
      "update plan_version set status = 'superseded' where id = 1",
      "update plan_version set status = 'approved' where id = {id}",
      "insert into review (version_id, reviewer_id, decision, comment) values ({id}, 3, 'approve', '')",
    ]

    lapse: List<Sql> = ["update plan_version set status = 'lapsed' where id = 3"]
    expect_all_broken(:approval_lapses_staged, approval)
    expect refusal(approval + lapse) is none
  })
}

// Saves version 3's timings again, as account 1.
fn copy_of_retimed(number: Int, retiming_id: Int?, contributor_ids: [Int]) -> List<Sql> {
  [
    "update plan_version set status = 'replaced' where status in ('draft', 'staged')",
    """
      with added as (
        insert into plan_version
          (intersection_id, number, status, cycle, author_id, contributor_ids, retiming_id)
        values (1, {number}, 'draft', 90, 1, {contributor_ids}::int8[], {retiming_id}) returning id)
      insert into phase select added.id, intersection_id, ring, position, movement_id, green, yellow,
        all_red, walk, barrier_after
      from phase, added where version_id = 3
      """,
  ]
}

test "the database refuses a retiming's version that leaves out its opener or an earlier drafter" {
  with_retiming(street => {
    _ = scenes.created(scenes.draft_retimed(add_person("bo", [:engineer]), scenes.oak, :q2))
    _ = street.submit_and_approve(street.draft(scenes.oak, :p2))
    expect_all_broken(:contributors_have_retimers, copy_of_retimed(5, 1, [1, 2]))
    expect_all_broken(:contributors_have_retimers, copy_of_retimed(5, 1, [1, 5]))
    expect refusal(copy_of_retimed(5, 1, [1, 2, 5])) is none
  })
}

test "the database refuses a version in another corridor's retiming" {
  with_retiming(street => {
    _ = street.ann.post("/corridors", `{"name":"High Street","cycle":60}`)
    other = scenes.created(street.ann.post("/corridors/2/retimings", `{"cycle":90}`))
    expect_all_broken(:version_is_on_corridor, copy_of_retimed(3, other, [1]))
  })
}

test "the database counts work from an activated version, and not from a later one that it ended" {
  scenes.with_street(street => {
    _ = scenes.open_retiming(street.sam)
    retimed = scenes.created(scenes.draft_retimed(street.ann, scenes.oak, :q))
    _ = street.sam.post("/intersections/1/movements", `{"name":"bus"}`)
    _ = street.submit_and_approve(street.draft(scenes.oak, :p2))
    _ = (street.submit_and_approve(retimed), street.stage(scenes.elm))
    expect scenes.activate(street.ann).status() == 200
    expect_all_broken(:contributors_are_complete_2, copy_of_retimed(4, none, [1]))
    expect refusal(copy_of_retimed(4, none, [1, 2])) is none
  })
}

// ## The database against the proved checker

// What `with_junction` lays out.
const junction = Site {
  intersection_id: 1,
  cycle: 60,
  movements: Set.of([1, 2, 3]),
  layout: Layout {
    crossings: Map.of_pairs([(1, Crossing { length: 21.6, walking_speed: 1.2 })]),
    conflicts: Set.of([
      Conflict { first_id: 1, second_id: 3 },
      Conflict { first_id: 2, second_id: 3 },
    ]),
  },
}

// Movement 1 needs just 25 s, so these often meet a rule exactly, or miss it by a tenth.
const phase_ends: [[Seconds]] = [[25, 60], [24.9, 60], [25.1, 60], [25, 35, 60], [25, 50, 60], [60]]

fn random_ring(edit rng: random.Rng) -> Ring {
  var ring = List<Phase>(), start: Seconds = 0
  for end in phase_ends[rng.below(phase_ends.size)] {
    movement_id = 1 + rng.below(3)
    has_walk = (movement_id == 1) != (rng.below(15) == 0)
    duration = end - start + if rng.below(30) == 0 { 0.1 } else { 0 }
    yellow: Seconds = if rng.below(30) == 0 { 2.9 } else { 3 }
    green: Seconds = match rng.below(15) {
      0 => 6.9
      1 => 7
      else => duration - 5
    }

    ring.push(Phase {
      movement_id,
      green,
      yellow,
      all_red: duration - green - yellow,
      walk: if has_walk { 7 } else { none },
      barrier_after: end < 30 and rng.below(3) == 0,
    })

    start = end
  }

  ring
}

fn rule_against(fault: Fault) -> Text {
  match fault {
    :wrong_total(_) => "rings_fill_cycle"
    :barrier_missed(_) => "new_version_meets_barriers"
    :overlap(_) => "new_version_has_no_overlap"
    :short_clearance(_) | :walk_missing(_) | :walk_without_crossing(_) =>
      "new_version_clears_crossings"
    :unknown_movement(_) => "phase_intersection_id_movement_id_fkey"
    :short_yellow(_) => "new_version_has_yellows"
    :walk_outlasts_green(_) => "new_version_walks_on_green"
    :rings_disagree(_) => "new_version_has_rings_that_agree"
    :unserved_movement(_) => "new_version_serves_movements"
  }
}

fn rules_broken_by(timing: Timing) -> Set<Text> {
  Set.of(safety.faults_of(timing, junction).map(fault => rule_against(fault)))
}

fn random_plan(edit rng: random.Rng) -> Timing {
  Timing { ring1: random_ring(edit rng), ring2: random_ring(edit rng) }
}

// Most random plans break several rules, so the database would refuse them even if it lacked one.
fn plan_that_breaks_just(edit rng: random.Rng, rules: [Text]) -> Timing {
  for _ in 0..100_000 {
    timing = random_plan(edit rng)
    if rules_broken_by(timing) == Set.of(rules) { return timing }
  }

  panic("no random plan breaks just those rules")
}

const safety_rules: List<Text> = [
  "rings_fill_cycle",
  "new_version_meets_barriers",
  "new_version_has_no_overlap",
  "new_version_clears_crossings",
  "new_version_has_yellows",
  "new_version_walks_on_green",
  "new_version_has_rings_that_agree",
  "new_version_serves_movements",
]

test "the database saves just the plans that the checker passes" {
  set_time_limit(5m)
  with_junction(ann => {
    var rng = random.new(1), saved = 0, broken_alone = Set<Text>()
    for number in 1..=600 {
      timing = match number % 10 {
        8 => plan_that_breaks_just(edit rng, [])
        9 => random_plan(edit rng)
        else => plan_that_breaks_just(edit rng, [safety_rules[number % 10]])
      }

      rules = rules_broken_by(timing)
      if rules.size == 1 { broken_alone.add_all(rules) }

      if refusal(unchecked_draft(number, timing)) is some(reason) {
        expect rules.any(rule => names_rule(reason, rule))
      } else {
        expect rules.is_empty()
        expect ann.get("/versions/{number}").json_at("timing") == json.encode(timing)
        saved += 1
      }
    }

    expect saved >= 30 and broken_alone.size == 8
  })
}

type Difference = start | green | yellow | all_red | walk

// Random phases that differ seldom do so in just one way.
test "the database and the checker both refuse rings that differ by a tenth in any one time" {
  difference = each(Difference.all)
  south = Phase { movement_id: 2, green: 5, yellow: 3, all_red: 2 }
  north = Phase { ..south, movement_id: 1, green: 25, walk: 7 }
  ring1: Ring = [south, north, south, Phase { ..south, movement_id: 3 }]

  // The bus, which conflicts with nothing, makes up the difference.
  var ring2 = ring1
  for at in [0, 2] { ring2[at].movement_id = 4 }
  if difference != :walk { ring2[2].green = 4.9 }
  match difference {
    :start => ring2[0].green = 5.1
    :green => ring2[1].green = 25.1
    :yellow => ring2[1].yellow = 3.1
    :all_red => ring2[1].all_red = 2.1
    :walk => ring2[1].walk = 7.1
  }

  timing = Timing { ring1, ring2 }
  with_junction(ann => {
    _ = ann.post("/intersections/1/movements", `{"name":"bus"}`)
    report = ann.post("/intersections/1/check", json.encode(timing))
    expect report.int_at("faults.size") == 1 and report.text_at("faults.0.rule") == "rings_disagree"
    expect_all_broken(:new_version_has_rings_that_agree, unchecked_draft(1, timing))
  })
}

test "the database refuses a phase for another intersection's movement" {
  with_junction(ann => {
    _ = add_junction(ann, 1, "Elm")
    timing = junction_plan(north: 4)
    rule = rule_against(safety.faults_of(timing, junction)[0])
    expect names_rule(reason_against(unchecked_draft(1, timing)), rule)
  })
}
