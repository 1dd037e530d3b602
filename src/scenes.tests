// Helpers for the tests that run the real server beside an empty database, on a simulated network
// and clock.
import json
import keys { FakeKeys }
import sql
import server/db { Db, Schema }
import server/scenarios { Reply, TestClient, anonymous, as_user, becomes_true, start }
import server/test_db
import ./access { Role }
import ./database
import ./main
import ./timing { Interval, Phase, PositiveInterval, Seconds, Timing }

const admin_token: Str = "the admin's token for tests"

// The test database accepts any client, so its password is empty.
pub fn test_keys() -> FakeKeys {
  FakeKeys.with_keys([("DATABASE_URL", "".bytes), ("ADMIN_TOKEN", admin_token.bytes)])
}

pub fn with_server(scene: fn()) { with_server_holding([], scene) }

pub fn with_server_holding(inserts: [Sql], scene: fn()) {
  test_db.run(main.main, database.Migrations.steps, inserts: inserts, scene)
}

// The server doesn't listen until it has migrated, and each step takes some of the simulated time.
pub fn start_and_migrate() {
  start([])
  expect becomes_true(30s, () => anonymous().get("/healthz").end is :status(200))
}

pub fn with_token(name: Str, token: Str) -> TestClient {
  as_user(name).with_header("authorization", "Bearer {token}")
}

pub fn admin() -> TestClient { with_token("admin", admin_token) }

pub fn add_person(name: Str, roles: [Role]) -> TestClient {
  body = json.object().put("name", name).put("roles", roles).finish()
  id = admin().post("/accounts", body).int_at("id")
  with_token(name, admin().post("/accounts/{id}/token", "").text_at("token"))
}

// Returns the id of what the request added.
pub fn created(reply: Reply) -> Int {
  expect reply.status() == 201
  reply.int_at("id")
}

// Adds an intersection with three movements, whose ids are consecutive:
// 1. the main street's northbound traffic, beside a crossing that takes 18 s
// 2. its southbound traffic
// 3. the side street, which conflicts with both
pub fn add_junction(engineer: TestClient, corridor_id: Int, name: Str) -> Int {
  body = json.object().put("name", name).finish()
  id = created(engineer.post("/corridors/{corridor_id}/intersections", body))
  ids = [
    `{"name":"north","crossing":{"length":21.6,"walking_speed":1.2}}`,
    `{"name":"south"}`,
    `{"name":"side"}`,
  ].map(movement => created(engineer.post("/intersections/{id}/movements", movement)))

  for main_id in ids[..2] {
    expect engineer.put("/intersections/{id}/conflicts/{main_id}/{ids[2]}", "").status() == 200
  }

  id
}

// On an empty database, Ann adds corridor 1 with a 60 s cycle, and junction 1 on it. Returns her.
fn lay_out_oak() -> TestClient {
  ann = add_person("ann", [:engineer])
  _ = add_junction(ann, created(ann.post("/corridors", `{"name":"Main Street","cycle":60}`)), "Oak")
  ann
}

// Runs a scene that has just that junction, and Ann.
pub fn with_junction(scene: fn(TestClient)) { with_server(() => scene(lay_out_oak())) }

// A plan for the junction whose first movement is `north`. The main street needs 20 s of green for
// its crossing.
pub fn junction_plan(
  main_green: PositiveInterval = 30,
  side_green: PositiveInterval = 20,
  north: Int = 1,
) -> Timing {
  through = Phase {
    movement_id: north,
    green: main_green,
    yellow: 3,
    all_red: 2,
    barrier_after: true,
  }

  side = Phase { movement_id: north + 2, green: side_green, yellow: 3, all_red: 2 }
  Timing {
    ring1: [Phase { ..through, walk: 7 }, side],
    ring2: [Phase { ..through, movement_id: north + 1 }, side],
  }
}

pub fn retimed(
  phase: Phase,
  green: PositiveInterval,
  yellow: Interval,
  all_red: Interval,
) -> Phase {
  Phase { ..phase, green, yellow, all_red }
}

// The first junction's usual plan, with other times for the southbound traffic.
pub fn with_southbound(green: PositiveInterval, yellow: Interval, all_red: Interval) -> Timing {
  var timing = junction_plan()
  timing.ring2[0] = retimed(timing.ring2[0], green, yellow, all_red)
  timing
}

// The same plan, made safer by a southbound yellow of 4.5 s.
pub fn long_yellow() -> Timing { with_southbound(28.5, 4.5, 2) }

// The same plan, with a walk signal of 17 s and other times for the traffic beside it.
pub fn with_long_walk(green: PositiveInterval, yellow: Interval, all_red: Interval) -> Timing {
  var timing = junction_plan()
  timing.ring1[0] = Phase { ..retimed(timing.ring1[0], green, yellow, all_red), walk: 17 }
  timing
}

// The usual plan, with the southbound traffic's time split among three phases.
pub fn split_plan() -> Timing {
  var timing = with_southbound(7, 3, 2)
  timing.ring2.insert(0, Phase { movement_id: 2, green: 5, yellow: 4, all_red: 2 })
  timing.ring2.insert(1, Phase { movement_id: 2, green: 6, yellow: 4, all_red: 2 })
  timing
}

// Safe plans that each differ from `split_plan` in one way. They need a movement 4 with no
// crossing.
pub fn near_copies() -> List<Timing> {
  var plans = List.filled(8, split_plan())
  plans[0].ring2[0].movement_id = 4
  for (at, change) in [(0, Seconds.units(1)), (1, Seconds.units(-1))] {
    plans[1].ring2[at].green += change
    plans[2].ring2[at].yellow += change
    plans[3].ring2[at].all_red += change
  }

  plans[4].ring1[0].walk = 7.1
  plans[5].ring1[1].barrier_after = true
  plans[5].ring2[3].barrier_after = true
  plans[6].ring2.swap(0, 1)
  plans[7] = Timing { ring1: split_plan().ring2, ring2: split_plan().ring1 }
  plans
}

// Saves a version of the first junction's plan, and returns its id.
pub fn draft(engineer: TestClient, timing: Timing = junction_plan()) -> Int {
  created(engineer.post("/intersections/1/versions", json.encode(timing)))
}

// Returns the version's id.
pub fn submit(engineer: TestClient, id: Int) -> Int {
  reply = engineer.post("/versions/{id}/submit", "")
  expect reply.status() == 200 and reply.text_at("status") == "submitted"
  id
}

pub fn draft_and_submit(engineer: TestClient, timing: Timing = junction_plan()) -> Int {
  submit(engineer, draft(engineer, timing))
}

pub fn approve(reviewer: TestClient, id: Int, comment: Str? = none) -> Reply {
  review(reviewer, id, "approve", comment)
}

pub fn reject(reviewer: TestClient, id: Int, comment: Str? = none) -> Reply {
  review(reviewer, id, "reject", comment)
}

fn review(reviewer: TestClient, id: Int, decision: Str, comment: Str?) -> Reply {
  var body = json.object().put("decision", decision)
  if comment is some(text) { body = body.put("comment", text) }
  reviewer.post("/versions/{id}/review", body.finish())
}

// A change to the first junction's layout, or to its corridor's cycle.
pub type Edit =
  | cycle
  | lengthen_crossing
  | shorten_crossing
  | remove_crossing
  | mark_conflict
  | unmark_conflict
  | add_crossing
  | add_bus

pub fn Edit.send(self, engineer: TestClient) -> Reply {
  match self {
    :cycle => engineer.put("/corridors/1/cycle", `{"cycle":100}`)
    :lengthen_crossing => engineer.put("/movements/1/crossing", `{"length":40,"walking_speed":1.2}`)
    :shorten_crossing => engineer.put("/movements/1/crossing", `{"length":2,"walking_speed":1.2}`)
    :remove_crossing => engineer.delete("/movements/1/crossing")
    :mark_conflict => engineer.put("/intersections/1/conflicts/1/2", "")
    :unmark_conflict => engineer.delete("/intersections/1/conflicts/1/3")
    :add_crossing => engineer.post(
      "/intersections/1/movements",
      `{"name":"trail","crossing":{"length":9,"walking_speed":1.2}}`,
    )
    :add_bus => engineer.post("/intersections/1/movements", `{"name":"bus"}`)
  }
}

// The status of each version, oldest first.
pub fn statuses() -> List<Text> {
  test_db.rows("select status from plan_version order by id").map(row => row[0] else "null")
}

// Sends the statements in one transaction, and returns why the database refused them, if it did.
pub fn refusal(statements: [Sql]) -> Text? {
  with db.Pool = db.new_pool(), Db = test_db.of_scene() {
    db.transaction(
      tx => for statement in statements { tx.execute(db.unchecked(statement)) }
    ) catch e {
      return "{e.detail()}"
    }
  }

  none
}

// Saves a draft as a route would that had forgotten to check it. Its contributors are its author
// and account 1.
pub fn unchecked_draft(number: Int, timing: Timing, author_id: Int = 1) -> List<Sql> {
  contributor_ids = Set.of([1, author_id]).keys()
  statements: List<Sql> = [
    "update plan_version set status = 'replaced' where status = 'draft'",
    """
      insert into plan_version (id, intersection_id, number, status, cycle, author_id, contributor_ids)
      values ({number}, 1, {number}, 'draft', 60, {author_id}, {contributor_ids}::int8[])
      """,
  ]

  statements + phase_inserts(number, timing)
}

pub fn phase_inserts(version_id: Int, timing: Timing) -> List<Sql> {
  var statements = List<Sql>()
  for (ring, phases) in [(1, timing.ring1), (2, timing.ring2)] {
    // The order of a ring mustn't depend on the order in which its rows were added.
    for i, phase in reverse phases {
      statements.push("""
        insert into phase values ({version_id}, 1, {ring}, {i + 1}, {phase.movement_id}, {phase.green},
          {phase.yellow}, {phase.all_red}, {phase.walk}, {phase.barrier_after})
        """)
    }
  }

  statements
}

// A comparison's `layout_changes`, from the JSON of each list's items.
pub fn layout_json(crossings: Str = "", added: Str = "", removed: Str = "") -> Text {
  "\{\"crossings\":[{crossings}],\"conflicts_added\":[{added}],\"conflicts_removed\":[{removed}]}"
}

pub fn expect_refused(reply: Reply, status: Int, code: Str) {
  expect reply.status() == status and reply.text_at("code") == code
}

// ## A street and its people

// P and P2 are for a cycle of 60 s, and Q and Q2 for one of 90 s.
pub table Plan | main_green: PositiveInterval | side_green: PositiveInterval {
  p            | 30                           | 20
  p2           | 28                           | 22
  q            | 50                           | 30
  q2           | 45                           | 35
}

// The plan's JSON, for a junction in a scene where each has just its three movements.
pub fn Plan.at(self, junction: Int) -> Text {
  json.encode(junction_plan(@main_green, @side_green, 3 * junction - 2))
}

// Accounts 1 to 4. Ann is an engineer, Sam is both that and a reviewer, Rae is a reviewer, and Tom
// is a technician.
pub data Street { ann: TestClient, sam: TestClient, rae: TestClient, tom: TestClient }

pub const oak = 1
pub const elm = 2

// Adds those people to an empty database, and has Ann lay out Oak.
pub fn Street.new() -> Street {
  Street {
    ann: lay_out_oak(),
    sam: add_person("sam", [:engineer, :reviewer]),
    rae: add_person("rae", [:reviewer]),
    tom: add_person("tom", [:technician]),
  }
}

// Runs a scene in which Rae has approved Ann's plan P at Oak, as version 1.
pub fn with_oak(scene: fn(Street)) {
  with_server(() => {
    street = Street.new()
    _ = street.submit_and_approve(street.draft(oak, :p))
    scene(street)
  })
}

// The same, with a second junction, Elm, where P is approved as version 2.
pub fn with_street(scene: fn(Street)) {
  with_oak(street => {
    _ = street.submit_and_approve(street.draft(add_junction(street.ann, 1, "Elm"), :p))
    scene(street)
  })
}

// Opens a retiming of corridor 1 for 90 s, and returns its id.
pub fn open_retiming(engineer: TestClient) -> Int {
  created(engineer.post("/corridors/1/retimings", `{"cycle":90}`))
}

pub fn activate(engineer: TestClient) -> Reply { engineer.post("/retimings/1/activate", "") }

// In these, Ann drafts and submits, and Rae reviews. Each returns the version's id.
pub fn Street.draft(self, junction: Int, plan: Plan) -> Int {
  created(@ann.post("/intersections/{junction}/versions", plan.at(junction)))
}

pub fn Street.submit(self, id: Int) -> Int { submit(@ann, id) }

pub fn Street.submit_and_approve(self, id: Int) -> Int { created(approve(@rae, @submit(id))) }

// Takes a new version in retiming 1 through its review.
pub fn Street.stage(self, junction: Int, plan: Plan = :q) -> Int {
  @submit_and_approve(created(draft_retimed(@ann, junction, plan)))
}

pub fn draft_retimed(engineer: TestClient, junction: Int, plan: Plan, retiming: Int = 1) -> Reply {
  engineer.post("/retimings/{retiming}/intersections/{junction}/versions", plan.at(junction))
}

// Whether a technician gets this plan there.
pub fn Street.runs(self, junction: Int, plan: Plan) -> Bool {
  @tom.get("/intersections/{junction}/approved").json_at("timing") == plan.at(junction)
}

pub fn Street.status_of(self, id: Int) -> Text { @rae.get("/versions/{id}").text_at("status") }

pub fn Street.missing(self, retiming: Int = 1) -> Text {
  @rae.get("/retimings/{retiming}").json_at("missing_intersection_ids")
}
