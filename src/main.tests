// Tests of every route at once, including those that are added later.
import json
import keys
import sql
import tasks
import server/access_test { Customer }
import server/db
import server/request_search
import server/scenarios { TestClient, fill_in_path, kill, served_routes, start, wait }
import server/test_db
import ./access { Role }
import ./scenes {
  Plan, add_junction, add_person, admin, approve, created, draft_and_submit, elm, junction_plan,
  oak, statuses, submit, with_junction, with_token,
}
import ./timing { Phase, Ring, Timing }

with scenarios
with keys.Keys, KeyChecks = scenes.test_keys()

// Each team has a person in each role, and a lead who is both an engineer and a reviewer. Their
// tokens are their names. If the set-up asked the admin for those, the search would replay that,
// and sign everyone out.
const teams: Sql = """
  insert into account (name, roles, token_hash)
  select team || '-' || job, roles, sha256(convert_to(team || '-' || job, 'utf8'))
  from unnest(array['avocet', 'bittern']) team, (values
    ('engineer', array['engineer']),
    ('reviewer', array['reviewer']),
    ('technician', array['technician']),
    ('lead', array['engineer', 'reviewer'])) jobs (job, roles)
  """

// A replayed request gets new ids by their values. If movement 1 could be taken for corridor 1, a
// replayed plan would name the wrong movements, and never be saved.
const distinct_ids: Sql = """
  select setval('corridor_id_seq', 10000), setval('intersection_id_seq', 20000),
    setval('movement_id_seq', 30000), setval('plan_version_id_seq', 40000),
    setval('review_id_seq', 50000), setval('retiming_id_seq', 60000)
  """

fn with_teams(scene: fn()) { scenes.with_server_holding([teams, distinct_ids], scene) }

fn teammate(team: Str, job: Str) -> TestClient { with_token("{team}-{job}", "{team}-{job}") }

// Adds a corridor with a version that's approved, one that's submitted and one that's a draft.
fn set_up_team(name: Str) -> Customer {
  engineer = teammate(name, "engineer")
  reviewer = teammate(name, "reviewer")
  technician = teammate(name, "technician")

  roles: List<Role> = [:engineer, :reviewer]
  spare = created(
    admin()
      .post("/accounts", json.object().put("name", "{name}-spare").put("roles", roles).finish())
  )
  _ = admin().put("/accounts/{spare}/roles", `{"roles":["reviewer","technician"]}`)

  corridor =
    created(engineer.post("/corridors", json.object().put("name", name).put("cycle", 60).finish()))
  junction = add_junction(engineer, corridor, name)
  north = engineer.get("/intersections/{junction}").int_at("movements.0.id")
  plan = json.encode(junction_plan(north: north))
  _ = engineer.post("/intersections/{junction}/check", plan)
  for round in 0..2 {
    id = created(engineer.post("/intersections/{junction}/versions", plan))
    _ = submit(engineer, id)
    if round == 0 { _ = approve(reviewer, id) }
  }

  other = add_junction(engineer, corridor, "{name} too")
  _ = engineer.post("/intersections/{other}/versions", json.encode(junction_plan(north: north + 3)))
  walking: Ring = [
    Phase { movement_id: north + 3, green: 25, yellow: 3, all_red: 2, walk: 7 },
    Phase { movement_id: north + 4, green: 10, yellow: 3, all_red: 2 },
    Phase { movement_id: north + 5, green: 10, yellow: 3, all_red: 2 },
  ]

  _ = created(engineer.post("/intersections/{other}/versions", json.encode(Timing {
    ring1: walking,
    ring2: walking,
  })))

  retiming = created(engineer.post("/corridors/{corridor}/retimings", `{"cycle":90}`))
  for route in ["check", "versions"] {
    longer = json.encode(junction_plan(50, 30, north))
    _ = engineer.post("/retimings/{retiming}/intersections/{junction}/{route}", longer)
  }

  _ = reviewer.get("/corridors/{corridor}/cycle-check?cycle=90")
  Customer {
    people: [engineer, reviewer, technician],
    staff: [admin()],
    staff_only: ["/accounts/*"],
    refused: [
      (technician, "POST PUT DELETE /*"),
      (technician, "GET /retimings/:id"),
      (technician, "GET /corridors/:id/retimings"),
      (reviewer, "POST PUT DELETE /* except /versions/:id/review"),
      (engineer, "POST /versions/:id/review"),
    ],
  }
}

// The whole city shares its corridors, so this only tests roles.
test "each route keeps to its roles" {
  set_time_limit(5m)
  access_test.run(with_teams, set_up_team, [:shared("/*")])
}

type Loss = revoked_token | replaced_token | no_roles

fn Loss.inflict(self, id: Int) {
  reply = match self {
    :revoked_token => admin().delete("/accounts/{id}/token")
    :replaced_token => admin().post("/accounts/{id}/token", "")
    :no_roles => admin().put("/accounts/{id}/roles", `{"roles":[]}`)
  }

  expect reply.status() < 300
}

fn Loss.refusal(self) -> Int {
  if self == :no_roles { 403 } else { 401 }
}

// A caller can put off a request by holding back its body. They're admitted before that is parsed,
// so any body will do.
test "no route serves someone who lost access while their request was on the way" {
  loss = each(Loss.all)
  with_junction(ann => {
    _ = draft_and_submit(ann)
    routes = served_routes()
      .filter(((_, pattern)) => pattern != "/healthz" and not pattern.starts_with("/accounts"))
    expect routes.size >= 19

    for i, (method, pattern) in routes {
      (sam, path) = (add_person("sam {i}", [:engineer, :reviewer]), fill_in_path(pattern, ["1"])[0])
      (late, _) = tasks.all(
        () => sam.with_slow_body(2s).call(method, path, "\{ }"),
        () => {
          wait(500ms)
          loss.inflict(i + 2)
        },
      )

      expect (method, path, late.status()) == (method, path, loss.refusal())
    }
  })
}

// A request for each route that saves, all of which succeed for Sam in `with_work_for_sam`.
fn sams_writes() -> List<(Text, Text, Text)> {
  [
    ("POST", "/corridors", `{"name":"High Street","cycle":60}`),
    ("PUT", "/corridors/1/cycle", `{"cycle":100}`),
    ("POST", "/corridors/1/intersections", `{"name":"Ash"}`),
    ("POST", "/intersections/1/movements", `{"name":"bus"}`),
    ("PUT", "/movements/1/crossing", `{"length":2,"walking_speed":1.2}`),
    ("DELETE", "/movements/1/crossing", ""),
    ("PUT", "/intersections/1/conflicts/1/2", ""),
    ("DELETE", "/intersections/1/conflicts/1/3", ""),
    ("POST", "/intersections/1/versions", Plan.p2.at(oak)),
    ("POST", "/retimings/1/intersections/1/versions", Plan.q2.at(oak)),
    ("POST", "/versions/6/submit", ""),
    ("POST", "/versions/5/review", `{"decision":"approve"}`),
    ("POST", "/corridors/2/retimings", `{"cycle":90}`),
    ("POST", "/retimings/1/activate", ""),
    ("POST", "/retimings/1/cancel", ""),
  ]
}

const sams_id = 2

fn with_work_for_sam(scene: fn(TestClient)) {
  scenes.with_street(street => {
    _ = (scenes.open_retiming(street.ann), street.stage(oak), street.stage(elm))
    _ = street.submit(street.draft(oak, :p2))
    _ = created(street.sam.post("/intersections/2/versions", Plan.p2.at(elm)))
    _ = created(street.ann.post("/corridors", `{"name":"Low Road","cycle":60}`))
    scene(street.sam)
  })
}

// Holds up for a second whatever needs these locks.
fn hold(locks: Sql) {
  with db.Pool = db.new_pool(), db.Db = test_db.of_scene() {
    db.transaction_no_retry(tx => {
      _ = tx.execute_and_count(db.unchecked(locks))
      _ = tasks.sleep(1s)
    })
  }
}

// Every row that one of those writes may change, at one moment.
fn saved_work() -> List<List<Text?>> {
  test_db.rows("""
    select corridor::text from corridor
    union select intersection::text from intersection
    union select movement::text from movement
    union select movement_conflict::text from movement_conflict
    union select plan_version::text from plan_version
    union select retiming::text from retiming
    order by 1
    """)
}

// Sam sends the write and loses his access, each after its delay, while the locks are held.
fn race(
  write: (Text, Text, Text),
  sent_after: Duration,
  loss: Loss,
  lost_after: Duration,
  locks: Sql,
) {
  with_work_for_sam(sam => {
    before = saved_work()
    (_, (status, when_answered)) = tasks.all(
      () => hold(locks),
      () => tasks.all(
        () => {
          wait(sent_after)
          sam.call(write.0, write.1, write.2).status()
        },
        () => {
          wait(lost_after)
          loss.inflict(sams_id)
          saved_work()
        },
      ),
    )

    expect saved_work() == when_answered
    expect if when_answered == before { status == loss.refusal() } else { status is 200 | 201 }
  })
}

test "no write that's under way takes effect after the admin is told that its access is gone" {
  set_time_limit(5m)
  (write, loss) = (sams_writes()[each(0..sams_writes().size)], each(Loss.all))
  race(write, 200ms, loss, 500ms, """
    lock table corridor, intersection, movement, movement_conflict, plan_version, retiming
    in exclusive mode
    """)
}

test "a write that begins while the admin's change is under way doesn't take effect after it" {
  race(sams_writes()[0], 500ms, each(Loss.all), 200ms, "lock table account in share mode")
}

test "every route that saves is among the writes that are tried while under way" {
  with_teams(() => {
    writes = served_routes().filter(((method, pattern)) => {
      method != "GET" and not pattern.starts_with("/accounts") and not pattern.ends_with("/check")
    })

    expect writes.size == sams_writes().size
  })
}

const admin_writes: [Str] = [
  "POST /accounts",
  "PUT /accounts/:id/roles",
  "POST /accounts/:id/token",
  "DELETE /accounts/:id/token",
]

// Leaves an approved version, a submitted one and a retiming's draft, all by the lead. Every search
// sends this to hundreds of new servers, so keep it short.
fn set_up_search(name: Str) -> Customer {
  (lead, reviewer) = (teammate(name, "lead"), teammate(name, "reviewer"))
  named = json.object().put("name", name).finish()
  corridor =
    created(lead.post("/corridors", json.object().put("name", name).put("cycle", 60).finish()))
  junction = created(lead.post("/corridors/{corridor}/intersections", named))
  path = "/intersections/{junction}"
  crossed = `{"name":"north","crossing":{"length":21.6,"walking_speed":1.2}}`
  north = created(lead.post("{path}/movements", crossed))
  side = created(lead.post("{path}/movements", named))
  _ = lead.put("{path}/conflicts/{north}/{side}", "")

  var ring: Ring = [
    Phase { movement_id: north, green: 25, yellow: 3, all_red: 2, walk: 7, barrier_after: true },
    Phase { movement_id: side, green: 25, yellow: 3, all_red: 2 },
  ]

  for round in 0..2 {
    id = created(lead.post("{path}/versions", json.encode(Timing { ring1: ring, ring2: ring })))
    _ = submit(lead, id)
    if round == 0 { _ = created(approve(reviewer, id)) }
  }

  retiming = created(lead.post("/corridors/{corridor}/retimings", `{"cycle":90}`))
  ring[0].green = 55
  longer = json.encode(Timing { ring1: ring, ring2: ring })
  _ = created(lead.post("/retimings/{retiming}{path}/versions", longer))

  Customer { people: [lead, reviewer, teammate(name, "engineer"), teammate(name, "technician")] }
}

// Each seed spends over a minute starting servers on Postgres, however few requests it sends. So
// this runs 16 long searches, and not all 128.
type Seed = request_search.Seed where it < 16

test "no sequence of requests breaks a rule or gets a 500" (seed: Seed) {
  set_time_limit(20m)
  request_search.run(with_teams, seed, set_up_search, except: admin_writes, requests: 1000)
}

test "whatever fails during an approval, just one version is in force" {
  set_time_limit(5m)
  with_junction(ann => {
    rae = add_person("rae", [:reviewer])
    _ = approve(rae, draft_and_submit(ann))
    id = draft_and_submit(ann)
    reply = simulate(() => approve(rae, id))
    kill()
    start([])

    reviews = test_db.rows("select 1 from review").size
    is_done = statuses() == ["superseded", "approved"] and reviews == 2
    is_undone = statuses() == ["approved", "submitted"] and reviews == 1
    expect is_done or (is_undone and reply.end is not :status(201))
  })
}
