// Generated requests to every route, including those that are added later.
import json
import keys
import sql
import server/access_test { Customer }
import server/request_search
import server/scenarios { TestClient }
import ./access { Role }
import ./scenes { add_junction, admin, approve, created, junction_plan, submit, with_token }
import ./timing { Phase, Ring, Timing }
import ./writes

with scenarios
with keys.Keys, KeyChecks = scenes.test_keys()

// Each team has a person in each role, and a lead who is both an engineer and a reviewer. Their
// tokens are their names. If the set-up asked the admin for those, the search would replay that,
// and sign everyone out.
const teams: Sql = """
  insert into account (name, roles, token_hash)
  select team || '-' || job, roles, sha256(convert_to(team || '-' || job, 'utf8'))
  from unnest(array['avocet', 'bittern']) team, (values
    ('engineer', array['engineer']),
    ('reviewer', array['reviewer']),
    ('technician', array['technician']),
    ('lead', array['engineer', 'reviewer'])) jobs (job, roles)
  """

// A replayed request gets new ids by their values. If movement 1 could be taken for corridor 1, a
// replayed plan would name the wrong movements, and never be saved.
const distinct_ids: Sql = """
  select setval('corridor_id_seq', 10000), setval('intersection_id_seq', 20000),
    setval('movement_id_seq', 30000), setval('plan_version_id_seq', 40000),
    setval('review_id_seq', 50000), setval('retiming_id_seq', 60000)
  """

fn with_teams(scene: fn()) { scenes.with_server_holding([teams, distinct_ids], scene) }

fn teammate(team: Str, job: Str) -> TestClient { with_token("{team}-{job}", "{team}-{job}") }

// Adds a corridor with a version that's approved, one that's submitted and one that's a draft.
fn set_up_team(name: Str) -> Customer {
  engineer = teammate(name, "engineer")
  reviewer = teammate(name, "reviewer")
  technician = teammate(name, "technician")

  roles: List<Role> = [:engineer, :reviewer]
  spare = created(
    admin()
      .post("/accounts", json.object().put("name", "{name}-spare").put("roles", roles).finish())
  )
  _ = admin().put("/accounts/{spare}/roles", `{"roles":["reviewer","technician"]}`)

  corridor =
    created(engineer.post("/corridors", json.object().put("name", name).put("cycle", 60).finish()))
  junction = add_junction(engineer, corridor, name)
  north = engineer.get("/intersections/{junction}").int_at("movements.0.id")
  plan = json.encode(junction_plan(north: north))
  _ = engineer.post("/intersections/{junction}/check", plan)
  for round in 0..2 {
    id = created(engineer.post("/intersections/{junction}/versions", plan))
    _ = submit(engineer, id)
    if round == 0 { _ = approve(reviewer, id) }
  }

  other = add_junction(engineer, corridor, "{name} too")
  _ = engineer.post("/intersections/{other}/versions", json.encode(junction_plan(north: north + 3)))
  walking: Ring = [
    Phase { movement_id: north + 3, green: 25, yellow: 3, all_red: 2, walk: 7 },
    Phase { movement_id: north + 4, green: 10, yellow: 3, all_red: 2 },
    Phase { movement_id: north + 5, green: 10, yellow: 3, all_red: 2 },
  ]

  _ = created(engineer.post("/intersections/{other}/versions", json.encode(Timing {
    ring1: walking,
    ring2: walking,
  })))

  retiming = created(engineer.post("/corridors/{corridor}/retimings", `{"cycle":90}`))
  for route in ["check", "versions"] {
    longer = json.encode(junction_plan(50, 30, north))
    _ = engineer.post("/retimings/{retiming}/intersections/{junction}/{route}", longer)
  }

  _ = reviewer.get("/corridors/{corridor}/cycle-check?cycle=90")
  Customer {
    people: [engineer, reviewer, technician],
    staff: [admin()],
    staff_only: ["/accounts/*"],
    refused: [
      (technician, "POST PUT DELETE /*"),
      (technician, "GET /retimings/:id"),
      (technician, "GET /corridors/:id/retimings"),
      (reviewer, "POST PUT DELETE /* except /versions/:id/review"),
      (engineer, "POST /versions/:id/review"),
    ],
  }
}

// The whole city shares its corridors, so this only tests roles.
test "each route keeps to its roles" {
  set_time_limit(5m)
  access_test.run(with_teams, set_up_team, [:shared("/*")])
}

// Leaves an approved version, a submitted one and a retiming's draft, all by the lead. Every search
// sends this to hundreds of new servers, so keep it short.
fn set_up_search(name: Str) -> Customer {
  (lead, reviewer) = (teammate(name, "lead"), teammate(name, "reviewer"))
  named = json.object().put("name", name).finish()
  corridor =
    created(lead.post("/corridors", json.object().put("name", name).put("cycle", 60).finish()))
  junction = created(lead.post("/corridors/{corridor}/intersections", named))
  path = "/intersections/{junction}"
  crossed = `{"name":"north","crossing":{"length":21.6,"walking_speed":1.2}}`
  north = created(lead.post("{path}/movements", crossed))
  side = created(lead.post("{path}/movements", named))
  _ = lead.put("{path}/conflicts/{north}/{side}", "")

  var ring: Ring = [
    Phase { movement_id: north, green: 25, yellow: 3, all_red: 2, walk: 7, barrier_after: true },
    Phase { movement_id: side, green: 25, yellow: 3, all_red: 2 },
  ]

  for round in 0..2 {
    id = created(lead.post("{path}/versions", json.encode(Timing { ring1: ring, ring2: ring })))
    _ = submit(lead, id)
    if round == 0 { _ = created(approve(reviewer, id)) }
  }

  retiming = created(lead.post("/corridors/{corridor}/retimings", `{"cycle":90}`))
  ring[0].green = 55
  longer = json.encode(Timing { ring1: ring, ring2: ring })
  _ = created(lead.post("/retimings/{retiming}{path}/versions", longer))

  Customer { people: [lead, reviewer, teammate(name, "engineer"), teammate(name, "technician")] }
}

// Each seed spends over a minute starting servers on Postgres, however few requests it sends. So
// this runs 16 long searches, and not all 128.
type Seed = request_search.Seed where it < 16

test "no sequence of requests breaks a rule or gets a 500" (seed: Seed) {
  set_time_limit(20m)
  request_search.run(with_teams, seed, set_up_search, except: writes.admin_routes, requests: 1000)
}
