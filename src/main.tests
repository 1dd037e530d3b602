// Tests of every route at once, including those that are added later.
import json
import keys
import sql
import server/access_test { Customer }
import server/request_search
import server/scenarios { kill, start }
import server/test_db
import ./scenes {
  add_junction, add_person, admin, approve, created, junction_plan, statuses, submit, with_junction,
  with_token,
}

with scenarios
with keys.Keys, KeyChecks = scenes.test_keys()

// Each team has a person in each role, whose token is their name. If the set-up asked the admin for
// those tokens, the search would replay that, and sign everyone out.
const teams: Sql = """
  insert into account (name, roles, token_hash)
  select team || '-' || role, array[role], sha256(convert_to(team || '-' || role, 'utf8'))
  from unnest(array['avocet', 'bittern']) team,
    unnest(array['engineer', 'reviewer', 'technician']) role
  """

fn with_teams(scene: fn()) { scenes.with_server_holding([teams], scene) }

// Adds a corridor with a version that's approved, one that's submitted and one that's a draft.
fn set_up_team(name: Str) -> Customer {
  engineer = with_token("{name}-engineer", "{name}-engineer")
  reviewer = with_token("{name}-reviewer", "{name}-reviewer")
  technician = with_token("{name}-technician", "{name}-technician")

  corridor =
    created(engineer.post("/corridors", json.object().put("name", name).put("cycle", 60).finish()))
  junction = add_junction(engineer, corridor, name)
  north = engineer.get("/intersections/{junction}").int_at("movements.0.id")
  plan = json.encode(junction_plan(north: north))
  _ = engineer.post("/intersections/{junction}/check", plan)
  for round in 0..2 {
    id = created(engineer.post("/intersections/{junction}/versions", plan))
    _ = engineer.post("/versions/{id}/submit", "")
    if round == 0 { _ = approve(reviewer, id) }
  }

  other = add_junction(engineer, corridor, "{name} too")
  _ = engineer.post("/intersections/{other}/versions", json.encode(junction_plan(north: north + 3)))
  _ = reviewer.get("/corridors/{corridor}/cycle-check?cycle=90")
  Customer {
    people: [engineer, reviewer, technician],
    staff: [admin()],
    staff_only: ["/accounts/*"],
    refused: [
      (technician, "POST PUT DELETE /*"),
      (reviewer, "POST PUT DELETE /* except /versions/:id/review"),
      (engineer, "POST /versions/:id/review"),
    ],
  }
}

// The whole city shares its corridors, so this only tests roles.
test "each route keeps to its roles" {
  set_time_limit(5m)
  access_test.run(with_teams, set_up_team, [:shared("/*")])
}

const admin_writes: [Str] = [
  "POST /accounts",
  "PUT /accounts/:id/roles",
  "POST /accounts/:id/token",
  "DELETE /accounts/:id/token",
]

// A search takes about a minute on Postgres, so this tries four of its 128 seeds.
test "no sequence of requests breaks a rule or gets a 500" {
  set_time_limit(10m)
  seed: request_search.Seed = each(0, 1, 2, 3)
  request_search.run(
    with_teams,
    seed,
    name => Customer { people: set_up_team(name).people },
    except: admin_writes,
    requests: 200,
  )
}

test "whatever fails during an approval, just one version is in force" {
  set_time_limit(5m)
  with_junction(ann => {
    rae = add_person("rae", [:reviewer])
    _ = approve(rae, submit(ann))
    id = submit(ann)
    reply = simulate(() => approve(rae, id))
    kill()
    start([])

    reviews = test_db.rows("select 1 from review").size
    is_done = statuses() == ["superseded", "approved"] and reviews == 2
    is_undone = statuses() == ["approved", "submitted"] and reviews == 1
    expect is_done or (is_undone and reply.end is not :status(201))
  })
}
