import json
import keys
import server/scenarios { Reply, TestClient }
import server/two_worlds
import ./scenes {
  add_junction, add_person, admin, approve, created, draft, junction_plan, statuses, submit,
  with_junction, with_server,
}
import ./lifecycle { Status }
import ./timing { PositiveInterval, Timing }

with scenarios
with keys.Keys, KeyChecks = scenes.test_keys()

test "a technician sees the approved version, and no other" {
  with_junction(ann => {
    (rae, tom) = (add_person("rae", [:reviewer]), add_person("tom", [:technician]))
    first = submit(ann)
    expect tom.get("/intersections/1/approved").status() == 404
    expect tom.get("/versions/{first}").status() == 404

    _ = approve(rae, first)
    second = submit(ann, junction_plan(25, 25))
    expect tom.get("/intersections/1/approved").json_at("timing") == json.encode(junction_plan())
    expect tom.get("/versions?status=submitted").int_at("items.size") == 0

    _ = approve(rae, second)
    third = draft(ann)
    expect [first, second, third].map(id => tom.get("/versions/{id}").status()) == [404, 200, 404]
    expect tom.get("/versions").int_at("items.size") == 1
    expect tom.get("/intersections/1/approved").int_at("id") == second
  })
}

test "engineers and reviewers see the whole history, and can filter it" {
  with_junction(ann => {
    (rae, elm) = (add_person("rae", [:reviewer]), add_junction(ann, 1, "Elm"))
    rejected = submit(ann)
    _ = rae.post("/versions/{rejected}/review", `{"decision":"reject","comment":"Too short."}`)
    waiting = submit(ann)
    _ = ann.post("/intersections/{elm}/versions", json.encode(junction_plan(north: 4)))

    expect ann.get("/versions/{rejected}").text_at("review.comment") == "Too short."
    expect rae.get("/versions").int_at("items.size") == 3
    expect rae.get("/versions?intersection_id=1").int_at("items.size") == 2
    expect rae.get("/versions?status=submitted").int_at("items.0.id") == waiting
    expect rae.get("/versions?status=lost").status() == 400
  })
}

// ## No reply gives a hidden version away
// These play a scene twice, with a difference that only hidden versions show. A technician then
// calls every route, including any that's added later, and has to get the same bytes both times.

// Trying each of these would take two more servers, and minutes in all. A technician is refused
// them before any row is read, which main.tests checks, and `try_writes` sends those on versions.
const writes: [Str] = [
  "POST /accounts",
  "PUT /accounts/:id/roles",
  "POST /accounts/:id/token",
  "DELETE /accounts/:id/token",
  "POST /corridors",
  "PUT /corridors/:id/cycle",
  "POST /corridors/:id/intersections",
  "POST /intersections/:id/movements",
  "PUT /movements/:id/crossing",
  "DELETE /movements/:id/crossing",
  "PUT /intersections/:id/conflicts/:one/:other",
  "DELETE /intersections/:id/conflicts/:one/:other",
  "POST /intersections/:id/versions",
  "POST /versions/:id/submit",
  "POST /versions/:id/review",
  "POST /corridors/:id/retimings",
  "POST /retimings/:id/intersections/:intersection/versions",
  "POST /retimings/:id/activate",
  "POST /retimings/:id/cancel",
]

data Team { ann: TestClient, rae: TestClient, tom: TestClient }

fn team_at_junction(edit worlds: two_worlds.Worlds) -> Team {
  ann = add_person("ann", [:engineer])
  _ = add_junction(ann, created(ann.post("/corridors", `{"name":"Main Street","cycle":60}`)), "Oak")
  worlds.also_get(Status.all.map(status => "/versions?intersection_id=1&status={status}"))
  worlds.also_get([
    "/versions/1", "/versions/2", "/versions/3", "/versions?limit=1",
    "/corridors/1/cycle-check?cycle=90",
  ])
  Team { ann, rae: add_person("rae", [:reviewer]), tom: add_person("tom", [:technician]) }
}

// Saves a version and takes it to this status, and leaves the layout as it was. One that's to be
// superseded is only approved so far.
fn Team.save(self, status: Status, timing: Timing, comment: Str) -> Reply {
  id = if status is :draft | :replaced { draft(@ann, timing) } else { submit(@ann, timing) }
  match status {
    :draft | :submitted => {}
    :staged => panic("an everyday version is never staged")
    :replaced => _ = draft(@ann, timing)
    :rejected => @review(id, "reject", comment)
    :approved | :superseded => @review(id, "approve", comment)
    :lapsed => {
      @review(id, "approve", comment)
      _ = @ann.delete("/intersections/1/conflicts/1/3")
      _ = @ann.put("/intersections/1/conflicts/1/3", "")
    }
  }

  @ann.get("/versions/{id}")
}

fn Team.review(self, id: Int, decision: Str, comment: Str) {
  body = json.object().put("decision", decision).put("comment", comment).finish()
  _ = created(@rae.post("/versions/{id}/review", body))
}

fn Team.try_writes(self) {
  for id in 1..=3 {
    _ = @tom.post("/versions/{id}/submit", "")
    _ = approve(@tom, id)
  }

  _ = @tom.post("/intersections/1/versions", json.encode(junction_plan()))
  _ = @tom.delete("/intersections/1/conflicts/1/3")
}

test "a technician can't tell that there's a version in progress, a rejected one or a lapsed one" {
  set_time_limit(2m)
  status = each(Status.draft, :submitted, :replaced, :rejected, :lapsed)

  // A technician does see an approval end.
  follows_approved = status != :lapsed and each(false, true)
  two_worlds.run(with_server, worlds => {
    team = team_at_junction(edit worlds)
    if follows_approved { _ = team.save(:approved, junction_plan(), "Fine.") }
    _ = worlds.secretly(
      owner: team.ann,
      outsiders: [team.tom],
      () => team.save(status, junction_plan(21, 29), "Too short."),
    )
    team.try_writes()
  }, except: writes)
}

test "a technician can't tell what the versions before the approved one said" {
  set_time_limit(2m)
  status = each(Status.replaced, :rejected, :superseded, :lapsed)
  two_worlds.run(with_server, worlds => {
    team = team_at_junction(edit worlds)
    _ = worlds.secretly_either(
      owner: team.ann,
      outsiders: [team.tom],
      () => team.save(status, junction_plan(21, 29), "Short."),
      () => team.save(status, junction_plan(39, 11), "Long."),
    )
    _ = team.save(:approved, junction_plan(), "Fine.")
    team.try_writes()
    expect statuses()[0] == status.name
  }, except: writes)
}

test "a technician can't tell that someone's hidden version had the approved timings" {
  set_time_limit(2m)
  two_worlds.run(with_server, worlds => {
    team = team_at_junction(edit worlds)
    sam = add_person("sam", [:engineer])
    _ = worlds.secretly_either(
      owner: sam,
      outsiders: [team.tom],
      () => sam.post("/intersections/1/versions", json.encode(junction_plan())),
      () => sam.post("/intersections/1/versions", json.encode(junction_plan(39, 11))),
    )
    _ = team.save(:superseded, junction_plan(21, 29), "Fine.")
    _ = team.save(:approved, junction_plan(), "Fine.")
    expect team.tom.get("/intersections/1/approved").json_at("contributor_ids") == "[1]"
  }, except: writes)
}

// Opens a retiming for a plan with this much green on the main street, and stages that.
fn Team.stage(self, main_green: PositiveInterval, is_cancelled: Bool) -> Reply {
  _ = created(
    @ann.post("/corridors/1/retimings", json.object().put("cycle", main_green + 40).finish())
  )
  plan = json.encode(junction_plan(main_green, 30))
  id = created(@ann.post("/retimings/1/intersections/1/versions", plan))
  _ = @ann.post("/versions/{id}/submit", "")
  @review(id, "approve", "Fine.")
  if is_cancelled { _ = @ann.post("/retimings/1/cancel", "") }
  @ann.get("/versions/{id}")
}

test "a technician can't tell that a plan is staged, or that a retiming was cancelled" {
  set_time_limit(2m)
  is_cancelled = each(false, true)
  two_worlds.run(with_server, worlds => {
    team = team_at_junction(edit worlds)
    worlds.also_get(["/versions?retiming_id=1", "/retimings/1"])
    _ = team.save(:approved, junction_plan(), "Fine.")
    _ = worlds.secretly(owner: team.ann, outsiders: [team.tom], () => team.stage(50, is_cancelled))
    _ = (scenes.activate(team.tom), team.tom.post("/retimings/1/cancel", ""))
    _ = scenes.draft_retimed(team.tom, scenes.oak, :p)
  }, except: writes)
}

test "an everyday approval doesn't tell a technician a retiming's cycle or timings" {
  set_time_limit(2m)
  two_worlds.run(with_server, worlds => {
    team = team_at_junction(edit worlds)
    worlds.also_get(["/versions?retiming_id=1", "/retimings/1"])
    _ = worlds.secretly_either(
      owner: team.ann,
      outsiders: [team.tom],
      () => team.stage(50, false),
      () => team.stage(70, false),
    )
    _ = team.save(:approved, junction_plan(), "Fine.")
  }, except: writes)
}

test "an engineer who becomes a technician can't get a draft back by repeating a request" {
  with_junction(ann => {
    (retrying, plan) = (ann.with_header("idempotency-key", "k"), json.encode(junction_plan()))
    _ = created(retrying.post("/intersections/1/versions", plan))
    _ = admin().put("/accounts/1/roles", `{"roles":["technician"]}`)
    repeated = retrying.post("/intersections/1/versions", plan)
    expect repeated.status() == 409 and not repeated.contains("ring1")
    expect ann.get("/versions/1").status() == 404
  })
}
