// No reply gives a hidden version away. Most of these play a scene twice, with a difference that
// only hidden versions show. A technician then calls every route, including any that's added later,
// and has to get the same bytes both times.
import json
import keys
import server/scenarios { Reply }
import server/two_worlds
import ./scenes {
  Street, admin, approve, created, draft, draft_and_submit, junction_plan, reject, statuses, submit,
  with_junction, with_server,
}
import ./lifecycle { Status }
import ./timing { PositiveInterval, Timing }
import ./writes

with scenarios
with keys.Keys, KeyChecks = scenes.test_keys()

// Trying each route that saves would take two more servers, and minutes in all. A technician is
// refused them before any row is read, which main.tests checks, and `try_writes` sends those on
// versions.
fn in_two_worlds(scene: concurrent fn(edit two_worlds.Worlds)) {
  two_worlds.run(with_server, scene, except: writes.routes)
}

// Has each world also read the paths that could give a version away.
fn watched_street(edit worlds: two_worlds.Worlds) -> Street {
  street = Street.new()
  worlds.also_get(Status.all.map(status => "/versions?intersection_id=1&status={status}"))
  worlds.also_get([
    "/versions/1", "/versions/2", "/versions/3", "/versions?limit=1",
    "/corridors/1/cycle-check?cycle=90",
  ])
  worlds.also_get(
    ["1/changes?from=2", "2/changes", "2/changes?from=1", "3/changes", "3/changes?from=1"].map(
      path => "/versions/{path}"
    )
  )
  street
}

// Saves a version and takes it to this status, and leaves the layout as it was. One that's to be
// superseded is only approved so far.
fn Street.save(self, status: Status, timing: Timing, comment: Str) -> Reply {
  id = if status is :draft | :replaced {
    draft(@ann, timing)
  } else {
    draft_and_submit(@ann, timing)
  }

  match status {
    :draft | :submitted => {}
    :staged => panic("an everyday version is never staged")
    :replaced => _ = draft(@ann, timing)
    :rejected => _ = created(reject(@rae, id, comment))
    :approved | :superseded => _ = created(approve(@rae, id, comment))
    :lapsed => {
      _ = created(approve(@rae, id, comment))
      _ = @ann.delete("/intersections/1/conflicts/1/3")
      _ = @ann.put("/intersections/1/conflicts/1/3", "")
    }
  }

  @ann.get("/versions/{id}")
}

fn Street.try_writes(self) {
  for id in 1..=3 {
    _ = @tom.post("/versions/{id}/submit", "")
    _ = approve(@tom, id)
  }

  _ = @tom.post("/intersections/1/versions", json.encode(junction_plan()))
  _ = @tom.delete("/intersections/1/conflicts/1/3")
}

test "a technician can't tell that there's a version in progress, a rejected one or a lapsed one" {
  set_time_limit(2m)
  status = each(Status.draft, :submitted, :replaced, :rejected, :lapsed)

  // A technician does see an approval end.
  follows_approved = status != :lapsed and each(false, true)
  in_two_worlds(worlds => {
    street = watched_street(edit worlds)
    if follows_approved { _ = street.save(:approved, junction_plan(), "Fine.") }
    _ = worlds.secretly(
      owner: street.ann,
      outsiders: [street.tom],
      () => street.save(status, junction_plan(21, 29), "Too short."),
    )
    street.try_writes()
  })
}

test "a technician can't tell what the versions before the approved one said" {
  set_time_limit(2m)
  status = each(Status.replaced, :rejected, :superseded, :lapsed)
  in_two_worlds(worlds => {
    street = watched_street(edit worlds)
    _ = worlds.secretly_either(
      owner: street.ann,
      outsiders: [street.tom],
      () => street.save(status, junction_plan(21, 29), "Short."),
      () => street.save(status, junction_plan(39, 11), "Long."),
    )
    _ = street.save(:approved, junction_plan(), "Fine.")
    street.try_writes()
    expect statuses()[0] == status.name
  })
}

// Approves a version under this crossing, and then puts the usual one back.
fn Street.approve_under(self, crossing: Str) -> Reply {
  _ = @ann.put("/movements/1/crossing", crossing)
  id = @save(:approved, junction_plan(), "Fine.").int_at("id")
  _ = @ann.put("/movements/1/crossing", `{"length":21.6,"walking_speed":1.2}`)
  @ann.get("/versions/{draft(@ann)}/changes?from={id}")
}

test "a technician can't tell what layout the version before the approved one was drafted under" {
  set_time_limit(2m)
  in_two_worlds(worlds => {
    street = watched_street(edit worlds)
    worlds.also_get(["/versions/3/changes?from=3"])
    _ = worlds.secretly_either(
      owner: street.ann,
      outsiders: [street.tom],
      () => street.approve_under(`{"length":20,"walking_speed":1.2}`),
      () => street.approve_under(`{"length":10,"walking_speed":1.2}`),
    )
    _ = street.save(:approved, junction_plan(), "Fine.")
  })
}

test "a technician can't tell that someone's hidden version had the approved timings" {
  set_time_limit(2m)
  in_two_worlds(worlds => {
    street = watched_street(edit worlds)
    sam = street.sam
    _ = worlds.secretly_either(
      owner: sam,
      outsiders: [street.tom],
      () => sam.post("/intersections/1/versions", json.encode(junction_plan())),
      () => sam.post("/intersections/1/versions", json.encode(junction_plan(39, 11))),
    )
    _ = street.save(:superseded, junction_plan(21, 29), "Fine.")
    _ = street.save(:approved, junction_plan(), "Fine.")
    expect street.tom.get("/intersections/1/approved").json_at("contributor_ids") == "[1]"
  })
}

// Opens a retiming for a plan with this much green on the main street, and stages that.
fn Street.stage_with(self, main_green: PositiveInterval, is_cancelled: Bool) -> Reply {
  _ = created(
    @ann.post("/corridors/1/retimings", json.object().put("cycle", main_green + 40).finish())
  )
  plan = json.encode(junction_plan(main_green, 30))
  id = created(@ann.post("/retimings/1/intersections/1/versions", plan))
  _ = created(approve(@rae, submit(@ann, id), "Fine."))
  if is_cancelled { _ = @ann.post("/retimings/1/cancel", "") }
  @ann.get("/versions/{id}")
}

test "a technician can't tell that a plan is staged, or that a retiming was cancelled" {
  set_time_limit(2m)
  is_cancelled = each(false, true)
  in_two_worlds(worlds => {
    street = watched_street(edit worlds)
    worlds.also_get(["/versions?retiming_id=1", "/retimings/1"])
    _ = street.save(:approved, junction_plan(), "Fine.")
    _ = worlds.secretly(
      owner: street.ann,
      outsiders: [street.tom],
      () => street.stage_with(50, is_cancelled),
    )
    _ = (scenes.activate(street.tom), street.tom.post("/retimings/1/cancel", ""))
    _ = scenes.draft_retimed(street.tom, scenes.oak, :p)
  })
}

test "an everyday approval doesn't tell a technician a retiming's cycle or timings" {
  set_time_limit(2m)
  in_two_worlds(worlds => {
    street = watched_street(edit worlds)
    worlds.also_get(["/versions?retiming_id=1", "/retimings/1"])
    _ = worlds.secretly_either(
      owner: street.ann,
      outsiders: [street.tom],
      () => street.stage_with(50, false),
      () => street.stage_with(70, false),
    )
    _ = street.save(:approved, junction_plan(), "Fine.")
  })
}

test "an engineer who becomes a technician can't get a draft back by repeating a request" {
  with_junction(ann => {
    (retrying, plan) = (ann.with_header("idempotency-key", "k"), json.encode(junction_plan()))
    _ = created(retrying.post("/intersections/1/versions", plan))
    _ = admin().put("/accounts/1/roles", `{"roles":["technician"]}`)
    repeated = retrying.post("/intersections/1/versions", plan)
    expect repeated.status() == 409 and not repeated.contains("ring1")
    expect ann.get("/versions/1").status() == 404
  })
}
