import keys
import server/scenarios { TestClient }
import ./scenes {
  add_junction, add_person, approve, created, draft_and_submit, junction_plan, retimed, statuses,
  submit, with_junction, with_long_walk, with_southbound,
}
import ./timing { Seconds }

with scenarios
with keys.Keys, KeyChecks = scenes.test_keys()

test "a plan is checked against its intersection's cycle, crossings and conflicts" {
  with_junction(ann => {
    path = "/intersections/1/check"
    expect ann.post(path, json.encode(junction_plan(20, 30))).body == `{"is_safe":true,"faults":[]}`
    expect ann.post(path, json.encode(junction_plan(30, 21))).json_at("faults.0")
      == `{"rule":"wrong_total","message":"Ring 1 takes 61.0 s, but the cycle is 60.0 s.",`
        + `"ring":1,"total":61.0,"cycle":60.0}`

    short = ann.post(path, json.encode(junction_plan(19.9, 30.1)))
    expect short.json_at("is_safe") == "false" and short.int_at("faults.size") == 1
    expect short.text_at("faults.0.rule") == "short_clearance"

    _ = ann.put("/intersections/1/conflicts/1/2", "")
    expect ann.post(path, json.encode(junction_plan())).text_at("faults.0.rule") == "overlap"
  })
}

// Returns the faults that the check lists, as JSON. Drafting the plan has to save it if there are
// none, and otherwise has to list the same ones and save nothing.
fn check_and_draft(ann: TestClient, timing: Timing) -> Text {
  (plan, before) = (json.encode(timing), statuses())
  listed = ann.post("/intersections/1/check", plan).json_at("faults")
  drafted = ann.post("/intersections/1/versions", plan)
  if listed == "[]" {
    expect drafted.status() == 201
  } else {
    expect drafted.status() == 422 and drafted.json_at("faults") == listed and statuses() == before
  }

  listed
}

test "every phase needs 3 s of yellow, though it needs no all-red" {
  with_junction(ann => {
    expect check_and_draft(ann, with_southbound(32, 3, 0)) == "[]"

    short = check_and_draft(ann, with_southbound(30.1, 2.9, 2))
    expect short
      == `[{"rule":"short_yellow",`
        + `"message":"A phase needs at least 3.0 s of yellow, but phase 1 of ring 2 has 2.9 s.",`
        + `"in_phase":{"ring":2,"phase":1,"movement_id":2},"yellow":2.9,"minimum":3.0}]`
    expect check_and_draft(ann, with_southbound(35, 0, 0)) == short.replace("2.9", "0.0")
  })
}

test "a walk signal may last as long as its green, but no longer" {
  with_junction(ann => {
    expect check_and_draft(ann, with_long_walk(17, 3, 15)) == "[]"
    expect check_and_draft(ann, with_long_walk(16.9, 3, 15.1))
      == `[{"rule":"walk_outlasts_green",`
        + `"message":"The 17.0 s walk signal outlasts the 16.9 s green in phase 1 of ring 1.",`
        + `"in_phase":{"ring":1,"phase":1,"movement_id":1},"walk":17.0,"green":16.9}]`
  })
}

// The fault for the side street's phase in ring 1, and this phase of ring 2.
fn side_street_disagrees(phase: Int, from: Seconds, until: Seconds) -> Text {
  json.object()
    .put("rule", "rings_disagree")
    .put(
      "message",
      "Movement 3 has both phase 2 of ring 1 and phase {phase} of ring 2 from {from} s to "
        + "{until} s, so they have to start together and have the same times.",
    )
    .object("first", json.object().put("ring", 1).put("phase", 2).put("movement_id", 3))
    .object("second", json.object().put("ring", 2).put("phase", phase).put("movement_id", 3))
    .put("from", from)
    .put("until", until)
    .finish()
}

test "there's a fault for each pair of phases that disagree about a movement" {
  with_junction(ann => {
    var timing = junction_plan()
    (south, side) = (timing.ring2[0], timing.ring2[1])
    timing.ring2 = [south, retimed(side, 10, 3, 12)]
    expect check_and_draft(ann, timing) == "[{side_street_disagrees(2, 35, 60)}]"

    timing.ring2 = [south, retimed(side, 5, 3, 2), retimed(side, 10, 3, 2)]
    expect check_and_draft(ann, timing)
      == "[{side_street_disagrees(2, 35, 45)},{side_street_disagrees(3, 45, 60)}]"
  })
}

test "a movement with a crossing or a conflict needs a phase" {
  with_junction(ann => {
    usual = junction_plan()
    north = check_and_draft(ann, Timing { ring1: usual.ring2, ring2: usual.ring2 })
    expect north
      == `[{"rule":"unserved_movement",`
        + `"message":"Movement 1 has a crossing or a conflict, so it needs a phase.","movement_id":1}]`
    expect check_and_draft(ann, Timing { ring1: usual.ring1, ring2: usual.ring1 })
      == north.replace("1", "2")
  })
}

test "a plan can't use another intersection's movements" {
  with_junction(ann => {
    elm = add_junction(ann, 1, "Elm")
    report = ann.post("/intersections/{elm}/check", json.encode(junction_plan()))
    expect report.text_at("faults.0.rule") == "unknown_movement"
    expect ann.post("/intersections/9/check", json.encode(junction_plan())).status() == 404
  })
}

test "a time that's negative, too fine or misspelled is refused" {
  with_junction(ann => {
    plan = json.encode(junction_plan())
    for (good, bad) in [
      (`"yellow":3.0`, `"yellow":-3.0`),
      (`"yellow":3.0`, `"yellow":3.04`),
      (`"green":20.0`, `"green":0`),
      (`"walk":7.0`, `"walk":0`),
      (`"barrier_after"`, `"barier_after"`),
    ] {
      expect ann.post("/intersections/1/check", plan.replace(good, bad)).status() == 400
    }
  })
}

test "a reviewer learns which of a corridor's approved plans fail under another cycle" {
  with_junction(ann => {
    rae = add_person("rae", [:reviewer])
    (_, approved) =
      (approve(rae, draft_and_submit(ann)), approve(rae, draft_and_submit(ann)).int_at("id"))

    // Elm's plan is only submitted, and Ash is on another corridor.
    other_corridor = created(ann.post("/corridors", `{"name":"High Street","cycle":60}`))
    for (corridor, name, north) in [(1, "Elm", 4), (other_corridor, "Ash", 7), (1, "Fir", 10)] {
      path = "/intersections/{add_junction(ann, corridor, name)}/versions"
      id = created(ann.post(path, json.encode(junction_plan(north: north))))
      _ = submit(ann, id)
      if name != "Elm" { _ = approve(rae, id) }
    }

    before = statuses()
    for cycle in ["59.9", "90.0"] {
      report = rae.get("/corridors/1/cycle-check?cycle={cycle}")
      expect report.int_at("failing.size") == 2 and report.int_at("passing.size") == 0
      expect report.int_at("failing.0.version_id") == approved
      expect report.text_at("failing.1.intersection_name") == "Fir"
      expect report.text_at("failing.0.faults.1.message")
        == "Ring 2 takes 60.0 s, but the cycle is {cycle} s."
    }

    same = rae.get("/corridors/1/cycle-check?cycle=60")
    expect same.int_at("failing.size") == 0 and same.int_at("passing.size") == 2
    expect statuses() == before and rae.get("/corridors/1").json_at("cycle") == "60.0"
  })
}

test "the report says whether a cycle is too short for any greens" {
  with_junction(ann => {
    _ = approve(add_person("rae", [:reviewer]), draft_and_submit(ann))
    for cycle in ["30", "30.1", "60", "90"] {
      report = ann.get("/corridors/1/cycle-check?cycle={cycle}")
      list = if cycle == "60" { "passing" } else { "failing" }
      expect report.json_at("{list}.0.shortest_cycle") == "30.1"
      expect report.json_at("{list}.0.too_short") == json.encode(cycle == "30")
    }
  })
}

test "a long all-red in either ring raises the shortest cycle" {
  var northbound = junction_plan()
  northbound.ring1[0] = retimed(northbound.ring1[0], 10, 3, 22)
  with_junction(ann => {
    rae = add_person("rae", [:reviewer])
    for (timing, floor) in [(northbound, "37.1"), (with_southbound(5, 3, 27), "35.2")] {
      _ = created(approve(rae, draft_and_submit(ann, timing)))
      expect rae.get("/corridors/1/cycle-check?cycle=60").json_at("passing.0.shortest_cycle")
        == floor
    }
  })
}

test "asking about a cycle takes a real corridor, a real cycle, and more than a technician" {
  with_junction(ann => {
    expect ann.get("/corridors/1/cycle-check?cycle=90").json_at("failing") == "[]"
    expect ann.get("/corridors/2/cycle-check?cycle=90").status() == 404
    for query in ["", "?cycle=0", "?cycle=90.05", "?cycle=long"] {
      expect ann.get("/corridors/1/cycle-check{query}").status() == 400
    }

    expect add_person("tom", [:technician]).get("/corridors/1/cycle-check?cycle=90").status() == 403
  })
}
