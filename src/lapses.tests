import json
import keys
import tasks
import server/scenarios
import ./scenes {
  Edit, add_junction, add_person, approve, created, draft, draft_and_submit, elm, junction_plan,
  oak, statuses, with_junction, with_street,
}

with scenarios
with keys.Keys, KeyChecks = scenes.test_keys()

const lapsing_edits: List<Edit> = Edit.all.filter(change => change != :add_bus)

test "a change to what a plan was checked against ends its approval and its review" {
  change = each(lapsing_edits)
  with_junction(ann => {
    (rae, tom) = (add_person("rae", [:reviewer]), add_person("tom", [:technician]))
    _ = approve(rae, draft_and_submit(ann))
    waiting = draft_and_submit(ann)

    expect change.send(ann).json_at("lapsed_version_ids") == "[1,2]"
    expect statuses() == ["lapsed", "lapsed"]
    expect tom.get("/intersections/1/approved").status() == 404
    expect approve(rae, waiting).status() == 409

    // The same timings are now judged by the new facts.
    again = ann.post("/intersections/1/versions", json.encode(junction_plan()))
    expect again.status() == if change is :shorten_crossing | :unmark_conflict { 201 } else { 422 }
  })
}

test "where a plan has lapsed, a technician gets a plain 404, and the cycle report lists nothing" {
  with_street(street => {
    _ = street.ann.delete("/intersections/1/conflicts/2/3")
    for (cycle, listed, empty) in [(60, "passing", "failing"), (90, "failing", "passing")] {
      report = street.rae.get("/corridors/1/cycle-check?cycle={cycle}")
      expect report.int_at("{listed}.size") == 1 and report.json_at(empty) == "[]"
      expect report.int_at("{listed}.0.intersection_id") == elm
    }

    lapsed = street.tom.get("/intersections/1/approved")
    unknown = street.tom.get("/intersections/99/approved")
    expect lapsed.status() == 404 and unknown.status() == 404 and lapsed.body == unknown.body
  })
}

test "each of those changes also lapses a staged version" {
  change = each(lapsing_edits)
  with_street(street => {
    _ = scenes.open_retiming(street.ann)
    _ = (street.stage(oak), street.stage(elm))
    lapsed = change.send(street.ann).json_at("lapsed_version_ids")
    status = street.ann.get("/retimings/1").text_at("status")
    if change == :cycle {
      expect lapsed == "[1,2,3,4]" and status == "cancelled"
    } else {
      expect lapsed == "[1,3]" and status == "open" and street.missing() == "[1]"
    }
  })
}

test "a request that changes none of that leaves an approval alone" {
  with_junction(ann => {
    _ = approve(add_person("rae", [:reviewer]), draft_and_submit(ann))
    for reply in [
      ann.put("/corridors/1/cycle", `{"cycle":60.0}`),
      ann.put("/movements/1/crossing", `{"length":21.6,"walking_speed":1.2}`),
      ann.delete("/movements/2/crossing"),
      ann.put("/intersections/1/conflicts/3/1", ""),
    ] {
      expect reply.json_at("lapsed_version_ids") == "[]"
    }

    expect ann.delete("/intersections/1/conflicts/1/2").status() == 404
    _ = created(ann.post("/intersections/1/movements", `{"name":"bus"}`))
    expect statuses() == ["approved"]
  })
}

test "a new movement ends an approval only if it has a crossing" {
  with_junction(ann => {
    (tom, plan) = (add_person("tom", [:technician]), json.encode(junction_plan()))
    _ = approve(add_person("rae", [:reviewer]), draft_and_submit(ann))

    bus = ann.post("/intersections/1/movements", `{"name":"bus"}`)
    expect bus.status() == 201 and bus.body == `{"id":4,"name":"bus","lapsed_version_ids":[]}`
    expect ann.post("/intersections/1/check", plan).json_at("is_safe") == "true"
    expect tom.get("/intersections/1/approved").int_at("id") == 1

    trail = Edit.add_crossing.send(ann)
    expect trail.status() == 201
    expect trail.body
      == `{"id":5,"name":"trail","crossing":{"length":9.00,"walking_speed":1.20},`
        + `"lapsed_version_ids":[1]}`
    expect tom.get("/intersections/1/approved").status() == 404

    refused = ann.post("/intersections/1/versions", plan)
    expect refused.status() == 422 and refused.int_at("faults.size") == 1
    expect refused.text_at("faults.0.rule") == "unserved_movement"
    expect refused.int_at("faults.0.movement_id") == 5

    // That's how a movement that was added by mistake is retired.
    _ = ann.delete("/movements/5/crossing")
    expect ann.post("/intersections/1/versions", plan).status() == 201
  })
}

test "a crossing that there's no room for lapses nothing" {
  with_junction(ann => {
    _ = draft(ann)
    for n in 4..=64 {
      _ = created(ann.post("/intersections/1/movements", "\{\"name\":\"{n}\"}"))
    }

    expect Edit.add_crossing.send(ann).status() == 409 and statuses() == ["draft"]
  })
}

test "a layout's change reaches its own intersection, and a cycle's its own corridor" {
  with_junction(ann => {
    other_corridor = created(ann.post("/corridors", `{"name":"High Street","cycle":60}`))
    (near, far) = (add_junction(ann, 1, "Elm"), add_junction(ann, other_corridor, "Ash"))
    _ = draft(ann)
    _ = ann.post("/intersections/{near}/versions", json.encode(junction_plan(north: 4)))
    _ = ann.post("/intersections/{far}/versions", json.encode(junction_plan(north: 7)))

    _ = Edit.mark_conflict.send(ann)
    expect statuses() == ["lapsed", "draft", "draft"]
    _ = Edit.cycle.send(ann)
    expect statuses() == ["lapsed", "lapsed", "draft"]
  })
}

test "a lapsed plan is still its author's work when a colleague drafts it again" {
  with_junction(ann => {
    (sam, rae) = (add_person("sam", [:engineer, :reviewer]), add_person("rae", [:reviewer]))
    _ = approve(rae, draft_and_submit(sam))
    _ = Edit.unmark_conflict.send(ann)
    id = draft_and_submit(ann)
    expect approve(sam, id).text_at("code") == "own_work"
    expect approve(rae, id).text_at("status") == "approved"
  })
}

test "an approval or a draft that races with a change never outlives it" {
  change = each(Edit.cycle, Edit.lengthen_crossing, Edit.mark_conflict, Edit.add_crossing)
  with_junction(ann => {
    (rae, id) = (add_person("rae", [:reviewer]), draft_and_submit(ann))
    replies = simulate(only: [], () => tasks.map_index(3, i => match i {
      0 => approve(rae, id).status()
      1 => ann.post("/intersections/1/versions", json.encode(junction_plan())).status()
      else => change.send(ann).status()
    }))

    expect replies[0] is 201 | 409 and replies[1] is 201 | 422
    expect replies[2] == if change == :add_crossing { 201 } else { 200 }
    expect statuses().all(status => status == "lapsed" or status == "replaced")
  })
}
