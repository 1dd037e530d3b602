import json
import keys
import tasks
import server/scenarios { TestClient }
import ./scenes {
  Edit, Street, add_junction, add_person, approve, created, draft, draft_and_submit, expect_refused,
  junction_plan, long_yellow, oak, reject, statuses, submit, with_junction, with_long_walk,
  with_oak, with_southbound,
}
import ./lifecycle { Status }
import ./timing { Timing }

with scenarios
with keys.Keys, KeyChecks = scenes.test_keys()

// Puts back the junction's cycle, crossings and conflicts, whichever of them has changed.
fn restore(ann: TestClient) {
  _ = ann.put("/corridors/1/cycle", `{"cycle":60}`)
  _ = ann.put("/movements/1/crossing", `{"length":21.6,"walking_speed":1.2}`)
  _ = ann.delete("/movements/4/crossing")
  _ = ann.delete("/intersections/1/conflicts/1/2")
  _ = ann.put("/intersections/1/conflicts/1/3", "")
}

test "whoever cut a crossing and unmarked a conflict can't approve the old timings again" {
  with_oak(street => {
    Street { ann, sam, rae, .. } = street
    expect Edit.shorten_crossing.send(sam).json_at("lapsed_version_ids") == "[1]"
    expect Edit.unmark_conflict.send(sam).status() == 200
    id = draft_and_submit(ann)
    expect approve(sam, id).text_at("code") == "own_work"
    expect statuses() == ["lapsed", "submitted"]
    expect approve(rae, id).json_at("contributor_ids") == "[1,2]"
  })
}

test "each kind of edit is its maker's work, until someone else approves a plan after it" {
  change = each(Edit.all)
  with_oak(street => {
    Street { ann, sam, rae, .. } = street
    expect change.send(sam).status() is 200 | 201
    restore(ann)
    expect approve(sam, draft_and_submit(ann)).text_at("code") == "own_work"
    expect approve(rae, draft_and_submit(ann)).json_at("contributor_ids") == "[1,2]"
    expect approve(sam, draft_and_submit(ann)).json_at("contributor_ids") == "[1]"
  })
}

test "a lapsed plan is the one to compare with, but isn't the last approval that work counts from" {
  with_oak(street => {
    Street { ann, sam, rae, .. } = street
    lapsed = created(approve(rae, draft_and_submit(sam, long_yellow())))
    expect ann.delete("/intersections/1/conflicts/2/3").json_at("lapsed_version_ids")
      == "[{lapsed}]"

    id = street.submit(street.draft(oak, :p2))
    expect rae.get("/versions/{id}/changes").int_at("from_version_id") == lapsed
    expect rae.get("/versions/{id}").json_at("contributor_ids") == "[1,2]"
    expect_refused(approve(sam, id), 403, "own_work")
  })
}

test "a movement that's added during a review is work on the version after that one" {
  with_oak(street => {
    Street { ann, sam, .. } = street
    waiting = draft_and_submit(ann)
    _ = created(Edit.add_bus.send(sam))
    expect approve(sam, waiting).text_at("status") == "approved"
    expect approve(sam, draft_and_submit(ann)).text_at("code") == "own_work"
  })
}

test "a cycle is its setter's work at an intersection that's added later" {
  is_changed = each(false, true)
  with_oak(street => {
    Street { ann, sam, rae, .. } = street
    corridor = created(
      if is_changed {
        ann.post("/corridors", `{"name":"High Street","cycle":90}`)
      } else {
        sam.post("/corridors", `{"name":"High Street","cycle":60}`)
      }
    )

    if is_changed { _ = sam.put("/corridors/{corridor}/cycle", `{"cycle":60}`) }
    elm = add_junction(ann, corridor, "Elm")
    id = created(ann.post("/intersections/{elm}/versions", json.encode(junction_plan(north: 4))))
    _ = submit(ann, id)
    expect approve(sam, id).text_at("code") == "own_work"
    expect approve(rae, id).json_at("contributor_ids") == "[1,2]"
  })
}

test "a request that changes nothing here isn't work on this plan" {
  with_oak(street => {
    Street { ann, sam, .. } = street
    restore(sam)
    expect sam.post("/intersections/1/movements", `{"name":"north"}`).status() == 409
    _ = add_junction(sam, 1, "Elm")
    expect approve(sam, draft_and_submit(ann)).json_at("contributor_ids") == "[1]"
  })
}

test "an edit that races with a draft and its review is never approved by its maker" {
  with_oak(street => {
    Street { ann, sam, .. } = street
    _ = simulate(only: [], () => tasks.map_index(2, i => if i == 0 {
      Edit.shorten_crossing.send(sam).status()
    } else {
      id = created(ann.post("/intersections/1/versions", json.encode(junction_plan())))
      _ = ann.post("/versions/{id}/submit", "")
      approve(sam, id).status()
    }))

    expect ann.get("/intersections/1").json_at("movements.0.crossing.length") == "2.00"
    expect not statuses().has("approved")
    expect approve(sam, draft_and_submit(ann)).text_at("code") == "own_work"
  })
}

test "nobody reviews a colleague's copy of their own timings, even after another plan's approval" {
  with_junction(ann => {
    (sam, rae) = (add_person("sam", [:engineer, :reviewer]), add_person("rae", [:reviewer]))
    _ = created(reject(rae, draft_and_submit(sam)))
    _ = created(approve(rae, draft_and_submit(ann, with_southbound(32, 3, 0))))

    id = draft_and_submit(ann)
    for refused in [approve(sam, id), reject(sam, id)] {
      expect refused.status() == 403 and refused.text_at("code") == "own_work"
    }

    expect approve(rae, id).json_at("contributor_ids") == "[1,2]"
    expect approve(sam, draft_and_submit(ann, with_long_walk(17, 3, 15))).json_at("contributor_ids")
      == "[1]"
  })
}

fn contributors_to(ann: TestClient, timing: Timing) -> Text {
  ann.post("/intersections/1/versions", json.encode(timing)).json_at("contributor_ids")
}

test "timings stay their author's, whatever became of that version" {
  status = each(Status.replaced, :rejected, :lapsed, :superseded, :approved)
  with_oak(street => {
    Street { ann, sam, rae, .. } = street
    own = junction_plan(25, 25)
    id = draft_and_submit(sam, own)
    match status {
      :rejected => _ = reject(rae, id)
      :lapsed => _ = Edit.unmark_conflict.send(ann)
      :superseded | :approved => _ = approve(rae, id)
      else => {}
    }

    if status != :approved { _ = created(approve(rae, draft_and_submit(ann))) }
    expect statuses()[1] == status.name

    // Sam may have been a contributor to Ann's usual plan, but he never drafted it.
    expect contributors_to(ann, own) == "[1,2]" and contributors_to(ann, junction_plan()) == "[1]"
  })
}

test "timings that differ in any field, in their order or in their rings aren't the same" {
  with_oak(street => {
    Street { ann, sam, rae, .. } = street
    _ = created(Edit.add_bus.send(ann))
    _ = created(approve(rae, draft_and_submit(sam, scenes.split_plan())))
    for near in scenes.near_copies() { expect contributors_to(ann, near) == "[1]" }

    expect contributors_to(ann, scenes.split_plan()) == "[1,2]"
  })
}

test "whoever drafts the same timings at the same time as a colleague can't approve them later" {
  with_oak(street => {
    Street { ann, sam, rae, .. } = street
    (engineers, own) = ([ann, sam], junction_plan(25, 25))
    _ = simulate(only: [], () => tasks.map_index(2, i => draft(engineers[i], own)))
    _ = created(approve(rae, draft_and_submit(ann)))
    expect approve(sam, draft_and_submit(ann, own)).text_at("code") == "own_work"
  })
}
