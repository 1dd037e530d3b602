import json
import keys
import tasks
import server/scenarios
import ./scenes { add_person, draft, junction_plan, statuses, with_junction }

with scenarios
with keys.Keys, KeyChecks = scenes.test_keys()

const path: Str = "/intersections/1/versions"

test "a safe plan is saved just as it was sent, and an edit is a new version" {
  with_junction(ann => {
    _ = draft(ann)
    plan = json.encode(junction_plan(24.5, 25.5))
    saved = ann.post(path, plan)
    expect saved.json_at("timing") == plan and saved.int_at("number") == 2
    expect statuses() == ["replaced", "draft"]
  })
}

test "an unsafe plan is refused with all of its faults, and changes nothing" {
  with_junction(ann => {
    _ = draft(ann)
    refused = ann.post(path, json.encode(junction_plan(19, 20)))
    expect refused.status() == 422 and refused.text_at("code") == "unsafe_plan"
    expect refused.int_at("faults.size") == 3
    expect [0, 1, 2].map(i => refused.text_at("faults.{i}.rule"))
      == ["wrong_total", "wrong_total", "short_clearance"]
    expect statuses() == ["draft"]
  })
}

test "versions that are drafted at once get a number each" {
  with_junction(ann => {
    engineers = [ann, add_person("bo", [:engineer]), add_person("cy", [:engineer])]
    plan = json.encode(junction_plan())
    numbers = tasks.map_index(3, i => engineers[i].post(path, plan).int_at("number"))
    expect numbers.sorted() == [1, 2, 3]
    expect statuses() == ["replaced", "replaced", "draft"]
  })
}

test "a retry doesn't draft twice, even if a reply is lost" {
  with_junction(ann => {
    (retrying, plan) = (ann.with_header("idempotency-key", "k"), json.encode(junction_plan()))
    _ = simulate(only: [:lost_reply], () => retrying.post(path, plan))
    expect retrying.post(path, plan).int_at("number") == 1
    expect statuses() == ["draft"]
  })
}

test "only its author submits a version, and only while it's a draft" {
  with_junction(ann => {
    (first, second) = (draft(ann), draft(ann))
    expect add_person("bo", [:engineer]).post("/versions/{second}/submit", "").status() == 403
    expect ann.post("/versions/{first}/submit", "").text_at("code") == "not_draft"
    expect ann.post("/versions/{second}/submit", "").status() == 200
    expect ann.post("/versions/{second}/submit", "").status() == 409
    expect statuses() == ["replaced", "submitted"]
  })
}
