import json
import keys
import server/scenarios
import ./scenes {
  add_junction, add_person, approve, draft, draft_and_submit, junction_plan, reject, with_junction,
}

with scenarios
with keys.Keys, KeyChecks = scenes.test_keys()

test "a technician sees the approved version, and no other" {
  with_junction(ann => {
    (rae, tom) = (add_person("rae", [:reviewer]), add_person("tom", [:technician]))
    first = draft_and_submit(ann)
    expect tom.get("/intersections/1/approved").status() == 404
    expect tom.get("/versions/{first}").status() == 404

    _ = approve(rae, first)
    second = draft_and_submit(ann, junction_plan(25, 25))
    expect tom.get("/intersections/1/approved").json_at("timing") == json.encode(junction_plan())
    expect tom.get("/versions?status=submitted").int_at("items.size") == 0

    _ = approve(rae, second)
    third = draft(ann)
    expect [first, second, third].map(id => tom.get("/versions/{id}").status()) == [404, 200, 404]
    expect tom.get("/versions").int_at("items.size") == 1
    expect tom.get("/intersections/1/approved").int_at("id") == second
  })
}

test "engineers and reviewers see the whole history, and can filter it" {
  with_junction(ann => {
    (rae, elm) = (add_person("rae", [:reviewer]), add_junction(ann, 1, "Elm"))
    rejected = draft_and_submit(ann)
    _ = reject(rae, rejected, "Too short.")
    waiting = draft_and_submit(ann)
    _ = ann.post("/intersections/{elm}/versions", json.encode(junction_plan(north: 4)))

    expect ann.get("/versions/{rejected}").text_at("review.comment") == "Too short."
    expect rae.get("/versions").int_at("items.size") == 3
    expect rae.get("/versions?intersection_id=1").int_at("items.size") == 2
    expect rae.get("/versions?status=submitted").int_at("items.0.id") == waiting
    expect rae.get("/versions?status=lost").status() == 400
  })
}
