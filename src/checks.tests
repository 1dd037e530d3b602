import keys
import server/scenarios
import ./scenes { add_junction, junction_plan, with_junction }

with scenarios
with keys.Keys, KeyChecks = scenes.test_keys()

test "a plan is checked against its intersection's cycle, crossings and conflicts" {
  with_junction(ann => {
    path = "/intersections/1/check"
    expect ann.post(path, json.encode(junction_plan(20, 30))).body == `{"is_safe":true,"faults":[]}`
    expect ann.post(path, json.encode(junction_plan(30, 21))).json_at("faults.0")
      == `{"rule":"wrong_total","message":"Ring 1 takes 61.0 s, but the cycle is 60.0 s.",`
        + `"ring":1,"total":61.0,"cycle":60.0}`

    short = ann.post(path, json.encode(junction_plan(19.9, 30.1)))
    expect short.json_at("is_safe") == "false" and short.int_at("faults.size") == 1
    expect short.text_at("faults.0.rule") == "short_clearance"

    _ = ann.put("/intersections/1/conflicts/1/2", "")
    expect ann.post(path, json.encode(junction_plan())).text_at("faults.0.rule") == "overlap"
  })
}

test "a plan can't use another intersection's movements" {
  with_junction(ann => {
    elm = add_junction(ann, 1, "Elm")
    report = ann.post("/intersections/{elm}/check", json.encode(junction_plan()))
    expect report.text_at("faults.0.rule") == "unknown_movement"
    expect ann.post("/intersections/9/check", json.encode(junction_plan())).status() == 404
  })
}

test "a time that's negative, too fine or misspelled is refused" {
  with_junction(ann => {
    plan = json.encode(junction_plan())
    for (good, bad) in [
      (`"yellow":3.0`, `"yellow":-3.0`),
      (`"yellow":3.0`, `"yellow":3.04`),
      (`"green":20.0`, `"green":0`),
      (`"walk":7.0`, `"walk":0`),
      (`"barrier_after"`, `"barier_after"`),
    ] {
      expect ann.post("/intersections/1/check", plan.replace(good, bad)).status() == 400
    }
  })
}
