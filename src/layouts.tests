import keys
import server/scenarios
import ./scenes { add_junction, add_person, with_junction }

with scenarios
with keys.Keys, KeyChecks = scenes.test_keys()

test "an intersection shows its movements and their conflicts" {
  with_junction(ann => {
    layout = add_person("tom", [:technician]).get("/intersections/1")
    expect layout.json_at("movements.0")
      == `{"id":1,"name":"north","crossing":{"length":21.60,"walking_speed":1.20}}`
    expect layout.json_at("movements.1") == `{"id":2,"name":"south"}`
    expect layout.json_at("conflicts")
      == `[{"first_id":1,"second_id":3},{"first_id":2,"second_id":3}]`
    expect ann.get("/intersections/2").status() == 404
  })
}

test "a conflict is the same whichever movement is named first" {
  with_junction(ann => {
    expect ann.put("/intersections/1/conflicts/3/1", "").status() == 200
    expect ann.get("/intersections/1").int_at("conflicts.size") == 2
    expect ann.delete("/intersections/1/conflicts/3/1").status() == 200
    expect ann.delete("/intersections/1/conflicts/1/3").status() == 404
    expect ann.get("/intersections/1").json_at("conflicts") == `[{"first_id":2,"second_id":3}]`
  })
}

test "a conflict is between two movements of one intersection" {
  with_junction(ann => {
    _ = add_junction(ann, 1, "Elm")
    expect ann.put("/intersections/1/conflicts/1/1", "").status() == 400
    expect ann.put("/intersections/1/conflicts/1/4", "").status() == 404
    expect ann.put("/intersections/2/conflicts/1/2", "").status() == 404
  })
}

test "a movement needs its own name, a crossing that can be walked, and room" {
  with_junction(ann => {
    path = "/intersections/1/movements"
    expect ann.post(path, `{"name":"north"}`).text_at("code") == "name_taken"
    expect ann.post(path, `{"name":"x","crossing":{"length":9,"walking_speed":0}}`).status() == 400
    expect ann.post(path, `{"name":"x","crossing":{"length":9}}`).status() == 400

    for n in 4..=65 {
      expect ann.post(path, "\{\"name\":\"{n}\"}").status() == if n <= 64 { 201 } else { 409 }
    }
  })
}
