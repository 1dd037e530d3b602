import keys
import server/scenarios { anonymous }
import ./scenes { add_person, admin, created, with_server }

with scenarios
with keys.Keys, KeyChecks = scenes.test_keys()

const main_street: Str = `{"name":"Main Street","cycle":60}`

test "an engineer adds a corridor and its intersections, which a technician can read" {
  with_server(() => {
    (ann, tom) = (add_person("ann", [:engineer]), add_person("tom", [:technician]))
    id = created(ann.post("/corridors", main_street))
    expect ann.post("/corridors", main_street).text_at("code") == "name_taken"

    _ = created(ann.post("/corridors/{id}/intersections", `{"name":"Oak"}`))
    expect ann.post("/corridors/{id}/intersections", `{"name":"Oak"}`).status() == 409
    expect ann.post("/corridors/99/intersections", `{"name":"Elm"}`).status() == 404

    expect tom.get("/corridors").json_at("items") == `[{"id":1,"name":"Main Street","cycle":60.0}]`
    expect tom.get("/corridors/{id}").json_at("intersections")
      == `[{"id":1,"corridor_id":1,"name":"Oak"}]`
    expect tom.post("/corridors", main_street).status() == 403
  })
}

test "a cycle is a positive number of tenths of a second" {
  with_server(() => {
    ann = add_person("ann", [:engineer])
    for cycle in ["0", "-60", "60.05", "3600.1", "1e30", "null"] {
      expect ann.post("/corridors", `{"name":"Main","cycle":` + cycle + "}").status() == 400
    }
  })
}

test "reading takes a role, and losing it counts at once" {
  with_server(() => {
    tom = add_person("tom", [:technician])
    expect tom.get("/corridors").status() == 200
    _ = admin().put("/accounts/1/roles", `{"roles":[]}`)
    expect tom.get("/corridors").status() == 403
    expect admin().get("/corridors").status() == 403
    expect anonymous().get("/corridors").status() == 401
  })
}

test "a corridor has at most 200 intersections" {
  with_server(() => {
    ann = add_person("ann", [:engineer])
    _ = ann.post("/corridors", `{"name":"Main Street","cycle":60}`)
    for n in 1..=199 {
      _ = ann.post("/corridors/1/intersections", "\{\"name\":\"{n}\"}")
    }

    expect ann.post("/corridors/1/intersections", `{"name":"Oak"}`).status() == 201
    expect ann.post("/corridors/1/intersections", `{"name":"Elm"}`).status() == 409
  })
}
