import keys
import tasks
import server/scenarios
import ./scenes { add_junction, created, expect_refused, open_retiming, with_street }

with scenarios
with keys.Keys, KeyChecks = scenes.test_keys()

test "a corridor has one open retiming at a time, for a cycle that it doesn't have" {
  with_street(street => {
    (ann, path) = (street.ann, "/corridors/1/retimings")
    opened = ann.post(path, `{"cycle":90}`)
    expect opened.status() == 201 and street.rae.get("/retimings/1").body == opened.body
    expect opened.body
      == `{"id":1,"corridor_id":1,"cycle":90.0,"opener_id":1,"status":"open",`
        + `"missing_intersection_ids":[1,2]}`
    expect_refused(ann.post(path, `{"cycle":100}`), 409, "retiming_open")
    expect_refused(ann.post(path, `{"cycle":60}`), 409, "retiming_open")

    cancelled = street.sam.post("/retimings/1/cancel", "")
    expect cancelled.status() == 200
    expect cancelled.body
      == `{"id":1,"corridor_id":1,"cycle":90.0,"opener_id":1,"status":"cancelled",`
        + `"missing_intersection_ids":[],"lapsed_version_ids":[]}`
    expect_refused(ann.post("/retimings/1/cancel", ""), 409, "not_open")

    expect_refused(ann.post(path, `{"cycle":60}`), 409, "same_cycle")
    expect ann.post(path, `{"cycle":0}`).status() == 400
    expect ann.post("/corridors/2/retimings", `{"cycle":90}`).status() == 404
    expect street.missing(open_retiming(ann)) == "[1,2]"
  })
}

test "a corridor's retimings are listed a page at a time" {
  with_street(street => {
    (ann, rae) = (street.ann, street.rae)
    _ = ann.post("/retimings/{open_retiming(ann)}/cancel", "")
    other = created(ann.post("/corridors", `{"name":"High Street","cycle":60}`))
    _ = created(ann.post("/corridors/{other}/retimings", `{"cycle":90}`))
    _ = open_retiming(ann)

    first = rae.get("/corridors/1/retimings?limit=1")
    rest = rae.get("/corridors/1/retimings?after={first.text_at("next")}")
    expect first.json_at("items") == "[{rae.get("/retimings/1").body}]"
    expect rest.json_at("items") == "[{rae.get("/retimings/3").body}]"
    expect street.missing(2) == "[]"
    expect rae.get("/corridors/3/retimings").status() == 404
    expect rae.get("/retimings/4").status() == 404
  })
}

test "an intersection is missing if a plan was ever approved there, even one that has lapsed" {
  with_street(street => {
    ann = street.ann
    _ = ann.delete("/intersections/1/conflicts/1/3")
    rejected = street.submit(street.draft(add_junction(ann, 1, "Ash"), :p))
    _ = created(street.rae.post("/versions/{rejected}/review", `{"decision":"reject"}`))
    expect street.missing(open_retiming(ann)) == "[1,2]"
  })
}

test "changing the cycle directly cancels a retiming, but setting the present one doesn't" {
  with_street(street => {
    ann = street.ann
    _ = open_retiming(ann)
    other = created(ann.post("/corridors", `{"name":"High Street","cycle":60}`))
    _ = created(ann.post("/corridors/{other}/retimings", `{"cycle":90}`))

    expect ann.put("/corridors/1/cycle", `{"cycle":60}`).json_at("lapsed_version_ids") == "[]"
    expect ann.get("/retimings/1").text_at("status") == "open"
    expect ann.put("/corridors/1/cycle", `{"cycle":90}`).json_at("lapsed_version_ids") == "[1,2]"
    expect ann.get("/retimings/1").text_at("status") == "cancelled"
    expect ann.get("/retimings/2").text_at("status") == "open"
  })
}

test "when two engineers open a retiming at once, only one of them does" {
  with_street(street => {
    engineers = [street.ann, street.sam]
    replies = simulate(only: [], () => tasks.map_index(2, i => {
      engineers[i].post("/corridors/1/retimings", `{"cycle":90}`)
    })).sorted_by(reply => reply.status())

    expect replies[0].status() == 201
    expect_refused(replies[1], 409, "retiming_open")
  })
}
