import keys
import tasks
import server/scenarios
import ./scenes {
  Plan, add_junction, approve, created, draft_retimed, elm, expect_refused, oak, open_retiming,
  reject, statuses, with_street,
}

with scenarios
with keys.Keys, KeyChecks = scenes.test_keys()

test "a corridor has one open retiming at a time, for a cycle that it doesn't have" {
  with_street(street => {
    (ann, path) = (street.ann, "/corridors/1/retimings")
    opened = ann.post(path, `{"cycle":90}`)
    expect opened.status() == 201 and street.rae.get("/retimings/1").body == opened.body
    expect opened.body
      == `{"id":1,"corridor_id":1,"cycle":90.0,"opener_id":1,"status":"open",`
        + `"missing_intersection_ids":[1,2]}`
    expect_refused(ann.post(path, `{"cycle":100}`), 409, "retiming_open")
    expect_refused(ann.post(path, `{"cycle":60}`), 409, "retiming_open")

    cancelled = street.sam.post("/retimings/1/cancel", "")
    expect cancelled.status() == 200
    expect cancelled.body
      == `{"id":1,"corridor_id":1,"cycle":90.0,"opener_id":1,"status":"cancelled",`
        + `"missing_intersection_ids":[],"lapsed_version_ids":[]}`
    expect_refused(ann.post("/retimings/1/cancel", ""), 409, "not_open")

    expect_refused(ann.post(path, `{"cycle":60}`), 409, "same_cycle")
    expect ann.post(path, `{"cycle":0}`).status() == 400
    expect ann.post("/corridors/2/retimings", `{"cycle":90}`).status() == 404
    expect street.missing(open_retiming(ann)) == "[1,2]"
  })
}

test "a corridor's retimings are listed a page at a time" {
  with_street(street => {
    (ann, rae) = (street.ann, street.rae)
    _ = ann.post("/retimings/{open_retiming(ann)}/cancel", "")
    other = created(ann.post("/corridors", `{"name":"High Street","cycle":60}`))
    _ = created(ann.post("/corridors/{other}/retimings", `{"cycle":90}`))
    _ = open_retiming(ann)

    first = rae.get("/corridors/1/retimings?limit=1")
    rest = rae.get("/corridors/1/retimings?after={first.text_at("next")}")
    expect first.json_at("items") == "[{rae.get("/retimings/1").body}]"
    expect rest.json_at("items") == "[{rae.get("/retimings/3").body}]"
    expect street.missing(2) == "[]"
    expect rae.get("/corridors/3/retimings").status() == 404
    expect rae.get("/retimings/4").status() == 404
  })
}

test "an intersection is missing if a plan was ever approved there, even one that has lapsed" {
  with_street(street => {
    ann = street.ann
    _ = ann.delete("/intersections/1/conflicts/1/3")
    rejected = street.submit(street.draft(add_junction(ann, 1, "Ash"), :p))
    _ = created(reject(street.rae, rejected))
    expect street.missing(open_retiming(ann)) == "[1,2]"
  })
}

test "changing the cycle directly cancels a retiming, but setting the present one doesn't" {
  with_street(street => {
    ann = street.ann
    _ = open_retiming(ann)
    _ = street.stage(oak)
    other = created(ann.post("/corridors", `{"name":"High Street","cycle":60}`))
    _ = created(ann.post("/corridors/{other}/retimings", `{"cycle":100}`))

    expect ann.put("/corridors/1/cycle", `{"cycle":60}`).json_at("lapsed_version_ids") == "[]"
    expect ann.get("/retimings/1").text_at("status") == "open"
    expect ann.put("/corridors/1/cycle", `{"cycle":100}`).json_at("lapsed_version_ids") == "[1,2,3]"
    expect ann.get("/retimings/1").text_at("status") == "cancelled"
    expect ann.get("/retimings/2").text_at("status") == "open"
  })
}

test "setting the cycle to the open retiming's own is refused, and changes nothing" {
  with_street(street => {
    (sam, path, _) = (street.sam, "/corridors/1/cycle", open_retiming(street.ann))
    _ = street.stage(oak)
    slip = sam.put(path, `{"cycle":90}`)
    expect_refused(slip, 409, "retiming_open")
    expect slip.text_at("error").contains("Activate or cancel it")
    expect street.runs(oak, :p) and statuses() == ["approved", "approved", "staged"]
    expect sam.get("/versions/{street.draft(oak, :p2)}").json_at("contributor_ids") == "[1]"

    expect sam.put(path, `{"cycle":60}`).json_at("lapsed_version_ids") == "[]"
    expect sam.put(path, `{"cycle":100}`).json_at("lapsed_version_ids") == "[1,2,3,4]"
    expect sam.get("/retimings/1").text_at("status") == "cancelled"
    expect sam.put(path, `{"cycle":90}`).status() == 200
  })
}

test "when two engineers open a retiming at once, only one of them does" {
  with_street(street => {
    engineers = [street.ann, street.sam]
    replies = simulate(only: [], () => tasks.map_index(2, i => {
      engineers[i].post("/corridors/1/retimings", `{"cycle":90}`)
    })).sorted_by(reply => reply.status())

    expect replies[0].status() == 201
    expect_refused(replies[1], 409, "retiming_open")
  })
}

test "when a retiming is opened as its cycle is set, just one of those is done" {
  with_street(street => {
    (opened, set) = simulate(
      only: [],
      () => tasks.all(
        () => street.ann.post("/corridors/1/retimings", `{"cycle":90}`),
        () => street.sam.put("/corridors/1/cycle", `{"cycle":90}`),
      ),
    )

    if opened.status() == 201 {
      expect_refused(set, 409, "retiming_open")
      expect street.runs(oak, :p)
    } else {
      expect_refused(opened, 409, "same_cycle")
      expect set.status() == 200
    }
  })
}

// ## Preparing

test "a plan is checked and drafted at the retiming's cycle, and an everyday one at the present" {
  with_street(street => {
    (ann, check) = (street.ann, "/retimings/1/intersections/1/check")
    _ = open_retiming(ann)
    expect ann.post(check, Plan.q.at(oak)).body == `{"is_safe":true,"faults":[]}`
    expect ann.post(check, Plan.p.at(oak)).json_at("faults.0.cycle") == "90.0"
    for refused in [
      draft_retimed(ann, oak, :p),
      ann.post("/intersections/1/versions", Plan.q.at(oak)),
    ] {
      expect refused.status() == 422 and refused.text_at("faults.0.rule") == "wrong_total"
    }

    saved = draft_retimed(ann, oak, :q)
    expect saved.int_at("number") == 2 and saved.int_at("retiming_id") == 1
    expect saved.json_at("cycle") == "90.0" and saved.json_at("timing") == Plan.q.at(oak)
    listed = street.rae.get("/versions?retiming_id=1")
    expect listed.int_at("items.size") == 1 and listed.int_at("items.0.id") == created(saved)
  })
}

test "a retiming takes plans only for its own corridor, and only while it's open" {
  route = each("check", "versions")
  with_street(street => {
    ann = street.ann
    other = created(ann.post("/corridors", `{"name":"High Street","cycle":90}`))
    (ash, _) = (add_junction(ann, other, "Ash"), open_retiming(ann))
    for (retiming, junction) in [(1, ash), (1, 9), (2, oak)] {
      path = "/retimings/{retiming}/intersections/{junction}/{route}"
      expect ann.post(path, Plan.q.at(junction)).status() == 404
    }

    _ = ann.post("/retimings/1/cancel", "")
    expect_refused(
      ann.post("/retimings/1/intersections/1/{route}", Plan.q.at(oak)),
      409,
      "not_open",
    )
    expect ann.post("/retimings/1/intersections/{ash}/{route}", Plan.q.at(ash)).status() == 404
  })
}

test "approving a retiming's version stages it, and a technician sees none of that" {
  with_street(street => {
    (tom, _) = (street.tom, open_retiming(street.ann))
    for (junction, missing) in [(oak, "[2]"), (elm, "[]")] {
      id = street.stage(junction)
      expect street.status_of(id) == "staged" and street.missing() == missing
      expect street.runs(junction, :p) and tom.get("/versions/{id}").status() == 404
    }

    expect tom.get("/corridors/1").json_at("cycle") == "60.0"
    for query in ["status=staged", "retiming_id=1"] {
      expect tom.get("/versions?{query}").json_at("items") == "[]"
      expect street.rae.get("/versions?{query}").int_at("items.size") == 2
    }

    for refused in [
      tom.post("/corridors/1/retimings", `{"cycle":90}`),
      tom.get("/corridors/1/retimings"),
      tom.get("/retimings/1"),
      tom.post("/retimings/1/intersections/1/check", Plan.q.at(oak)),
      draft_retimed(tom, oak, :q),
      tom.post("/retimings/1/cancel", ""),
    ] {
      expect refused.status() == 403
    }
  })
}

test "a change of layout lapses a staged version, and another draft replaces one" {
  with_street(street => {
    (ann, _) = (street.ann, open_retiming(street.ann))
    (at_oak, at_elm) = (street.stage(oak), street.stage(elm))
    changed = ann.put("/movements/4/crossing", `{"length":24,"walking_speed":1.2}`)
    expect changed.json_at("lapsed_version_ids") == "[2,{at_elm}]"
    expect ann.get("/retimings/1").text_at("status") == "open" and street.missing() == "[2]"

    _ = street.stage(elm)
    again = created(draft_retimed(ann, oak, :q2))
    expect street.status_of(at_oak) == "replaced" and street.missing() == "[1]"
    _ = created(reject(street.rae, street.submit(again)))
    expect street.missing() == "[1]" and street.runs(oak, :p)
  })
}

test "an intersection isn't missing for a version that was only ever staged" {
  with_street(street => {
    (ash, _) = (add_junction(street.ann, 1, "Ash"), open_retiming(street.ann))
    _ = (street.stage(ash), street.stage(ash, :q2))
    _ = street.ann.delete("/intersections/{ash}/conflicts/7/9")
    expect statuses()[2..] == ["replaced", "lapsed"] and street.missing() == "[1,2]"
  })
}

test "an everyday version and a retiming's never replace each other" {
  with_street(street => {
    _ = open_retiming(street.ann)
    for _ in 0..2 {
      everyday = street.draft(oak, :p2)
      retimed = created(draft_retimed(street.ann, oak, :q))
      _ = (street.submit(everyday), street.submit(retimed))
    }

    _ = street.draft(oak, :p2)
    expect statuses()[2..] == ["replaced", "replaced", "replaced", "submitted", "draft"]
  })
}

test "cancelling lapses only the retiming's own versions" {
  status = each("draft", "submitted", "staged")
  with_street(street => {
    (ann, _) = (street.ann, open_retiming(street.ann))
    id = created(draft_retimed(ann, oak, :q))
    if status == "submitted" { _ = street.submit(id) }
    if status == "staged" { _ = street.submit_and_approve(id) }
    _ = street.draft(oak, :p2)

    expect ann.post("/retimings/1/cancel", "").json_at("lapsed_version_ids") == "[{id}]"
    expect statuses() == ["approved", "approved", "lapsed", "draft"] and street.runs(oak, :p)
    expect street.missing(open_retiming(ann)) == "[1,2]"
  })
}

test "whoever opened a retiming can't review its versions, but may review an everyday one" {
  with_street(street => {
    _ = open_retiming(street.sam)
    id = street.submit(created(draft_retimed(street.ann, oak, :q)))
    expect_refused(approve(street.sam, id), 403, "own_work")
    expect approve(street.rae, id).json_at("contributor_ids") == "[1,2]"

    _ = street.sam.post("/retimings/1/cancel", "")
    expect approve(street.sam, street.submit(street.draft(oak, :p2))).json_at("contributor_ids")
      == "[1]"
  })
}

test "a draft in a retiming stays its author's work there, even after an everyday approval" {
  with_street(street => {
    _ = open_retiming(street.ann)
    own = created(draft_retimed(street.sam, oak, :q))
    _ = street.submit_and_approve(street.draft(oak, :p2))
    expect street.status_of(own) == "draft"

    next = draft_retimed(street.ann, oak, :q2)
    expect street.status_of(own) == "replaced" and next.json_at("contributor_ids") == "[1,2]"
    expect_refused(approve(street.sam, street.submit(created(next))), 403, "own_work")
    expect draft_retimed(street.ann, elm, :q).json_at("contributor_ids") == "[1]"
  })
}
