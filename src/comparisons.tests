// In these scenes, version 1 is the approved plan P at Oak, and version 2 is at Elm.
import json
import keys
import server/scenarios { anonymous }
import ./scenes {
  Street, activate, add_junction, admin, approve, created, draft, draft_and_submit, draft_retimed,
  elm, junction_plan, layout_json, long_yellow, oak, open_retiming, reject, retimed, with_oak,
  with_southbound, with_street,
}
import ./timing { Phase }

with scenarios
with keys.Keys, KeyChecks = scenes.test_keys()

fn Street.changes(self, id: Int, from: Int? = none) -> Comparison {
  query = if from is some(from_id) { "?from={from_id}" } else { "" }
  json.decode_strict<Comparison>(@rae.get("/versions/{id}/changes{query}").body)
}

// Each change's ring, position and fields, as in "1.2 green yellow".
fn Comparison.summary(self) -> List<Text> {
  @changes.map(change => {
    var line = "{change.ring}.{change.phase}"
    for field in change.fields { line.add(" {field.name}") }
    line
  })
}

test "a draft is compared with the approved version at its intersection" {
  with_street(street => {
    id = street.draft(oak, :p2)
    expect street.changes(id).summary() == ["1.1 green", "1.2 green", "2.1 green", "2.2 green"]
    expect street.rae.get("/versions/{id}/changes").body.starts_with(
      `{"version_id":3,"cycle":60.0,"from_version_id":1,"from_cycle":60.0,"changes":[`
        + `{"ring":1,"phase":1,"before":`
        + `{"movement_id":1,"green":30.0,"yellow":3.0,"all_red":2.0,"walk":7.0,"barrier_after":true},`
        + `"after":`
        + `{"movement_id":1,"green":28.0,"yellow":3.0,"all_red":2.0,"walk":7.0,"barrier_after":true},`
        + `"fields":["green"]},`
    )
    expect street.ann.get("/versions/{id}/changes?from=").body == json.encode(street.changes(id))
  })
}

test "drafting twice doesn't hide a change from the plan in force" {
  with_street(street => {
    in_force = street.submit_and_approve(draft(street.ann, long_yellow()))
    (first, second) = (street.draft(oak, :p), street.submit(street.draft(oak, :p)))
    compared = street.changes(second)
    expect compared.summary() == ["2.1 green yellow"] and compared.from_version_id == in_force
    expect street.layout_changes(second) == layout_json()
    expect street.changes(second, from: first).changes.is_empty()

    _ = created(approve(street.rae, second))
    expect street.changes(second) == compared
    expect street.tom.get("/versions/{second}/changes").body
      == `{"version_id":5,"cycle":60.0,"changes":[]}`
  })
}

test "a second draft has nothing to compare with where nothing was ever in force" {
  with_street(street => {
    (ash, _) = (add_junction(street.ann, 1, "Ash"), open_retiming(street.ann))
    _ = street.stage(ash)
    for id in [street.draft(ash, :p), street.draft(ash, :p2)] {
      expect street.rae.get("/versions/{id}/changes").body
        == "\{\"version_id\":{id},\"cycle\":60.0,\"changes\":[]}"
    }
  })
}

test "a retiming's version is compared with the everyday approval that lapsed the last one" {
  with_street(street => {
    _ = (open_retiming(street.ann), street.stage(oak))
    in_force = street.submit_and_approve(draft(street.ann, long_yellow()))
    compared = street.changes(street.submit(created(draft_retimed(street.ann, oak, :q))))
    expect compared.from_version_id == in_force
    expect compared.summary() == ["1.1 green", "1.2 green", "2.1 green yellow", "2.2 green"]
  })
}

test "versions are compared in the order that they came into force, whatever their numbers" {
  has_lapsed = each(false, true)
  with_street(street => {
    (ann, _) = (street.ann, open_retiming(street.ann))
    (replaced, _) = (street.stage(oak), street.stage(elm))
    rejected = draft_and_submit(ann, long_yellow())
    _ = created(reject(street.rae, rejected))
    retimed = created(draft_retimed(ann, oak, :q2))
    everyday = street.submit_and_approve(draft(ann, long_yellow()))
    _ = street.submit_and_approve(retimed)
    expect activate(ann).status() == 200
    if has_lapsed {
      expect ann.delete("/intersections/1/conflicts/1/3").status() == 200
    }

    expect street.changes(retimed).from_version_id == everyday
    expect street.changes(everyday).from_version_id == 1
    expect street.changes(1).from_version_id is none
    for id in [rejected, replaced, street.draft(oak, :q)] {
      expect street.changes(id).from_version_id == retimed
    }
  })
}

test "two activations with no everyday draft between them are compared in that order" {
  with_oak(street => {
    (ann, _) = (street.ann, open_retiming(street.ann))
    first = street.stage(oak)
    expect activate(ann).status() == 200

    back = created(ann.post("/corridors/1/retimings", `{"cycle":60}`))
    second = street.submit_and_approve(created(draft_retimed(ann, oak, :p2, back)))
    expect ann.post("/retimings/{back}/activate", "").status() == 200
    expect street.runs(oak, :p2) and street.status_of(first) == "superseded"

    (later, earlier) = (street.changes(second), street.changes(first))
    expect later.from_version_id == first and later.cycle == 60 and later.from_cycle == 90
    expect earlier.from_version_id == 1 and earlier.cycle == 90 and earlier.from_cycle == 60
  })
}

test "a first version has nothing to compare with, and a copy has no changes" {
  with_street(street => {
    for reader in [street.rae, street.tom] {
      for id in [1, 2] {
        reply = reader.get("/versions/{id}/changes")
        expect reply.status() == 200
        expect reply.body == "\{\"version_id\":{id},\"cycle\":60.0,\"changes\":[]}"
      }
    }

    copied = street.changes(street.draft(oak, :p))
    expect copied.from_version_id == 1 and copied.changes.is_empty()
  })
}

test "a rejected version is compared with only if the caller names it" {
  with_street(street => {
    rejected = street.submit(street.draft(oak, :p2))
    _ = created(reject(street.rae, rejected))
    var timing = junction_plan()
    timing.ring1[0] = Phase { ..retimed(timing.ring1[0], 28.5, 4.5, 2), walk: 8 }
    id = draft(street.ann, timing)

    expect street.changes(id).from_version_id == 1
    expect street.changes(id).summary() == ["1.1 green yellow walk"]
    expect street.changes(id, from: rejected).summary()
      == ["1.1 green yellow walk", "1.2 green", "2.1 green", "2.2 green"]
  })
}

test "splitting a phase changes those after it, and comparing the other way swaps the sides" {
  with_street(street => {
    var timing = with_southbound(15, 3, 2)
    timing.ring2.insert(0, Phase { movement_id: 2, green: 10, yellow: 3, all_red: 2 })
    id = draft(street.ann, timing)

    forward = street.changes(id)
    expect forward.summary()
      == ["2.1 green barrier_after", "2.2 movement_id green barrier_after", "2.3"]
    expect forward.changes[2].before is none and forward.changes[2].after == timing.ring2[2]
    expect street.changes(1, from: id).changes
      == forward.changes.map(each => Change { ..each, before: each.after, after: each.before })
  })
}

test "a retiming's version is compared with a later everyday one, each at its own cycle" {
  with_street(street => {
    _ = open_retiming(street.ann)
    staged = street.stage(oak)
    everyday = street.submit_and_approve(draft(street.ann, with_southbound(28.5, 4.5, 2)))

    compared = street.changes(staged, from: everyday)
    expect compared.cycle == 90 and compared.from_cycle == 60
    expect compared.summary() == ["1.1 green", "1.2 green", "2.1 green yellow", "2.2 green"]
    expect compared.changes[2].before?.yellow == 4.5 and compared.changes[2].after?.yellow == 3
    expect street.changes(everyday).from_version_id == 1
  })
}

test "a lapsed version is compared with, and a walk that has gone is a change" {
  with_street(street => {
    expect street.ann.delete("/movements/1/crossing").json_at("lapsed_version_ids") == "[1]"
    var timing = junction_plan()
    timing.ring1[0].walk = none
    id = draft(street.ann, timing)

    expect street.changes(id).from_version_id == 1 and street.changes(id).summary() == ["1.1 walk"]
    expect street.rae.get("/versions/{id}/changes").json_at("changes.0.after")
      == `{"movement_id":1,"green":30.0,"yellow":3.0,"all_red":2.0,"barrier_after":true}`
  })
}

fn Street.layout_changes(self, id: Int, query: Str = "") -> Text {
  @rae.get("/versions/{id}/changes{query}").json_at("layout_changes")
}

test "a comparison shows a loosened layout, as each version was drafted under it" {
  with_street(street => {
    sam = street.sam
    _ = sam.delete("/intersections/1/conflicts/2/3")
    _ = sam.put("/movements/1/crossing", `{"length":2.16,"walking_speed":1.2}`)
    second = street.draft(oak, :p)
    expect street.changes(second).from_version_id == 1 and street.changes(second).changes.is_empty()

    (long, short) =
      (`{"length":21.60,"walking_speed":1.20}`, `{"length":2.16,"walking_speed":1.20}`)
    pair = `{"first_id":2,"second_id":3}`
    shortened = `{"movement_id":1,"before":` + long + `,"after":` + short + "}"
    lengthened = `{"movement_id":1,"before":` + short + `,"after":` + long + "}"
    expect street.layout_changes(second) == layout_json(shortened, removed: pair)
    expect street.layout_changes(1, "?from={second}") == layout_json(lengthened, added: pair)

    _ = sam.put("/intersections/1/conflicts/2/3", "")
    _ = sam.put("/movements/1/crossing", long)
    expect street.layout_changes(street.draft(oak, :p)) == layout_json()
    expect street.layout_changes(second) == layout_json(shortened, removed: pair)
  })
}

test "a retiming's version shows a slower walking speed, and lost conflicts in their own order" {
  with_oak(street => {
    (ann, _) = (street.ann, open_retiming(street.ann))
    for pair in ["2/3", "1/3"] { _ = ann.delete("/intersections/1/conflicts/{pair}") }
    _ = ann.put("/movements/1/crossing", `{"length":21.6,"walking_speed":1}`)
    id = created(draft_retimed(ann, oak, :q))

    expect street.changes(id).from_version_id == 1 and street.status_of(1) == "lapsed"
    expect street.layout_changes(id) == layout_json(
      `{"movement_id":1,"before":{"length":21.60,"walking_speed":1.20},`
        + `"after":{"length":21.60,"walking_speed":1.00}}`,
      removed: `{"first_id":1,"second_id":3},{"first_id":2,"second_id":3}`,
    )
  })
}

test "a side with no crossing is left out, and so is a new movement that has none" {
  with_street(street => {
    ann = street.ann
    _ = ann.delete("/movements/1/crossing")
    _ = ann.put("/movements/2/crossing", `{"length":12,"walking_speed":1.2}`)
    _ = created(ann.post("/intersections/1/movements", `{"name":"bus"}`))
    var timing = junction_plan()
    timing.ring1[0].walk = none
    timing.ring2[0].walk = 7
    id = draft(ann, timing)

    expect street.changes(id).summary() == ["1.1 walk", "2.1 walk"]
    expect street.layout_changes(id) == layout_json(
      `{"movement_id":1,"before":{"length":21.60,"walking_speed":1.20}},`
        + `{"movement_id":2,"after":{"length":12.00,"walking_speed":1.20}}`
    )
  })
}

test "a version is compared with itself, but not with an unknown one or another intersection's" {
  with_street(street => {
    for reader in [street.rae, street.tom] {
      expect reader.get("/versions/1/changes?from=1").body
        == `{"version_id":1,"cycle":60.0,"from_version_id":1,"from_cycle":60.0,"changes":[],`
          + `"layout_changes":{"crossings":[],"conflicts_added":[],"conflicts_removed":[]}}`
      for path in ["99/changes", "99/changes?from=1", "1/changes?from=99", "1/changes?from=2"] {
        expect reader.get("/versions/{path}").status() == 404
      }

      expect reader.get("/versions/1/changes?from=x").status() == 400
    }

    expect anonymous().get("/versions/1/changes").status() == 401
    expect admin().get("/versions/1/changes").status() == 403
  })
}

test "a technician's version is never compared with one that they can't read" {
  with_street(street => {
    (tom, _) = (street.tom, open_retiming(street.ann))
    staged = street.stage(oak)
    approved = street.submit_and_approve(street.draft(oak, :p2))
    later = street.draft(oak, :p)
    expect tom.get("/versions/{approved}/changes").body
      == `{"version_id":4,"cycle":60.0,"changes":[]}`

    unknown = tom.get("/versions/{approved}/changes?from=99")
    for hidden in [1, staged, later] {
      for path in [
        "{approved}/changes?from={hidden}",
        "{hidden}/changes",
        "{hidden}/changes?from={approved}",
      ] {
        reply = tom.get("/versions/{path}")
        expect reply.status() == 404 and reply.body == unknown.body
      }
    }
  })
}

test "asking for changes leaves a version as it was, and isn't work on it or on the next" {
  with_street(street => {
    (sam, id) = (street.sam, street.submit(street.draft(oak, :p2)))
    waiting = sam.get("/versions/{id}").body
    for query in ["", "?from=1"] {
      expect sam.get("/versions/{id}/changes{query}").status() == 200
    }

    expect sam.get("/versions/{id}").body == waiting
    expect approve(sam, id).json_at("contributor_ids") == "[1]"
    expect sam.get("/versions/{street.draft(oak, :p)}").json_at("contributor_ids") == "[1]"
  })
}
