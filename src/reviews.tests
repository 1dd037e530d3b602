import keys
import tasks
import server/scenarios { kill, start }
import server/test_db
import ./scenes {
  add_person, admin, approve, draft, draft_and_submit, junction_plan, reject, statuses, submit,
  with_junction,
}

with scenarios
with keys.Keys, KeyChecks = scenes.test_keys()

test "a reviewer approves a version once it's submitted" {
  with_junction(ann => {
    (rae, id) = (add_person("rae", [:reviewer]), draft(ann))
    expect approve(rae, id).text_at("code") == "not_submitted"
    _ = submit(ann, id)
    expect approve(add_person("bo", [:engineer, :technician]), id).status() == 403

    approved = approve(rae, id)
    expect approved.text_at("status") == "approved" and approved.int_at("review.reviewer_id") == 2
    expect reject(rae, id).status() == 409
  })
}

test "an edit needs fresh approval, and the last approved version stands until then" {
  with_junction(ann => {
    rae = add_person("rae", [:reviewer])
    _ = approve(rae, draft_and_submit(ann))
    rejected = draft_and_submit(ann, junction_plan(20, 30))
    expect reject(rae, rejected, "Too short.").status() == 201
      and approve(rae, rejected).status() == 409

    (replaced, last) =
      (draft_and_submit(ann, junction_plan(21, 29)), draft_and_submit(ann, junction_plan(25, 25)))
    expect approve(rae, replaced).status() == 409
    expect statuses() == ["approved", "rejected", "replaced", "submitted"]

    _ = approve(rae, last)
    expect statuses() == ["superseded", "rejected", "replaced", "approved"]
  })
}

test "nobody approves their own work, whatever roles they have or get" {
  with_junction(ann => {
    id = draft_and_submit(ann)
    for roles in [`{"roles":["engineer","reviewer"]}`, `{"roles":["reviewer"]}`] {
      _ = admin().put("/accounts/1/roles", roles)
      expect approve(ann, id).text_at("code") == "own_work"
    }

    expect approve(admin(), id).status() == 403
    expect statuses() == ["submitted"]
  })
}

test "work stays one's own when a colleague saves it again, until someone else approves it" {
  with_junction(ann => {
    (sam, rae) = (add_person("sam", [:engineer, :reviewer]), add_person("rae", [:reviewer]))
    _ = reject(rae, draft_and_submit(sam))
    _ = draft(ann)
    id = draft_and_submit(ann)
    expect approve(sam, id).text_at("code") == "own_work"
    expect approve(rae, id).json_at("contributor_ids") == "[1,2]"
    expect approve(sam, draft_and_submit(ann, junction_plan(25, 25))).json_at("contributor_ids")
      == "[1]"
  })
}

test "when two reviewers decide at once, only one decision counts" {
  with_junction(ann => {
    (rae, roy, id) =
      (add_person("rae", [:reviewer]), add_person("roy", [:reviewer]), draft_and_submit(ann))
    replies = tasks.map_index(2, i => if i == 0 {
      approve(rae, id).status()
    } else {
      reject(roy, id).status()
    })

    expect (replies == [201, 409] and statuses() == ["approved"])
      or (replies == [409, 201] and statuses() == ["rejected"])
  })
}

test "whatever fails during an approval, just one version is in force" {
  set_time_limit(5m)
  with_junction(ann => {
    rae = add_person("rae", [:reviewer])
    _ = approve(rae, draft_and_submit(ann))
    id = draft_and_submit(ann)
    reply = simulate(() => approve(rae, id))
    kill()
    start([])

    reviews = test_db.rows("select 1 from review").size
    is_done = statuses() == ["superseded", "approved"] and reviews == 2
    is_undone = statuses() == ["approved", "submitted"] and reviews == 1
    expect is_done or (is_undone and reply.end is not :status(201))
  })
}
