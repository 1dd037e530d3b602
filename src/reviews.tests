import keys
import tasks
import server/scenarios { TestClient }
import ./scenes {
  add_person, admin, approve, draft, junction_plan, statuses, submit, with_junction,
}

with scenarios
with keys.Keys, KeyChecks = scenes.test_keys()

fn reject(reviewer: TestClient, id: Int) -> Int {
  reviewer.post("/versions/{id}/review", `{"decision":"reject","comment":"Too short."}`).status()
}

test "a reviewer approves a version once it's submitted" {
  with_junction(ann => {
    (rae, id) = (add_person("rae", [:reviewer]), draft(ann))
    expect approve(rae, id).text_at("code") == "not_submitted"
    _ = ann.post("/versions/{id}/submit", "")
    expect approve(add_person("bo", [:engineer, :technician]), id).status() == 403

    approved = approve(rae, id)
    expect approved.text_at("status") == "approved" and approved.int_at("review.reviewer_id") == 2
    expect reject(rae, id) == 409
  })
}

test "an edit needs fresh approval, and the last approved version stands until then" {
  with_junction(ann => {
    rae = add_person("rae", [:reviewer])
    _ = approve(rae, submit(ann))
    rejected = submit(ann, junction_plan(20, 30))
    expect reject(rae, rejected) == 201 and approve(rae, rejected).status() == 409

    (replaced, last) = (submit(ann, junction_plan(21, 29)), submit(ann, junction_plan(25, 25)))
    expect approve(rae, replaced).status() == 409
    expect statuses() == ["approved", "rejected", "replaced", "submitted"]

    _ = approve(rae, last)
    expect statuses() == ["superseded", "rejected", "replaced", "approved"]
  })
}

test "nobody approves their own work, whatever roles they have or get" {
  with_junction(ann => {
    id = submit(ann)
    for roles in [`{"roles":["engineer","reviewer"]}`, `{"roles":["reviewer"]}`] {
      _ = admin().put("/accounts/1/roles", roles)
      expect approve(ann, id).text_at("code") == "own_work"
    }

    expect approve(admin(), id).status() == 403
    expect statuses() == ["submitted"]
  })
}

test "work stays one's own when a colleague saves it again, until someone else approves it" {
  with_junction(ann => {
    (sam, rae) = (add_person("sam", [:engineer, :reviewer]), add_person("rae", [:reviewer]))
    _ = reject(rae, submit(sam))
    _ = draft(ann)
    id = submit(ann)
    expect approve(sam, id).text_at("code") == "own_work"
    expect approve(rae, id).json_at("contributor_ids") == "[1,2]"
    expect approve(sam, submit(ann, junction_plan(25, 25))).json_at("contributor_ids") == "[1]"
  })
}

test "when two reviewers decide at once, only one decision counts" {
  with_junction(ann => {
    (rae, roy, id) = (add_person("rae", [:reviewer]), add_person("roy", [:reviewer]), submit(ann))
    replies =
      tasks.map_index(2, i => if i == 0 { approve(rae, id).status() } else { reject(roy, id) })
    expect (replies == [201, 409] and statuses() == ["approved"])
      or (replies == [409, 201] and statuses() == ["rejected"])
  })
}
