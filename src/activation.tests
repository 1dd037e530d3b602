import json
import keys
import tasks
import server/scenarios { Reply, kill, start }
import ./scenes {
  Plan, Street, activate, add_junction, admin, approve, created, draft_and_submit, draft_retimed,
  elm, expect_refused, long_yellow, oak, open_retiming, reject, statuses, with_oak, with_street,
}

with scenarios
with keys.Keys, KeyChecks = scenes.test_keys()

test "a retiming takes effect everywhere at once, when no intersection is missing" {
  with_street(street => {
    (ann, tom, _) = (street.ann, street.tom, open_retiming(street.ann))
    _ = street.stage(oak)
    early = activate(ann)
    expect_refused(early, 409, "not_ready")
    expect early.json_at("missing_intersection_ids") == "[2]"

    _ = street.stage(elm)
    expect activate(tom).status() == 403 and activate(street.rae).status() == 403
    expect street.runs(oak, :p) and street.runs(elm, :p)
    expect tom.get("/corridors/1").json_at("cycle") == "60.0"

    done = activate(ann)
    expect done.status() == 200
    expect done.body
      == `{"id":1,"corridor_id":1,"cycle":90.0,"opener_id":1,"status":"activated",`
        + `"missing_intersection_ids":[],"lapsed_version_ids":[]}`
    expect street.runs(oak, :q) and street.runs(elm, :q)
    expect tom.get("/corridors/1").json_at("cycle") == "90.0"

    for late in [activate(ann), ann.post("/retimings/1/cancel", ""), draft_retimed(ann, oak, :q)] {
      expect_refused(late, 409, "not_open")
    }

    expect statuses() == ["superseded", "superseded", "approved", "approved"]
  })
}

test "everyday work goes on until activation, which lapses what's undecided" {
  with_street(street => {
    (ann, _) = (street.ann, open_retiming(street.ann))
    (at_oak, _) = (street.stage(oak), street.stage(elm))
    everyday = street.submit_and_approve(street.draft(oak, :p2))
    expect street.runs(oak, :p2) and street.status_of(at_oak) == "lapsed"
    again = street.stage(oak)

    waiting = street.draft(elm, :p2)
    _ = add_junction(ann, 1, "Ash")
    expect street.missing() == "[]"
    expect activate(ann).json_at("lapsed_version_ids") == "[{waiting}]"
    expect street.runs(oak, :q) and street.tom.get("/versions/{again}").int_at("number") == 4
    expect street.status_of(everyday) == "superseded"
    expect ann.get("/versions/{everyday}").int_at("number") == 3
  })
}

test "an everyday approval lapses the staged version there, so activation can't undo it" {
  with_street(street => {
    (ann, rae, _) = (street.ann, street.rae, open_retiming(street.ann))
    (at_oak, at_elm) = (street.stage(oak), street.stage(elm))
    fixed = approve(rae, draft_and_submit(ann, long_yellow()))
    expect_refused(activate(ann), 409, "not_ready")
    expect fixed.status() == 201 and fixed.json_at("lapsed_version_ids") == "[{at_oak}]"
    expect street.status_of(at_oak) == "lapsed" and street.status_of(at_elm) == "staged"
    expect rae.get("/retimings/1").text_at("status") == "open" and street.missing() == "[1]"
    expect street.tom.get("/intersections/1/approved").json_at("timing")
      == json.encode(long_yellow())

    again = approve(rae, street.submit(created(draft_retimed(ann, oak, :q))))
    expect again.json_at("contributor_ids") == "[1]" and again.json_at("lapsed_version_ids") == "[]"
    expect activate(ann).status() == 200 and street.runs(oak, :q)
  })
}

test "repeating an everyday approval doesn't lapse a version that has been staged since" {
  with_oak(street => {
    (retrying, _) = (street.rae.with_header("idempotency-key", "k"), open_retiming(street.ann))
    (first, everyday) = (street.stage(oak), draft_and_submit(street.ann, long_yellow()))
    approval = approve(retrying, everyday)
    expect approval.status() == 201 and approval.json_at("lapsed_version_ids") == "[{first}]"

    second = street.stage(oak)
    repeat = approve(retrying, everyday)
    expect repeat.status() == 201 and repeat.body == approval.body
    expect street.status_of(second) == "staged"
  })
}

test "a reviewer can't take back a staged version, which stands even once they have no role" {
  with_oak(street => {
    (rae, _) = (street.rae, open_retiming(street.ann))
    expect_refused(reject(rae, street.stage(oak)), 409, "not_submitted")
    expect rae.post("/retimings/1/cancel", "").status() == 403

    expect admin().put("/accounts/3/roles", `{"roles":[]}`).status() == 200
    expect activate(street.ann).status() == 200 and street.runs(oak, :q)
  })
}

test "a rejection lapses nothing, and an approval leaves the retiming's unreviewed version" {
  with_street(street => {
    (ann, rae, _) = (street.ann, street.rae, open_retiming(street.ann))
    (staged, _) = (street.stage(oak), street.stage(elm))
    id = draft_and_submit(ann, long_yellow())
    expect reject(rae, id).json_at("lapsed_version_ids") == "[]"
    expect street.status_of(staged) == "staged"

    next = street.submit(created(draft_retimed(ann, oak, :q2)))
    expect approve(rae, draft_and_submit(ann, long_yellow())).json_at("lapsed_version_ids") == "[]"
    expect street.status_of(staged) == "replaced" and street.status_of(next) == "submitted"
    _ = created(approve(rae, next))
    expect activate(ann).status() == 200 and street.runs(oak, :q2)
  })
}

test "activation lapses the retiming's own unreviewed version, and none on another corridor" {
  with_street(street => {
    (ann, _) = (street.ann, open_retiming(street.ann))
    ash = add_junction(ann, 1, "Ash")
    other = created(ann.post("/corridors", `{"name":"High Street","cycle":60}`))
    elsewhere = street.draft(add_junction(ann, other, "Fir"), :p)
    waiting = street.submit(created(draft_retimed(ann, ash, :q)))
    _ = (street.stage(oak), street.stage(elm))

    expect activate(ann).json_at("lapsed_version_ids") == "[{waiting}]"
    expect street.status_of(elsewhere) == "draft"
    expect_refused(approve(street.rae, waiting), 409, "not_submitted")
  })
}

test "a retiming can't be activated once a staged version has lapsed, or it has been cancelled" {
  with_street(street => {
    (ann, _) = (street.ann, open_retiming(street.ann))
    _ = (street.stage(oak), street.stage(elm))
    _ = ann.put("/movements/4/crossing", `{"length":24,"walking_speed":1.2}`)
    expect_refused(activate(ann), 409, "not_ready")

    _ = street.stage(elm)
    _ = ann.post("/retimings/1/cancel", "")
    expect_refused(activate(ann), 409, "not_open")
    expect street.runs(oak, :p)
  })
}

test "an intersection that got its only plan from a retiming is missing from the next" {
  has_lapsed = each(false, true)
  with_street(street => {
    (ann, _) = (street.ann, open_retiming(street.ann))
    for junction in [oak, elm, add_junction(ann, 1, "Ash")] { _ = street.stage(junction) }

    expect activate(ann).status() == 200
    if has_lapsed {
      expect ann.delete("/intersections/3/conflicts/7/9").json_at("lapsed_version_ids") == "[5]"
    }

    expect street.missing(created(ann.post("/corridors/1/retimings", `{"cycle":60}`))) == "[1,2,3]"
    expect ann.post("/retimings/2/cancel", "").json_at("lapsed_version_ids") == "[]"
  })
}

// ## Whose work comes after

// Those of an everyday version that Ann drafts now.
fn Street.next_contributors(self, junction: Int, plan: Plan = :q2) -> Text {
  @rae.get("/versions/{@draft(junction, plan)}").json_at("contributor_ids")
}

test "the opener has set the cycle only where nothing was staged" {
  is_by_opener = each(true, false)
  with_street(street => {
    (ann, sam, _) = (street.ann, street.sam, open_retiming(street.sam))
    ash = add_junction(ann, 1, "Ash")
    _ = (street.draft(ash, :p), street.stage(oak), street.stage(elm))
    expect activate(if is_by_opener { sam } else { ann }).status() == 200

    expect approve(sam, street.submit(street.draft(oak, :q2))).json_at("contributor_ids") == "[1]"
    expect street.next_contributors(ash, :q) == "[1,2]"
    expect street.next_contributors(add_junction(ann, 1, "Fir"), :q) == "[1,2]"
  })
}

test "the opener may review the next plan once the activated one has lapsed" {
  with_street(street => {
    (ann, sam, _) = (street.ann, street.sam, open_retiming(street.sam))
    (at_oak, _) = (street.stage(oak), street.stage(elm))
    expect activate(ann).status() == 200
    expect ann.delete("/intersections/1/conflicts/1/3").json_at("lapsed_version_ids")
      == "[{at_oak}]"
    expect approve(sam, street.submit(street.draft(oak, :q2))).json_at("contributor_ids") == "[1]"
  })
}

test "activating isn't work" {
  with_street(street => {
    (ash, _) = (add_junction(street.ann, 1, "Ash"), open_retiming(street.ann))
    _ = (street.stage(oak), street.stage(elm))
    expect activate(street.sam).status() == 200
    for junction in [oak, ash, add_junction(street.ann, 1, "Fir")] {
      expect street.next_contributors(junction) == "[1]"
    }
  })
}

test "a staged version covers earlier work only once it's activated" {
  with_street(street => {
    _ = open_retiming(street.ann)
    _ = created(street.sam.post("/intersections/1/movements", `{"name":"bus"}`))
    _ = (street.stage(oak), street.stage(elm))
    expect street.next_contributors(oak, :p2) == "[1,2]"
    expect activate(street.ann).status() == 200
    expect street.next_contributors(oak) == "[1]"
  })
}

test "an activated version is the last approved one, even after one with a higher number" {
  is_superseded = each(false, true)
  with_street(street => {
    (ann, _) = (street.ann, open_retiming(street.ann))
    (retimed, _) = (created(draft_retimed(ann, oak, :q)), street.stage(elm))
    _ = created(street.sam.post("/intersections/1/movements", `{"name":"bus"}`))
    _ = (street.submit_and_approve(street.draft(oak, :p2)), street.submit_and_approve(retimed))
    expect activate(ann).status() == 200

    // A lapsed approval doesn't count, so that leaves Q as the last.
    if is_superseded {
      _ = street.submit_and_approve(street.draft(oak, :q2))
      _ = ann.delete("/intersections/1/conflicts/1/3")
    }

    expect street.next_contributors(oak) == "[1,2]"
  })
}

// ## Races and crashes

// Q is staged at both junctions, as versions 3 and 4. Version 5 is an everyday one at Oak that's
// waiting for its review.
fn with_ready_street(scene: fn(Street)) {
  with_street(street => {
    _ = (open_retiming(street.ann), street.stage(oak), street.stage(elm))
    _ = street.submit(street.draft(oak, :p2))
    scene(street)
  })
}

// The retiming's status, the corridor's cycle and each version's status.
fn Street.state(self) -> Text {
  (retiming, corridor) = (@rae.get("/retimings/1"), @tom.get("/corridors/1"))
  "{retiming.text_at("status")} at {corridor.json_at("cycle")}: {statuses().join(" ")}"
}

const ready: Str = "open at 60.0: approved approved staged staged submitted"
const activated: Str = "activated at 90.0: superseded superseded approved approved lapsed"

test "whatever fails during an activation, it takes effect wholly or not at all" {
  set_time_limit(5m)
  with_ready_street(street => {
    retrying = street.ann.with_header("idempotency-key", "k")
    reply = simulate(() => activate(retrying))
    kill()
    start([])

    state = street.state()
    expect state == activated or (state == ready and reply.end is not :status(200))
    expect activate(retrying).json_at("lapsed_version_ids") == "[5]" and street.state() == activated
  })
}

type Rival =
  | activation
  | cancellation
  | cycle
  | crossing
  | retimed_draft
  | everyday_draft
  | approval

fn Rival.send(self, street: Street) -> Reply {
  match self {
    :activation => activate(street.sam)
    :cancellation => street.sam.post("/retimings/1/cancel", "")
    :cycle => street.sam.put("/corridors/1/cycle", `{"cycle":100}`)
    :crossing => street.sam.put("/movements/4/crossing", `{"length":90,"walking_speed":1.2}`)
    :retimed_draft => draft_retimed(street.sam, elm, :q2)
    :everyday_draft => street.sam.post("/intersections/2/versions", Plan.p2.at(elm))
    :approval => approve(street.rae, 5)
  }
}

// The status of the activation's reply and of its rival's, and the state afterward.
type Outcome = (Int, Int, Text)

fn Rival.going_first(self) -> Outcome {
  match self {
    :activation => (409, 200, "{activated}")
    :cancellation => (409, 200, "cancelled at 60.0: approved approved lapsed lapsed submitted")
    :cycle => (409, 200, "cancelled at 100.0: lapsed lapsed lapsed lapsed lapsed")
    :crossing => (409, 200, "open at 60.0: approved lapsed staged lapsed submitted")
    :retimed_draft => (409, 201, "open at 60.0: approved approved staged replaced submitted draft")
    :everyday_draft => (200, 201, "{activated} lapsed")
    :approval => (409, 201, "open at 60.0: superseded approved lapsed staged approved")
  }
}

fn Rival.going_second(self) -> Outcome {
  match self {
    :activation | :cancellation | :retimed_draft | :approval => (200, 409, "{activated}")
    :cycle => (200, 200, "activated at 100.0: superseded superseded lapsed lapsed lapsed")
    :crossing => (200, 200, "activated at 90.0: superseded superseded approved lapsed lapsed")
    :everyday_draft => (200, 422, "{activated}")
  }
}

test "an activation that races with another change ends as if one of them had gone first" {
  set_time_limit(5m)
  rival = each(Rival.all)
  with_ready_street(street => {
    replies = simulate(only: [], () => tasks.map_index(2, i => {
      if i == 0 { activate(street.ann).status() } else { rival.send(street).status() }
    }))

    outcome = (Int(replies[0]), Int(replies[1]), street.state())
    expect outcome == rival.going_first() or outcome == rival.going_second()
  })
}

test "a version that's staged while an everyday approval is under way doesn't outlast it" {
  set_time_limit(5m)
  with_street(street => {
    (rae, _) = (street.rae, open_retiming(street.ann))
    retimed = street.submit(created(draft_retimed(street.ann, oak, :q)))
    everyday = street.submit(street.draft(oak, :p2))
    (approval, was_waiting) = simulate(
      only: [],
      () => tasks.all(
        () => approve(rae, everyday),
        () => {
          _ = created(approve(street.sam, retimed))
          street.status_of(everyday) == "submitted"
        },
      ),
    )

    has_lapsed = street.status_of(retimed) == "lapsed"
    expect approval.json_at("lapsed_version_ids") == if has_lapsed { "[{retimed}]" } else { "[]" }
    expect has_lapsed or not was_waiting
  })
}

test "a technician who lists the plans during an activation gets all the old ones or all the new" {
  with_ready_street(street => {
    before = street.tom.get("/versions").body
    (_, during) = simulate(
      only: [],
      () => tasks.all(() => activate(street.ann), () => street.tom.get("/versions")),
    )
    expect street.state() == activated
    expect during.body == before or during.body == street.tom.get("/versions").body
  })
}

test "a staged plan that a stricter rule has made unsafe stops the whole activation" {
  with_ready_street(street => {
    // No route can save such a plan, so this turns the database's rules off.
    expect scenes.refusal([
      "alter table phase disable trigger user",
      "update phase set yellow = 2, all_red = 3 where version_id = 4",
      "alter table phase enable trigger user",
    ]) is none

    expect_refused(activate(street.ann), 422, "unsafe_plan")
    expect street.state() == ready
  })
}
