// Someone's token or roles are taken away during their request, on every route.
import keys
import sql
import tasks
import server/db
import server/scenarios { TestClient, fill_in_path, served_routes, wait }
import server/test_db
import ./scenes { Plan, add_person, admin, created, draft_and_submit, elm, oak, with_junction }
import ./writes { Write }

with scenarios
with keys.Keys, KeyChecks = scenes.test_keys()

type Loss = revoked_token | replaced_token | no_roles

fn Loss.inflict(self, id: Int) {
  reply = match self {
    :revoked_token => admin().delete("/accounts/{id}/token")
    :replaced_token => admin().post("/accounts/{id}/token", "")
    :no_roles => admin().put("/accounts/{id}/roles", `{"roles":[]}`)
  }

  expect reply.status() < 300
}

fn Loss.refusal(self) -> Int {
  if self == :no_roles { 403 } else { 401 }
}

// A caller can put off a request by holding back its body. They're admitted before that is parsed,
// so any body will do.
test "no route serves someone who lost access while their request was on the way" {
  loss = each(Loss.all)
  with_junction(ann => {
    _ = draft_and_submit(ann)
    routes = served_routes()
      .filter(((_, pattern)) => pattern != "/healthz" and not pattern.starts_with("/accounts"))
    expect routes.size >= 19

    for i, (method, pattern) in routes {
      (sam, path) = (add_person("sam {i}", [:engineer, :reviewer]), fill_in_path(pattern, ["1"])[0])
      (late, _) = tasks.all(
        () => sam.with_slow_body(2s).call(method, path, "\{ }"),
        () => {
          wait(500ms)
          loss.inflict(i + 2)
        },
      )

      expect (method, path, late.status()) == (method, path, loss.refusal())
    }
  })
}

const sams_id = 2

// Each of `writes.by_members` succeeds for Sam here. Version 5 is submitted, version 6 is his
// draft, retiming 1 is ready, and corridor 2 has none.
fn with_work_for_sam(scene: fn(TestClient)) {
  scenes.with_street(street => {
    _ = (scenes.open_retiming(street.ann), street.stage(oak), street.stage(elm))
    _ = street.submit(street.draft(oak, :p2))
    _ = created(street.sam.post("/intersections/2/versions", Plan.p2.at(elm)))
    _ = created(street.ann.post("/corridors", `{"name":"Low Road","cycle":60}`))
    scene(street.sam)
  })
}

// Holds up for a second whatever needs these locks.
fn hold(locks: Sql) {
  with db.Pool = db.new_pool(), db.Db = test_db.of_scene() {
    db.transaction_no_retry(tx => {
      _ = tx.execute_and_count(db.unchecked(locks))
      _ = tasks.sleep(1s)
    })
  }
}

// Every row that one of his writes may change, at one moment.
fn saved_work() -> List<List<Text?>> {
  test_db.rows("""
    select corridor::text from corridor
    union select intersection::text from intersection
    union select movement::text from movement
    union select movement_conflict::text from movement_conflict
    union select plan_version::text from plan_version
    union select retiming::text from retiming
    order by 1
    """)
}

// Sam sends the write and loses his access, each after its delay, while the locks are held.
fn race(write: Write, sent_after: Duration, loss: Loss, lost_after: Duration, locks: Sql) {
  with_work_for_sam(sam => {
    before = saved_work()
    (_, (status, when_answered)) = tasks.all(
      () => hold(locks),
      () => tasks.all(
        () => {
          wait(sent_after)
          write.send(sam).status()
        },
        () => {
          wait(lost_after)
          loss.inflict(sams_id)
          saved_work()
        },
      ),
    )

    expect saved_work() == when_answered
    expect if when_answered == before { status == loss.refusal() } else { status is 200 | 201 }
  })
}

test "no write that's under way takes effect after the admin is told that its access is gone" {
  set_time_limit(5m)
  (write, loss) = (each(writes.by_members), each(Loss.all))
  race(write, 200ms, loss, 500ms, """
    lock table corridor, intersection, movement, movement_conflict, plan_version, retiming
    in exclusive mode
    """)
}

test "a write that begins while the admin's change is under way doesn't take effect after it" {
  race(writes.by_members[0], 500ms, each(Loss.all), 200ms, "lock table account in share mode")
}
