// These go around the routes, to show that the database itself refuses a bad write.
import keys
import sql
import server/db { Db }
import server/scenarios
import server/test_db
import ./scenes { add_person, approve, statuses, submit, with_junction }

with scenarios
with keys.Keys, KeyChecks = scenes.test_keys()

fn expect_broken(rule: Str, statement: Sql) {
  with db.Pool = db.new_pool(), Db = test_db.of_scene() {
    _ = db.execute(db.unchecked(statement)) catch e {
      expect "{e.detail()}".contains(rule)
      return
    }
  }

  panic("the database allowed it")
}

// Version 1 is approved, and version 2 is submitted. Both are by account 1, and account 2 reviews.
fn with_two_versions(scene: fn()) {
  with_junction(ann => {
    _ = approve(add_person("rae", [:reviewer]), submit(ann))
    _ = submit(ann)
    scene()
    expect statuses() == ["approved", "submitted"]
  })
}

test "the database refuses an approval that isn't independent" {
  with_two_versions(() => {
    expect_broken(
      "review_is_independent",
      "insert into review (version_id, reviewer_id, decision, comment) values (2, 1, 'approve', '')",
    )
    expect_broken(
      "approval_has_review",
      """
        with ended as (update plan_version set status = 'superseded' where id = 1 returning id)
        update plan_version set status = 'approved' where id = (select id + 1 from ended)
        """,
    )
    expect_broken("review_is_final", "update review set reviewer_id = 1")
  })
}

test "the database refuses to change a saved version" {
  with_two_versions(() => {
    expect_broken("phase_is_final", "update phase set green = green + yellow, yellow = 0")
    expect_broken("phase_is_kept", "delete from phase where position = 2")
    expect_broken(
      "rings_fill_cycle",
      "insert into phase values (1, 1, 1, 3, 2, 5, 0, 0, null, false)",
    )
    expect_broken("version_only_moves_on", "update plan_version set status = 'draft' where id = 2")
    expect_broken(
      "version_only_moves_on",
      "update plan_version set status = 'lapsed', author_id = 2, contributor_ids = array[2]",
    )
  })
}

test "the database refuses a change that leaves an approval standing" {
  with_two_versions(() => {
    expect_broken("live_version_has_cycle", "update corridor set cycle = 90")
    expect_broken("new_crossing_lapses", "update movement set crossing_length = 40 where id = 1")
    expect_broken("new_conflict_lapses", "insert into movement_conflict values (1, 1, 2)")
    expect_broken("lost_conflict_lapses", "delete from movement_conflict")
    expect_broken(
      "conflict_is_final",
      "update movement_conflict set second_id = 2 where first_id = 1",
    )
  })
}
