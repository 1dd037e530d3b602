// Who has edited a cycle or a layout. contributors.stet counts that as work on the next version.
import server/db { Tx }
import ./access { Engineer }
import ./lapses { Lapsed }

// For a change to what plans are checked against. They have to be drafted and approved again, and
// the engineer can't be the one to approve them.
pub fn record_and_lapse(engineer: Engineer, edit tx: Tx, intersection_ids: [Int]) -> Lapsed {
  record(engineer, edit tx, engineer.id, intersection_ids)
  lapses.live_at(engineer, edit tx, intersection_ids)
}

// The editor isn't the caller where an intersection gets a cycle that someone else chose.
pub fn record(caller: Engineer, edit tx: Tx, editor_id: Int, intersection_ids: [Int]) {
  tx.execute("""
    insert into {access.site_edits(caller)} (intersection_id, editor_id, next_number)
    select edited.id, {editor_id}, (
      select coalesce(max(number), 0) + 1 from {access.versions(caller.member)}
      where intersection_id = edited.id)
    from unnest({intersection_ids}::int8[]) edited (id)
    """)
}
