// Whose work a version is. A plan is only as safe as the cycle, the crossings and the conflicts
// that it's checked against, so editing those is work on it, just as drafting its timings is.
import server/db { Tx }
import server/row
import ./access { Engineer }

// Makes the engineer a contributor to the versions that are drafted next at these intersections.
pub fn record_edit(engineer: Engineer, edit tx: Tx, intersection_ids: [Int]) {
  tx.execute("""
    insert into {access.site_edits(engineer)} (intersection_id, editor_id, next_number)
    select edited.id, {engineer.id}, (
      select coalesce(max(number), 0) + 1 from {access.versions(engineer.member)}
      where intersection_id = edited.id)
    from unnest({intersection_ids}::int8[]) edited (id)
    """)
}

// A new intersection's first plan rests on a cycle that somebody set earlier.
pub fn inherit_cycle(engineer: Engineer, edit tx: Tx, corridor_id: Int, intersection_id: Int) {
  tx.execute("""
    insert into {access.site_edits(engineer)} (intersection_id, editor_id, next_number)
    select {intersection_id}, cycle_set_by, 1 from {access.corridors(engineer.member)}
    where id = {corridor_id} and cycle_set_by is not null
    """)
}

// A new version carries all the work that nobody has approved yet, so having a colleague save it
// again doesn't make it theirs alone. An approval that lapsed doesn't count.
pub fn of_next_version(author: Engineer, edit tx: Tx, intersection_id: Int) -> List<Int> {
  rows = access.versions(author.member).where("intersection_id = {intersection_id}")
  last_approved = row.required(
    tx.one<Int>(
      "select coalesce(max(number), 0) from {rows} where status in ('approved', 'superseded')"
    )
  )
  var ids = tx.all<Int>("""
    select author_id from {rows} where number > {last_approved}
    union select editor_id from {access.site_edits(author)}
    where intersection_id = {intersection_id} and next_number > {last_approved}
    """)
  ids.push_unique(author.id)
  ids.sorted()
}
