// Whose work a version is. A plan is only as safe as the cycle, the crossings and the conflicts
// that it's checked against, so editing those is work on it, just as drafting its timings is.
import server/db { Tx }
import ./access { Engineer }
import ./in_force
import ./retimings { Retiming }
import ./safety { SafePlan }
import ./timing { Phase, Seconds }

// Each list is in order of id.
pub data Contributors { recent: List<Int>, all: List<Int> }

pub fn of_next_version(
  author: Engineer,
  edit tx: Tx,
  plan: SafePlan,
  retiming: Retiming?,
) -> Contributors {
  intersection_id = plan.site.intersection_id
  var recent = since_last_approval(author, edit tx, intersection_id)
  if retiming is some(its) {
    for id in in_retiming(author, edit tx, its, intersection_id) { recent.push_unique(id) }
  }

  recent.sort()
  all = (recent + earlier_authors(author, edit tx, plan, recent)).sorted()
  Contributors { recent, all }
}

// A new version carries all the work that nobody has approved yet, so having a colleague save it
// again doesn't make it theirs alone. An approval that lapsed doesn't count.
fn since_last_approval(author: Engineer, edit tx: Tx, intersection_id: Int) -> List<Int> {
  rows = access.history(author.member).where("intersection_id = {intersection_id}")
  last_approved = in_force.last_unlapsed_number(author.member, edit tx, intersection_id) else 0
  var ids = tx.all<Int>("""
    select author_id from {rows} where number > {last_approved}
    union select editor_id from {access.site_edits(author)}
    where intersection_id = {intersection_id} and next_number > {last_approved}
    """)
  ids.push_unique(author.id)
  ids
}

// An everyday approval in between doesn't cover what was done for another cycle.
fn in_retiming(
  author: Engineer,
  edit tx: Tx,
  retiming: Retiming,
  intersection_id: Int,
) -> List<Int> {
  tx.all<Int>("""
    select distinct author_id from {access.versions(author.member)}
    where retiming_id = {retiming.id} and intersection_id = {intersection_id}
    """)
    + [retiming.opener_id]
}

// Everyone, apart from the `known`, who has ever drafted just these timings at this intersection. A
// version's rings fill its cycle, so one with the same cycle and no other phase has all of these.
fn earlier_authors(author: Engineer, edit tx: Tx, plan: SafePlan, known: [Int]) -> List<Int> {
  (ring1, ring2) = (plan.timing.ring1, plan.timing.ring2)
  phases = ring1 + ring2
  rings = List.filled(ring1.size, 1) + List.filled(ring2.size, 2)
  positions = List.filled_by(ring1.size, i => i + 1) + List.filled_by(ring2.size, i => i + 1)

  // With `not exists`, Postgres might read every phase, and not stop at the first that differs.
  tx.all<Int>("""
    select distinct author_id from {access.versions(author.member)} earlier
    where intersection_id = {plan.site.intersection_id} and cycle = {plan.site.cycle}
      and author_id <> all({known})
      and (
        select 1 from {access.phases(author.member)} where version_id = earlier.id
          and (ring, position, movement_id, green, yellow, all_red, coalesce(walk, 0), barrier_after)
            not in (select * from unnest(
              {rings}::int2[],
              {positions}::int2[],
              {phases.map(phase => phase.movement_id)}::int8[],
              {phases.map(phase => phase.green)}::numeric[],
              {phases.map(phase => phase.yellow)}::numeric[],
              {phases.map(phase => phase.all_red)}::numeric[],
              {phases.map(phase => walk_or_zero(phase))}::numeric[],
              {phases.map(phase => phase.barrier_after)}::bool[]))
        limit 1) is null
    """)
}

// SQL doesn't take two nulls as equal, and no walk time is 0.
fn walk_or_zero(phase: Phase) -> Seconds { phase.walk else return 0 }
