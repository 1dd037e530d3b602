// How plan versions are stored.
import error
import format
import json { Json }
import sql { Row }
import server/db { Tx }
import server/row
import server/row_ids { Id }
import ./access { Engineer, Member, Reviews, Versions }
import ./contributors
import ./faults { RingNumber }
import ./lifecycle { Decision, Status }
import ./safety { SafePlan }
import ./timing { Phase, PositiveInterval, Ring, Timing }

pub data Version is Json, Row {
  id: Id<Versions>,
  intersection_id: Int,
  number: Int,
  status: Status,
  cycle: PositiveInterval,
  author_id: Int,
  contributor_ids: List<Int>,  // Those whose work it is, who therefore can't review it.
  created_at: Moment,
}

data PhaseRow is Row {
  version_id: Int,
  intersection_id: Int,
  ring: RingNumber,
  position: Int,
  phase: Phase,
}

// Saves the plan as its intersection's newest version, in place of any that's still undecided.
pub fn add(engineer: Engineer, edit tx: Tx, plan: SafePlan) -> Version {
  (rows, intersection_id) = (access.versions_to_edit(engineer), plan.site.intersection_id)
  tx.execute("""
    update {rows} set status = 'replaced'
    where intersection_id = {intersection_id} and status in ('draft', 'submitted')
    """)

  number = row.required(
    tx.one<Int>(
      "select coalesce(max(number), 0) + 1 from {rows} where intersection_id = {intersection_id}"
    )
  )
  contributor_ids = contributors.of_next_version(engineer, edit tx, intersection_id)
  version = row.required(tx.execute_one<Version>("""
    insert into {rows} (intersection_id, number, status, cycle, author_id, contributor_ids)
    values (
      {intersection_id}, {number}, 'draft', {plan.site.cycle}, {engineer.id}, {contributor_ids}::int8[])
    returning *
    """))

  phases = phase_rows(version, 1, plan.timing.ring1) + phase_rows(version, 2, plan.timing.ring2)
  _ = tx.insert_all(access.phases_to_add(engineer), phases)
  version
}

fn phase_rows(version: Version, ring: RingNumber, phases: Ring) -> List<PhaseRow> {
  (version_id, intersection_id) = (version.id.value, version.intersection_id)
  List.filled_by(phases.size, i => PhaseRow {
    version_id,
    intersection_id,
    ring,
    position: i + 1,
    phase: phases[i],
  })
}

pub fn find(member: Member, edit tx: Tx, id: Int) -> Version {
  error.found(tx.find<Version>(access.versions(member), id))
}

pub fn approved_at(member: Member, edit tx: Tx, intersection_id: Int) -> Version? {
  tx.one<Version>("""
    select * from {access.versions(member)}
    where intersection_id = {intersection_id} and status = 'approved'
    """)
}

pub fn timing_of(member: Member, edit tx: Tx, version: Version) -> Timing {
  rows = tx.all<PhaseRow>(
    "select * from {access.phases(member)} where version_id = {version.id} order by ring, position"
  )
  Timing { ring1: ring_in(rows, 1), ring2: ring_in(rows, 2) }
}

fn ring_in(rows: [PhaseRow], ring: RingNumber) -> Ring {
  rows.filter(each => each.ring == ring).map(each => each.phase)
}

pub data Review is Json, Row {
  id: Id<Reviews>,
  reviewer_id: Int,
  decision: Decision,
  comment: Text,
  created_at: Moment,
}

pub data InFull is Json { version: format.Flat<Version>, timing: Timing, review: Review? }

pub fn in_full(member: Member, edit tx: Tx, id: Int) -> InFull {
  version = find(member, edit tx, id)
  InFull {
    version: format.Flat(version),
    timing: timing_of(member, edit tx, version),
    review: tx.one<Review>("select * from {access.reviews(member)} where version_id = {id}"),
  }
}
