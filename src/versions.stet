// How plan versions are stored.
import error
import format
import json { Json }
import sql { Row }
import server/db { Tx }
import server/row
import server/row_ids { Id }
import ./access { Engineer, Member, Reviews, Versions }
import ./contributors
import ./faults { RingNumber }
import ./lifecycle { Decision, Status }
import ./retimings { Retiming }
import ./safety { SafePlan }
import ./timing {
  Conflict, Crossing, Meters, MetersPerSecond, Phase, PositiveInterval, Ring, SavedLayout, Timing,
}

pub data Version is Json, Row {
  id: Id<Versions>,
  intersection_id: Int,
  number: Int,
  status: Status,
  cycle: PositiveInterval,
  author_id: Int,
  contributor_ids: List<Int>,  // Those whose work it is, who therefore can't review it.
  created_at: Moment,
  retiming_id: Int? = none,  // It's none for an everyday version.
}

data PhaseRow is Row {
  version_id: Int,
  intersection_id: Int,
  ring: RingNumber,
  position: Int,
  phase: Phase,
}

// Saves the plan as its intersection's newest version, in place of any that's still in progress.
// An everyday version and a retiming's never replace each other.
pub fn add(engineer: Engineer, edit tx: Tx, plan: SafePlan, retiming: Retiming?) -> Version {
  claim before db.Tx.insert_all<access.Phases, sql.Everyone, PhaseRow>(_, _, inserted) {
    any rows_for(_, given) returned made { given == plan.timing and inserted == made }
  }

  (rows, intersection_id) = (access.versions_to_edit(engineer), plan.site.intersection_id)
  retiming_id = retiming.map(its => its.id.value)
  tx.execute("""
    update {rows} set status = 'replaced'
    where intersection_id = {intersection_id} and status in ('draft', 'submitted', 'staged')
      and retiming_id is not distinct from {retiming_id}
    """)

  number = row.required(
    tx.one<Int>(
      "select coalesce(max(number), 0) + 1 from {rows} where intersection_id = {intersection_id}"
    )
  )
  contributor_ids = contributors.of_next_version(engineer, edit tx, plan, retiming)
  version = row.required(tx.execute_one<Version>("""
    insert into {rows} (intersection_id, number, status, cycle, author_id,
      contributor_ids, recent_contributor_ids, retiming_id)
    values ({intersection_id}, {number}, 'draft', {plan.site.cycle}, {engineer.id},
      {contributor_ids.all}::int8[], {contributor_ids.recent}::int8[], {retiming_id})
    returning *
    """))

  _ = tx.insert_all(access.phases_to_add(engineer), rows_for(version, plan.timing))
  version
}

fn rows_for(version: Version, timing: Timing) -> List<PhaseRow> {
  claim every each in result { each.version_id == version.id.value }

  // They're in the order in which `timing_of` asks for them, so they come back as they are here.
  claim every i in 1..result.size {
    result[i - 1].ring < result[i].ring
      or (result[i - 1].ring == result[i].ring and result[i - 1].position < result[i].position)
  }

  phase_rows(version, 1, timing.ring1) + phase_rows(version, 2, timing.ring2)
}

fn phase_rows(version: Version, ring: RingNumber, phases: Ring) -> List<PhaseRow> {
  (version_id, intersection_id) = (version.id.value, version.intersection_id)
  List.filled_by(phases.size, i => PhaseRow {
    version_id,
    intersection_id,
    ring,
    position: i + 1,
    phase: phases[i],
  })
}

pub fn find(member: Member, edit tx: Tx, id: Int) -> Version {
  error.found(tx.find<Version>(access.versions(member), id))
}

pub fn approved_at(member: Member, edit tx: Tx, intersection_id: Int) -> Version? {
  tx.one<Version>("""
    select * from {access.versions(member)}
    where intersection_id = {intersection_id} and status = 'approved'
    """)
}

// Those that an everyday approval or an activation has put in force, whatever became of them. A
// technician sees none.
pub fn ever_in_force(member: Member) -> sql.Rows<Versions> {
  access.history(member).where("""
    status in ('approved', 'superseded', 'lapsed')
    and (retiming_id is null or activated_before is not null)
    and (select decision from {access.reviews(member)} where version_id = plan_version.id) = 'approve'
    """)
}

// The version that was in force before this one. If this never was, that's the latest to have been.
// A retiming's version came into force after all that were drafted before its activation.
pub fn last_in_force_before(member: Member, edit tx: Tx, version: Version) -> Version? {
  rows = ever_in_force(member).where("intersection_id = {version.intersection_id}")
  tx.one<Version>("""
    select * from {rows} earlier
    where (coalesce(activated_before, number), number)
      < all (select coalesce(activated_before, number), number from {rows} where id = {version.id})
    order by coalesce(activated_before, number) desc, number desc limit 1
    """)
}

pub fn timing_of(member: Member, edit tx: Tx, version: Version) -> Timing {
  rows = tx.all<PhaseRow>(
    "select * from {access.phases(member)} where version_id = {version.id} order by ring, position"
  )
  timing_in(rows)
}

fn timing_in(rows: [PhaseRow]) -> Timing {
  Timing { ring1: ring_in(rows, 1), ring2: ring_in(rows, 2) }
}

fn ring_in(rows: [PhaseRow], ring: RingNumber) -> Ring {
  rows.filter(each => each.ring == ring).map(each => each.phase)
}

// No phase is lost, changed, reordered or moved to the other ring on its way to rows and back.
pub proof fn timing_reads_back(version: Version, timing: Timing) {
  claim timing_in(rows_for(version, timing)) == timing
}

// The first three lists have an item for each crossing, and the others for each conflict.
data LayoutRow is Row {
  crossed_ids: List<Int>,
  crossing_lengths: List<Meters>,
  walking_speeds: List<MetersPerSecond>,
  first_ids: List<Int>,
  second_ids: List<Int>,
}

// It's none for a version that had already ended when layouts began to be saved.
pub fn layout_of(member: Member, edit tx: Tx, version: Version) -> SavedLayout? {
  saved = try tx.one<LayoutRow>(
    "select * from {access.version_layouts(member)} where version_id = {version.id}"
  )

  var layout = SavedLayout { crossings: Map(), conflicts: Set() }
  for i, id in saved.crossed_ids {
    (length, walking_speed) = (saved.crossing_lengths[i], saved.walking_speeds[i])
    layout.crossings[id] = Crossing { length, walking_speed }
  }

  for i, first_id in saved.first_ids {
    layout.conflicts.add(Conflict { first_id, second_id: saved.second_ids[i] })
  }

  layout
}

pub data Review is Json, Row {
  id: Id<Reviews>,
  reviewer_id: Int,
  decision: Decision,
  comment: Text,
  created_at: Moment,
}

pub data InFull is Json { version: format.Flat<Version>, timing: Timing, review: Review? }

pub fn in_full(member: Member, edit tx: Tx, id: Int) -> InFull {
  version = find(member, edit tx, id)
  InFull {
    version: format.Flat(version),
    timing: timing_of(member, edit tx, version),
    review: tx.one<Review>("select * from {access.reviews(member)} where version_id = {id}"),
  }
}
