// How plan versions are stored.
import error
import json { Json }
import sql { Row }
import server/db { Tx }
import server/row
import server/row_ids { Id }
import ./access { Engineer, Member, Versions }
import ./contributors
import ./lifecycle { Status, is_in_progress }
import ./phases { PhaseRow }
import ./retimings { Retiming }
import ./safety { SafePlan }
import ./timing { PositiveInterval }

pub data Version is Json, Row {
  id: Id<Versions>,
  intersection_id: Int,
  number: Int,
  status: Status,
  cycle: PositiveInterval,
  author_id: Int,
  contributor_ids: List<Int>,  // Those whose work it is, who therefore can't review it.
  created_at: Moment,
  retiming_id: Int? = none,  // It's none for an everyday version.
}

// Saves the plan as its intersection's newest version, in place of any that's still in progress.
// An everyday version and a retiming's never replace each other.
pub fn add(engineer: Engineer, edit tx: Tx, plan: SafePlan, retiming: Retiming?) -> Version {
  claim before db.Tx.insert_all<access.Phases, sql.Everyone, PhaseRow>(_, _, inserted) {
    any phases.rows_for(_, given) returned made { given == plan.timing and inserted == made }
  }

  (rows, intersection_id) = (access.versions_to_edit(engineer), plan.site.intersection_id)
  retiming_id = retiming.map(its => its.id.value)
  tx.execute("""
    update {rows} set status = 'replaced'
    where intersection_id = {intersection_id} and {is_in_progress}
      and retiming_id is not distinct from {retiming_id}
    """)

  number = row.required(
    tx.one<Int>(
      "select coalesce(max(number), 0) + 1 from {rows} where intersection_id = {intersection_id}"
    )
  )
  contributor_ids = contributors.of_next_version(engineer, edit tx, plan, retiming)
  version = row.required(tx.execute_one<Version>("""
    insert into {rows} (intersection_id, number, status, cycle, author_id,
      contributor_ids, recent_contributor_ids, retiming_id)
    values ({intersection_id}, {number}, 'draft', {plan.site.cycle}, {engineer.id},
      {contributor_ids.all}::int8[], {contributor_ids.recent}::int8[], {retiming_id})
    returning *
    """))

  _ = tx.insert_all(access.phases_to_add(engineer), phases.rows_for(version, plan.timing))
  version
}

pub fn find(member: Member, edit tx: Tx, id: Int) -> Version {
  error.found(tx.find<Version>(access.versions(member), id))
}
