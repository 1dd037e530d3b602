// Puts a retiming into effect, in one transaction.
import server/db { Tx }
import server/http
import server/verbs { Verbs }
import ./access { Bearer, Engineer }
import ./contributors
import ./corridors
import ./lapses
import ./layouts
import ./phases
import ./refusals
import ./retimings { Closed }
import ./versions { Version }

pub fn add_routes(edit router: http.Router<Bearer>) {
  // It checks as many plans as a cycle report does, so it states a time limit as checks.stet does.
  router.with(http.Options { time_limit: 30s }, group => {
    group.change("POST /retimings/:id/activate", activate_retiming)
  })
}

fn activate_retiming(engineer: Engineer, edit tx: Tx, id: Int) -> Closed {
  member = engineer.member
  retiming = retimings.find(member, edit tx, id)
  retiming.must_be_open()
  missing = retimings.missing_from(member, edit tx, retiming)
  if not missing.is_empty() { fail refusals.not_ready(missing) }

  tx.must_change("""
    update {access.corridors_to_edit(engineer)}
    set cycle = {retiming.cycle}, cycle_set_by = {retiming.opener_id}
    where id = {retiming.corridor_id}
    """)
  staged = tx.all<Version>(
    "select * from {access.versions(member)} where retiming_id = {id} and status = 'staged' order by id"
  )
  for version in staged {
    // It passed when it was reviewed, but the rules may have become stricter since.
    site = layouts.site_of(member, edit tx, version.intersection_id)
    _ = refusals.unless_safe(phases.timing_of(member, edit tx, version), site)
    put_in_force(engineer, edit tx, version)
  }

  all = corridors.intersections_of(member, edit tx, retiming.corridor_id).map(each => each.id.value)
  unplanned = all.filter(each => staged.all(version => version.intersection_id != each))
  contributors.inherit_cycle(engineer, edit tx, retiming.corridor_id, unplanned)
  lapsed = lapses.undecided_at(engineer, edit tx, all)
  retimings.close(engineer, edit tx, retiming, :activated, lapsed)
}

// main.stet claims when this may be called.
fn put_in_force(engineer: Engineer, edit tx: Tx, version: Version) {
  rows = access.versions_to_edit(engineer).where("intersection_id = {version.intersection_id}")
  tx.execute("update {rows} set status = 'superseded' where status = 'approved'")
  tx.must_change("""
    update {rows}
    set status = 'approved', activated_before = (select max(number) + 1 from {rows.read_only()})
    where id = {version.id}
    """)
}
