// Puts a retiming into effect, in one transaction.
import server/db { Tx }
import server/http
import server/verbs { Verbs }
import ./access { Bearer, Engineer }
import ./checks
import ./corridors
import ./edits
import ./in_force
import ./lapses
import ./layouts
import ./refusals
import ./retimings { Closed }
import ./versions { Version }

pub fn add_routes(edit router: http.Router<Bearer>) {
  // It checks as many plans as a cycle report does, so it states a time limit as checks.stet does.
  router.with(http.Options { time_limit: 30s }, group => {
    group.change("POST /retimings/:id/activate", activate_retiming)
  })
}

fn activate_retiming(engineer: Engineer, edit tx: Tx, id: Int) -> Closed {
  member = engineer.member
  retiming = retimings.find(member, edit tx, id)
  retiming.must_be_open()
  missing = retimings.missing_from(member, edit tx, retiming)
  if not missing.is_empty() { fail refusals.not_ready(missing) }

  tx.must_change("""
    update {access.corridors_to_edit(engineer)}
    set cycle = {retiming.cycle}, cycle_set_by = {retiming.opener_id}
    where id = {retiming.corridor_id}
    """)
  staged = tx.all<Version>(
    "select * from {access.versions(member)} where retiming_id = {id} and status = 'staged' order by id"
  )
  for version in staged {
    site = layouts.site_of(member, edit tx, version.intersection_id)
    checks.must_still_be_safe(member, edit tx, version, site)
    in_force.by_activation(engineer, edit tx, version)
  }

  // Where nothing was staged, nobody has reviewed the opener's cycle.
  all = corridors.intersections_of(member, edit tx, retiming.corridor_id).map(each => each.id.value)
  unplanned = all.filter(each => staged.all(version => version.intersection_id != each))
  edits.record(engineer, edit tx, retiming.opener_id, unplanned)
  lapsed = lapses.undecided_at(engineer, edit tx, all)
  Closed.of(retimings.close(engineer, edit tx, retiming, :activated), lapsed)
}
