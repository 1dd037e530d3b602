// Safety checks that save nothing.
import json { Json }
import server/db { Tx }
import server/http
import server/verbs { Verbs }
import ./access { Bearer, Engineer, Member, Planner }
import ./corridors
import ./faults { Explained }
import ./in_force
import ./layouts
import ./phases
import ./refusals
import ./retimings
import ./safety
import ./shortest
import ./timing { PositiveInterval, Seconds, Site, Timing }
import ./versions { Version }

pub fn add_routes(edit router: http.Router<Bearer>) {
  router.query("POST /intersections/:id/check", check_plan)
  router.query("POST /retimings/:id/intersections/:intersection/check", check_retimed_plan)

  // A large corridor's report comes near the usual limit on CPU time. A route that states a time
  // limit, even the usual one, may go past that while other reports are running too.
  router.with(http.Options { time_limit: 30s }, group => {
    group.query("GET /corridors/:id/cycle-check", check_cycle)
  })
}

// A saved version passed when it was drafted, but the rules may have become stricter since.
pub fn must_still_be_safe(member: Member, edit tx: Tx, version: Version, site: Site) {
  _ = refusals.unless_safe(phases.timing_of(member, edit tx, version), site)
}

data Report is Json { is_safe: Bool, faults: List<Explained> }

fn check_plan(engineer: Engineer, edit tx: Tx, id: Int, timing: Timing) -> Report {
  report_on(timing, layouts.site_of(engineer.member, edit tx, id))
}

fn check_retimed_plan(
  engineer: Engineer,
  edit tx: Tx,
  id: Int,
  intersection: Int,
  timing: Timing,
) -> Report {
  retiming = retimings.find(engineer.member, edit tx, id)
  report_on(timing, retimings.site_of(engineer.member, edit tx, retiming, intersection))
}

fn report_on(timing: Timing, site: Site) -> Report {
  found = safety.faults_of(timing, site)
  Report { is_safe: found.is_empty(), faults: faults.explain(found) }
}

data Proposal is http.Query { cycle: PositiveInterval }

data Plan {
  intersection_id: Int,
  intersection_name: Text,
  version_id: Int,
  faults: List<Explained>,
  shortest_cycle: Seconds,
  too_short: Bool,
}

data CycleReport is Json {
  current_cycle: PositiveInterval,
  proposed_cycle: PositiveInterval,
  failing: List<Plan>,
  passing: List<Plan>,
}

// Judges each of a corridor's approved plans, just as it stands, under another cycle.
fn check_cycle(planner: Planner, edit tx: Tx, id: Int, proposal: Proposal) -> CycleReport {
  member = planner.member
  current_cycle = corridors.find(member, edit tx, id).cycle
  var failing = List<Plan>(), passing = List<Plan>()
  for intersection in corridors.intersections_of(member, edit tx, id) {
    intersection_id = intersection.id.value
    version = in_force.now_at(member, edit tx, intersection_id) else continue
    site = Site { ..layouts.site_of(member, edit tx, intersection_id), cycle: proposal.cycle }
    timing = phases.timing_of(member, edit tx, version)
    (found, shortest_cycle) = (safety.faults_of(timing, site), shortest.cycle(timing, site))

    edit list = if found.is_empty() { passing } else { failing }
    list.push(Plan {
      intersection_id,
      intersection_name: intersection.name,
      version_id: version.id.value,
      faults: faults.explain(found),
      shortest_cycle,
      too_short: proposal.cycle < shortest_cycle,
    })
  }

  CycleReport { current_cycle, proposed_cycle: proposal.cycle, failing, passing }
}
