// Compares a version with another at its intersection. changes.stet finds what differs.
import error
import json { Json }
import server/db { Tx }
import server/http
import server/verbs { Verbs }
import ./access { Bearer, Member }
import ./changes { Change, LayoutChanges }
import ./in_force
import ./layouts
import ./phases
import ./timing { PositiveInterval }
import ./versions { Version }

pub fn add_routes(edit router: http.Router<Bearer>) {
  router.query("GET /versions/:id/changes", show_changes)
}

data Baseline is http.Query { from: Int? = none }

data Comparison is Json {
  version_id: Int,
  cycle: PositiveInterval,
  from_version_id: Int? = none,
  from_cycle: PositiveInterval? = none,
  changes: List<Change> = [],
  layout_changes: LayoutChanges? = none,
}

// A comparison tells what both versions say, so the caller has to be able to read both. That leaves
// a technician nothing to compare with but the version itself.
fn show_changes(member: Member, edit tx: Tx, id: Int, baseline: Baseline) -> Comparison {
  version = versions.find(member, edit tx, id)
  from = match baseline.from {
    some(from_id) => versions.find(member, edit tx, from_id)
    none => in_force.last_before(member, edit tx, version)
      else return Comparison { version_id: id, cycle: version.cycle }
  }

  if from.intersection_id != version.intersection_id { fail error.not_found() }
  before = phases.timing_of(member, edit tx, from)
  after = phases.timing_of(member, edit tx, version)
  Comparison {
    version_id: id,
    cycle: version.cycle,
    from_version_id: from.id.value,
    from_cycle: from.cycle,
    changes: changes.between(before, after),
    layout_changes: compare_layouts(member, edit tx, from, version),
  }
}

fn compare_layouts(member: Member, edit tx: Tx, from: Version, to: Version) -> LayoutChanges? {
  before = try layouts.of_version(member, edit tx, from)
  after = try layouts.of_version(member, edit tx, to)
  changes.between_layouts(before, after)
}
