// Reading plans. access.stet decides which versions a caller sees.
import error
import format
import json { Json }
import server/db { Page, Tx }
import server/http
import server/owned
import server/verbs { Verbs }
import ./access { Bearer, Member }
import ./in_force
import ./lifecycle { Status }
import ./phases
import ./reviews { Review }
import ./timing { Timing }
import ./versions { Version }

pub fn add_routes(edit router: http.Router<Bearer>) {
  router.query("GET /versions", list_versions)
  router.query("GET /versions/:id", in_full)
  router.query("GET /intersections/:id/approved", show_approved)
}

data Filter is http.Query {
  intersection_id: Int? = none,
  status: Status? = none,
  retiming_id: Int? = none,
}

fn list_versions(
  member: Member,
  edit tx: Tx,
  filter: Filter,
  paging: owned.Wanted<100>,
) -> Page<Version> {
  var rows = access.versions(member)
  if filter.intersection_id is some(id) { rows = rows.where("intersection_id = {id}") }
  if filter.status is some(status) { rows = rows.where("status = {status}") }
  if filter.retiming_id is some(id) { rows = rows.where("retiming_id = {id}") }
  tx.page<Version>(rows, "id", paging.page())
}

// A version as it's sent by itself, which is also the reply to drafting, submitting or reviewing
// it.
pub data InFull is Json { version: format.Flat<Version>, timing: Timing, review: Review? }

pub fn in_full(member: Member, edit tx: Tx, id: Int) -> InFull {
  version = versions.find(member, edit tx, id)
  InFull {
    version: format.Flat(version),
    timing: phases.timing_of(member, edit tx, version),
    review: reviews.of_version(member, edit tx, id),
  }
}

fn show_approved(member: Member, edit tx: Tx, id: Int) -> InFull {
  version = error.found(in_force.now_at(member, edit tx, id))
  in_full(member, edit tx, version.id.value)
}
