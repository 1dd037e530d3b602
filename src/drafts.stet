// Engineers draft plans.
import server/db { Tx }
import server/http { Created }
import server/verbs { Verbs }
import ./access { Engineer }
import ./layouts
import ./refusals
import ./timing { Timing }
import ./versions { InFull }

pub fn add_routes(edit router: http.Router<Text>) {
  router.change("POST /intersections/:id/versions", add_version)
}

fn add_version(engineer: Engineer, edit tx: Tx, id: Int, timing: Timing) -> Created<InFull> {
  plan = refusals.unless_safe(timing, layouts.site_of(engineer.member, edit tx, id))
  version = versions.add(engineer, edit tx, plan)
  Created(versions.in_full(engineer.member, edit tx, version))
}
