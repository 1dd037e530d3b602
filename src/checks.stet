// Safety checks that save nothing.
import json { Json }
import server/db { Tx }
import server/http
import server/verbs { Verbs }
import ./access { Engineer }
import ./faults { Explained }
import ./layouts
import ./safety
import ./timing { Timing }

pub fn add_routes(edit router: http.Router<Text>) {
  router.query("POST /intersections/:id/check", check_plan)
}

data Report is Json { is_safe: Bool, faults: List<Explained> }

fn check_plan(engineer: Engineer, edit tx: Tx, id: Int, timing: Timing) -> Report {
  found = safety.faults_of(timing, layouts.site_of(engineer.member, edit tx, id))
  Report { is_safe: found.is_empty(), faults: faults.explain(found) }
}
