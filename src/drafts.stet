// Engineers draft plans, and submit them for review.
import error
import server/db { Tx }
import server/http { Created }
import server/verbs { Verbs }
import ./access { Bearer, Engineer }
import ./layouts
import ./reading { InFull }
import ./refusals
import ./retimings
import ./timing { Timing }
import ./versions { Version }

pub fn add_routes(edit router: http.Router<Bearer>) {
  router.change("POST /intersections/:id/versions", add_version)
  router.change("POST /retimings/:id/intersections/:intersection/versions", add_retimed_version)
  router.change("POST /versions/:id/submit", submit)
}

fn add_version(engineer: Engineer, edit tx: Tx, id: Int, timing: Timing) -> Created<InFull> {
  claim before versions.add(_, _, saved, saved_in) {
    saved.timing == timing and saved.site.intersection_id == id and saved_in is none
  }

  plan = refusals.unless_safe(timing, layouts.site_of(engineer.member, edit tx, id))
  version = versions.add(engineer, edit tx, plan, none)
  Created(reading.in_full(engineer.member, edit tx, version.id.value))
}

fn add_retimed_version(
  engineer: Engineer,
  edit tx: Tx,
  id: Int,
  intersection: Int,
  timing: Timing,
) -> Created<InFull> {
  claim before versions.add(_, _, saved, saved_in) {
    saved.timing == timing and saved.site.intersection_id == intersection and saved_in is not none
  }

  retiming = retimings.find(engineer.member, edit tx, id)
  site = retimings.site_of(engineer.member, edit tx, retiming, intersection)
  version = versions.add(engineer, edit tx, refusals.unless_safe(timing, site), retiming)
  Created(reading.in_full(engineer.member, edit tx, version.id.value))
}

fn submit(engineer: Engineer, edit tx: Tx, id: Int) -> InFull {
  version = versions.find(engineer.member, edit tx, id)
  if version.author_id != engineer.id {
    fail error.forbidden("Only its author may submit a version.", code: "not_author")
  }

  if version.status != :draft {
    fail error.conflict(
      "Only a draft can be submitted, and this is {version.status}.",
      code: "not_draft",
    )
  }

  tx.save(access.versions_to_edit(engineer), version, Version {
    ..copy version,
    status: :submitted,
  })

  reading.in_full(engineer.member, edit tx, id)
}
