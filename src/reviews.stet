// Reviewers approve or reject what's submitted.
import error
import format
import json { Json }
import sql { Row }
import server/db { Tx }
import server/http { Created }
import server/row_ids { Id }
import server/verbs { Verbs }
import ./access { Bearer, Member, Reviewer, Reviews }
import ./lapses { Lapsed }
import ./layouts
import ./lifecycle { Decision }
import ./phases
import ./reading { InFull }
import ./refusals
import ./retimings
import ./versions { Version }

pub fn add_routes(edit router: http.Router<Bearer>) {
  router.change("POST /versions/:id/review", add_review)
}

pub data Review is Json, Row {
  id: Id<Reviews>,
  reviewer_id: Int,
  decision: Decision,
  comment: Text,
  created_at: Moment,
}

pub fn of_version(member: Member, edit tx: Tx, version_id: Int) -> Review? {
  tx.one<Review>("select * from {access.reviews(member)} where version_id = {version_id}")
}

type Comment = Text where it.char_count() <= 5000
data NewReview is Json { decision: Decision, comment: Comment = "" }
data Reviewed is Json { version: format.Flat<InFull>, lapsed: format.Flat<Lapsed> }

fn add_review(reviewer: Reviewer, edit tx: Tx, id: Int, new: NewReview) -> Created<Reviewed> {
  version = versions.find(reviewer.member, edit tx, id)
  if version.contributor_ids.has(reviewer.id) {
    fail error.forbidden("Nobody may review their own work.", code: "own_work")
  }

  if version.status != :submitted {
    fail error.conflict(
      "Only a submitted version can be reviewed, and this is {version.status}.",
      code: "not_submitted",
    )
  }

  var lapsed = Lapsed {}
  match new.decision {
    :approve => match version.retiming_id {
      none => lapsed = put_in_force(reviewer, edit tx, version)
      some(retiming_id) => stage(reviewer, edit tx, version, retiming_id)
    }
    :reject => tx.save(access.versions_to_decide(reviewer), version, Version {
      ..copy version,
      status: :rejected,
    })
  }

  record(reviewer, edit tx, version, new)
  Created(Reviewed {
    version: format.Flat(reading.in_full(reviewer.member, edit tx, id)),
    lapsed: format.Flat(lapsed),
  })
}

// The database allows no approval without this, and main.stet claims when it may be called.
fn record(reviewer: Reviewer, edit tx: Tx, version: Version, new: NewReview) {
  tx.execute("""
    insert into {access.reviews_to_add(reviewer)} (version_id, reviewer_id, decision, comment)
    values ({version.id}, {reviewer.id}, {new.decision}, {new.comment})
    """)
}

fn put_in_force(reviewer: Reviewer, edit tx: Tx, version: Version) -> Lapsed {
  // It passed when it was drafted, but the rules may have become stricter since.
  timing = phases.timing_of(reviewer.member, edit tx, version)
  _ = refusals.unless_safe(
    timing,
    layouts.site_of(reviewer.member, edit tx, version.intersection_id),
  )

  rows = access.versions_to_decide(reviewer)
  tx.execute("""
    update {rows} set status = 'superseded'
    where intersection_id = {version.intersection_id} and status = 'approved'
    """)
  tx.save(rows, version, Version { ..copy version, status: :approved })
  lapses.staged_at(reviewer, edit tx, version.intersection_id)
}

fn stage(reviewer: Reviewer, edit tx: Tx, version: Version, retiming_id: Int) {
  retiming = retimings.find(reviewer.member, edit tx, retiming_id)
  site = retimings.site_of(reviewer.member, edit tx, retiming, version.intersection_id)
  _ = refusals.unless_safe(phases.timing_of(reviewer.member, edit tx, version), site)
  tx.save(access.versions_to_decide(reviewer), version, Version { ..copy version, status: :staged })
}
