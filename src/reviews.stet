// Reviewers approve or reject what's submitted.
import error
import format
import json { Json }
import sql { Row }
import server/db { Tx }
import server/http { Created }
import server/row_ids { Id }
import server/verbs { Verbs }
import ./access { Bearer, Member, Reviewer, Reviews }
import ./checks
import ./in_force
import ./lapses { Lapsed }
import ./layouts
import ./lifecycle { Decision, Status }
import ./reading { InFull }
import ./retimings
import ./timing { Site }
import ./versions { Version }

pub fn add_routes(edit router: http.Router<Bearer>) {
  router.change("POST /versions/:id/review", add_review)
}

pub data Review is Json, Row {
  id: Id<Reviews>,
  reviewer_id: Int,
  decision: Decision,
  comment: Text,
  created_at: Moment,
}

pub fn of_version(member: Member, edit tx: Tx, version_id: Int) -> Review? {
  tx.one<Review>("select * from {access.reviews(member)} where version_id = {version_id}")
}

type Comment = Text where it.char_count() <= 5000
data NewReview is Json { decision: Decision, comment: Comment = "" }
data Reviewed is Json { version: format.Flat<InFull>, lapsed: format.Flat<Lapsed> }

fn add_review(reviewer: Reviewer, edit tx: Tx, id: Int, new: NewReview) -> Created<Reviewed> {
  version = versions.find(reviewer.member, edit tx, id)
  if version.contributor_ids.has(reviewer.id) {
    fail error.forbidden("Nobody may review their own work.", code: "own_work")
  }

  if version.status != :submitted {
    fail error.conflict(
      "Only a submitted version can be reviewed, and this is {version.status}.",
      code: "not_submitted",
    )
  }

  var lapsed = Lapsed {}
  match new.decision {
    :approve => {
      site = site_for(reviewer.member, edit tx, version)
      checks.must_still_be_safe(reviewer.member, edit tx, version, site)
      if version.retiming_id is none {
        lapsed = in_force.by_approval(reviewer, edit tx, version)
      } else {
        set_status(reviewer, edit tx, version, :staged)
      }
    }
    :reject => set_status(reviewer, edit tx, version, :rejected)
  }

  record(reviewer, edit tx, version, new)
  Created(Reviewed {
    version: format.Flat(reading.in_full(reviewer.member, edit tx, id)),
    lapsed: format.Flat(lapsed),
  })
}

// The database allows no approval without this, and main.stet claims when it may be called.
fn record(reviewer: Reviewer, edit tx: Tx, version: Version, new: NewReview) {
  tx.execute("""
    insert into {access.reviews_to_add(reviewer)} (version_id, reviewer_id, decision, comment)
    values ({version.id}, {reviewer.id}, {new.decision}, {new.comment})
    """)
}

fn site_for(member: Member, edit tx: Tx, version: Version) -> Site {
  id = version.retiming_id else return layouts.site_of(member, edit tx, version.intersection_id)
  retiming = retimings.find(member, edit tx, id)
  retimings.site_of(member, edit tx, retiming, version.intersection_id)
}

fn set_status(reviewer: Reviewer, edit tx: Tx, version: Version, status: Status) {
  tx.save(access.versions_to_decide(reviewer), version, Version { ..copy version, status })
}
