// The life of a plan's version. Its timings never change, so an edit is a new version.
import json { Json }
import sql { Row }

pub type Status =
  | draft
  | submitted
  | staged  // It has passed its review, and waits for its retiming to be activated.
  | approved
  | rejected
  | replaced    // A newer version was drafted before this one was approved or rejected.
  | superseded  // It was approved, and then another was.
  | lapsed      // What it was checked or staged against has changed, or its retiming has closed.

pub Status is Json
pub Status is Row

// Groups of statuses, each within the next. They're SQL, and not lists to send as values, because
// Postgres has to see the statuses in a statement to reuse a plan that has a partial index.

// It has had no review, and may yet get one.
pub const is_undecided: Sql = "status in ('draft', 'submitted')"

// It hasn't come into force, and may yet.
pub const is_in_progress: Sql = "status in ('draft', 'submitted', 'staged')"

// It's in force, or may yet be.
pub const is_live: Sql = "status in ('draft', 'submitted', 'staged', 'approved')"

pub type Decision = approve | reject
pub Decision is Json
pub Decision is Row
