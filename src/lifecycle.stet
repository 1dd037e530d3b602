// The life of a plan's version. Its timings never change, so an edit is a new version.
import json { Json }
import sql { Row }

pub type Status =
  | draft
  | submitted
  | staged  // It has passed its review, and waits for its retiming to be activated.
  | approved
  | rejected
  | replaced    // A newer version was drafted before this one was approved or rejected.
  | superseded  // It was approved, and then another was.
  | lapsed      // What it was checked or staged against has changed, or its retiming has closed.

pub Status is Json
pub Status is Row

pub type Decision = approve | reject
pub Decision is Json
pub Decision is Row
