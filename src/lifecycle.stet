// The life of a plan's version. Its timings never change, so an edit is a new version.
import json { Json }
import sql { Row }

pub type Status =
  | draft
  | submitted
  | approved
  | rejected
  | replaced    // A newer version was drafted before this one was decided.
  | superseded  // It was approved, and then a newer one was.
  | lapsed      // What it was checked against has changed.

pub Status is Json
pub Status is Row

pub type Decision = approve | reject
pub Decision is Json
pub Decision is Row
