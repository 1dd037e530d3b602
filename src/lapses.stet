// A version is checked against a cycle, crossings and conflicts. When one of those changes, it
// lapses in the same transaction, and has to be drafted and approved again, by someone
// other than whoever made the change.
import json { Json }
import sql
import server/db { Tx }
import ./access { Engineer, Reviewer, Versions }
import ./contributors

// The reply to such a change.
pub data Lapsed is Json { lapsed_version_ids: List<Int> = [] }

pub fn at(engineer: Engineer, edit tx: Tx, intersection_ids: [Int]) -> Lapsed {
  contributors.record_edit(engineer, edit tx, intersection_ids)
  end(edit tx, access.versions_to_edit(engineer).where("intersection_id = any({intersection_ids})"))
}

// Cancelling a retiming isn't work on any plan, so this records no edit.
pub fn in_retiming(engineer: Engineer, edit tx: Tx, retiming_id: Int) -> Lapsed {
  end(edit tx, access.versions_to_edit(engineer).where("retiming_id = {retiming_id}"))
}

// Nor is activating one, which ends what was still waiting for a review.
pub fn undecided_at(engineer: Engineer, edit tx: Tx, intersection_ids: [Int]) -> Lapsed {
  rows = access.versions_to_edit(engineer).where("intersection_id = any({intersection_ids})")
  end(edit tx, rows.where("status in ('draft', 'submitted')"))
}

// Nor is approving an everyday version.
pub fn staged_at(reviewer: Reviewer, edit tx: Tx, intersection_id: Int) -> Lapsed {
  rows = access.versions_to_decide(reviewer).where("intersection_id = {intersection_id}")
  end(edit tx, rows.where("status = 'staged'"))
}

fn end(edit tx: Tx, rows: sql.Writable<Versions, sql.Everyone>) -> Lapsed {
  ids = tx.execute_all<Int>("""
    update {rows} set status = 'lapsed'
    where status in ('draft', 'submitted', 'staged', 'approved') returning id
    """)
  Lapsed { lapsed_version_ids: ids.sorted() }
}
