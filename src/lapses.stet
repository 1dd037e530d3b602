// A version is checked against a cycle, crossings and conflicts. When one of those changes, it
// lapses in the same transaction, and has to be drafted and approved again, by someone
// other than whoever made the change.
import json { Json }
import server/db { Tx }
import ./access { Engineer }
import ./contributors

// The reply to such a change.
pub data Lapsed is Json { lapsed_version_ids: List<Int> = [] }

pub fn at(engineer: Engineer, edit tx: Tx, intersection_ids: [Int]) -> Lapsed {
  contributors.record_edit(engineer, edit tx, intersection_ids)
  ids = tx.execute_all<Int>("""
    update {access.versions_to_edit(engineer)} set status = 'lapsed'
    where intersection_id = any({intersection_ids}) and status in ('draft', 'submitted', 'approved')
    returning id
    """)
  Lapsed { lapsed_version_ids: ids.sorted() }
}
