// A version lapses when what it rests on changes, in the same transaction, and then has to be
// drafted and approved again. Nothing here records whose work that change was, which is for
// edits.stet.
import json { Json }
import sql
import server/db { Tx }
import ./access { Engineer, Reviewer, Versions }
import ./lifecycle { is_live, is_undecided }

// The versions that a request has lapsed, which is all or part of its reply.
pub data Lapsed is Json { lapsed_version_ids: List<Int> = [] }

// Their cycle or their layout has changed.
pub fn live_at(engineer: Engineer, edit tx: Tx, intersection_ids: [Int]) -> Lapsed {
  end(edit tx, access.versions_to_edit(engineer).where("intersection_id = any({intersection_ids})"))
}

// Their retiming has been cancelled.
pub fn in_retiming(engineer: Engineer, edit tx: Tx, retiming_id: Int) -> Lapsed {
  end(edit tx, access.versions_to_edit(engineer).where("retiming_id = {retiming_id}"))
}

// A retiming has been activated there before they were reviewed.
pub fn undecided_at(engineer: Engineer, edit tx: Tx, intersection_ids: [Int]) -> Lapsed {
  rows = access.versions_to_edit(engineer).where("intersection_id = any({intersection_ids})")
  end(edit tx, rows.where("{is_undecided}"))
}

// An everyday version has been approved there since it was staged.
pub fn staged_at(reviewer: Reviewer, edit tx: Tx, intersection_id: Int) -> Lapsed {
  rows = access.versions_to_decide(reviewer).where("intersection_id = {intersection_id}")
  end(edit tx, rows.where("status = 'staged'"))
}

// Lapses those of the rows that are live.
fn end(edit tx: Tx, rows: sql.Writable<Versions, sql.Everyone>) -> Lapsed {
  ids = tx.execute_all<Int>("update {rows} set status = 'lapsed' where {is_live} returning id")
  Lapsed { lapsed_version_ids: ids.sorted() }
}
