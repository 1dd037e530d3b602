// How a version comes into force, and the order in which an intersection's versions did.
import sql
import server/db { Tx }
import ./access { Engineer, Member, Reviewer, Versions }
import ./lapses { Lapsed }
import ./versions { Version }

// For an everyday version. One that's staged there would undo it on activation, so that lapses.
pub fn by_approval(reviewer: Reviewer, edit tx: Tx, version: Version) -> Lapsed {
  put(edit tx, access.versions_to_decide(reviewer), version)
  lapses.staged_at(reviewer, edit tx, version.intersection_id)
}

// For a retiming's version. main.stet claims when this may be called.
pub fn by_activation(engineer: Engineer, edit tx: Tx, version: Version) {
  put(edit tx, access.versions_to_edit(engineer), version)
}

fn put(edit tx: Tx, take all: sql.Writable<Versions, sql.Everyone>, version: Version) {
  rows = all.where("intersection_id = {version.intersection_id}")
  tx.execute("update {rows} set status = 'superseded' where status = 'approved'")
  tx.must_change("""
    update {rows} set status = 'approved', activated_before =
      case when retiming_id is not null then (select max(number) + 1 from {rows.read_only()}) end
    where id = {version.id}
    """)
}

// Sorting by this, and then by `number`, gives the order in which versions came into force.
//
// Everyday versions do so in the order of their numbers. A retiming's waits for activation, and
// ones with higher numbers may be approved meanwhile. So it goes by `activated_before`, which isn't
// a time. It's the number that the next version to be drafted there will get. That version then has
// the same turn, and comes after it by having the higher number.
//
// database.stet has an index on this expression for each of the two queries that sort by it.
const turn: Sql = "coalesce(activated_before, number)"
const latest_first: Sql = "{turn} desc, number desc"

pub fn now_at(member: Member, edit tx: Tx, intersection_id: Int) -> Version? {
  tx.one<Version>("""
    select * from {access.versions(member)}
    where intersection_id = {intersection_id} and status = 'approved'
    """)
}

// The versions that have ever been in force, whatever became of them. A technician sees none.
pub fn ever(member: Member) -> sql.Rows<Versions> {
  access.history(member).where("""
    status in ('approved', 'superseded', 'lapsed')
    and (retiming_id is null or activated_before is not null)
    and (select decision from {access.reviews(member)} where version_id = plan_version.id) = 'approve'
    """)
}

// The version that was in force before this one. If this never was, that's the latest to have been.
// Unlike `last_unlapsed_number`, it counts one that has lapsed, since a reviewer has to see what
// differs from the plan that technicians last got.
pub fn last_before(member: Member, edit tx: Tx, version: Version) -> Version? {
  rows = ever(member).where("intersection_id = {version.intersection_id}")
  tx.one<Version>("""
    select * from {rows} earlier
    where ({turn}, number) < all (select {turn}, number from {rows} where id = {version.id})
    order by {latest_first} limit 1
    """)
}

// The number of the last version to come into force there and not lapse. Unlike `last_before`, it
// skips one that has lapsed, since the work in that needs a fresh approval.
pub fn last_unlapsed_number(member: Member, edit tx: Tx, intersection_id: Int) -> Int? {
  rows = access.history(member).where("intersection_id = {intersection_id}")
  tx.one<Int>("""
    select number from {rows} where status in ('approved', 'superseded')
    order by {latest_first} limit 1
    """)
}
