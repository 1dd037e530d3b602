// Who is calling, and which rows they may reach. A statement takes each table from one of these
// functions, so a handler can't forget to ask.

import error
import json { Json }
import keys
import sql { Row }
import server/auth
import server/db { Tx }
import server/http { SignedIn, Staff }
import server/row_ids { Id }
import server/tables
import server/verbs
import ./versions as stored { Version }

// ## Callers

// One person may have several.
pub type Role = engineer | reviewer | technician
pub Role is Json
pub Role is Row

// The admin is the library's `Staff`. They have no account, and so no role.
pub const admin_rank = 1

// Whose token a request came with.
pub type Bearer = admin | person(id: Int, token_hash: [u8; 32])

// Idempotency keys go by this, so they outlast a change of token.
fn Bearer.account_id(self) -> Text {
  match self {
    :admin => "admin"
    :person(id, _) => "{id}"
  }
}

data TokenOwner is Row { id: Int }

// The admin's token is a setting. Every other is stored, as its hash.
pub fn sign_in(request: http.SignInRequest, admin_token: keys.Key) -> auth.SignIn<Bearer> {
  proof = auth.verify_key("ADMIN_TOKEN", request.bearer(), admin_token) catch e {
    return auth.key_unavailable(e)
  }

  if proof is not none {
    return auth.by_proof_lookup_with_id(
      proof,
      _ => :found(Bearer.admin, admin_rank),
      Bearer.account_id,
    )
  }

  auth.by_hash_with_id(request.bearer(), hash => {
    owner = Accounts.whole().find_by_token<TokenOwner>("token_hash", hash) else return :unknown
    :found(Bearer.person(owner.id, hash), 0)
  }, Bearer.account_id)
}

data Standing is Row { id: Int, roles: Set<Role> }

// `sign_in` runs before a request's body has arrived. So the token is looked up again with the
// roles, in the request's own transaction, and either stops working as soon as it's taken away.
// That transaction may read them from before a change, so one that writes also holds the account.
fn standing_of(caller: SignedIn<Bearer>, edit tx: Tx) -> Standing {
  :person(id, token_hash) = caller.id else fail error.forbidden("The admin only manages accounts.")
  tx.one<Standing>("""
    select id, roles, hold_account(id) from {Accounts.rows()}
    where id = {id} and token_hash = {token_hash}
    """)
    else fail error.new(401, "That token no longer works.")
}

// Someone with any role.
pub check Member { sees_all_versions: Bool }

pub Member is verbs.Caller<Bearer> {
  checks = ["member"]
  fn admit(take by: SignedIn<Bearer>, _given: (), edit tx: Tx) -> Member {
    roles = standing_of(by, edit tx).roles
    if roles.is_empty() { fail error.forbidden("You have no role.") }
    Member { sees_all_versions: roles.has(:engineer) or roles.has(:reviewer) }
  }
}

pub check Engineer { pub id: Int, pub member: Member }

pub Engineer is verbs.Caller<Bearer> {
  checks = ["member", "engineer"]
  fn admit(take by: SignedIn<Bearer>, _given: (), edit tx: Tx) -> Engineer {
    Standing { id, roles } = standing_of(by, edit tx)
    if not roles.has(:engineer) { fail error.forbidden("Only an engineer may do that.") }
    Engineer { id, member: Member { sees_all_versions: true } }
  }
}

pub check Reviewer { pub id: Int, pub member: Member }

pub Reviewer is verbs.Caller<Bearer> {
  checks = ["member", "reviewer"]
  fn admit(take by: SignedIn<Bearer>, _given: (), edit tx: Tx) -> Reviewer {
    Standing { id, roles } = standing_of(by, edit tx)
    if not roles.has(:reviewer) { fail error.forbidden("Only a reviewer may do that.") }
    Reviewer { id, member: Member { sees_all_versions: true } }
  }
}

// An engineer or a reviewer.
pub check Planner { pub member: Member }

pub Planner is verbs.Caller<Bearer> {
  checks = ["member", "engineer or reviewer"]
  fn admit(take by: SignedIn<Bearer>, _given: (), edit tx: Tx) -> Planner {
    member = Member.admit(by, (), edit tx)
    if not member.sees_all_versions {
      fail error.forbidden("Only an engineer or a reviewer may do that.")
    }

    Planner { member }
  }
}

// ## Tables

pub type Accounts {}
Accounts is tables.Shared { name = "account" }

pub Accounts is row_ids.Table {
  Key = Int
  fn column() -> row_ids.Column { Accounts.whole().ids_in("id") }
}

pub fn accounts(_: Staff<Bearer>) -> sql.Writable<Accounts, sql.Everyone> { Accounts.rows() }

// Waits for the account's writes that are under way, and has those that come later wait in turn.
pub fn account_to_edit(
  admin: Staff<Bearer>,
  edit tx: Tx,
  id: Int,
) -> sql.Writable<Accounts, sql.Everyone> {
  tx.execute("select pg_advisory_xact_lock(account_lock({id}))")
  accounts(admin).where("id = {id}")
}

pub fn people(_: Member) -> sql.Rows<Accounts> { Accounts.rows().read_only() }

pub type Corridors {}
Corridors is tables.Shared { name = "corridor" }

pub Corridors is row_ids.Table {
  Key = Int
  fn column() -> row_ids.Column { Corridors.whole().ids_in("id") }
}

pub fn corridors(_: Member) -> sql.Rows<Corridors> { Corridors.rows().read_only() }
pub fn corridors_to_edit(_: Engineer) -> sql.Writable<Corridors, sql.Everyone> { Corridors.rows() }

pub type Intersections {}

Intersections is tables.Shared {
  name = "intersection"
  fixed = ["corridor_id"]
}

pub Intersections is row_ids.Table {
  Key = Int
  fn column() -> row_ids.Column { Intersections.whole().ids_in("id") }
}

pub fn intersections(_: Member) -> sql.Rows<Intersections> { Intersections.rows().read_only() }

pub fn intersections_to_edit(_: Engineer) -> sql.Writable<Intersections, sql.Everyone> {
  Intersections.rows()
}

pub type Movements {}

Movements is tables.Shared {
  name = "movement"
  fixed = ["intersection_id"]
}

pub Movements is row_ids.Table {
  Key = Int
  fn column() -> row_ids.Column { Movements.whole().ids_in("id") }
}

pub fn movements(_: Member) -> sql.Rows<Movements> { Movements.rows().read_only() }
pub fn movements_to_edit(_: Engineer) -> sql.Writable<Movements, sql.Everyone> { Movements.rows() }

pub type Conflicts {}
Conflicts is tables.Shared { name = "movement_conflict" }

pub fn conflicts(_: Member) -> sql.Rows<Conflicts> { Conflicts.rows().read_only() }
pub fn conflicts_to_edit(_: Engineer) -> sql.Writable<Conflicts, sql.Everyone> { Conflicts.rows() }

pub type Retimings {}

Retimings is tables.Shared {
  name = "retiming"
  fixed = ["corridor_id", "cycle", "opener_id"]
}

pub Retimings is row_ids.Table {
  Key = Int
  fn column() -> row_ids.Column { Retimings.whole().ids_in("id") }
}

// A technician sees none.
pub fn retimings(member: Member) -> sql.Rows<Retimings> {
  Retimings.rows().read_only().where("{member.sees_all_versions}")
}

pub fn retimings_to_edit(_: Engineer) -> sql.Writable<Retimings, sql.Everyone> { Retimings.rows() }

pub type Versions {}
Versions is tables.Shared { name = "plan_version" }

pub Versions is row_ids.Table {
  Key = Int
  fn column() -> row_ids.Column { Versions.whole().ids_in("id") }
}

// A technician sees only what's approved now. Someone who is a contributor only for having drafted
// the same timings is left out, since that would tell what a hidden version said.
pub fn versions(member: Member) -> sql.Rows<Version> {
  all = Versions.rows().read_only()
  if member.sees_all_versions { return "select * from {all}" }
  """
    select id, intersection_id, number, status, cycle, author_id, created_at, retiming_id,
      coalesce(recent_contributor_ids, contributor_ids) as contributor_ids
    from {all} where status = 'approved'
    """
}

// Versions with the columns that no reply has. A technician sees none.
pub fn history(member: Member) -> sql.Rows<Versions> {
  Versions.rows().read_only().where("{member.sees_all_versions}")
}

pub fn versions_to_edit(_: Engineer) -> sql.Writable<Versions, sql.Everyone> { Versions.rows() }

pub fn versions_to_decide(_: Reviewer) -> sql.Writable<Versions, sql.Everyone> { Versions.rows() }

pub type Phases {}
Phases is tables.Shared { name = "phase" }

pub fn phases(member: Member) -> sql.Rows<Phases> {
  Phases.rows().read_only().where("version_id in (select seen.id from {versions(member)} seen)")
}

pub fn phases_to_add(_: Engineer) -> sql.Writable<Phases, sql.Everyone> { Phases.rows() }

pub type VersionLayouts {}
VersionLayouts is tables.Shared { name = "version_layout" }

pub fn version_layouts(member: Member) -> sql.Rows<VersionLayouts> {
  VersionLayouts.rows()
    .read_only()
    .where("version_id in (select seen.id from {versions(member)} seen)")
}

pub type Reviews {}
Reviews is tables.Shared { name = "review" }

pub Reviews is row_ids.Table {
  Key = Int
  fn column() -> row_ids.Column { Reviews.whole().ids_in("id") }
}

pub fn reviews(member: Member) -> sql.Rows<Reviews> {
  Reviews.rows().read_only().where("version_id in (select seen.id from {versions(member)} seen)")
}

pub fn reviews_to_add(_: Reviewer) -> sql.Writable<Reviews, sql.Everyone> { Reviews.rows() }

pub type SiteEdits {}
SiteEdits is tables.Shared { name = "site_edit" }

pub fn site_edits(_: Engineer) -> sql.Writable<SiteEdits, sql.Everyone> { SiteEdits.rows() }
