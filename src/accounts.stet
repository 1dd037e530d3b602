// The admin adds accounts, gives them their roles, and hands out their tokens.
import error
import json { Json }
import sql { Row }
import server/auth
import server/db { Page, Tx }
import server/http { Created, Staff }
import server/owned
import server/row_ids { Id }
import server/verbs { Verbs }
import ./access { Accounts, Bearer, Member, Role }
import ./names { Name }

pub fn add_routes(edit router: http.Router<Bearer>) {
  router.change("POST /accounts", add_account)
  router.read("GET /accounts", list_accounts)
  router.query("GET /people", list_people)
  router.change("PUT /accounts/:id/roles", set_roles)

  // A token is never stored, so a retry can't be sent the same one. It gets a new one.
  router.change("POST /accounts/:id/token", replace_token, key: :ignored)
  router.change("DELETE /accounts/:id/token", revoke_token)
}

data Account is Json, Row { id: Id<Accounts>, name: Text, roles: Set<Role> }
data NewAccount is Json { name: Name, roles: Set<Role> }

fn add_account(admin: Staff<Bearer>, edit tx: Tx, new: NewAccount) -> Created<Account> {
  added = tx.execute_one<Account>("""
    insert into {access.accounts(admin)} (name, roles) values ({new.name}, {new.roles}::text[])
    on conflict (name) do nothing returning id, name, roles
    """)
  Created(added else fail names.taken())
}

fn list_accounts(admin: Staff<Bearer>, paging: owned.Wanted<100>) -> Page<Account> {
  db.page<Account>(access.accounts(admin), "id", paging.page())
}

data Person is Json, Row { id: Int, name: Text }

// Gives names to the authors and reviewers of plans.
fn list_people(member: Member, edit tx: Tx, paging: owned.Wanted<100>) -> Page<Person> {
  tx.page<Person>(access.people(member), "id", paging.page())
}

data NewRoles is Json { roles: Set<Role> }

fn set_roles(admin: Staff<Bearer>, edit tx: Tx, id: Int, new: NewRoles) -> Account {
  account = access.account_to_edit(admin, edit tx, id)
  error.found(
    tx.execute_one<Account>(
      "update {account} set roles = {new.roles}::text[] returning id, name, roles"
    )
  )
}

// The account's last token stops working.
fn replace_token(admin: Staff<Bearer>, edit tx: Tx, id: Int) -> http.Response {
  (account, token) = (access.account_to_edit(admin, edit tx, id), auth.new_token())
  tx.must_change("update {account} set token_hash = {token.hash}")
  http.json_with_token(201, "token", token)
}

fn revoke_token(admin: Staff<Bearer>, edit tx: Tx, id: Int) {
  account = access.account_to_edit(admin, edit tx, id)
  tx.must_change("update {account} set token_hash = null")
}
