// The admin adds accounts.
import json { Json }
import sql { Row }
import server/db { Tx }
import server/http { Created, Staff }
import server/row_ids { Id }
import server/verbs { Verbs }
import ./access { Accounts, Role }
import ./names { Name }

pub fn add_routes(edit router: http.Router<Text>) { router.change("POST /accounts", add_account) }

data Account is Json, Row { id: Id<Accounts>, name: Text, roles: Set<Role> }
data NewAccount is Json { name: Name, roles: Set<Role> }

fn add_account(admin: Staff<Text>, edit tx: Tx, new: NewAccount) -> Created<Account> {
  added = tx.execute_one<Account>("""
    insert into {access.accounts(admin)} (name, roles) values ({new.name}, {new.roles}::text[])
    on conflict (name) do nothing returning id, name, roles
    """)
  Created(added else fail names.taken())
}
