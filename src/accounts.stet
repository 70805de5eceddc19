// The office adds accounts.
import json { Json }
import sql { Row }
import unicode
import server/db { Tx }
import server/http { Created }
import server/row
import server/verbs { Verbs }
import ./access { Registrar, Role, User }

pub fn add_routes(edit router: http.Router<User>) { router.change("POST /accounts", add_account) }

pub type Name = Text
  where it.char_count() <= 100 and not unicode.trim(it).is_empty(),
    "must have 1 to 100 characters, and can't be blank"

data NewAccount is Json { name: Name, role: Role }

// The reply to a request that adds a row.
pub data Added { id: Int }
pub Added is Json
pub Added is Row

fn add_account(registrar: Registrar, edit tx: Tx, new: NewAccount) -> Created<Added> {
  Created(row.required(tx.execute_one<Added>("""
    insert into {registrar.accounts()} (name, role) values ({new.name}, {new.role}) returning id
    """)))
}
