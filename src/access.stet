// Who is calling, and which rows they may reach. A statement takes each table from one of these
// functions, so a handler can't forget a rule.

import error
import json { Json }
import keys
import sql { Row }
import server/auth
import server/http { Staff }
import server/tables
import server/verbs { NoDatabase }

// ## Signing in

pub type Role = vendor | auditor | clerk
pub Role is Json
pub Role is Row

// What a token lets its holder act as. The library ranks these by position, and counts everyone
// from `auditor` on as staff.
pub type Standing = vendor | auditor | clerk | admin

pub data User { account_id: Int, standing: Standing }

// The admin's token is a setting, so no account has this id.
const admin = User { account_id: 0, standing: :admin }

fn User.owner_id(self) -> Text { "{@account_id}" }

fn User.found(self) -> auth.LookupResult<User> { :found(self, Int(@standing)) }

pub fn sign_in(request: http.SignInRequest, admin_token: keys.Key) -> auth.SignIn<User> {
  proof = auth.verify_key("ADMIN_TOKEN", request.bearer(), admin_token) catch e {
    return auth.key_unavailable(e)
  }

  auth.by_proof_lookup_with_id(proof, _ => admin.found(), User.owner_id)
}

// ## Callers
// A handler's first parameter is one of these. The jobs don't form a ladder, since the admin may do
// little but hand out accounts, so each type lists who it lets in.

fn User.must_be(self, allowed: [Standing]) {
  if not allowed.has(@standing) { fail error.forbidden() }
}

fn refused(allowed: [Standing]) -> List<Str> {
  Standing.all.filter(standing => not allowed.has(standing)).map(standing => standing.name)
}

// Someone who hands out accounts.
pub check Registrar { staff: Staff<User> }

pub Registrar is verbs.Caller<User> {
  checks = refused([:admin])
  fn admit(take by: Staff<User>, _: (), edit _: NoDatabase) -> Registrar {
    by.id.must_be([:admin])
    Registrar { staff: by }
  }
}

// ## Accounts

pub type Accounts {}

Accounts is tables.OfMember {
  name = "account"
  member_column = "id"
  fixed = ["role"]
}

pub fn Registrar.accounts(self) -> sql.Writable<Accounts, sql.Everyone> {
  Accounts.whole().for_staff(@staff)
}
