// The office adds accounts, and hands out invitations. An invitation is exchanged once for a token,
// so nobody at the office ever sees the token that a vendor ranks pitches with.
import error
import json { Json }
import sql { Row }
import server/auth
import server/db { Page, Tx }
import server/http { Created }
import server/row
import server/verbs { Verbs }
import ./access { Invited, Member, Registrar, Role, User }
import ./api { Added, Name, Paging, VendorFilter }
import ./retries

pub fn add_routes(edit router: http.Router<User>) {
  retries.change(edit router, "POST /accounts", add_account)
  router.query("GET /accounts", list_accounts)
  router.query("GET /me", show_own_account)
  retries.change(edit router, "DELETE /accounts/:id/token", end_token)
  router.query("GET /invitations", list_invitations)

  // Only their hashes are stored, so a retry can't be sent the same one.
  router.change("POST /accounts/:id/invitation", invite, key: :ignored)
  router.change("POST /token", accept_invitation, key: :ignored)
}

data NewAccount is Json { name: Name, role: Role }

fn add_account(registrar: Registrar, edit tx: Tx, new: NewAccount) -> Created<Added> {
  added = row.required(tx.execute_one<Added>("""
    insert into {registrar.accounts()} (name, role) values ({new.name}, {new.role}) returning id
    """))
  if new.role is :vendor {
    tx.execute("insert into {registrar.vendors()} (id) values ({added.id})")
  }

  Created(added)
}

data Account is Json, Row { id: Int, name: Text, role: Role }

fn list_accounts(registrar: Registrar, edit tx: Tx, paging: Paging) -> Page<Account> {
  tx.page<Account>(registrar.accounts(), "id", paging.page())
}

fn show_own_account(member: Member, edit tx: Tx) -> Account {
  row.required(tx.one<Account>("select * from {member.account()}"))
}

// The invitation takes the place of the account's token, so its owner notices if it's misused.
fn invite(registrar: Registrar, edit tx: Tx, id: Int) -> http.Response {
  end_token(registrar, edit tx, id)
  invitation = auth.new_token()
  tx.must_change("""
    update {registrar.accounts()} set token_hash = {invitation.hash}, is_invitation = true
    where id = {id}
    """)
  tx.execute("""
    insert into {registrar.invitations()} (vendor_id, token_number, issued_by)
    select id, token_number, {registrar.account_id()} from {registrar.accounts()}
    where id = {id} and role = 'vendor'
    """)
  http.json_with_token(201, "invitation", invitation)
}

fn accept_invitation(invited: Invited, edit tx: Tx) -> http.Response {
  token = auth.new_token()
  changed = tx.execute_and_count("""
    update {invited.account()}
    set token_hash = {token.hash}, is_invitation = false, token_number = token_number + 1
    where is_invitation
    """)
  if changed == 0 { fail error.new(401, code: "token_ended") }
  tx.execute("update {invited.invitation()} set used_at = clock_timestamp() where true")
  http.json_with_token(201, "token", token)
}

// A clerk's unused invitations end with their token. Tokens that were made from the others go on.
fn end_token(registrar: Registrar, edit tx: Tx, id: Int) {
  registrar.lock_token(edit tx, id)
  tx.must_change("""
    update {registrar.accounts()} set token_hash = null, token_number = token_number + 1
    where id = {id}
    """)
  tx.execute("""
    update {registrar.accounts()} set token_hash = null, token_number = token_number + 1
    where (id, token_number) in (
      select invitation.vendor_id, invitation.token_number from {registrar.invitations()}
      where invitation.issued_by = {id})
    """)
}

data Invitation { id: Int, vendor_id: Int, issued_by: Int?, issued_at: Moment, used_at: Moment? }
Invitation is Json { writes_null = true }
Invitation is Row

fn list_invitations(
  member: Member,
  edit tx: Tx,
  filter: VendorFilter,
  paging: Paging,
) -> Page<Invitation> {
  tx.page<Invitation>(filter.apply(member.invitations()), "id", paging.page())
}
