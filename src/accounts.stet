// Admins add accounts, and hand out their tokens.
import error
import json { Json }
import sql { Row }
import server/auth
import server/db { Page, Tx }
import server/http
import server/row
import server/verbs { Verbs }
import ./access { Admin, Role }
import ./fields { Name, Paging }

pub fn add_routes(edit router: http.Router<Text>) {
  router.change("POST /accounts", add_account)
  router.read("GET /accounts", list_accounts)

  // A token is never stored, so a retry can't be sent the same one. It gets a new one.
  router.change("POST /accounts/:id/token", replace_token, key: :ignored)
  router.change("DELETE /accounts/:id/token", revoke_token)
}

data NewAccount is Json { name: Name, role: Role }
data Account is Json, Row { id: Int, name: Text, role: Role }

// Only the token's hash is stored, so this reply is the one chance to see it.
fn add_account(admin: Admin, edit tx: Tx, new: NewAccount) -> http.Response {
  token = auth.new_token()
  account = row.required(tx.execute_one<Account>("""
    insert into {access.accounts_for(admin)} (name, role, token_hash)
    values ({new.name}, {new.role}, {token.hash}) returning id, name, role
    """))
  http.json(201, json.encode(account)).with_token("token", token)
}

fn list_accounts(admin: Admin, paging: Paging) -> Page<Account> {
  db.page<Account>(access.accounts_for(admin), "id", paging.page())
}

fn replace_token(admin: Admin, edit tx: Tx, id: Int) -> http.Response {
  token = auth.new_token()
  set_token_hash(admin, edit tx, id, copy token.hash)
  http.json_with_token(201, "token", token)
}

// The account stays, since the records name who made them.
fn revoke_token(admin: Admin, edit tx: Tx, id: Int) { set_token_hash(admin, edit tx, id, none) }

fn set_token_hash(admin: Admin, edit tx: Tx, id: Int, hash: List<u8>?) {
  if id == access.first_admin_id {
    fail error.conflict("This account's token is the ADMIN_TOKEN setting.", code: "first_admin")
  }

  tx.must_change("update {access.accounts_for(admin)} set token_hash = {hash} where id = {id}")
}
