// Wardens add accounts, hand out their tokens and take them back.
import error
import json { Json }
import sql { Row }
import server/auth
import server/db { Page, Tx }
import server/http { Created }
import server/owned
import server/row
import server/verbs { Verbs }
import ./access { Bearer, Role, Warden }

pub fn add_routes(edit router: http.Router<Bearer>) {
  router.change("POST /accounts", add_account)
  router.query("GET /accounts", list_accounts)

  // A token is never stored, so a retry can't be sent the same one. It gets a new one.
  router.change("POST /accounts/:id/token", replace_token, key: :ignored)
  router.change("DELETE /accounts/:id/token", revoke_token)
}

type Name = Text where 1 <= it.char_count() <= 100

data NewAccount is Json { name: Name, role: Role }
data Added is Json, Row { id: Int }
data Account is Json, Row { id: Int, name: Text, role: Role }

fn add_account(warden: Warden, edit tx: Tx, new: NewAccount) -> Created<Added> {
  Created(row.required(tx.execute_one<Added>("""
    insert into {access.accounts_to_add(warden, new.role)} (name, role)
    values ({new.name}, {new.role}) returning id
    """)))
}

fn list_accounts(warden: Warden, edit tx: Tx, paging: owned.Wanted<100>) -> Page<Account> {
  tx.page<Account>(access.accounts(warden), "id", paging.page())
}

// The account's last token stops working.
fn replace_token(warden: Warden, edit tx: Tx, id: Int) -> http.Response {
  check_token_is_stored(id)
  token = auth.new_token()
  tx.must_change("""
    update {access.accounts_to_give_tokens(warden)} set token_hash = {token.hash} where id = {id}
    """)
  http.json_with_token(201, "token", token)
}

fn revoke_token(warden: Warden, edit tx: Tx, id: Int) {
  check_token_is_stored(id)
  tx.must_change("update {access.accounts_to_revoke(warden)} set token_hash = null where id = {id}")
}

fn check_token_is_stored(id: Int) {
  if id == access.admin_id {
    fail error.conflict(
      "The admin's token is a setting. Change ADMIN_TOKEN and restart the server.",
      code: "token_is_a_setting",
    )
  }
}
