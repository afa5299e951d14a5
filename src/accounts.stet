// An admin adds accounts, and hands out their tokens.
import error
import json { Json }
import sql { Row }
import server/auth
import server/db { Page, Tx }
import server/http { Created, Staff }
import server/row
import server/verbs { Verbs }
import ./access { Role }
import ./names { Name }
import ./paging { Paging }

pub fn add_routes(edit router: http.Router<Text>) {
  router.read("GET /accounts", list_accounts)
  router.change("POST /accounts", add_account)
  router.change("DELETE /accounts/:id/token", revoke_token)

  // A token is never stored, so a retry can't be sent the same one. It gets a new one.
  router.change("POST /accounts/:id/token", replace_token, key: :ignored)
}

data Account is Json, Row { id: Int, name: Text, role: Role }

fn list_accounts(_: Staff<Text>, paging: Paging) -> Page<Account> {
  accounts: sql.Rows<Account> = "select id, name, role from account"
  db.page<Account>(accounts, "id", paging.page())
}

data NewAccount is Json { name: Name, role: Role }
data Added is Json, Row { id: Int }

fn add_account(_: Staff<Text>, edit tx: Tx, new: NewAccount) -> Created<Added> {
  Created(
    row.required(
      tx.execute_one<Added>(
        "insert into account (name, role) values ({new.name}, {new.role}) returning id"
      )
    )
  )
}

// The account's last token stops working.
fn replace_token(_: Staff<Text>, edit tx: Tx, id: Int) -> http.Response {
  refuse_first_admin(id)
  token = auth.new_token()
  tx.must_change("update account set token_hash = {token.hash} where id = {id}")
  http.json_with_token(201, "token", token)
}

fn revoke_token(_: Staff<Text>, edit tx: Tx, id: Int) {
  refuse_first_admin(id)
  tx.must_change("update account set token_hash = null where id = {id}")
}

fn refuse_first_admin(id: Int) {
  if id == access.admin_id {
    fail error.conflict(
      "This account's token is the ADMIN_TOKEN setting. Change the setting, and restart.",
      code: "token_is_a_setting",
    )
  }
}
