// The owner adds accounts, and hands out their tokens.
import error
import json { Json }
import sql { Row }
import server/auth
import server/db { Page, Tx }
import server/http { Created, Staff }
import server/row
import server/verbs { Verbs }
import ./access { Login, Owner, Role }
import ./api { Added }
import ./lists { NoFilters, Paging }

pub fn add_routes(edit router: http.Router<Login>) {
  router.change("POST /accounts", add_account)
  router.read("GET /accounts", list_accounts)

  // A token is never stored, so a retry can't be sent the same one. It gets a new one.
  router.change("POST /accounts/:id/token", replace_token, key: :ignored)
}

type Name = Text where 1 <= it.char_count() <= 100

data NewAccount is Json { name: Name, role: Role }

fn add_account(owner: Owner, edit tx: Tx, new: NewAccount) -> Created<Added> {
  Created(row.required(tx.execute_one<Added>("""
    insert into {access.accounts_to_change(owner)} (name, role) values ({new.name}, {new.role})
    returning *
    """)))
}

data Account is Json, Row { id: Int, name: Text, role: Role }

fn list_accounts(staff: Staff<Login>, paging: Paging, request: http.Request) -> Page<Account> {
  db.page<Account>(access.all_accounts(staff), "id", lists.page_for<NoFilters>(request, paging))
}

// The account's last token stops working. `must_change` fails with 404 if no row matches.
fn replace_token(owner: Owner, edit tx: Tx, id: Int) -> http.Response {
  if id == access.admin_id {
    fail error.conflict("this account's token is the setting ADMIN_TOKEN", code: "admin_token")
  }

  token = auth.new_token()
  tx.must_change(
    "update {access.accounts_to_change(owner)} set token_hash = {token.hash} where id = {id}"
  )
  http.json_with_token(201, "token", token)
}
