// Admins add accounts, and hand out their tokens.
import error
import json { Json }
import server/auth
import server/db { Page, Tx }
import server/http { Created, SignedIn }
import server/row
import server/verbs { Verbs }
import ./access { Account, Admin, Role }
import ./lists
import ./values { Name, Paging }

pub fn add_routes(edit router: http.Router<Text>) {
  router.change("POST /accounts", add_account)
  router.read("GET /accounts", list_accounts)
  router.read("GET /dealers", list_dealers)

  // A token is never stored, so a retry can't be sent the same one. It gets a new one.
  router.change("POST /accounts/:id/token", replace_token, key: :ignored)
}

data NewAccount is Json { name: Name, role: Role }

fn add_account(admin: Admin, edit tx: Tx, new: NewAccount) -> Created<Account> {
  Created(row.required(tx.execute_one<Account>("""
    insert into {access.accounts_for_admin(admin)} (name, role) values ({new.name}, {new.role})
    returning *
    """)))
}

fn list_accounts(admin: Admin, paging: Paging, request: http.Request) -> Page<Account> {
  wanted = lists.page(request, lists.Unfiltered {}, paging)
  db.page<Account>(access.accounts_for_admin(admin), "id", wanted)
}

fn list_dealers(_: SignedIn<Text>, paging: Paging, request: http.Request) -> Page<Account> {
  db.page<Account>(access.dealers(), "id", lists.page(request, lists.Unfiltered {}, paging))
}

// The account's last token stops working.
fn replace_token(admin: Admin, edit tx: Tx, id: Int) -> http.Response {
  if id == access.first_admin_id {
    fail error.conflict(
      "That account's token is ADMIN_TOKEN. Change that setting, and restart.",
      code: "token_is_a_setting",
    )
  }

  token = auth.new_token()
  tx.must_change(
    "update {access.accounts_for_admin(admin)} set token_hash = {token.hash} where id = {id}"
  )
  http.json_with_token(201, "token", token)
}
