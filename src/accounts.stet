// An admin adds accounts, and hands out their tokens. A reviewer can see whose each one is.
import error
import json { Json }
import server/auth
import server/db { Page, Tx }
import server/http { Created, Staff }
import server/row
import server/verbs { Verbs }
import ./access { Account, Reviewer, Role, User }
import ./api { Added, Paging }
import ./names

pub fn add_routes(edit router: http.Router<User>) {
  router.read("GET /accounts", list_accounts)
  router.change("POST /accounts", add_account)

  // A token is never stored, so a retry can't be sent the same one. It gets a new one.
  router.change("POST /accounts/:id/token", replace_token, key: :ignored)
}

fn list_accounts(reviewer: Reviewer, paging: Paging) -> Page<Account> {
  db.page<Account>(access.accounts(reviewer), "id", paging.page())
}

type Name = Text
  where it.char_count() <= 100 and names.is_visible(it),
    "must have 1 to 100 characters, and a visible one"

data NewAccount is Json { name: Name, role: Role }

fn add_account(staff: Staff<User>, edit tx: Tx, new: NewAccount) -> Created<Added> {
  confirmed = access.confirm_token(edit tx, staff.id)
  Created(row.required(tx.execute_one<Added>("""
    insert into {access.accounts_for_staff(staff, confirmed)} (name, role)
    values ({new.name}, {new.role}) returning *
    """)))
}

// The account's last token stops working. `must_change` fails with 404 if no row matches.
fn replace_token(staff: Staff<User>, edit tx: Tx, id: Int) -> http.Response {
  confirmed = access.confirm_token(edit tx, staff.id)
  if id == access.first_admin_id {
    fail error.conflict("change ADMIN_TOKEN and restart instead", code: "token_is_a_setting")
  }

  token = auth.new_token()
  tx.must_change("""
    update {access.accounts_for_staff(staff, confirmed)} set token_hash = {token.hash}
    where id = {id}
    """)
  http.json_with_token(201, "token", token)
}
