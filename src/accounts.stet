// An admin adds accounts, and hands out their tokens.
import error
import json { Json }
import server/auth
import server/db { Tx }
import server/http { Created, Staff }
import server/row
import server/verbs { Verbs }
import ./access { Role, User }
import ./api { Added }

pub fn add_routes(edit router: http.Router<User>) {
  router.change("POST /accounts", add_account)

  // A token is never stored, so a retry can't be sent the same one. It gets a new one.
  router.change("POST /accounts/:id/token", replace_token, key: :ignored)
}

type Name = Text where 1 <= it.char_count() <= 100

data NewAccount is Json { name: Name, role: Role }

fn add_account(staff: Staff<User>, edit tx: Tx, new: NewAccount) -> Created<Added> {
  confirmed = access.confirm_token(edit tx, staff.id)
  Created(row.required(tx.execute_one<Added>("""
    insert into {access.accounts_for_staff(staff, confirmed)} (name, role)
    values ({new.name}, {new.role}) returning *
    """)))
}

// The account's last token stops working. `must_change` fails with 404 if no row matches.
fn replace_token(staff: Staff<User>, edit tx: Tx, id: Int) -> http.Response {
  confirmed = access.confirm_token(edit tx, staff.id)
  if id == access.first_admin_id {
    fail error.conflict("change ADMIN_TOKEN and restart instead", code: "token_is_a_setting")
  }

  token = auth.new_token()
  tx.must_change("""
    update {access.accounts_for_staff(staff, confirmed)} set token_hash = {token.hash}
    where id = {id}
    """)
  http.json_with_token(201, "token", token)
}
