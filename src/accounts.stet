// Directors add accounts, and hand out and revoke their tokens.
import error
import json { Json }
import sql { Row }
import server/auth
import server/db { Page, Tx }
import server/http { Created }
import server/owned
import server/row
import server/verbs { Verbs }
import ./access { Director, Employee, Login, Role }
import ./names { Name }
import ./teams { Team }

pub fn add_routes(edit router: http.Router<Login>) {
  router.change("POST /accounts", add_account)
  router.query("GET /accounts", list_accounts)

  // A token is never stored, so a retry can't be sent the same one. It gets a new one.
  router.change("POST /accounts/:id/token", replace_token, key: :ignored)
  router.change("DELETE /accounts/:id/token", revoke_token)
}

data NewAccount is Json { name: Name, role: Role, team_id: Int? }
data Added is Json, Row { id: Int }

fn add_account(director: Director, edit tx: Tx, new: NewAccount) -> Created<Added> {
  if new.role is :director {
    error.check(new.team_id is none, "A director isn't in a team.")
  } else {
    team_id = error.check_field("team_id", new.team_id, "is needed")
    team = tx.find<Team>(access.editable_teams(director), team_id)
    _ = error.check_field("team_id", team, "isn't a team")
  }

  Created(row.required(tx.execute_one<Added>("""
    insert into {access.editable_accounts(director)} (name, role, team_id)
    values ({new.name}, {new.role}, {new.team_id}) returning id
    """)))
}

data Profile is Json, Row { id: Int, name: Text, role: Role, team_id: Int? }

fn list_accounts(caller: Employee, edit tx: Tx, paging: owned.Wanted<100>) -> Page<Profile> {
  tx.page<Profile>(access.visible_accounts(caller), "id", paging.page())
}

// The account's last token stops working.
fn replace_token(director: Director, edit tx: Tx, id: Int) -> http.Response {
  check_not_admin(id)
  token = auth.new_token()
  accounts = access.editable_accounts(director)
  tx.must_change("update {accounts} set token_hash = {token.hash} where id = {id}")
  http.json_with_token(201, "token", token)
}

// The account stays, since its deals and their history refer to it.
fn revoke_token(director: Director, edit tx: Tx, id: Int) {
  check_not_admin(id)
  accounts = access.editable_accounts(director)
  tx.must_change("update {accounts} set token_hash = null where id = {id}")
}

// No request can end ADMIN_TOKEN, and changing that setting wouldn't end a stored token.
fn check_not_admin(id: Int) {
  if id == access.admin_id {
    fail error.conflict("Change ADMIN_TOKEN to replace this token.", code: "token_is_a_setting")
  }
}
