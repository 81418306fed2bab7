// Who is calling, and which rows they may reach. A statement takes each table from one of these
// functions, so a handler can't forget the rule.

import error
import json { Json }
import keys
import sql { Row }
import server/auth
import server/db { Tx }
import server/http { SignedIn, Staff }
import server/row_ids
import server/tables
import server/verbs

// ## Callers

// In order of rank, since the library knows a role by its number.
pub type Role = salesperson | manager | director
pub Role is Json
pub Role is Row

// Only a director has no team.
pub data Account is Row { id: Int, role: Role, team_id: Int? }

// Who sent a request, and with which token. ADMIN_TOKEN has no stored hash.
pub type Login { account_id: Int, token_hash: [u8; 32]? }

// Idempotency keys and turns at reports belong to the account, whichever token it has.
fn Login.name(self) -> Text { "{@account_id}" }

// Anyone who has an account.
pub check Employee { pub readonly account: Account, pub readonly login: Login }

pub Employee is verbs.Caller<Login> {
  checks = ["employee"]
  fn admit(take by: SignedIn<Login>, _given: (), edit tx: Tx) -> Employee {
    employee_of(by.id, edit tx)
  }
}

// A manager or a director, who may read reports.
pub check Leader { pub readonly employee: Employee }

pub Leader is verbs.Caller<Login> {
  checks = ["employee", "manager"]
  role = Int(Role.manager)
  fn admit(take by: SignedIn<Login>, _given: (), edit tx: Tx) -> Leader {
    Leader { employee: employee_of(by.id, edit tx) }
  }
}

pub check Director {}

pub Director is verbs.Caller<Login> {
  checks = ["employee"]
  fn admit(take by: Staff<Login>, _given: (), edit tx: Tx) -> Director {
    _ = employee_of(by.id, edit tx)
    Director {}
  }
}

// A token can end while its request waits for its body, its turn or a connection. So this looks it
// up again, in the transaction that does the work.
pub fn employee_of(login: Login, edit tx: Tx) -> Employee {
  holders = Accounts.rows().where("token_hash is not distinct from {login.token_hash}")
  account =
    tx.find<Account>(holders, login.account_id) else fail error.new(401, code: "token_ended")
  Employee { account, login }
}

// A migration adds this account, which is a director's.
pub const admin_id = 1

// The admin's token is a setting. Every other is stored, as its hash.
pub fn sign_in(request: http.SignInRequest, admin_token: keys.Key) -> auth.SignIn<Login> {
  proof = auth.verify_key("ADMIN_TOKEN", request.bearer(), admin_token) catch e {
    return auth.key_unavailable(e)
  }

  if proof is not none {
    admin = Login { account_id: admin_id, token_hash: none }
    return auth.by_proof_lookup_with_id(proof, _ => :found(admin, Int(Role.director)), Login.name)
  }

  auth.by_hash_with_id(request.bearer(), hash => find_login(hash), Login.name)
}

fn find_login(hash: [u8; 32]) -> auth.LookupResult<Login> {
  owner = Accounts.whole().find_by_token<Account>("token_hash", hash) else return :unknown
  :found(Login { account_id: owner.id, token_hash: hash }, Int(owner.role))
}

// ## Accounts

pub type Accounts {}

Accounts is tables.Shared {
  name = "account"
  fixed = ["role", "team_id"]
}

pub fn editable_accounts(_: Director) -> sql.Writable<Accounts, sql.Everyone> { Accounts.rows() }

// The people whose deals the caller works on.
pub fn visible_accounts(caller: Employee) -> sql.Rows<Accounts> {
  Accounts.rows().read_only().where(match caller.account.role {
    :salesperson => "id = {caller.account.id}"
    :manager => "team_id = {caller.account.team_id}"
    :director => "true"
  })
}

// ## Teams

pub type Teams {}
Teams is tables.Shared { name = "team" }

pub Teams is row_ids.Table {
  Key = Int
  fn column() -> row_ids.Column { Teams.whole().ids_in("id") }
}

pub fn editable_teams(_: Director) -> sql.Writable<Teams, sql.Everyone> { Teams.rows() }

pub fn visible_teams(caller: Employee) -> sql.Rows<Teams> {
  Teams.rows().read_only().where(match caller.account.role {
    :salesperson | :manager => "id = {caller.account.team_id}"
    :director => "true"
  })
}

// ## Deals

pub type Deals {}
Deals is tables.Shared { name = "deal" }

pub Deals is row_ids.Table {
  Key = Int
  fn column() -> row_ids.Column { Deals.whole().ids_in("id") }
}

pub type Versions {}

Versions is tables.OfParent {
  name = "deal_version"
  Parent = Deals
  parent_column = "deal_id"
}

pub type DealRows = sql.Writable<Deals, sql.Everyone>

// Whoever may see a deal may change it.
pub fn deals_of(caller: Employee) -> DealRows {
  Deals.rows().restrict_to(match caller.account.role {
    :salesperson => "owner_id = {caller.account.id}"
    :manager => "team_id = {caller.account.team_id}"
    :director => "true"
  })
}

pub fn versions_of(deals: DealRows) -> sql.Rows<Versions> {
  Versions.under(deals.as_parents()).readable()
}

// Fails the transaction with 404 if the deal isn't one of the caller's.
pub fn versions_to_add_to(caller: Employee, deal_id: Int) -> sql.Writable<Versions> {
  Versions.under(deals_of(caller).as_parents()).writable().under_parent(deal_id)
}

// A change that's dated in the past alters reports that people have already seen.
pub fn check_may_backdate(caller: Employee) {
  if caller.account.role is not :director {
    fail error.forbidden("Only a director can date a change in the past.")
  }
}

// Otherwise a manager could reopen one person's sale, and win it again as another's.
pub fn check_may_hand_over_sale(caller: Employee) {
  if caller.account.role is not :director {
    fail error.forbidden("Only a director can hand over a deal that has been won.")
  }
}

// A report goes by the team that had a deal on each of its days, so a manager's needs the deals
// that have since been handed to other teams. package.stet lets only the reports call this, and
// they show nothing of such a deal's terms or name once it has left.
pub fn deals_for_reports(leader: Leader) -> DealRows {
  account = leader.employee.account
  if account.role is :director { Deals.rows() } else { ever_in_team(Deals.rows(), account.team_id) }
}

pub fn ever_in_team(deals: DealRows, team_id: Int?) -> DealRows {
  deals.where("(team_id = {team_id} or former_team_ids @> array[{team_id}::bigint])")
}

// Every team's deals, since any team may fall back on the company's win rates. package.stet lets
// only the module that counts them call this.
pub fn deals_for_win_rates(_: Leader) -> DealRows { Deals.rows() }

// ## Managers' forecasts

pub type Forecasts {}
Forecasts is tables.Shared { name = "manager_forecast" }

pub fn own_forecasts(leader: Leader) -> sql.Writable<Forecasts, sql.Everyone> {
  account = leader.employee.account
  if account.role is not :manager { fail error.forbidden("Only a manager submits a forecast.") }
  Forecasts.rows().restrict_to("manager_id = {account.id}")
}

pub fn visible_forecasts(leader: Leader) -> sql.Rows<Forecasts> {
  Forecasts.rows()
    .read_only()
    .where("team_id in (select team.id from {visible_teams(leader.employee)})")
}
