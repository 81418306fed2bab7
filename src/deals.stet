// The routes that add and show deals.
import error
import json { Json }
import sql { Row }
import time { Date }
import server/db { Page, Tx }
import server/http { Created }
import server/owned
import server/row
import server/row_ids { Id }
import server/verbs { Verbs }
import ./access { Account, Deals, Employee }
import ./history { Deal }
import ./teams { Name }
import ./terms { Amount, Day, Stage, Terms }

pub fn add_routes(edit router: http.Router<Text>) {
  router.change("POST /deals", add_deal)
  router.query("GET /deals", list_deals)
  router.query("GET /deals/:id", show_deal)
}

data DealView is Json, Row {
  id: Id<Deals>,
  team_id: Int,
  owner_id: Int,
  version: Int,
  name: Text,
  stage: Stage,
  amount: Amount,
  close_on: Date,
}

fn show_deal(caller: Employee, edit tx: Tx, id: Id<Deals>) -> DealView {
  error.found(tx.find<DealView>(history.current(access.deals_of(caller)), id))
}

fn list_deals(caller: Employee, edit tx: Tx, paging: owned.Wanted<100>) -> Page<DealView> {
  tx.page<DealView>(history.current(access.deals_of(caller)), "id", paging.page())
}

// The owner is the caller, unless it says otherwise.
data NewDeal is Json { name: Name, stage: Stage, amount: Amount, close_on: Day, owner_id: Int? }

fn add_deal(caller: Employee, edit tx: Tx, new: NewDeal) -> Created<DealView> {
  found = tx.find<Account>(access.visible_accounts(caller), new.owner_id else caller.account.id)
  owner = error.check_field("owner_id", found, "isn't someone whose deals you work on")
  team_id = error.check_field("owner_id", owner.team_id, "must be someone who's in a team")
  id = row.required(tx.execute_one<Id<Deals>>("""
    insert into {access.deals_of(caller)} (team_id, owner_id)
    values ({team_id}, {owner.id}) returning id
    """))

  terms = Terms { stage: new.stage, amount: new.amount, close_on: new.close_on }
  effective_on = history.today(edit tx)
  deal = Deal { id, team_id, owner_id: owner.id, version: 1, effective_on, name: new.name, terms }
  save_version(caller, edit tx, deal)
  Created(show_deal(caller, edit tx, id))
}

fn save_version(caller: Employee, edit tx: Tx, deal: Deal) {
  if deal.terms.stage is :won and deal.terms.close_on > deal.effective_on {
    fail error.with_field(error.bad_request("A won deal can't close in the future."), "close_on")
  }

  tx.execute("""
    insert into {access.versions_to_add_to(caller, deal.id)}
      (version, effective_on, changed_by, name, stage, amount, close_on)
    values ({deal.version}, {deal.effective_on}, {caller.account.id}, {deal.name},
      {deal.terms.stage}, {deal.terms.amount}, {deal.terms.close_on})
    """)
}
