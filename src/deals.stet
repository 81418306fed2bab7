// The routes that add, update and show deals. An update saves a new version, and alters no old one.
import error
import json { Json }
import sql { Row }
import time { Date }
import server/db { Page, Tx }
import server/http { Created }
import server/owned
import server/row
import server/row_ids { Id }
import server/verbs { Verbs }
import ./access { Account, Deals, Employee, Login }
import ./history { Deal }
import ./teams { Name }
import ./terms { Amount, Day, Stage, Terms, Update }
import ./wins { Wins }

pub fn add_routes(edit router: http.Router<Login>) {
  router.change("POST /deals", add_deal)
  router.query("GET /deals", list_deals)
  router.query("GET /deals/:id", show_deal)
  router.change("PATCH /deals/:id", update_deal)
  router.query("GET /deals/:id/history", list_versions)
}

data DealView is Json, Row {
  id: Id<Deals>,
  team_id: Int,
  owner_id: Int,
  version: Int,
  name: Text,
  stage: Stage,
  amount: Amount,
  close_on: Date,
}

fn show_deal(caller: Employee, edit tx: Tx, id: Int) -> DealView {
  error.found(tx.find<DealView>(history.current(access.deals_of(caller)), id))
}

fn list_deals(caller: Employee, edit tx: Tx, paging: owned.Wanted<100>) -> Page<DealView> {
  tx.page<DealView>(history.current(access.deals_of(caller)), "id", paging.page())
}

data Version is Json, Row {
  version: Int,
  effective_on: Date,
  recorded_at: Moment,
  changed_by: Int,
  owner_id: Int,
  name: Text,
  stage: Stage,
  amount: Amount,
  close_on: Date,
}

fn list_versions(
  caller: Employee,
  edit tx: Tx,
  id: Int,
  paging: owned.Wanted<100>,
) -> Page<Version> {
  _ = show_deal(caller, edit tx, id)
  versions = access.versions_of(access.deals_of(caller)).where("deal_id = {id}")
  tx.page<Version>(versions, "version", paging.page())
}

data NewDeal is Json {
  name: Name,
  stage: Stage,
  amount: Amount,
  close_on: Day,
  owner_id: Int?,  // the caller, if it's left out
  effective_on: Day?,
}

// Refuses anyone to whom the caller may not give a deal.
fn team_of_owner(caller: Employee, edit tx: Tx, owner_id: Int) -> Int {
  found = tx.find<Account>(access.visible_accounts(caller), owner_id)
  owner = error.check_field("owner_id", found, "isn't someone whose deals you work on")
  error.check_field("owner_id", owner.team_id, "must be someone who's in a team")
}

fn add_deal(caller: Employee, edit tx: Tx, new: NewDeal) -> Created<DealView> {
  owner_id = new.owner_id else caller.account.id
  team_id = team_of_owner(caller, edit tx, owner_id)
  id = row.required(tx.execute_one<Int>("""
    insert into {access.deals_of(caller)} (team_id, owner_id)
    values ({team_id}, {owner_id}) returning id
    """))

  terms = Terms { stage: new.stage, amount: new.amount, close_on: new.close_on }
  effective_on = day_of_change(caller, edit tx, new.effective_on)
  deal = Deal { id, team_id, owner_id, version: 1, effective_on, name: new.name, terms }
  save_version(caller, edit tx, deal)
  Created(show_deal(caller, edit tx, id))
}

data DealPatch {
  name: Name?,
  stage: Stage?,
  amount: Amount?,
  close_on: Day?,
  owner_id: Int?,
  effective_on: Day?,
}

DealPatch is Json { null_is_none = false }

fn update_deal(caller: Employee, edit tx: Tx, id: Int, patch: DealPatch) -> DealView {
  deal = error.found(tx.find<Deal>(history.current(access.deals_of(caller)), id))
  owner_id = patch.owner_id else deal.owner_id
  is_handover = owner_id != deal.owner_id
  team_id = if is_handover { team_of_owner(caller, edit tx, owner_id) } else { deal.team_id }
  effective_on = day_of_change(caller, edit tx, patch.effective_on)
  if effective_on < deal.effective_on {
    fail error.conflict("The deal has a later change.", code: "out_of_order")
  }

  if is_handover { hand_over(caller, edit tx, deal, team_id, owner_id) }
  name = patch.name else deal.name
  update = Update { stage: patch.stage, amount: patch.amount, close_on: patch.close_on }
  last_flip = if deal.terms.is_win_flipped_by(update) {
    Wins(caller, deal).last_flip(edit tx)
  } else {
    none
  }

  terms = deal.terms.updated(update, effective_on, last_flip)
  if terms.close_on > deal.terms.close_on and Wins(caller, deal).won_on(edit tx) is some(won_on) {
    check_closed_by(terms, won_on)
  }

  if is_handover or name != deal.name or terms != deal.terms {
    version = deal.version + 1
    save_version(caller, edit tx, Deal {
      id,
      team_id,
      owner_id,
      version,
      effective_on,
      name,
      terms,
    })
  }

  show_deal(caller, edit tx, id)
}

// The database only commits this along with a version that has the new owner.
fn hand_over(caller: Employee, edit tx: Tx, deal: Deal, team_id: Int, owner_id: Int) {
  if not deal.terms.stage.is_open {
    fail error.conflict("A deal that's won or lost stays with its owner.", code: "deal_is_finished")
  }

  if Wins(caller, deal).has_any(edit tx) { access.check_may_hand_over_sale(caller) }

  left: List<Int> = if team_id == deal.team_id { [] } else { [deal.team_id] }
  tx.must_change("""
    update {access.deals_of(caller)}
    set team_id = {team_id}, owner_id = {owner_id}, former_team_ids = former_team_ids || {left}::bigint[]
    where id = {deal.id}
    """)
}

fn day_of_change(caller: Employee, edit tx: Tx, wanted: Date?) -> Date {
  today = history.today(edit tx)
  day = history.day_up_to(today, "effective_on", wanted)
  if day < today { access.check_may_backdate(caller) }
  day
}

// Otherwise a sale could count toward a quarter that began after it was made.
fn check_closed_by(terms: Terms, won_on: Date) {
  if terms.stage is :won and terms.close_on > won_on {
    fail error.with_field(error.bad_request("A deal can't close after it's won."), "close_on")
  }
}

fn save_version(caller: Employee, edit tx: Tx, deal: Deal) {
  check_closed_by(deal.terms, deal.effective_on)
  tx.execute("""
    insert into {access.versions_to_add_to(caller, deal.id)}
      (version, effective_on, changed_by, team_id, owner_id, name, stage, amount, close_on)
    values ({deal.version}, {deal.effective_on}, {caller.account.id}, {deal.team_id},
      {deal.owner_id}, {deal.name}, {deal.terms.stage}, {deal.terms.amount}, {deal.terms.close_on})
    """)
}
