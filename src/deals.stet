// The routes that add, update and show deals. An update saves a new version, and alters no old one.
import error
import json { Json }
import sql { Row }
import time { Date }
import server/db { Page, Tx }
import server/http { Created }
import server/owned
import server/row
import server/row_ids { Id }
import server/verbs { Verbs }
import ./access { Account, Deals, Employee, Login }
import ./calendar
import ./history { Deal }
import ./names { Name }
import ./terms { Amount, Day, Stage, Terms, Update }
import ./wins { Wins }

pub fn add_routes(edit router: http.Router<Login>) {
  router.change("POST /deals", add_deal)
  router.query("GET /deals", list_deals)
  router.query("GET /deals/:id", show_deal)
  router.change("PATCH /deals/:id", update_deal)
  router.query("GET /deals/:id/history", list_versions)
}

// ## Showing deals

data DealView is Json, Row {
  id: Id<Deals>,
  team_id: Int,
  owner_id: Int,
  version: Int,
  name: Text,
  stage: Stage,
  amount: Amount,
  close_on: Date,
}

fn show_deal(caller: Employee, edit tx: Tx, id: Int) -> DealView {
  error.found(tx.find<DealView>(history.current(access.deals_of(caller)), id))
}

fn list_deals(caller: Employee, edit tx: Tx, paging: owned.Wanted<100>) -> Page<DealView> {
  tx.page<DealView>(history.current(access.deals_of(caller)), "id", paging.page())
}

data Version is Json, Row {
  version: Int,
  effective_on: Date,
  recorded_at: Moment,
  changed_by: Int,
  owner_id: Int,
  name: Text,
  stage: Stage,
  amount: Amount,
  close_on: Date,
}

fn list_versions(
  caller: Employee,
  edit tx: Tx,
  id: Int,
  paging: owned.Wanted<100>,
) -> Page<Version> {
  _ = show_deal(caller, edit tx, id)
  versions = access.versions_of(access.deals_of(caller)).where("deal_id = {id}")
  tx.page<Version>(versions, "version", paging.page())
}

// ## Adding and updating them

data NewDeal is Json {
  name: Name,
  stage: Stage,
  amount: Amount,
  close_on: Day,
  owner_id: Int?,  // the caller, if it's left out
  effective_on: Day?,
}

fn add_deal(caller: Employee, edit tx: Tx, new: NewDeal) -> Created<DealView> {
  owner_id = new.owner_id else caller.account.id
  team_id = team_of_owner(caller, edit tx, owner_id)
  id = row.required(tx.execute_one<Int>("""
    insert into {access.deals_of(caller)} (team_id, owner_id)
    values ({team_id}, {owner_id}) returning id
    """))

  terms = Terms { stage: new.stage, amount: new.amount, close_on: new.close_on }
  effective_on = day_of_change(caller, edit tx, new.effective_on)
  check_closed_by(terms, effective_on)
  deal = Deal { id, team_id, owner_id, version: 1, effective_on, name: new.name, terms }
  save_version(caller, edit tx, deal)
  Created(show_deal(caller, edit tx, id))
}

data DealPatch {
  name: Name?,
  stage: Stage?,
  amount: Amount?,
  close_on: Day?,
  owner_id: Int?,
  effective_on: Day?,
}

DealPatch is Json { null_is_none = false }

fn update_deal(caller: Employee, edit tx: Tx, id: Int, patch: DealPatch) -> DealView {
  deal = error.found(tx.find<Deal>(history.current(access.deals_of(caller)), id))
  next = next_version(caller, edit tx, deal, patch)
  is_handover = next.owner_id != deal.owner_id
  if is_handover { save_owner(caller, edit tx, deal, next) }
  if is_handover or next.name != deal.name or next.terms != deal.terms {
    save_version(caller, edit tx, next)
  }

  show_deal(caller, edit tx, id)
}

// Works out what the patch would save, or refuses it, and writes nothing. A patch that's wrong in
// several ways gets the first refusal here, so callers would notice another order.
fn next_version(caller: Employee, edit tx: Tx, deal: Deal, patch: DealPatch) -> Deal {
  owner_id = patch.owner_id else deal.owner_id
  is_handover = owner_id != deal.owner_id
  wins = Wins(caller, deal)

  team_id = if is_handover { team_of_owner(caller, edit tx, owner_id) } else { deal.team_id }
  effective_on = day_of_change(caller, edit tx, patch.effective_on)
  check_in_order(deal, effective_on)
  if is_handover { check_handover(caller, edit tx, deal, wins) }
  terms = next_terms(edit tx, deal, wins, patch, effective_on)
  check_closed_by(terms, latest_closing_date(edit tx, deal, wins, terms, effective_on))

  name = patch.name else deal.name
  Deal { id: deal.id, team_id, owner_id, version: deal.version + 1, effective_on, name, terms }
}

fn next_terms(edit tx: Tx, deal: Deal, wins: Wins, patch: DealPatch, effective_on: Date) -> Terms {
  update = Update { stage: patch.stage, amount: patch.amount, close_on: patch.close_on }
  last_flip = if deal.terms.is_win_flipped_by(update) { wins.last_flip(edit tx) } else { none }
  deal.terms.updated(update, effective_on, last_flip)
}

// ## Refusals

// Refuses anyone to whom the caller may not give a deal.
fn team_of_owner(caller: Employee, edit tx: Tx, owner_id: Int) -> Int {
  found = tx.find<Account>(access.visible_accounts(caller), owner_id)
  owner = error.check_field("owner_id", found, "isn't someone whose deals you work on")
  error.check_field("owner_id", owner.team_id, "must be someone who's in a team")
}

// Refuses a day in the future, and one in the past unless the caller is a director.
fn day_of_change(caller: Employee, edit tx: Tx, wanted: Date?) -> Date {
  today = calendar.today(edit tx)
  day = calendar.day_up_to(today, "effective_on", wanted)
  if day < today { access.check_may_backdate(caller) }
  day
}

fn check_in_order(deal: Deal, effective_on: Date) {
  if effective_on < deal.effective_on {
    fail error.conflict("The deal has a later change.", code: "out_of_order")
  }
}

fn check_handover(caller: Employee, edit tx: Tx, deal: Deal, wins: Wins) {
  if not deal.terms.stage.is_open {
    fail error.conflict("A deal that's won or lost stays with its owner.", code: "deal_is_finished")
  }

  if wins.has_any(edit tx) { access.check_may_hand_over_sale(caller) }
}

// A sale closes by the day that it was won, which is this change's day unless it's already won.
//
// An older build may have saved a sale with a later date than that. Such a sale can still be
// corrected, because the day of its win is only held against a date that moves later.
fn latest_closing_date(
  edit tx: Tx,
  deal: Deal,
  wins: Wins,
  next: Terms,
  effective_on: Date,
) -> Date {
  if next.close_on <= deal.terms.close_on { return effective_on }
  wins.won_on(edit tx) else effective_on
}

// Otherwise a sale could count toward a quarter that began after it was made.
fn check_closed_by(terms: Terms, latest: Date) {
  if terms.stage is :won and terms.close_on > latest {
    fail error.with_field(error.bad_request("A deal can't close after it's won."), "close_on")
  }
}

// ## Writes

// The database only commits this along with a version that has the new owner.
fn save_owner(caller: Employee, edit tx: Tx, deal: Deal, next: Deal) {
  left: List<Int> = if next.team_id == deal.team_id { [] } else { [deal.team_id] }
  tx.must_change("""
    update {access.deals_of(caller)}
    set team_id = {next.team_id}, owner_id = {next.owner_id},
      former_team_ids = former_team_ids || {left}::bigint[]
    where id = {deal.id}
    """)
}

fn save_version(caller: Employee, edit tx: Tx, deal: Deal) {
  tx.execute("""
    insert into {access.versions_to_add_to(caller, deal.id)}
      (version, effective_on, changed_by, team_id, owner_id, name, stage, amount, close_on)
    values ({deal.version}, {deal.effective_on}, {caller.account.id}, {deal.team_id},
      {deal.owner_id}, {deal.name}, {deal.terms.stage}, {deal.terms.amount}, {deal.terms.close_on})
    """)
}
