// Reads deals as they stood on a day. A deal is nothing but its versions, which are only ever added
// to, so there's no second copy that could disagree with them.
import error
import sql { Row }
import time { Date }
import server/db { Tx }
import server/row
import ./access { DealRows, Leader }
import ./bridge { Movement }
import ./forecast { Holding }
import ./quarter { Quarter }
import ./terms { Terms }
import ./win_rates { Cohort }

// The database's clock is the one that every copy of the server shares.
pub fn today(edit tx: Tx) -> Date { time.date(row.required(tx.one<Moment>("select now()"))) }

// Reads a request's `field`, which is today if it's left out, and can't be later.
pub fn day_up_to(today: Date, field: Str, wanted: Date?) -> Date {
  day = wanted else today
  if day > today {
    fail error.with_field(error.bad_request("That day hasn't come yet."), field)
  }

  day
}

pub data Deal is Row {
  id: Int,
  team_id: Int,
  owner_id: Int,
  version: Int,
  effective_on: Date,
  name: Text,
  terms: Terms,
}

// The deals that existed at the end of `day`, each at the last version that it had by then.
pub fn as_of(deals: DealRows, day: Date) -> sql.Rows<Deal> {
  """
    select deal.id, deal.team_id, deal.owner_id, latest.*
    from {deals} cross join lateral (
      select version, effective_on, name, stage, amount, close_on from {access.versions_of(deals)}
      where deal_id = deal.id and effective_on <= {day} order by version desc limit 1) latest
    """
}

const last_day = Date { year: 9999, month: 12, day: 31 }

pub fn current(deals: DealRows) -> sql.Rows<Deal> { as_of(deals, last_day) }

// No other deal can matter to the quarter, so its reports needn't look at years of them.
fn ever_due_in(deals: DealRows, quarter: Quarter) -> DealRows {
  deals.where("""
    id in (
      select version.deal_id from {access.versions_of(deals)} version
      where version.close_on between {quarter.first_day()} and {quarter.last_day()})
    """)
}

// Each deal that has ever been due to close in the quarter, as it stood on the two days.
pub fn movements(
  edit tx: Tx,
  deals: DealRows,
  quarter: Quarter,
  from: Date,
  to: Date,
) -> List<Movement> {
  ever_due = ever_due_in(deals, quarter)
  starting = Map.of(
    tx.all<Deal>("select * from {as_of(ever_due, from)} deal"),
    deal => (deal.id, deal.terms),
  )
  tx.all<Deal>("select * from {as_of(ever_due, to)} deal").map(deal => {
    Movement { deal_id: deal.id, name: deal.name, before: starting.get(deal.id), after: deal.terms }
  })
}

// Counts the whole company's deals, each once for every stage that it had been at by `day`.
pub fn cohorts(edit tx: Tx, leader: Leader, day: Date) -> List<Cohort> {
  deals = access.deals_for_win_rates(leader)
  tx.all<Cohort>("""
    select deal.team_id, visit.stage as reached, deal.stage as now_at, count(*) as deals
    from {as_of(deals, day)} deal join (
      select distinct deal_id, stage from {access.versions_of(deals)} where effective_on <= {day}
    ) visit on visit.deal_id = deal.id
    group by deal.team_id, visit.stage, deal.stage
    """)
}

// Totals the deals that, on `day`, had a closing date in the quarter.
pub fn holdings(edit tx: Tx, deals: DealRows, quarter: Quarter, day: Date) -> List<Holding> {
  tx.all<Holding>("""
    select team_id, stage, sum(amount) as amount from {as_of(ever_due_in(deals, quarter), day)} deal
    where close_on between {quarter.first_day()} and {quarter.last_day()}
    group by team_id, stage
    """)
}
