// Reads deals as they stood on a day. A deal is nothing but its versions, which are only ever added
// to. Its own row just repeats who has had it, and the database checks that the two agree.
import sql { Row }
import time { Date }
import server/db { Tx }
import ./access { DealRows, Leader }
import ./forecast { Holding }
import ./movement { Span, Standing }
import ./quarter { Quarter }
import ./terms { Amount, Stage, Terms, open_stages }
import ./win_rates { Cohort }

pub data Deal is Row {
  id: Int,
  team_id: Int,
  owner_id: Int,
  version: Int,
  effective_on: Date,
  name: Text,
  terms: Terms,
}

// The deals that existed at the end of `day`, each at the last version that it had by then.
pub fn as_of(deals: DealRows, day: Date) -> sql.Rows<Deal> {
  """
    select deal.id, latest.*
    from {deals} cross join lateral (
      select team_id, owner_id, version, effective_on, name, stage, amount, close_on
      from {access.versions_of(deals)}
      where deal_id = deal.id and effective_on <= {day} order by version desc limit 1) latest
    """
}

const last_day = Date { year: 9999, month: 12, day: 31 }

pub fn current(deals: DealRows) -> sql.Rows<Deal> { as_of(deals, last_day) }

// ## What the reports read
// These look up each deal's versions by its key, in a lateral subquery, or read them all in one
// pass. An ordinary join can get a quadratic plan just after an import, when there are no
// statistics yet.

// A Span as the database sends it, since a row can't hold an optional record. The columns that
// begin with `old` are the first day's, and come from one version or from none.
data SpanRow is Row {
  id: Int,
  second: Standing,
  old_team_id: Int?,
  old_owner_id: Int?,
  old_name: Text?,  // also none if it's unchanged, so that the longest column isn't sent twice
  old_stage: Stage?,
  old_amount: Amount?,
  old_close_on: Date?,
}

fn SpanRow.into_span(take self) -> Span {
  first = match (@old_team_id, @old_owner_id, @old_stage, @old_amount, @old_close_on) {
    (none, none, none, none, none) => none
    (some(team_id), some(owner_id), some(stage), some(amount), some(close_on)) => some(Standing {
      team_id,
      owner_id,
      name: @old_name else @second.name,
      terms: Terms { stage, amount, close_on },
    })
    else => panic("no column of a version is null")
  }

  Span { deal_id: @id, first, second: @second }
}

// The deals that had a closing date in the quarter on either of the two days.
pub fn spans(edit tx: Tx, deals: DealRows, quarter: Quarter, from: Date, to: Date) -> List<Span> {
  (first, last) = (quarter.first_day(), quarter.last_day())
  rows = tx.all<SpanRow>("""
    select later.id, later.team_id, later.owner_id, later.name,
      later.stage, later.amount, later.close_on,
      earlier.team_id as old_team_id, earlier.owner_id as old_owner_id,
      nullif(earlier.name, later.name) as old_name,
      earlier.stage as old_stage, earlier.amount as old_amount, earlier.close_on as old_close_on
    from {as_of(deals, to)} later left join lateral (
      select * from {as_of(deals, from)} same where same.id = later.id limit 1) earlier on true
    where later.close_on between {first} and {last} or earlier.close_on between {first} and {last}
    """)

  var found = List<Span>()
  found.reserve(rows.size)
  for read_row in take rows { found.push(read_row.into_span()) }
  found
}

// Counts the whole company's deals, each once for every open stage that it had been at by `day`,
// and all under the team that had it then. A version doesn't count if a later one on its day has an
// earlier open stage.
//
// Versions are in order of date, so that's when a later one has a lower day and stage. `place` is
// those two as one number, or null if the stage isn't open, so one pass from the newest finds them.
pub fn cohorts(edit tx: Tx, leader: Leader, day: Date) -> List<Cohort> {
  versions = access.versions_of(access.deals_for_win_rates(leader)).where("effective_on <= {day}")
  tx.all<Cohort>("""
    with placed as (
      select deal_id, version, team_id, stage,
        (effective_on - {day}::date) * {open_stages.size} + array_position({open_stages}::text[], stage) as place
      from {versions}),
    compared as (
      select deal_id, stage as reached, place = min(place) over newer as does_count,
        first_value(team_id) over newer as team_id, first_value(stage) over newer as now_at
      from placed
      window newer as (partition by deal_id order by version desc rows unbounded preceding))
    select team_id, reached, now_at, count(*) as deals
    from (select distinct deal_id, team_id, reached, now_at from compared where does_count) visit
    group by team_id, reached, now_at
    """)
}

// Totals the deals that, on `day`, had a closing date in the quarter.
pub fn holdings(edit tx: Tx, deals: DealRows, quarter: Quarter, day: Date) -> List<Holding> {
  tx.all<Holding>("""
    select team_id, stage, sum(amount) as amount from {as_of(deals, day)} deal
    where close_on between {quarter.first_day()} and {quarter.last_day()}
    group by team_id, stage
    """)
}
