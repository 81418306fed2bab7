// Explains how one team's forecast for a quarter got from its figure on one day to its figure on
// another: first by its deals, at the first day's win rates, and then by the rates.
// forecast_breakdown.stet explains each deal.
part forecast_rounding

import json { Json }
import ./forecast { Holding, StageForecast, held_by }
import ./forecast_breakdown {
  ForecastReason, Fraction, around, forecast_effect, rounded, rounded_rise, share_of, worth_of,
}
import ./movement { Movement }
import ./quarter { Quarter }
import ./teams { Team }
import ./terms { Money, Stage, Terms, Total, open_stages }
import ./win_rates { Minimum, RateView, Rates, Tally, WinRate }

// What the win rates are learned from, on the first day and on the second.
pub data Evidence { before: Tally, after: Tally, minimum: Minimum }

// A deal that changed in several ways has one of these for each.
pub data ForecastChange {
  reason: ForecastReason,
  amount: Money,
  deal_id: Int,
  team_id: Int,
  owner_id: Int,
  name: Text,
  before: Terms?,
  after: Terms?,
}

pub ForecastChange is Json

// `pipeline` is the second day's.
pub data RateChange {
  team_id: Int,
  stage: Stage,
  pipeline: Money,
  amount: Money,
  before: RateView?,
  after: RateView?,
}

pub RateChange is Json { writes_null = true }

pub data ForecastTotals {
  added: Money,
  won: Money,
  lost: Money,
  resized: Money,
  postponed: Money,
  pulled_forward: Money,
  advanced: Money,
  moved_back: Money,
  handed_in: Money = 0,
  handed_out: Money = 0,
  win_rates: Money,
  rounding: Money,
}

// Only the two handover totals have defaults, because only they are left out when they're 0.00.
pub ForecastTotals is Json { omits_defaults = true }

pub const forecast_zeros = ForecastTotals {
  added: 0,
  won: 0,
  lost: 0,
  resized: 0,
  postponed: 0,
  pulled_forward: 0,
  advanced: 0,
  moved_back: 0,
  win_rates: 0,
  rounding: 0,
}

pub fn ForecastTotals.plus(self, other: ForecastTotals) -> ForecastTotals {
  ForecastTotals {
    added: @added + other.added,
    won: @won + other.won,
    lost: @lost + other.lost,
    resized: @resized + other.resized,
    postponed: @postponed + other.postponed,
    pulled_forward: @pulled_forward + other.pulled_forward,
    advanced: @advanced + other.advanced,
    moved_back: @moved_back + other.moved_back,
    handed_in: @handed_in + other.handed_in,
    handed_out: @handed_out + other.handed_out,
    win_rates: @win_rates + other.win_rates,
    rounding: @rounding + other.rounding,
  }
}

pub data TeamSummary {
  team: Team,
  starting_forecast: Money,
  ending_forecast: Money,
  totals: ForecastTotals,
}

pub data TeamBridge {
  summary: TeamSummary,
  changes: List<ForecastChange>,
  rate_changes: List<RateChange>,
}

// `deals` are the team's own.
pub fn explain(quarter: Quarter, team: Team, deals: [Movement], evidence: Evidence) -> TeamBridge {
  spec first_rates = win_rates.rates_of(evidence.before, team.id, evidence.minimum)
  spec second_rates = win_rates.rates_of(evidence.after, team.id, evidence.minimum)
  claim result.summary.team == team
  claim result.summary.starting_forecast.units == forecast_of(quarter, first_rates, earlier(deals))
  claim result.summary.ending_forecast.units == forecast_of(quarter, second_rates, later(deals))
  claim is_summary_of(result.summary, result.changes, result.rate_changes)
  claim are_changes_of(result.changes, quarter, first_rates, deals)
  claim result.summary.totals.win_rates.units
    == total_rate_effect(quarter, first_rates, second_rates, later(deals))
  claim are_rate_changes_of(
    result.rate_changes,
    quarter,
    team.id,
    first_rates,
    second_rates,
    later(deals),
  )

  Evidence { before, after, minimum } = evidence
  first = deals.map(deal => deal.course.held_before())
  second = deals.map(deal => deal.course.held_after())
  starting = forecast_from(quarter, team.id, first, before, minimum)
  ending = forecast_from(quarter, team.id, second, after, minimum)

  old_rates = win_rates.rates_of(before, team.id, minimum)
  new_rates = win_rates.rates_of(after, team.id, minimum)
  changes = changes_of_all(quarter, old_rates, deals)
  rate_changes = rate_changes_of(quarter, team.id, old_rates, new_rates, second)
  TeamBridge {
    summary: summarize(team, starting, ending, changes, rate_changes),
    changes,
    rate_changes,
  }
}

// It uses the forecast report's own calculation, so that the two can't round differently.
fn forecast_from(
  quarter: Quarter,
  team_id: Int,
  deals: [Terms?],
  tally: Tally,
  minimum: Minimum,
) -> Money {
  claim result.units == forecast_of(quarter, win_rates.rates_of(tally, team_id, minimum), deals)

  holdings = holdings_of(quarter, team_id, deals)
  proof agrees_with_forecast_report(quarter, deals, holdings, tally, team_id, minimum)
  forecast.for_team(holdings, tally, team_id, minimum).figures.forecast
}

fn holdings_of(quarter: Quarter, team_id: Int, deals: [Terms?]) -> List<Holding> {
  claim every stage: Stage {
    held_by(result, team_id, stage).units == due(quarter, deals, stage)
  } by {
    cases stage
  }

  Stage.all.map(stage => Holding { team_id, stage, amount: amount_at(quarter, deals, stage) })
}

fn amount_at(quarter: Quarter, deals: [Terms?], stage: Stage) -> Total {
  claim result.units == due(quarter, deals, stage)

  deals.sum(
    deal => if deal is some(terms) and terms.stage == stage and quarter.has(terms.close_on) {
      terms.amount
    } else {
      0
    }
  )
}

fn changes_of_all(quarter: Quarter, rates: Rates, deals: [Movement]) -> List<ForecastChange> {
  claim are_changes_of(result, quarter, rates, deals)

  var changes = List<ForecastChange>()
  for at, deal in deals {
    invariant every id: Int, reason: ForecastReason {
      times_listed(changes, id, reason) == times_happened(quarter, rates, deals[..at], id, reason)
    }

    invariant every reason: ForecastReason {
      listed_under(changes, reason).units == total_effect(quarter, rates, deals[..at], reason)
    }

    changes.append(changes_of(quarter, rates, deal))
  }

  changes
}

fn changes_of(quarter: Quarter, rates: Rates, deal: Movement) -> List<ForecastChange> {
  claim every change in result { is_true_of(quarter, rates, change, deal) }
  claim every id: Int, reason: ForecastReason {
    times_listed(result, id, reason)
      == Int(id == deal.deal_id and forecast_effect(quarter, rates, deal.course, reason) != 0)
  }

  claim every reason: ForecastReason {
    listed_under(result, reason).units == forecast_effect(quarter, rates, deal.course, reason)
  }

  Movement { deal_id, team_id, owner_id, name, course } = deal
  forecast_breakdown.lines(quarter, rates, course).map(line => {
    ForecastChange {
      reason: line.reason,
      amount: line.amount,
      deal_id,
      team_id,
      owner_id,
      name,
      before: course.before_in_any_team(),
      after: course.held_after(),
    }
  })
}

// `deals` are as they stand on the second day.
fn rate_changes_of(
  quarter: Quarter,
  team_id: Int,
  first: Rates,
  second: Rates,
  deals: [Terms?],
) -> List<RateChange> {
  claim are_rate_changes_of(result, quarter, team_id, first, second, deals)
  claim result.sum(change => change.amount).units
    == total_rate_effect(quarter, first, second, deals)

  var changes = List<RateChange>()
  for stage in open_stages {
    change = rate_change(team_id, stage, amount_at(quarter, deals, stage), first, second)
    if change.amount != 0 { changes.push(change) }
  }

  changes
}

fn rate_change(
  team_id: Int,
  stage: Stage,
  pipeline: Total,
  first: Rates,
  second: Rates,
) -> RateChange {
  claim result.team_id == team_id and result.stage == stage and result.pipeline == pipeline
  claim is_true_of_rates(result, first, second)

  (before, after) = (first.at(stage), second.at(stage))
  RateChange {
    team_id,
    stage,
    pipeline,
    amount: forecast_breakdown.rise(
      forecast_breakdown.weighted(pipeline, before),
      forecast_breakdown.weighted(pipeline, after),
    ),
    before: before.map(rate => rate.view()),
    after: after.map(rate => rate.view()),
  }
}

fn summarize(
  team: Team,
  starting: Money,
  ending: Money,
  changes: [ForecastChange],
  rate_changes: [RateChange],
) -> TeamSummary {
  claim result.team == team
  claim result.starting_forecast == starting and result.ending_forecast == ending
  claim is_summary_of(result, changes, rate_changes)

  by_deals = changes.sum(change => change.amount)
  by_rates = rate_changes.sum(change => change.amount)
  totals = ForecastTotals {
    added: total(changes, :added),
    won: total(changes, :won),
    lost: total(changes, :lost),
    resized: total(changes, :resized),
    postponed: total(changes, :postponed),
    pulled_forward: total(changes, :pulled_forward),
    advanced: total(changes, :advanced),
    moved_back: total(changes, :moved_back),
    handed_in: total(changes, :handed_in),
    handed_out: total(changes, :handed_out),
    win_rates: by_rates,
    rounding: ending - starting - by_deals - by_rates,
  }

  TeamSummary { team, starting_forecast: starting, ending_forecast: ending, totals }
}

fn total(changes: [ForecastChange], reason: ForecastReason) -> Money {
  claim result == listed_under(changes, reason)

  changes.sum(change => if change.reason == reason { change.amount } else { 0 })
}

// ## What the claims say

pub spec fn earlier(deals: [Movement]) -> [Terms?] { deals.map(deal => deal.course.held_before()) }
pub spec fn later(deals: [Movement]) -> [Terms?] { deals.map(deal => deal.course.held_after()) }

// The cents that are at a stage, and close in the quarter.
pub spec fn due(quarter: Quarter, deals: [Terms?], stage: Stage) -> Int {
  deals.sum(
    deal => if deal is some(terms) and terms.stage == stage and quarter.has(terms.close_on) {
      terms.amount.units
    } else {
      0
    }
  )
}

spec fn weighted_at(quarter: Quarter, rates: Rates, deals: [Terms?], stage: Stage) -> Int {
  rounded(share_of(due(quarter, deals, stage), rates.at(stage)))
}

pub spec fn forecast_of(quarter: Quarter, rates: Rates, deals: [Terms?]) -> Int {
  opaque
  due(quarter, deals, :won)
    + weighted_at(quarter, rates, deals, :prospecting)
    + weighted_at(quarter, rates, deals, :qualified)
    + weighted_at(quarter, rates, deals, :proposal)
    + weighted_at(quarter, rates, deals, :negotiation)
}

// The forecast report gives that figure, however the database has grouped the same deals.
pub proof fn agrees_with_forecast_report(
  quarter: Quarter,
  deals: [Terms?],
  holdings: [Holding],
  tally: Tally,
  team_id: Int,
  minimum: Minimum,
) {
  require every stage: Stage {
    held_by(holdings, team_id, stage).units == due(quarter, deals, stage)
  }

  spec reported = forecast.for_team(holdings, tally, team_id, minimum)
  spec rates = win_rates.rates_of(tally, team_id, minimum)
  claim reported.figures.forecast.units == forecast_of(quarter, rates, deals)

  prove reported.stages.size == 4
  prove every i in 0..4 {
    reported.stages[i].weighted.units == weighted_at(quarter, rates, deals, open_stages[i])
  } by {
    line_is_rounded(reported.stages[i], rates.at(open_stages[i]))
  }
}

proof fn line_is_rounded(line: StageForecast, rate: WinRate?) {
  require forecast.is_weighted(line), is_view_of(line.win_rate, rate)
  claim line.weighted.units == rounded(share_of(line.pipeline.units, rate))
}

spec fn is_about(change: ForecastChange, deal: Movement) -> Bool {
  change.deal_id == deal.deal_id
    and change.team_id == deal.team_id
    and change.owner_id == deal.owner_id
    and change.name == deal.name
    and change.before == deal.course.before_in_any_team()
    and change.after == deal.course.held_after()
}

spec fn is_true_of(quarter: Quarter, rates: Rates, change: ForecastChange, deal: Movement) -> Bool {
  is_about(change, deal)
    and change.amount != 0
    and change.amount.units == forecast_effect(quarter, rates, deal.course, change.reason)
}

spec fn times_listed(changes: [ForecastChange], deal_id: Int, reason: ForecastReason) -> Int {
  changes.count(change => change.deal_id == deal_id and change.reason == reason)
}

// This is 0 or 1, unless two of the deals have the same id.
spec fn times_happened(
  quarter: Quarter,
  rates: Rates,
  deals: [Movement],
  deal_id: Int,
  reason: ForecastReason,
) -> Int {
  deals.count(
    deal => deal.deal_id == deal_id and forecast_effect(quarter, rates, deal.course, reason) != 0
  )
}

spec fn listed_under(changes: [ForecastChange], reason: ForecastReason) -> Money {
  changes.filter(change => change.reason == reason).sum(change => change.amount)
}

pub spec fn total_effect(
  quarter: Quarter,
  rates: Rates,
  deals: [Movement],
  reason: ForecastReason,
) -> Int {
  deals.sum(deal => forecast_effect(quarter, rates, deal.course, reason))
}

// Each line is true of one of the deals, and all that happened to a deal is listed, just once.
spec fn are_changes_of(
  changes: [ForecastChange],
  quarter: Quarter,
  rates: Rates,
  deals: [Movement],
) -> Bool {
  (every change in changes {
    any deal in deals { is_true_of(quarter, rates, change, deal) }
  })
    and (every id: Int, reason: ForecastReason {
      times_listed(changes, id, reason) == times_happened(quarter, rates, deals, id, reason)
    })
    and (every reason: ForecastReason {
      listed_under(changes, reason).units == total_effect(quarter, rates, deals, reason)
    })
}

spec fn is_view_of(shown: RateView?, rate: WinRate?) -> Bool {
  known = rate else return shown is none
  shown is some(view)
    and view.basis == known.basis
    and view.won == known.won
    and view.finished == known.finished
}

pub spec fn rate_effect(pipeline: Int, stage: Stage, first: Rates, second: Rates) -> Int {
  opaque
  rounded_rise(share_of(pipeline, first.at(stage)), share_of(pipeline, second.at(stage)))
}

pub spec fn total_rate_effect(
  quarter: Quarter,
  first: Rates,
  second: Rates,
  deals: [Terms?],
) -> Int {
  opaque
  open_stages.sum(stage => rate_effect(due(quarter, deals, stage), stage, first, second))
}

spec fn is_true_of_rates(change: RateChange, first: Rates, second: Rates) -> Bool {
  change.amount.units == rate_effect(change.pipeline.units, change.stage, first, second)
    and is_view_of(change.before, first.at(change.stage))
    and is_view_of(change.after, second.at(change.stage))
}

// There's a line for each open stage whose change in rate comes to a cent or more, in their order.
spec fn are_rate_changes_of(
  changes: [RateChange],
  quarter: Quarter,
  team_id: Int,
  first: Rates,
  second: Rates,
  deals: [Terms?],
) -> Bool {
  (every stage in open_stages {
    changes.count(change => change.stage == stage)
      == Int(rate_effect(due(quarter, deals, stage), stage, first, second) != 0)
  })
    and (every i in 1..changes.size { Int(changes[i - 1].stage) < Int(changes[i].stage) })
    and every change in changes {
      change.team_id == team_id
        and change.amount != 0
        and change.pipeline.units == due(quarter, deals, change.stage)
        and is_true_of_rates(change, first, second)
    }
}

pub spec fn forecast_net(totals: ForecastTotals) -> Money {
  totals.added
    + totals.won
    + totals.lost
    + totals.resized
    + totals.postponed
    + totals.pulled_forward
    + totals.advanced
    + totals.moved_back
    + totals.handed_in
    + totals.handed_out
    + totals.win_rates
    + totals.rounding
}

// Each total is that of its lines, and both the lines and the totals reach the ending forecast.
pub spec fn is_summary_of(
  summary: TeamSummary,
  changes: [ForecastChange],
  rate_changes: [RateChange],
) -> Bool {
  totals = summary.totals
  totals.added == listed_under(changes, :added)
    and totals.won == listed_under(changes, :won)
    and totals.lost == listed_under(changes, :lost)
    and totals.resized == listed_under(changes, :resized)
    and totals.postponed == listed_under(changes, :postponed)
    and totals.pulled_forward == listed_under(changes, :pulled_forward)
    and totals.advanced == listed_under(changes, :advanced)
    and totals.moved_back == listed_under(changes, :moved_back)
    and totals.handed_in == listed_under(changes, :handed_in)
    and totals.handed_out == listed_under(changes, :handed_out)
    and totals.win_rates == rate_changes.sum(change => change.amount)
    and summary.starting_forecast + forecast_net(totals) == summary.ending_forecast
    and summary.starting_forecast
        + changes.sum(change => change.amount)
        + totals.win_rates
        + totals.rounding
      == summary.ending_forecast
}
