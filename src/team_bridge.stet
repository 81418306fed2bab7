// Explains how one team's forecast for a quarter got from its figure on one day to its figure on
// another: first by its deals, at the first day's win rates, and then by the rates.
import json { Json }
import ./bridge { Movement }
import ./forecast { Forecast, Holding, StageForecast }
import ./quarter { Quarter }
import ./terms { Money, Stage, Terms, Total }
import ./win_rates { Minimum, RateView, Rates, Tally }
import ./worth { Reason }

// What the win rates are learned from, on the first day and on the second.
pub data Evidence { before: Tally, after: Tally, minimum: Minimum }

// A deal that changed in several ways has one of these for each.
pub data Change {
  reason: Reason,
  amount: Money,
  deal_id: Int,
  team_id: Int,
  owner_id: Int,
  name: Text,
  before: Terms?,
  after: Terms,
}

pub Change is Json

// `pipeline` is the second day's.
pub data RateChange {
  team_id: Int,
  stage: Stage,
  pipeline: Money,
  amount: Money,
  before: RateView?,
  after: RateView?,
}

pub RateChange is Json { writes_null = true }

pub data Totals {
  added: Money = 0,
  won: Money = 0,
  lost: Money = 0,
  resized: Money = 0,
  postponed: Money = 0,
  pulled_forward: Money = 0,
  advanced: Money = 0,
  moved_back: Money = 0,
  win_rates: Money = 0,
  rounding: Money = 0,
}

pub Totals is Json

pub fn Totals.plus(self, other: Totals) -> Totals {
  Totals {
    added: @added + other.added,
    won: @won + other.won,
    lost: @lost + other.lost,
    resized: @resized + other.resized,
    postponed: @postponed + other.postponed,
    pulled_forward: @pulled_forward + other.pulled_forward,
    advanced: @advanced + other.advanced,
    moved_back: @moved_back + other.moved_back,
    win_rates: @win_rates + other.win_rates,
    rounding: @rounding + other.rounding,
  }
}

pub data Summary { starting_forecast: Money, ending_forecast: Money, totals: Totals }

pub data TeamBridge { summary: Summary, changes: List<Change>, rate_changes: List<RateChange> }

// `deals` are the team's own.
pub fn explain(
  quarter: Quarter,
  team_id: Int,
  deals: [Movement],
  evidence: Evidence,
) -> TeamBridge {
  Evidence { before, after, minimum } = evidence
  held_before = deals.filter_map(deal => holding(quarter, team_id, deal.before))
  held_after = deals.filter_map(deal => holding(quarter, team_id, deal.after))
  starting = forecast.for_team(held_before, before, team_id, minimum)
  ending = forecast.for_team(held_after, after, team_id, minimum)

  old_rates = win_rates.rates_of(before, team_id, minimum)
  new_rates = win_rates.rates_of(after, team_id, minimum)
  changes = deals.flat_map(deal => changes_of(quarter, old_rates, deal))
  rate_changes = ending.stages
    .map(line => rate_change(team_id, line, old_rates, new_rates))
    .filter(change => change.amount != 0)

  summary = summarize(starting.figures.forecast, ending.figures.forecast, changes, rate_changes)
  TeamBridge { summary, changes, rate_changes }
}

fn holding(quarter: Quarter, team_id: Int, deal: Terms?) -> Holding? {
  terms = try deal
  if not quarter.has(terms.close_on) { return none }
  Holding { team_id, stage: terms.stage, amount: terms.amount }
}

fn changes_of(quarter: Quarter, rates: Rates, deal: Movement) -> List<Change> {
  Movement { deal_id, team_id, owner_id, name, before, after } = deal
  worth.lines(quarter, rates, before, after).map(line => {
    Change {
      reason: line.reason,
      amount: line.amount,
      deal_id,
      team_id,
      owner_id,
      name,
      before,
      after,
    }
  })
}

fn rate_change(
  team_id: Int,
  line: StageForecast,
  old_rates: Rates,
  new_rates: Rates,
) -> RateChange {
  StageForecast { stage, pipeline, .. } = line
  (before, after) = (old_rates.at(stage), new_rates.at(stage))
  RateChange {
    team_id,
    stage,
    pipeline,
    amount: worth.rise(worth.weighted(pipeline, before), worth.weighted(pipeline, after)),
    before: before.map(rate => rate.view()),
    after: after.map(rate => rate.view()),
  }
}

fn summarize(
  starting: Money,
  ending: Money,
  changes: [Change],
  rate_changes: [RateChange],
) -> Summary {
  by_deals = changes.sum(change => change.amount)
  by_rates = rate_changes.sum(change => change.amount)
  totals = Totals {
    added: total(changes, :added),
    won: total(changes, :won),
    lost: total(changes, :lost),
    resized: total(changes, :resized),
    postponed: total(changes, :postponed),
    pulled_forward: total(changes, :pulled_forward),
    advanced: total(changes, :advanced),
    moved_back: total(changes, :moved_back),
    win_rates: by_rates,
    rounding: ending - starting - by_deals - by_rates,
  }

  Summary { starting_forecast: starting, ending_forecast: ending, totals }
}

fn total(changes: [Change], reason: Reason) -> Money {
  changes.sum(change => if change.reason == reason { change.amount } else { 0 })
}
