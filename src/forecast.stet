// Forecasts a team's sales for a quarter: what it has won, plus its open deals weighted by how
// often deals at their stage were won.
import json { Json }
import sql { Row }
import ./terms { Money, Stage, Total, open_stages }
import ./win_rates { Minimum, RateView, Tally, WinRate, is_nearest }

// The total of a team's deals that are at one stage, and close in the quarter.
pub data Holding { team_id: Int, stage: Stage, amount: Total }
pub Holding is Row

pub data Figures {
  won: Money = 0,
  pipeline: Money = 0,
  // the part of the pipeline that has no win rate, and so isn't in the forecast
  unrated: Money = 0,
  forecast: Money = 0,
}

pub Figures is Json

pub spec fn is_in_bounds(figures: Figures) -> Bool {
  figures.won <= figures.forecast <= figures.won + figures.pipeline
}

pub fn sum(all: [Figures]) -> Figures {
  claim result.won == all.sum(figures => figures.won)
  claim result.pipeline == all.sum(figures => figures.pipeline)
  claim result.unrated == all.sum(figures => figures.unrated)
  claim result.forecast == all.sum(figures => figures.forecast)
  claim if every figures in all { is_in_bounds(figures) } { is_in_bounds(result) }

  Figures {
    won: all.sum(figures => figures.won),
    pipeline: all.sum(figures => figures.pipeline),
    unrated: all.sum(figures => figures.unrated),
    forecast: all.sum(figures => figures.forecast),
  }
}

pub data StageForecast { stage: Stage, pipeline: Money, win_rate: RateView?, weighted: Money }
pub StageForecast is Json { writes_null = true }

pub data Forecast { figures: Figures, stages: List<StageForecast> }

pub spec fn held_by(holdings: [Holding], team_id: Int, stage: Stage) -> Money {
  holdings.filter(held => held.team_id == team_id and held.stage == stage).sum(held => held.amount)
}

// The line's amount is weighted by the rate that it shows, and rounded to the cent, half to even.
pub spec fn is_weighted(line: StageForecast) -> Bool {
  rate = line.win_rate else return line.weighted == 0
  is_nearest(line.weighted.units, line.pipeline.units * rate.won, rate.finished)
}

pub fn for_team(holdings: [Holding], tally: Tally, team_id: Int, minimum: Minimum) -> Forecast {
  claim result.figures.won <= result.figures.forecast
  claim result.figures.forecast
    <= result.figures.won + result.figures.pipeline - result.figures.unrated
  claim result.figures.unrated >= 0
  claim result.figures.forecast == result.figures.won + result.stages.sum(line => line.weighted)

  // The amounts are this team's, and each open stage has one line, with its own rate.
  claim result.figures.won == held_by(holdings, team_id, :won)
  claim result.stages.map(line => line.stage) == [:prospecting, :qualified, :proposal, :negotiation]
  claim every line in result.stages {
    line.pipeline == held_by(holdings, team_id, line.stage)
      and win_rates.is_rate_for(line.win_rate, tally.cohorts, team_id, line.stage, minimum)
      and is_weighted(line)
  }

  claim result.figures.pipeline == result.stages.sum(line => line.pipeline)
  claim result.figures.unrated
    == result.stages.sum(line => if line.win_rate is none { line.pipeline } else { 0 })

  won = amount_at(holdings, team_id, :won)
  var figures = Figures { won, forecast: won }, stages = List<StageForecast>()
  for at, stage in open_stages {
    // Without this, proving which lines there are takes a long search.
    invariant stages.size == at and every i in 0..at { stages[i].stage == open_stages[i] }

    pipeline = amount_at(holdings, team_id, stage)
    rate = win_rates.for_team(tally, team_id, stage, minimum)
    weighted: Money = if rate is some(known) { weigh(pipeline, known) } else { 0 }
    figures.pipeline += pipeline
    figures.forecast += weighted
    if rate is none { figures.unrated += pipeline }
    stages.push(StageForecast {
      stage,
      pipeline,
      win_rate: rate.map(known => known.view()),
      weighted,
    })
  }

  Forecast { figures, stages }
}

fn amount_at(holdings: [Holding], team_id: Int, stage: Stage) -> Total {
  claim result == held_by(holdings, team_id, stage)

  holdings.sum(held => if held.team_id == team_id and held.stage == stage {
    held.amount
  } else {
    0
  })
}

fn weigh(amount: Total, rate: WinRate) -> Money {
  claim 0 <= result <= amount

  // It's within half a cent of the exact share.
  claim 2 * (result.units * rate.finished - amount.units * rate.won).abs() <= rate.finished

  amount.mul_div(rate.won, rate.finished, :half_even) else panic("a share fits if the whole does")
}

// ## Keeping teams apart

// Whatever the other teams hold, a team's forecast is the same.
pub proof fn other_teams_amounts_are_ignored(
  holdings: [Holding],
  others: [Holding],
  tally: Tally,
  team_id: Int,
  minimum: Minimum,
) {
  require holdings.filter(held => held.team_id == team_id)
    == others.filter(held => held.team_id == team_id)

  spec one = for_team(holdings, tally, team_id, minimum)
  spec other = for_team(others, tally, team_id, minimum)
  claim one == other

  prove every stage: Stage {
    held_by(holdings, team_id, stage) == held_by(others, team_id, stage)
  } by {
    only_own_are_held(holdings, team_id, stage)  // Each side only counts the team's own,
    only_own_are_held(others, team_id, stage)    // so both sides come down to the same list.
  }

  prove every i in 0..4 { one.stages[i] == other.stages[i] } by {
    one_line_fits(one.stages[i], other.stages[i], tally, team_id, minimum)
  }
}

proof fn only_own_are_held(holdings: [Holding], team_id: Int, stage: Stage) {
  claim held_by(holdings, team_id, stage)
    == held_by(holdings.filter(held => held.team_id == team_id), team_id, stage)
}

// `for_team`'s claims leave no choice about any part of a line.
proof fn one_line_fits(
  a: StageForecast,
  b: StageForecast,
  tally: Tally,
  team_id: Int,
  minimum: Minimum,
) {
  require a.stage == b.stage, a.pipeline == b.pipeline, is_weighted(a), is_weighted(b)
  require win_rates.is_rate_for(a.win_rate, tally.cohorts, team_id, a.stage, minimum)
  require win_rates.is_rate_for(b.win_rate, tally.cohorts, team_id, b.stage, minimum)
  claim a == b

  if a.win_rate is some(rate) and b.win_rate is some(same) {
    // The counts agree, which leaves the two numbers that are rounded.
    one_is_nearest(rate.rate.units, same.rate.units, 10_000 * rate.won, rate.finished)
    one_is_nearest(a.weighted.units, b.weighted.units, a.pipeline.units * rate.won, rate.finished)
  }
}

proof fn one_is_nearest(a: Int, b: Int, numerator: Int, denominator: Int) {
  require denominator >= 1,
    is_nearest(a, numerator, denominator),
    is_nearest(b, numerator, denominator)
  claim a == b
}
