// Forecasts a team's sales for a quarter: what it has won, plus its open deals weighted by how
// often deals at their stage were won.
import json { Json }
import sql { Row }
import ./terms { Money, Stage, Total, open_stages }
import ./win_rates { Cohort, Minimum, RateView, WinRate }

// The total of a team's deals that are at one stage, and close in the quarter.
pub data Holding { team_id: Int, stage: Stage, amount: Total }
pub Holding is Row

pub data Figures {
  won: Money = 0,
  pipeline: Money = 0,
  // the part of the pipeline that has no win rate, and so isn't in the forecast
  unrated: Money = 0,
  forecast: Money = 0,
}

pub Figures is Json

pub fn sum(all: [Figures]) -> Figures {
  Figures {
    won: all.sum(figures => figures.won),
    pipeline: all.sum(figures => figures.pipeline),
    unrated: all.sum(figures => figures.unrated),
    forecast: all.sum(figures => figures.forecast),
  }
}

pub data StageForecast { stage: Stage, pipeline: Money, win_rate: RateView?, weighted: Money }
pub StageForecast is Json { writes_null = true }

pub data Forecast { figures: Figures, stages: List<StageForecast> }

pub fn for_team(
  holdings: [Holding],
  cohorts: [Cohort],
  team_id: Int,
  minimum: Minimum,
) -> Forecast {
  claim result.figures.won <= result.figures.forecast
  claim result.figures.forecast
    <= result.figures.won + result.figures.pipeline - result.figures.unrated
  claim result.figures.unrated >= 0
  claim result.figures.forecast == result.figures.won + result.stages.sum(line => line.weighted)

  won = amount_at(holdings, team_id, :won)
  var figures = Figures { won, forecast: won }, stages = List<StageForecast>()
  for stage in open_stages {
    pipeline = amount_at(holdings, team_id, stage)
    rate = win_rates.for_team(cohorts, team_id, stage, minimum)
    weighted: Money = if rate is some(known) { weigh(pipeline, known) } else { 0 }
    figures.pipeline += pipeline
    figures.forecast += weighted
    if rate is none { figures.unrated += pipeline }
    stages.push(StageForecast {
      stage,
      pipeline,
      win_rate: rate.map(known => known.view()),
      weighted,
    })
  }

  Forecast { figures, stages }
}

fn amount_at(holdings: [Holding], team_id: Int, stage: Stage) -> Total {
  holdings.sum(held => if held.team_id == team_id and held.stage == stage {
    held.amount
  } else {
    0
  })
}

fn weigh(amount: Total, rate: WinRate) -> Money {
  claim 0 <= result <= amount

  // It's within half a cent of the exact share.
  claim 2 * (result.units * rate.finished - amount.units * rate.won).abs() <= rate.finished

  amount.mul_div(rate.won, rate.finished, :half_even) else panic("a share fits if the whole does")
}
