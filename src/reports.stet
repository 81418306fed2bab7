// The routes of the reports that managers and directors read. Each reads one snapshot of the deals,
// and leaves its calculation to another module.
import error
import format
import json { Json }
import settings
import time { Date }
import server/db { Tx }
import server/http
import server/verbs { Verbs }
import ./access { DealRows, Leader, Login }
import ./calendar
import ./forecast { Figures }
import ./forecast_bridge { ForecastBridge }
import ./forecast_comparison { TeamForecast }
import ./forecast_team_bridge { Evidence }
import ./history
import ./manager_forecasts
import ./movement
import ./pipeline_bridge { PipelineBridge }
import ./quarter { Quarter }
import ./teams { Team }
import ./terms { Day, Stage, open_stages }
import ./turns { in_turn }
import ./win_rates { Minimum, RateView, Tally, WinRate }

pub data Policy { min_finished_deals: Minimum }

pub fn add_routes(edit router: http.Router<Login>) {
  // A report can cover every deal in the company, which is more than the usual limits allow for.
  router.with(http.Options { cpu: 5s, memory: 1 << 30 }, reports => {
    reports.read(
      "GET /quarters/:quarter/changes",
      (leader: Leader, quarter: Quarter, query: PipelineChangesQuery) => {
        in_turn(leader, tx => show_pipeline_changes(leader, edit tx, quarter, query))
      },
    )

    reports.read("GET /win-rates", (leader: Leader, query: DayQuery) => {
      in_turn(leader, tx => show_win_rates(leader, edit tx, query))
    })

    reports.read(
      "GET /quarters/:quarter/forecast",
      (leader: Leader, quarter: Quarter, query: DayQuery) => {
        in_turn(leader, tx => show_forecast(leader, edit tx, quarter, query))
      },
    )

    // This one holds a deal twice if it changed teams.
    reports.with(http.Options { memory: 2 << 30 }, larger => {
      larger.read(
        "GET /quarters/:quarter/forecast/changes",
        (leader: Leader, quarter: Quarter, query: ForecastChangesQuery) => {
          in_turn(leader, tx => show_forecast_changes(leader, edit tx, quarter, query))
        },
      )
    })
  })
}

// `deals` are all that those teams have ever had.
data Scope { teams: List<Team>, deals: DealRows }

// With no `team_id`, a report covers all that the caller may see. Another's team gets 404.
fn scope_of(leader: Leader, edit tx: Tx, team_id: Int?) -> Scope {
  (teams, deals) = (access.visible_teams(leader.employee), access.deals_for_reports(leader))
  id = team_id else return Scope { teams: tx.all<Team>("select * from {teams} order by id"), deals }
  Scope { teams: [error.found(tx.find<Team>(teams, id))], deals: access.ever_in_team(deals, id) }
}

// The later of the two days that a report compares.
fn second_day(edit tx: Tx, from: Date, wanted: Date?) -> Date {
  to = calendar.day_up_to(calendar.today(edit tx), "to", wanted)
  error.check(from <= to, "`from` can't be after `to`.")
  to
}

// ## Changes in the pipeline

data PipelineChangesQuery is http.Query { from: Day, to: Day?, team_id: Int? }

data PipelineChangesReport is Json {
  quarter: Quarter,
  from: Date,
  to: Date,
  bridge: format.Flat<PipelineBridge>,
}

fn show_pipeline_changes(
  leader: Leader,
  edit tx: Tx,
  quarter: Quarter,
  query: PipelineChangesQuery,
) -> PipelineChangesReport {
  to = second_day(edit tx, query.from, query.to)
  scope = scope_of(leader, edit tx, query.team_id)
  team_ids = Set.of(scope.teams.map(team => team.id))
  movements =
    movement.within(history.spans(edit tx, scope.deals, quarter, query.from, to), team_ids)
  PipelineChangesReport {
    quarter,
    from: query.from,
    to,
    bridge: format.Flat(pipeline_bridge.explain(quarter, movements)),
  }
}

// ## Win rates

data DayQuery is http.Query { as_of: Day?, team_id: Int? }

data StageRate { stage: Stage, win_rate: RateView? }
StageRate is Json { writes_null = true }

data TeamRates is Json { team: Team, stages: List<StageRate> }

data RatesReport is Json {
  as_of: Date,
  min_finished_deals: Int,
  company: List<StageRate>,
  teams: List<TeamRates>,
}

fn show_win_rates(leader: Leader, edit tx: Tx, query: DayQuery) -> RatesReport {
  as_of = calendar.day_up_to(calendar.today(edit tx), "as_of", query.as_of)
  scope = scope_of(leader, edit tx, query.team_id)
  tally = Tally(history.cohorts(edit tx, leader, as_of))
  minimum = settings.Given<Policy>.get().min_finished_deals
  company = by_stage(stage => win_rates.for_company(tally, stage))
  teams = scope.teams.map(team => {
    TeamRates {
      team,
      stages: by_stage(stage => win_rates.for_team(tally, team.id, stage, minimum)),
    }
  })

  RatesReport { as_of, min_finished_deals: minimum, company, teams }
}

fn by_stage(rate_at: fn(Stage) -> WinRate?) -> List<StageRate> {
  open_stages.map(stage => StageRate { stage, win_rate: rate_at(stage).map(rate => rate.view()) })
}

// ## The forecast

data ForecastReport is Json {
  quarter: Quarter,
  as_of: Date,
  total: Figures,
  teams: List<TeamForecast>,
}

fn show_forecast(leader: Leader, edit tx: Tx, quarter: Quarter, query: DayQuery) -> ForecastReport {
  as_of = calendar.day_up_to(calendar.today(edit tx), "as_of", query.as_of)
  scope = scope_of(leader, edit tx, query.team_id)
  submissions = manager_forecasts.latest(edit tx, leader, quarter, as_of)
  holdings = history.holdings(edit tx, scope.deals, quarter, as_of)
  tally = Tally(history.cohorts(edit tx, leader, as_of))
  minimum = settings.Given<Policy>.get().min_finished_deals
  teams = forecast_comparison.team_forecasts(scope.teams, holdings, submissions, tally, minimum)
  ForecastReport { quarter, as_of, total: forecast.sum(teams.map(team => team.figures)), teams }
}

// ## Changes in the forecast

type Limit = Int where 1 <= it <= 10_000

data ForecastChangesQuery is http.Query { from: Day, to: Day?, team_id: Int?, limit: Limit = 100 }

data ForecastChangesReport is Json {
  quarter: Quarter,
  from: Date,
  to: Date,
  bridge: format.Flat<ForecastBridge>,
}

fn show_forecast_changes(
  leader: Leader,
  edit tx: Tx,
  quarter: Quarter,
  query: ForecastChangesQuery,
) -> ForecastChangesReport {
  (from, to) = (query.from, second_day(edit tx, query.from, query.to))
  scope = scope_of(leader, edit tx, query.team_id)
  movements = movement.by_team(history.spans(edit tx, scope.deals, quarter, from, to))
  evidence = Evidence {
    before: Tally(history.cohorts(edit tx, leader, from)),
    after: Tally(history.cohorts(edit tx, leader, to)),
    minimum: settings.Given<Policy>.get().min_finished_deals,
  }

  explained = forecast_bridge.explain(quarter, scope.teams, movements, evidence, query.limit)
  ForecastChangesReport { quarter, from, to, bridge: format.Flat(explained) }
}
