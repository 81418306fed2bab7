// Sets the service's forecast for each team beside those that its managers submitted.
import json { Json }
import time { Date }
import ./forecast { Figures, Holding, StageForecast }
import ./manager_forecasts { Submission }
import ./teams { Team }
import ./terms { Money }
import ./win_rates { Minimum, Tally }

// `gap` is how far the manager's forecast is above the service's.
pub data ManagerView is Json { manager_id: Int, submitted_on: Date, amount: Money, gap: Money }

fn beside(ours: Figures, theirs: Submission) -> ManagerView {
  Submission { manager_id, submitted_on, amount, .. } = theirs
  ManagerView { manager_id, submitted_on, amount, gap: amount - ours.forecast }
}

pub data TeamForecast is Json {
  team: Team,
  figures: Figures,
  managers: List<ManagerView>,
  stages: List<StageForecast>,
}

fn team_forecast(
  team: Team,
  holdings: [Holding],
  submissions: [Submission],
  tally: Tally,
  minimum: Minimum,
) -> TeamForecast {
  claim result.team == team
  claim result.figures == forecast.for_team(holdings, tally, team.id, minimum).figures
  claim result.stages == forecast.for_team(holdings, tally, team.id, minimum).stages

  // It shows each of this team's submissions and no other, with its gap from this team's forecast.
  spec own = submissions.filter(submission => submission.team_id == team.id)
  claim result.managers.size == own.size and every i, shown in result.managers {
    shown.manager_id == own[i].manager_id
      and shown.submitted_on == own[i].submitted_on
      and shown.amount == own[i].amount
      and result.figures.forecast + shown.gap == shown.amount
  }

  ours = forecast.for_team(holdings, tally, team.id, minimum)
  theirs = submissions.filter(submission => submission.team_id == team.id)
  managers = theirs.map(submission => beside(ours.figures, submission))
  TeamForecast { team, figures: ours.figures, managers, stages: ours.stages }
}

// The rows are grouped first, so that each team doesn't search through all of them.
pub fn team_forecasts(
  teams: [Team],
  holdings: [Holding],
  submissions: [Submission],
  tally: Tally,
  minimum: Minimum,
) -> List<TeamForecast> {
  claim result.size == teams.size and every i, team in teams {
    own_holdings = holdings.filter(held => held.team_id == team.id)
    own_submissions = submissions.filter(submission => submission.team_id == team.id)
    result[i] == team_forecast(team, own_holdings, own_submissions, tally, minimum)
  }

  held = holdings.group_by(holding => holding.team_id)
  submitted = submissions.group_by(submission => submission.team_id)
  teams.map(team => {
    team_forecast(team, held.get(team.id) else [], submitted.get(team.id) else [], tally, minimum)
  })
}
