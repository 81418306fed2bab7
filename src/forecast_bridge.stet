// Puts the teams' explanations of their forecasts together, and picks the changes to show.
import json { Json }
import ./bridge { Movement }
import ./quarter { Quarter }
import ./team_bridge { Change, Evidence, RateChange, Totals }
import ./teams { Team }
import ./terms { Money }

pub data TeamSummary {
  team: Team,
  starting_forecast: Money,
  ending_forecast: Money,
  totals: Totals,
}

// The changes that the limit cut off.
pub data Others { count: Int, amount: Money }

pub data ForecastBridge {
  starting_forecast: Money,
  ending_forecast: Money,
  totals: Totals,
  teams: List<TeamSummary>,
  changes: List<Change>,  // with the largest first, ignoring sign
  others: Others,
  rate_changes: List<RateChange>,
}

pub ForecastBridge is Json

pub fn explain(
  quarter: Quarter,
  teams: [Team],
  deals: [Movement],
  evidence: Evidence,
  limit: Size,
) -> ForecastBridge {
  // The deals are grouped first, so that each team doesn't search through all of them.
  by_team = deals.group_by(deal => deal.team_id)
  var summaries = List<TeamSummary>(), totals = Totals {}
  var changes = List<Change>(), rate_changes = List<RateChange>()
  for team in teams {
    own = team_bridge.explain(quarter, team.id, by_team.get(team.id) else [], evidence)
    summaries.push(TeamSummary {
      team,
      starting_forecast: own.summary.starting_forecast,
      ending_forecast: own.summary.ending_forecast,
      totals: own.summary.totals,
    })

    totals = totals.plus(own.summary.totals)
    changes.append(take own.changes)
    rate_changes.append(take own.rate_changes)
  }

  others = keep_largest(edit changes, limit)
  ForecastBridge {
    starting_forecast: summaries.sum(summary => summary.starting_forecast),
    ending_forecast: summaries.sum(summary => summary.ending_forecast),
    totals,
    teams: summaries,
    changes,
    others,
    rate_changes,
  }
}

fn keep_largest(edit changes: List<Change>, limit: Size) -> Others {
  changes.sort_by(change => (-change.amount.units.abs(), change.deal_id, change.reason.step))
  cut = changes.split_off(min(limit, changes.size))
  Others { count: cut.size, amount: cut.sum(change => change.amount) }
}
