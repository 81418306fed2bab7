// Explains how a quarter's forecast got from its figure on one day to its figure on another. It
// puts together the teams' explanations from forecast_team_bridge.stet, and picks the changes to
// show.
import json { Json }
import ./forecast_team_bridge {
  Evidence, ForecastChange, ForecastTotals, RateChange, TeamSummary, forecast_net, forecast_zeros,
}
import ./movement { Movement }
import ./quarter { Quarter }
import ./teams { Team }
import ./terms { Money }

// The changes that the limit cut off.
pub data Others { count: Int, amount: Money }

pub data ForecastBridge {
  starting_forecast: Money,
  ending_forecast: Money,
  totals: ForecastTotals,
  teams: List<TeamSummary>,
  changes: List<ForecastChange>,  // with the largest first, ignoring sign
  others: Others,
  rate_changes: List<RateChange>,
}

pub ForecastBridge is Json

pub fn explain(
  quarter: Quarter,
  teams: [Team],
  deals: [Movement],
  evidence: Evidence,
  limit: Size,
) -> ForecastBridge {
  claim result.starting_forecast
      + result.changes.sum(change => change.amount)
      + result.others.amount
      + result.rate_changes.sum(change => change.amount)
      + result.totals.rounding
    == result.ending_forecast
  claim result.starting_forecast + forecast_net(result.totals) == result.ending_forecast
  claim result.starting_forecast == result.teams.sum(summary => summary.starting_forecast)
  claim result.ending_forecast == result.teams.sum(summary => summary.ending_forecast)
  claim result.totals.rounding == result.teams.sum(summary => summary.totals.rounding)

  // Each team's figures come from its own deals alone, and no other team's lines are shown.
  claim result.teams.size == teams.size and every i, team in teams {
    own_deals = deals.filter(deal => deal.team_id == team.id)
    result.teams[i].team == team
      and result.teams[i]
        == forecast_team_bridge.explain(quarter, team, own_deals, evidence).summary
  }

  claim every change in result.changes { is_covered(teams, change.team_id) }
  claim every change in result.rate_changes { is_covered(teams, change.team_id) }

  // The deals are grouped first, so that each team doesn't search through all of them.
  by_team = deals.group_by(deal => deal.team_id)
  var summaries = List<TeamSummary>(), totals = forecast_zeros
  var changes = List<ForecastChange>(), rate_changes = List<RateChange>()
  for at, team in teams {
    invariant summaries.sum(summary => summary.starting_forecast) + forecast_net(totals)
      == summaries.sum(summary => summary.ending_forecast)
    invariant changes.sum(change => change.amount)
        + rate_changes.sum(change => change.amount)
        + totals.rounding
      == forecast_net(totals)
    invariant totals.rounding == summaries.sum(summary => summary.totals.rounding)
    invariant summaries.size == at and every i in 0..at {
      own_deals = deals.filter(deal => deal.team_id == teams[i].id)
      summaries[i].team == teams[i]
        and summaries[i]
          == forecast_team_bridge.explain(quarter, teams[i], own_deals, evidence).summary
    }

    invariant every change in changes { is_covered(teams, change.team_id) }
    invariant every change in rate_changes { is_covered(teams, change.team_id) }

    own = forecast_team_bridge.explain(quarter, team, by_team.get(team.id) else [], evidence)

    // Without this, proving that each summary is its own team's takes a long search.
    spec its_deals = deals.filter(deal => deal.team_id == team.id)
    prove own.summary == forecast_team_bridge.explain(quarter, team, its_deals, evidence).summary

    totals = totals.plus(own.summary.totals)
    summaries.push(take own.summary)
    changes.append(take own.changes)
    rate_changes.append(take own.rate_changes)
  }

  others = keep_largest(edit changes, limit)
  ForecastBridge {
    starting_forecast: summaries.sum(summary => summary.starting_forecast),
    ending_forecast: summaries.sum(summary => summary.ending_forecast),
    totals,
    teams: summaries,
    changes,
    others,
    rate_changes,
  }
}

fn keep_largest(edit changes: List<ForecastChange>, limit: Size) -> Others {
  claim changes.size == min(limit, (old changes).size)
    and changes.size + result.count == (old changes).size
  claim changes.sum(change => change.amount) + result.amount
    == (old changes).sum(change => change.amount)
  claim every change in changes { (old changes).has(change) }
  claim every i in 1..changes.size { may_precede(changes[i - 1], changes[i]) }

  // No change is cut off in favor of a smaller one.
  claim every change in old changes {
    changes.has(change) or every shown in changes { may_precede(shown, change) }
  }

  changes.sort_by(change => (-change.amount.units.abs(), change.deal_id, change.reason.step))
  cut = changes.split_off(min(limit, changes.size))
  Others { count: cut.size, amount: cut.sum(change => change.amount) }
}

spec fn may_precede(a: ForecastChange, b: ForecastChange) -> Bool {
  if a.amount.units.abs() != b.amount.units.abs() {
    return a.amount.units.abs() > b.amount.units.abs()
  }

  a.deal_id < b.deal_id or (a.deal_id == b.deal_id and a.reason.step <= b.reason.step)
}

spec fn is_covered(teams: [Team], team_id: Int) -> Bool {
  any team in teams { team.id == team_id }
}
