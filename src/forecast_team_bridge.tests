import ./movement { Course }
import ./samples { deal, q1 }
import ./win_rates { Cohort }

const east = Team { id: 1, name: "East" }

fn stayed(deal_id: Int, before: Terms?, after: Terms) -> Movement {
  moved(deal_id, :stayed(before, after))
}

fn moved(deal_id: Int, course: Course) -> Movement {
  Movement { deal_id, team_id: 1, owner_id: 2, name: "deal {deal_id}", course }
}

fn finished_proposals(won: Size, lost: Size) -> Tally {
  Tally([
    Cohort { team_id: 1, reached: :proposal, now_at: :won, deals: won },
    Cohort { team_id: 1, reached: :proposal, now_at: :lost, deals: lost },
  ])
}

test "deals are valued at the first day's rates, and the rates' change at the second day's pipeline" {
  deals = [stayed(1, deal(:proposal, 100), deal(:proposal, 300))]
  evidence = Evidence {
    before: finished_proposals(1, 1),
    after: finished_proposals(1, 3),
    minimum: 1,
  }

  explained = explain(q1, east, deals, evidence)
  totals = ForecastTotals { ..forecast_zeros, resized: 100, win_rates: -75 }
  expect explained.summary
    == TeamSummary { team: east, starting_forecast: 50, ending_forecast: 75, totals }
  expect explained.changes.map(change => change.amount) == [100]
  expect explained.rate_changes.map(change => change.pipeline) == [300]
}

test "a rate that appears or disappears counts from zero, or to it" {
  deals = [stayed(1, deal(:proposal, 100), deal(:proposal, 100))]
  (unknown, known) = (finished_proposals(0, 0), finished_proposals(1, 3))
  gained = explain(q1, east, deals, Evidence { before: unknown, after: known, minimum: 1 })
  expect gained.summary.totals == ForecastTotals { ..forecast_zeros, win_rates: 25 }
  lost = explain(q1, east, deals, Evidence { before: known, after: unknown, minimum: 1 })
  expect lost.summary.totals == ForecastTotals { ..forecast_zeros, win_rates: -25 }
}

test "a rate that rests on more deals, but is the same, isn't listed" {
  deals = [stayed(1, deal(:proposal, 100), deal(:proposal, 100))]
  evidence = Evidence {
    before: finished_proposals(1, 1),
    after: finished_proposals(2, 2),
    minimum: 1,
  }

  expect explain(q1, east, deals, evidence).rate_changes.is_empty()
}

test "lines that each come to 0.00 are left to rounding" {
  deals = List.filled_by(9, id => stayed(id, none, deal(:proposal, 0.01)))
  evidence = Evidence {
    before: finished_proposals(1, 2),
    after: finished_proposals(1, 2),
    minimum: 1,
  }

  explained = explain(q1, east, deals, evidence)
  expect explained.changes.is_empty()
    and explained.summary.totals == ForecastTotals { ..forecast_zeros, rounding: 0.03 }
}

test "a deal that left is only in the first forecast, and one that joined only in the second" {
  joined = deal(:proposal, 40)
  deals = [moved(1, :left(deal(:proposal, 100))), moved(2, :joined(joined, joined))]
  evidence = Evidence {
    before: finished_proposals(1, 1),
    after: finished_proposals(1, 3),
    minimum: 1,
  }

  expect explain(q1, east, deals, evidence).summary == TeamSummary {
    team: east,
    starting_forecast: 50,
    ending_forecast: 10,
    totals: ForecastTotals { ..forecast_zeros, handed_in: 20, handed_out: -50, win_rates: -10 },
  }
}
