import ./samples { rate }
import ./win_rates { Cohort }

test "an amount is weighted by the exact fraction, and half a cent goes to the even one" {
  expect weigh(3_000_000, rate(1, 3)) == 1_000_000
  expect weigh(0.01, rate(1, 2)) == 0 and weigh(0.03, rate(1, 2)) == 0.02
  expect weigh(90_000_000_000_000_000, rate(999_999, 1_000_000)) == 89_999_910_000_000_000
}

test "a forecast is what's won plus the weighted pipeline, and leaves out what has no rate" {
  holdings = [
    Holding { team_id: 1, stage: :won, amount: 1000 },
    Holding { team_id: 1, stage: :lost, amount: 7 },
    Holding { team_id: 1, stage: :proposal, amount: 200 },
    Holding { team_id: 1, stage: :qualified, amount: 30 },
    Holding { team_id: 2, stage: :proposal, amount: 9 },
  ]
  cohorts: List<Cohort> = [
    Cohort { team_id: 1, reached: :proposal, now_at: :won, deals: 1 },
    Cohort { team_id: 1, reached: :proposal, now_at: :lost, deals: 3 },
  ]
  figures = for_team(holdings, Tally(cohorts), 1, 4).figures
  expect figures == Figures { won: 1000, pipeline: 230, unrated: 30, forecast: 1050 }
}
