fn proposals(team_id: Int, now_at: Stage, deals: Size) -> Cohort {
  Cohort { team_id, reached: :proposal, now_at, deals }
}

const cohorts: List<Cohort> = [
  proposals(1, :won, 3),
  proposals(1, :lost, 7),
  proposals(2, :won, 8),
  proposals(2, :lost, 1),
  proposals(2, :negotiation, 50),
  Cohort { team_id: 2, reached: :negotiation, now_at: :negotiation, deals: 50 },
]

test "a team with just enough finished deals has its own rate" {
  expect for_team(Tally(cohorts), 1, :proposal, 10)
    == WinRate { basis: :team, won: 3, finished: 10 }
}

test "a team with too few has the company's, however many it has open" {
  rate = for_team(Tally(cohorts), each(2, 3), :proposal, 10)
  expect rate == WinRate { basis: :company, won: 11, finished: 19 }
}

test "a stage with no finished deals has no rate" {
  expect for_team(Tally(cohorts), 2, each(Stage.negotiation, Stage.qualified), 1) is none
}

expect WinRate { basis: :team, won: 2, finished: 3 }.view().rate == 0.6667
