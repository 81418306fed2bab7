import time { Date }
import ./terms { Amount }
import ./win_rates { Cohort }

const q1 = Quarter { year: 2027, number: 1 }

fn due(stage: Stage, amount: Amount) -> Terms {
  Terms { stage, amount, close_on: Date { year: 2027, month: 3, day: 31 } }
}

fn deal(deal_id: Int, before: Terms?, after: Terms) -> Movement {
  Movement { deal_id, team_id: 1, owner_id: 2, name: "deal {deal_id}", before, after }
}

fn proposals(won: Size, lost: Size) -> Tally {
  Tally([
    Cohort { team_id: 1, reached: :proposal, now_at: :won, deals: won },
    Cohort { team_id: 1, reached: :proposal, now_at: :lost, deals: lost },
  ])
}

test "deals are valued at the first day's rates, and the rates' change at the second day's pipeline" {
  deals = [deal(1, due(:proposal, 100), due(:proposal, 300))]
  evidence = Evidence { before: proposals(1, 1), after: proposals(1, 3), minimum: 1 }
  explained = explain(q1, 1, deals, evidence)
  totals = Totals { resized: 100, win_rates: -75 }
  expect explained.summary == Summary { starting_forecast: 50, ending_forecast: 75, totals }
  expect explained.changes.map(change => change.amount) == [100]
  expect explained.rate_changes.map(change => change.pipeline) == [300]
}

test "a rate that appears or disappears counts from zero, or to it" {
  deals = [deal(1, due(:proposal, 100), due(:proposal, 100))]
  (unknown, known) = (proposals(0, 0), proposals(1, 3))
  gained = explain(q1, 1, deals, Evidence { before: unknown, after: known, minimum: 1 })
  expect gained.summary.totals == Totals { win_rates: 25 }
  lost = explain(q1, 1, deals, Evidence { before: known, after: unknown, minimum: 1 })
  expect lost.summary.totals == Totals { win_rates: -25 }
}

test "a rate that rests on more deals, but is the same, isn't listed" {
  deals = [deal(1, due(:proposal, 100), due(:proposal, 100))]
  evidence = Evidence { before: proposals(1, 1), after: proposals(2, 2), minimum: 1 }
  expect explain(q1, 1, deals, evidence).rate_changes.is_empty()
}

test "lines that each come to 0.00 are left to rounding" {
  deals = List.filled_by(9, id => deal(id, none, due(:proposal, 0.01)))
  evidence = Evidence { before: proposals(1, 2), after: proposals(1, 2), minimum: 1 }
  explained = explain(q1, 1, deals, evidence)
  expect explained.changes.is_empty() and explained.summary.totals == Totals { rounding: 0.03 }
}
