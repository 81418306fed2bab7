import ./samples { april, deal, december, january, march, q1, q2 }

const usual = deal(:proposal, 100, march)

test "a deal that changed in one way" {
  expect totals_in_team(q1, none, usual) == PipelineTotals { added: 100 }
  expect totals_in_team(q1, usual, deal(:won, 100, march)) == PipelineTotals { won: -100 }
  expect totals_in_team(q1, usual, deal(:lost, 100, march)) == PipelineTotals { lost: -100 }
  expect totals_in_team(q1, usual, deal(:proposal, 100.01, march))
    == PipelineTotals { resized: 0.01 }
  expect totals_in_team(q1, usual, deal(:proposal, 100, april))
    == PipelineTotals { postponed: -100 }
  expect totals_in_team(q1, deal(:proposal, 100, april), usual)
    == PipelineTotals { pulled_forward: 100 }
}

test "a deal can be postponed into a quarter, or pulled forward out of it" {
  expect totals_in_team(q1, deal(:proposal, 100, december), usual)
    == PipelineTotals { postponed: 100 }
  expect totals_in_team(q1, usual, deal(:proposal, 100, december))
    == PipelineTotals { pulled_forward: -100 }
}

test "what doesn't touch the quarter's pipeline isn't listed" {
  expect totals_in_team(q1, usual, deal(:negotiation, 100, january)) == PipelineTotals {}
  expect totals_in_team(q1, none, deal(:proposal, 100, april)) == PipelineTotals {}
  expect totals_in_team(q1, deal(:proposal, 100, december), deal(:proposal, 70, april))
    == PipelineTotals {}
  expect totals_in_team(q1, usual, deal(:proposal, 100, march)) == PipelineTotals {}
}

test "a deal that's postponed and resized leaves at its old amount" {
  after = deal(:proposal, 70, april)
  expect totals_in_team(q1, usual, after) == PipelineTotals { postponed: -100 }
  expect totals_in_team(q2, usual, after) == PipelineTotals { postponed: 100, resized: -30 }
}

test "a deal that's pulled forward, resized and won" {
  (before, after) = (deal(:proposal, 100, april), deal(:won, 120, march))
  expect totals_in_team(q1, before, after)
    == PipelineTotals { pulled_forward: 100, resized: 20, won: -120 }
  expect totals_in_team(q2, before, after) == PipelineTotals { pulled_forward: -100 }
}

test "a deal that's added and finished between the two days is listed both ways" {
  expect totals_in_team(q1, none, deal(:won, 100, march))
    == PipelineTotals { added: 100, won: -100 }
  expect totals_in_team(q1, none, deal(:lost, 100, march))
    == PipelineTotals { added: 100, lost: -100 }
}

test "a deal that's zeroed and redated as it's lost is still a loss" {
  expect totals_in_team(q1, usual, deal(:lost, 0, april)) == PipelineTotals { lost: -100 }
  expect totals_in_team(q2, usual, deal(:lost, 50, april)) == PipelineTotals {}
}

test "a finished deal that's corrected" {
  (won, lost) = (deal(:won, 100, march), deal(:lost, 100, march))
  expect totals_in_team(q1, lost, usual) == PipelineTotals { added: 100 }
  expect totals_in_team(q1, lost, deal(:lost, 5, january)) == PipelineTotals {}
  expect totals_in_team(q1, won, usual) == PipelineTotals { won: 100 }
  expect totals_in_team(q1, won, lost) == PipelineTotals { won: 100, lost: -100 }
  expect totals_in_team(q1, won, deal(:won, 90, march)) == PipelineTotals { won: 10, resized: -10 }
}

fn nonzero_totals(course: Course) -> Text {
  parts = totals_of(q1, course)
  PipelineReason.all
    .filter(reason => parts.of(reason) != 0)
    .map(reason => "{reason.name} {parts.of(reason)}")
    .join(", ")
}

test "a deal changes teams at its old amount, and all else happens in the new team" {
  expect nonzero_totals(:left(usual)) == "handed_out -100.00"
  expect nonzero_totals(:joined(usual, usual)) == "handed_in 100.00"
  expect nonzero_totals(:joined(usual, deal(:lost, 0, march))) == "lost -100.00, handed_in 100.00"
  expect nonzero_totals(:joined(usual, deal(:proposal, 70, april)))
    == "postponed -100.00, handed_in 100.00"
  expect nonzero_totals(:joined(usual, deal(:won, 120, march)))
    == "won -120.00, resized 20.00, handed_in 100.00"
}

test "a deal that was lost, or due in another quarter, has nothing to hand over" {
  (lost, later) = (deal(:lost, 100, march), deal(:proposal, 100, april))
  expect nonzero_totals(:left(lost)) == ""
    and nonzero_totals(:joined(lost, usual)) == "added 100.00"
  expect nonzero_totals(:left(later)) == ""
    and nonzero_totals(:joined(later, usual)) == "pulled_forward 100.00"
}

test "a win that's reopened and handed over is undone in the old team" {
  won = deal(:won, 100, march)
  expect nonzero_totals(:left(won)) == "won 100.00, handed_out -100.00"
  expect nonzero_totals(:joined(won, usual)) == "handed_in 100.00"
  expect nonzero_totals(:joined(won, won)) == "won -100.00, handed_in 100.00"
}

test "the totals only mention a handover if there was one" {
  expect json.encode(PipelineTotals {}).ends_with(`"pulled_forward":0.00}`)
  expect json.encode(totals_of(q1, :left(usual)))
    .ends_with(`"pulled_forward":0.00,"handed_out":-100.00}`)
}
