import ./samples { april, deal, december, january, march, q1, q2 }

const usual = deal(:proposal, 100, march)

// The totals that aren't 0.00, for a deal that stayed in its team.
fn shown(before: Terms?, after: Terms, quarter: Quarter = q1) -> Text {
  shown_for(:stayed(before, after), quarter)
}

fn shown_for(course: Course, quarter: Quarter = q1) -> Text {
  parts = totals_of(quarter, course)
  PipelineReason.all
    .filter(reason => parts.of(reason) != 0)
    .map(reason => "{reason.name} {parts.of(reason)}")
    .join(", ")
}

test "a deal that changed in one way" {
  expect shown(none, usual) == "added 100.00"
  expect shown(usual, deal(:won, 100, march)) == "won -100.00"
  expect shown(usual, deal(:lost, 100, march)) == "lost -100.00"
  expect shown(usual, deal(:proposal, 100.01, march)) == "resized 0.01"
  expect shown(usual, deal(:proposal, 100, april)) == "postponed -100.00"
  expect shown(deal(:proposal, 100, april), usual) == "pulled_forward 100.00"
}

test "a deal can be postponed into a quarter, or pulled forward out of it" {
  expect shown(deal(:proposal, 100, december), usual) == "postponed 100.00"
  expect shown(usual, deal(:proposal, 100, december)) == "pulled_forward -100.00"
}

test "what doesn't touch the quarter's pipeline isn't listed" {
  expect shown(usual, deal(:negotiation, 100, january)) == ""
  expect shown(none, deal(:proposal, 100, april)) == ""
  expect shown(deal(:proposal, 100, december), deal(:proposal, 70, april)) == ""
  expect shown(usual, deal(:proposal, 100, march)) == ""
}

test "a deal that's postponed and resized leaves at its old amount" {
  after = deal(:proposal, 70, april)
  expect shown(usual, after) == "postponed -100.00"
  expect shown(usual, after, q2) == "resized -30.00, postponed 100.00"
}

test "a deal that's pulled forward, resized and won" {
  (before, after) = (deal(:proposal, 100, april), deal(:won, 120, march))
  expect shown(before, after) == "won -120.00, resized 20.00, pulled_forward 100.00"
  expect shown(before, after, q2) == "pulled_forward -100.00"
}

test "a deal that's added and finished between the two days is listed both ways" {
  expect shown(none, deal(:won, 100, march)) == "added 100.00, won -100.00"
  expect shown(none, deal(:lost, 100, march)) == "added 100.00, lost -100.00"
}

test "a deal that's zeroed and redated as it's lost is still a loss" {
  expect shown(usual, deal(:lost, 0, april)) == "lost -100.00"
  expect shown(usual, deal(:lost, 50, april), q2) == ""
}

test "a finished deal that's corrected" {
  (won, lost) = (deal(:won, 100, march), deal(:lost, 100, march))
  expect shown(lost, usual) == "added 100.00"
  expect shown(lost, deal(:lost, 5, january)) == ""
  expect shown(won, usual) == "won 100.00"
  expect shown(won, lost) == "won 100.00, lost -100.00"
  expect shown(won, deal(:won, 90, march)) == "won 10.00, resized -10.00"
}

test "a deal changes teams at its old amount, and all else happens in the new team" {
  expect shown_for(:left(usual)) == "handed_out -100.00"
  expect shown_for(:joined(usual, usual)) == "handed_in 100.00"
  expect shown_for(:joined(usual, deal(:lost, 0, march))) == "lost -100.00, handed_in 100.00"
  expect shown_for(:joined(usual, deal(:proposal, 70, april)))
    == "postponed -100.00, handed_in 100.00"
  expect shown_for(:joined(usual, deal(:won, 120, march)))
    == "won -120.00, resized 20.00, handed_in 100.00"
}

test "a deal that was lost, or due in another quarter, has nothing to hand over" {
  (lost, later) = (deal(:lost, 100, march), deal(:proposal, 100, april))
  expect shown_for(:left(lost)) == "" and shown_for(:joined(lost, usual)) == "added 100.00"
  expect shown_for(:left(later)) == ""
    and shown_for(:joined(later, usual)) == "pulled_forward 100.00"
}

test "a win that's reopened and handed over is undone in the old team" {
  won = deal(:won, 100, march)
  expect shown_for(:left(won)) == "won 100.00, handed_out -100.00"
  expect shown_for(:joined(won, usual)) == "handed_in 100.00"
  expect shown_for(:joined(won, won)) == "won -100.00, handed_in 100.00"
}

test "the totals only mention a handover if there was one" {
  expect json.encode(pipeline_zeros).ends_with(`"pulled_forward":0.00}`)
  expect json.encode(totals_of(q1, :left(usual)))
    .ends_with(`"pulled_forward":0.00,"handed_out":-100.00}`)
}
