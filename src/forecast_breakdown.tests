import ./samples { april, deal, january, march, q1, q2, rate }

// Prospecting has no rate, and proposal's is lower than that of the stage before it.
const rates = Rates { qualified: rate(1, 2), proposal: rate(1, 4), negotiation: rate(4, 5) }

const usual = deal(:qualified, 100, march)

fn listed(before: Terms?, after: Terms, quarter: Quarter = q1) -> Text {
  listed_for(:stayed(before, after), quarter)
}

fn listed_for(course: Course, quarter: Quarter = q1) -> Text {
  lines(quarter, rates, course).map(line => "{line.reason.name} {line.amount}").join(", ")
}

test "a deal that changed in one way moves the forecast by its change in worth" {
  expect listed(none, usual) == "added 50.00"
  expect listed(usual, deal(:won, 100, march)) == "won 50.00"
  expect listed(usual, deal(:lost, 100, march)) == "lost -50.00"
  expect listed(usual, deal(:qualified, 120, march)) == "resized 10.00"
  expect listed(usual, deal(:qualified, 100, april)) == "postponed -50.00"
  expect listed(deal(:qualified, 100, april), usual) == "pulled_forward 50.00"
  expect listed(usual, deal(:negotiation, 100, march)) == "advanced 30.00"
  expect listed(deal(:negotiation, 100, march), usual) == "moved_back -30.00"
}

test "the stages' order decides the reason, whatever the sign" {
  expect listed(usual, deal(:proposal, 100, march)) == "advanced -25.00"
  expect listed(deal(:proposal, 100, march), usual) == "moved_back 25.00"
}

test "the date moves first, then the amount, and then the stage" {
  (before, after) = (deal(:qualified, 100, april), deal(:won, 120, march))
  expect listed(before, after) == "pulled_forward 50.00, resized 10.00, won 60.00"
  expect listed(before, after, q2) == "pulled_forward -50.00"
}

test "a deal that's new or revived is listed once, as it stands on the second day" {
  before: Terms? = each(none, some(deal(:lost, 70, march)))
  expect listed(before, deal(:negotiation, 100, march)) == "added 80.00"
  expect listed(before, deal(:won, 100, march)) == "won 100.00"
  expect listed(before, deal(:lost, 100, march)) == ""
}

test "a loss takes away the first day's worth, whatever else changed" {
  expect listed(usual, deal(:lost, 0, april)) == "lost -50.00"
  expect listed(deal(:won, 100, march), deal(:lost, 5, march)) == "lost -100.00"
  expect listed(usual, deal(:lost, 100, april), q2) == ""
}

test "a win that's corrected or reopened" {
  won = deal(:won, 100, march)
  expect listed(won, deal(:won, 90, january)) == "resized -10.00"
  expect listed(won, deal(:negotiation, 100, march)) == "moved_back -20.00"
  expect listed(won, deal(:negotiation, 100, april)) == "postponed -100.00"
}

test "a deal changes teams as it stood on the first day, before its other steps" {
  (later, lost) = (deal(:qualified, 100, april), deal(:lost, 100, march))
  expect listed_for(:left(usual)) == "handed_out -50.00"
  expect listed_for(:joined(usual, usual)) == "handed_in 50.00"
  expect listed_for(:joined(usual, lost)) == "handed_in 50.00, lost -50.00"
  expect listed_for(:joined(usual, deal(:won, 120, march)))
    == "handed_in 50.00, resized 10.00, won 60.00"
  expect listed_for(:left(later)) == "" and listed_for(:left(lost)) == ""
  expect listed_for(:joined(later, usual)) == "pulled_forward 50.00"
  expect listed_for(:joined(lost, usual)) == "added 50.00"
}

test "what doesn't change a deal's worth by a cent isn't listed" {
  expect listed(usual, deal(:qualified, 100, january)) == ""
  expect listed(none, deal(:prospecting, 100, march)) == ""
  expect listed(usual, deal(:qualified, 100.01, march)) == ""
}

test "a difference is rounded once, and half a cent goes to the even one" {
  // Rounding each side first would give 0.02 - 0.00.
  expect rise(weighted(0.01, rate(1, 2)), weighted(0.03, rate(1, 2))) == 0.01
  expect rise(nothing, weighted(0.03, rate(1, 2))) == 0.02
  expect rise(weighted(0.03, rate(1, 2)), nothing) == -0.02
  expect rise(weighted(0.05, rate(1, 2)), nothing) == -0.02

  most: Total = 90_000_000_000_000_000
  (low, high) = (rate(1, 1_000_000_000), rate(999_999_999, 1_000_000_000))
  expect rise(weighted(most, high), weighted(most, low)) == -89_999_999_820_000_000
}
