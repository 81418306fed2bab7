import ./samples { deal }

const first = deal(:proposal, 100)
const second = deal(:won, 70)

// It went from account 4 in team 1 to account 5 in team 2.
const handed = Span {
  deal_id: 9,
  first: Standing { team_id: 1, owner_id: 4, name: "old name", terms: first },
  second: Standing { team_id: 2, owner_id: 5, name: "new name", terms: second },
}

fn seen_as(team_id: Int, owner_id: Int, name: Str, course: Course) -> Movement {
  Movement { deal_id: 9, team_id, owner_id, name, course }
}

test "a deal leaves its old team, joins its new one, and stays in the two together" {
  left = seen_as(1, 4, "old name", :left(first))
  joined = seen_as(2, 5, "new name", :joined(first, second))
  expect within([handed], Set.of([1])) == [left]
  expect within([handed], Set.of([2])) == [joined]
  expect within([handed], Set.of([1, 2])) == [seen_as(2, 5, "new name", :stayed(first, second))]
  expect within([handed], Set.of([3])).is_empty()
  expect by_team([handed]) == [left, joined]
}

test "a new deal is only seen by the team that has it on the second day" {
  new = Span { ..handed, first: none }
  expect within([new], Set.of([1])).is_empty()
  expect by_team([new]) == [seen_as(2, 5, "new name", :stayed(none, second))]
}
