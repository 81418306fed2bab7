// What a report sees of a deal on its two days. A report covers some teams and not others, so a
// deal that's handed to another team can join it or leave it.
import sql { Row }
import ./terms { Terms }

// A new deal counts as having stayed, and has no `before`. One that left has no `after`, since
// that's another team's business.
pub type Course =
  | stayed(before: Terms?, after: Terms)
  | joined(before: Terms, after: Terms)
  | left(before: Terms)

// The deal on the first day, even if it only joined the report's teams later.
pub fn Course.before_in_any_team(self) -> Terms? {
  match self {
    :stayed(before, _) => before
    :joined(before, _) | :left(before) => before
  }
}

// What the report's teams held on the first day, which is nothing if the deal joined them.
pub fn Course.held_before(self) -> Terms? {
  if self is :joined(_, _) { none } else { @before_in_any_team() }
}

// What they held on the second, which is nothing if it left.
pub fn Course.held_after(self) -> Terms? {
  match self {
    :stayed(_, after) | :joined(_, after) => after
    :left(_) => none
  }
}

// `owner_id` and `name` are the second day's, or the first day's if the deal left.
pub data Movement { deal_id: Int, team_id: Int, owner_id: Int, name: Text, course: Course }

// A deal as it stood at the end of one day.
pub data Standing { team_id: Int, owner_id: Int, name: Text, terms: Terms }
pub Standing is Row

// All that's known of a deal on the two days, whichever teams had it. `first` is none if it didn't
// exist yet.
pub data Span { deal_id: Int, first: Standing?, second: Standing }

// What a report may see, given which team ids it covers. It takes the span so that the name can be
// moved, since copying every deal's slows a large report.
fn Span.seen_by(take self, covers: fn(Int) -> Bool) -> Movement? {
  spec deal = old self
  spec was_ours = deal.first is some(earlier) and covers(earlier.team_id)
  spec is_ours = covers(deal.second.team_id)
  spec known = if is_ours { some(deal.second) } else { deal.first }
  claim (result is not none) == (was_ours or is_ours)
  claim if result is some(movement) {
    movement.deal_id == deal.deal_id
      and known?.team_id == movement.team_id
      and known?.owner_id == movement.owner_id
      and known?.name == movement.name
      and movement.course.before_in_any_team() == deal.first?.terms
      and movement.course.held_before() == (if was_ours { deal.first?.terms } else { none })
      and movement.course.held_after() == (if is_ours { some(deal.second.terms) } else { none })
  }

  Span { deal_id, first, second } = take self
  after = second.terms
  some(earlier) = take first else {
    if not covers(second.team_id) { return none }
    return second.into_movement(deal_id, :stayed(none, after))
  }

  before = earlier.terms
  match (covers(earlier.team_id), covers(second.team_id)) {
    (true, true) => second.into_movement(deal_id, :stayed(before, after))
    (false, true) => second.into_movement(deal_id, :joined(before, after))
    (true, false) => earlier.into_movement(deal_id, :left(before))
    (false, false) => none
  }
}

fn Standing.into_movement(take self, deal_id: Int, course: Course) -> Movement {
  Movement { deal_id, team_id: @team_id, owner_id: @owner_id, name: @name, course }
}

// Takes the teams together, so a deal that's handed from one of them to another has stayed.
pub fn within(take deals: List<Span>, team_ids: Set<Int>) -> List<Movement> {
  var movements = List<Movement>()
  for deal in take deals {
    if deal.seen_by(id => team_ids.has(id)) is some(seen) { movements.push(seen) }
  }

  movements
}

// Takes each team by itself, so a deal that changed teams has a movement for each.
pub fn by_team(take deals: List<Span>) -> List<Movement> {
  var movements = List<Movement>()
  for deal in take deals {
    new_team_id = deal.second.team_id
    old_team_id = deal.first?.team_id else new_team_id
    if old_team_id != new_team_id and (copy deal).seen_by(id => id == old_team_id) is some(left) {
      movements.push(left)
    }

    if deal.seen_by(id => id == new_team_id) is some(present) { movements.push(present) }
  }

  movements
}

// Once a deal is another team's, a team learns nothing of who has it, or of its name or terms.
pub proof fn later_state_is_hidden(deal: Span, team_ids: Set<Int>, second: Standing) {
  require not team_ids.has(deal.second.team_id), not team_ids.has(second.team_id)

  spec altered = Span { ..deal, second }
  claim within([altered], team_ids) == within([deal], team_ids)
  claim by_team([altered]).filter(movement => team_ids.has(movement.team_id))
    == by_team([deal]).filter(movement => team_ids.has(movement.team_id))

  left_deal_is_seen_alike(deal, team_ids)
  left_deal_is_seen_alike(altered, team_ids)
}

// Of a deal that the teams don't have now, they see the same apart as they do together.
proof fn left_deal_is_seen_alike(deal: Span, team_ids: Set<Int>) {
  require not team_ids.has(deal.second.team_id)
  claim by_team([deal]).filter(movement => team_ids.has(movement.team_id))
    == within([deal], team_ids)
}
