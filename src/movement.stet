// What a report sees of a deal on its two days. A report covers some teams and not others, so a
// deal that's handed to another team can join it or leave it.
import sql { Row }
import time { Date }
import ./terms { Amount, Stage, Terms }

// A new deal counts as having stayed, and has no `before`. One that left has no `after`, since
// that's another team's business.
pub type Course =
  | stayed(before: Terms?, after: Terms)
  | joined(before: Terms, after: Terms)
  | left(before: Terms)

// The deal on the first day, even if it only joined the report's teams later.
pub fn Course.before_in_any_team(self) -> Terms? {
  match self {
    :stayed(before, _) => before
    :joined(before, _) | :left(before) => before
  }
}

// What the report's teams held on the first day, which is nothing if the deal joined them.
pub fn Course.held_before(self) -> Terms? {
  if self is :joined(_, _) { none } else { @before_in_any_team() }
}

// What they held on the second, which is nothing if it left.
pub fn Course.held_after(self) -> Terms? {
  match self {
    :stayed(_, after) | :joined(_, after) => after
    :left(_) => none
  }
}

// `owner_id` and `name` are the second day's, or the first day's if the deal left.
pub data Movement { deal_id: Int, team_id: Int, owner_id: Int, name: Text, course: Course }

// All that's known of a deal on the two days, whichever teams had it. The fields that begin with
// `old` are the first day's, and are none if it didn't exist yet.
pub data Span {
  id: Int,
  team_id: Int,
  owner_id: Int,
  name: Text,
  after: Terms,
  old_team_id: Int?,
  old_owner_id: Int?,
  old_name: Text?,  // also none if it's the same
  old_stage: Stage?,
  old_amount: Amount?,
  old_close_on: Date?,
}

pub Span is Row

fn Span.before(self) -> Terms? {
  Terms { stage: try @old_stage, amount: try @old_amount, close_on: try @old_close_on }
}

// A new deal is taken to have begun in the team that has it on the second day.
fn Span.first_team_id(self) -> Int { @old_team_id else @team_id }

// What a report may see, given whether the deal was in its teams on the first day and the second.
fn Span.seen(self, was_ours: Bool, is_ours: Bool) -> Movement? {
  spec did_exist = @before() is not none and @old_owner_id is not none
  claim (result is not none) == (is_ours or (was_ours and did_exist))
  claim if result is some(movement) {
    movement.deal_id == @id
      and movement.owner_id == (if is_ours { some(@owner_id) } else { @old_owner_id })
      and movement.course.before_in_any_team() == @before()
      and movement.course.held_before() == (if was_ours { @before() } else { none })
      and movement.course.held_after() == (if is_ours { some(@after) } else { none })
  }

  if is_ours {
    course: Course = if @before() is some(before) and not was_ours {
      :joined(before, @after)
    } else {
      :stayed(@before(), @after)
    }

    return Movement { deal_id: @id, team_id: @team_id, owner_id: @owner_id, name: @name, course }
  }

  if not was_ours { return none }
  Movement {
    deal_id: @id,
    team_id: @first_team_id(),
    owner_id: try @old_owner_id,
    name: @old_name else @name,
    course: :left(try @before()),
  }
}

// Takes the teams together, so a deal that's handed from one of them to another has stayed.
pub fn within(deals: [Span], team_ids: Set<Int>) -> List<Movement> {
  deals.filter_map(
    deal => deal.seen(team_ids.has(deal.first_team_id()), team_ids.has(deal.team_id))
  )
}

// Takes each team by itself, so a deal that changed teams has a movement for each.
pub fn by_team(deals: [Span]) -> List<Movement> {
  var movements = List<Movement>()
  for deal in deals {
    has_stayed = deal.first_team_id() == deal.team_id
    if not has_stayed and deal.seen(true, false) is some(left) { movements.push(left) }
    if deal.seen(has_stayed, true) is some(present) { movements.push(present) }
  }

  movements
}

// Once a deal is another team's, a team learns nothing of who has it, or of its name or terms.
pub proof fn later_state_is_hidden(
  deal: Span,
  team_ids: Set<Int>,
  team_id: Int,
  owner_id: Int,
  name: Text,
  after: Terms,
) {
  require not team_ids.has(deal.team_id), not team_ids.has(team_id)

  spec old_name = deal.old_name else deal.name
  spec altered = Span { ..deal, team_id, owner_id, name, after, old_name }
  claim within([altered], team_ids) == within([deal], team_ids)
  claim by_team([altered]).filter(movement => team_ids.has(movement.team_id))
    == by_team([deal]).filter(movement => team_ids.has(movement.team_id))
}
