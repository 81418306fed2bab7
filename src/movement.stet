// What a report sees of a deal on its two days. A report covers some teams and not others, so a
// deal that's handed to another team can join it or leave it.
import ./terms { Terms }

// A new deal counts as having stayed, and has no `before`. One that left has no `after`, since
// that's another team's business.
pub type Course =
  | stayed(before: Terms?, after: Terms)
  | joined(before: Terms, after: Terms)
  | left(before: Terms)

// The deal on the first day, whichever team had it.
pub fn Course.before(self) -> Terms? {
  match self {
    :stayed(before, _) => before
    :joined(before, _) | :left(before) => before
  }
}

// What the report's teams had on the first day.
pub fn Course.starting(self) -> Terms? {
  if self is :joined(_, _) { none } else { @before() }
}

// What they had on the second.
pub fn Course.after(self) -> Terms? {
  match self {
    :stayed(_, after) | :joined(_, after) => after
    :left(_) => none
  }
}

// `owner_id` is the deal's owner on the second day, even if that's someone in another team.
pub data Movement { deal_id: Int, team_id: Int, owner_id: Int, name: Text, course: Course }
