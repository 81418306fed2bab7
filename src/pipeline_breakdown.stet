// Sorts what one deal did to a quarter's pipeline, between two days, into its reasons.
//
// If a deal changed in several ways, its date is taken to have moved first, then its amount, and
// then it's won. So it leaves one quarter and enters another at the same amount, its resizing
// counts only in the quarter where it ends up, and it's won at the amount that was really sold.
// If it changed teams, that comes before all of those, in the same way.
import json { Json }
import ./movement { Course }
import ./quarter { Quarter }
import ./terms { Money, Terms }

pub type PipelineReason =
  | added
  | won
  | lost
  | resized
  | postponed
  | pulled_forward
  | handed_in
  | handed_out

pub PipelineReason is Json

// An amount is positive if it raised the pipeline, and negative if it lowered it.
pub data PipelineTotals {
  added: Money,
  won: Money,
  lost: Money,
  resized: Money,
  postponed: Money,
  pulled_forward: Money,
  handed_in: Money = 0,
  handed_out: Money = 0,
}

// Only the two handover totals have defaults, because only they are left out when they're 0.00.
pub PipelineTotals is Json { omits_defaults = true }

pub const pipeline_zeros = PipelineTotals {
  added: 0,
  won: 0,
  lost: 0,
  resized: 0,
  postponed: 0,
  pulled_forward: 0,
}

pub fn PipelineTotals.of(self, reason: PipelineReason) -> Money {
  match reason {
    :added => @added
    :won => @won
    :lost => @lost
    :resized => @resized
    :postponed => @postponed
    :pulled_forward => @pulled_forward
    :handed_in => @handed_in
    :handed_out => @handed_out
  }
}

pub fn PipelineTotals.plus(self, other: PipelineTotals) -> PipelineTotals {
  PipelineTotals {
    added: @added + other.added,
    won: @won + other.won,
    lost: @lost + other.lost,
    resized: @resized + other.resized,
    postponed: @postponed + other.postponed,
    pulled_forward: @pulled_forward + other.pulled_forward,
    handed_in: @handed_in + other.handed_in,
    handed_out: @handed_out + other.handed_out,
  }
}

// What a deal puts in the quarter's pipeline. `deal` is none if it didn't exist yet.
pub spec fn in_pipeline(quarter: Quarter, deal: Terms?) -> Money {
  if deal is some(terms) and terms.stage is not (:won | :lost) and quarter.has(terms.close_on) {
    terms.amount
  } else {
    0
  }
}

pub spec fn in_sales(quarter: Quarter, deal: Terms?) -> Money {
  if deal is some(terms) and terms.stage is :won and quarter.has(terms.close_on) {
    terms.amount
  } else {
    0
  }
}

pub spec fn pipeline_net(parts: PipelineTotals) -> Money {
  parts.added
    + parts.won
    + parts.lost
    + parts.resized
    + parts.postponed
    + parts.pulled_forward
    + parts.handed_in
    + parts.handed_out
}

// What NOTES.md says to list for a deal under one reason. It's 0 if that didn't happen.
pub spec fn pipeline_effect(quarter: Quarter, course: Course, reason: PipelineReason) -> Money {
  match (course, reason) {
    (_, :won) => in_sales(quarter, course.held_before()) - in_sales(quarter, course.held_after())
    (:joined(was, _), :handed_in) => in_pipeline(quarter, was) + in_sales(quarter, was)
    (:left(was), :handed_out) => -in_pipeline(quarter, was) - in_sales(quarter, was)
    (:left(_), _) => 0
    (:joined(was, after), _) => effect_in_team(quarter, was, after, reason)
    (:stayed(before, after), _) => effect_in_team(quarter, before, after, reason)
  }
}

spec fn effect_in_team(
  quarter: Quarter,
  before: Terms?,
  after: Terms,
  reason: PipelineReason,
) -> Money {
  (was_lost, is_lost) = (before?.stage == :lost, after.stage is :lost)
  ends_inside = quarter.has(after.close_on)
  match reason {
    :added if ends_inside and (before is none or (was_lost and not is_lost)) => after.amount
    :won => in_sales(quarter, before) - in_sales(quarter, after)
    :lost if is_lost and not was_lost => {
      first_seen = before else after
      if quarter.has(first_seen.close_on) { -first_seen.amount } else { 0 }
    }
    else => {
      // The other three only happen to a deal that's there on both days, and lost on neither.
      was = before else return 0
      if was_lost or is_lost { return 0 }
      match reason {
        :resized if ends_inside => after.amount - was.amount
        :postponed if after.close_on > was.close_on => crossing(quarter, was, after)
        :pulled_forward if after.close_on < was.close_on => crossing(quarter, was, after)
        else => 0
      }
    }
  }
}

// A deal enters or leaves a quarter at its old amount.
spec fn crossing(quarter: Quarter, before: Terms, after: Terms) -> Money {
  match (quarter.has(before.close_on), quarter.has(after.close_on)) {
    (false, true) => before.amount
    (true, false) => -before.amount
    else => 0
  }
}

pub fn totals_of(quarter: Quarter, course: Course) -> PipelineTotals {
  claim in_pipeline(quarter, course.held_before()) + pipeline_net(result)
    == in_pipeline(quarter, course.held_after())
  claim in_sales(quarter, course.held_before()) - result.won
    == in_sales(quarter, course.held_after())
  claim every reason: PipelineReason {
    result.of(reason) == pipeline_effect(quarter, course, reason)
  }

  // A deal is only handed over while it's open. So if it was won on the first day, the old team's
  // win was undone, and the new team didn't have it to lose.
  match course {
    :stayed(before, after) => totals_in_team(quarter, before, after)
    :joined(before, after) => PipelineTotals {
      ..totals_in_team(quarter, before, after),
      won: -won_amount(quarter, after),
      handed_in: amount_handed(quarter, before),
    }
    :left(before) => PipelineTotals {
      ..pipeline_zeros,
      won: won_amount(quarter, before),
      handed_out: -amount_handed(quarter, before),
    }
  }
}

fn amount_handed(quarter: Quarter, deal: Terms) -> Money {
  if deal.stage is :lost { 0 } else { amount_due(quarter, deal) }
}

fn totals_in_team(quarter: Quarter, before: Terms?, after: Terms) -> PipelineTotals {
  claim in_pipeline(quarter, before) + pipeline_net(result) == in_pipeline(quarter, after)

  // What's listed as won is exactly what the quarter's sales rose by.
  claim in_sales(quarter, before) - result.won == in_sales(quarter, after)

  // Each reason is given whenever it happened, at exactly its amount.
  claim result.added == effect_in_team(quarter, before, after, :added)
  claim result.won == effect_in_team(quarter, before, after, :won)
  claim result.lost == effect_in_team(quarter, before, after, :lost)
  claim result.resized == effect_in_team(quarter, before, after, :resized)
  claim result.postponed == effect_in_team(quarter, before, after, :postponed)
  claim result.pulled_forward == effect_in_team(quarter, before, after, :pulled_forward)

  // No reason is given unless it happened.
  claim result.handed_in == 0 and result.handed_out == 0
  claim if before == some(after) { result == pipeline_zeros }
  claim if result.added != 0 {
    result.added == after.amount and (before?.stage else :lost) is :lost
  }

  claim if result.lost != 0 {
    result.lost < 0 and after.stage is :lost and before?.stage != :lost
  }

  claim if result.resized != 0 {
    before is some(was) and result.resized == after.amount - was.amount
  }

  claim if result.postponed != 0 { before is some(was) and after.close_on > was.close_on }
  claim if result.pulled_forward != 0 { before is some(was) and after.close_on < was.close_on }

  // A date that moves within the quarter, or stays outside it, changes nothing.
  claim if before is some(was) and quarter.has(was.close_on) == quarter.has(after.close_on) {
    result.postponed == 0 and result.pulled_forward == 0
  }

  var parts = apart_from_winning(quarter, before, after)
  parts.won = won_amount(quarter, before) - won_amount(quarter, after)
  parts
}

fn apart_from_winning(quarter: Quarter, before: Terms?, after: Terms) -> PipelineTotals {
  ending = amount_due(quarter, after)
  is_lost = after.stage is :lost
  was = before else return PipelineTotals {
    ..pipeline_zeros,
    added: ending,
    lost: if is_lost { -ending } else { 0 },
  }

  if was.stage is :lost {
    return PipelineTotals { ..pipeline_zeros, added: if is_lost { 0 } else { ending } }
  }

  // People often zero a deal or redate it as they give up on it, which mustn't hide the loss.
  starting = amount_due(quarter, was)
  if is_lost { return PipelineTotals { ..pipeline_zeros, lost: -starting } }

  redated = amount_due(quarter, Terms { ..was, close_on: after.close_on })
  if after.close_on > was.close_on {
    PipelineTotals { ..pipeline_zeros, postponed: redated - starting, resized: ending - redated }
  } else {
    PipelineTotals {
      ..pipeline_zeros,
      pulled_forward: redated - starting,
      resized: ending - redated,
    }
  }
}

fn amount_due(quarter: Quarter, deal: Terms) -> Money {
  if quarter.has(deal.close_on) { deal.amount } else { 0 }
}

pub fn open_amount(quarter: Quarter, deal: Terms?) -> Money {
  if deal is some(terms) and terms.stage.is_open { amount_due(quarter, terms) } else { 0 }
}

pub fn won_amount(quarter: Quarter, deal: Terms?) -> Money {
  if deal is some(terms) and terms.stage is :won { amount_due(quarter, terms) } else { 0 }
}

// Someone who adds up two quarters' reports counts nothing twice, and sees no money vanish on its
// way from one to the other.
pub proof fn quarters_agree(left: Quarter, entered: Quarter, before: Terms, after: Terms) {
  require left != entered and left.has(before.close_on) and entered.has(after.close_on)

  spec leaving = totals_of(left, :stayed(before, after))
  spec entering = totals_of(entered, :stayed(before, after))
  claim leaving.postponed + entering.postponed == 0
  claim leaving.pulled_forward + entering.pulled_forward == 0
  claim leaving.resized == 0 and leaving.added == 0 and entering.lost == 0
}

// Whatever else is done to a deal at the same time, bad news can't be passed off as something
// milder. This doesn't use `pipeline_effect`, so a mistake there can't carry over.
pub proof fn bad_news_is_not_disguised(quarter: Quarter, before: Terms, after: Terms) {
  require before.stage is not (:won | :lost) and quarter.has(before.close_on)

  spec parts = totals_of(quarter, :stayed(before, after))
  claim if after.stage is :lost {
    parts == PipelineTotals { ..pipeline_zeros, lost: -before.amount }
  }

  claim if after.stage is not :lost and after.close_on > quarter.last_day() {
    parts == PipelineTotals { ..pipeline_zeros, postponed: -before.amount }
  }
}

// A deal that's added and finished between the two days is in neither day's pipeline, so the sums
// would still agree if it were left out.
pub proof fn brief_deal_is_listed(quarter: Quarter, deal: Terms) {
  require quarter.has(deal.close_on)

  spec parts = totals_of(quarter, :stayed(none, deal))
  claim if deal.stage is :lost {
    parts == PipelineTotals { ..pipeline_zeros, added: deal.amount, lost: -deal.amount }
  }

  claim if deal.stage is :won {
    parts == PipelineTotals { ..pipeline_zeros, added: deal.amount, won: -deal.amount }
  }
}

// The two teams' reports add up to the company's under every reason. So a handover never passes for
// a loss or a new deal, and hides nothing that did happen.
pub proof fn teams_agree(quarter: Quarter, before: Terms, after: Terms) {
  spec old_team = totals_of(quarter, :left(before))
  spec new_team = totals_of(quarter, :joined(before, after))
  spec company = totals_of(quarter, :stayed(before, after))
  claim every reason: PipelineReason {
    reason is (:handed_in | :handed_out)
      or old_team.of(reason) + new_team.of(reason) == company.of(reason)
  }

  claim old_team.of(:handed_out) + new_team.of(:handed_in) == 0
  claim old_team.lost == 0 and company.of(:handed_in) == 0 and company.of(:handed_out) == 0
}
