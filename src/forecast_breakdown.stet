// Sorts what one deal did to a quarter's forecast, between two days, into its reasons.
//
// A deal is valued at the same win rates throughout, so that what happened to it is kept apart from
// what happened to the rates.
import json { Json }
import ./movement { Course }
import ./quarter { Quarter }
import ./terms { Money, Terms, Total }
import ./win_rates { Rates, WinRate, is_nearest }

// `step` is the order in which one deal's changes are taken to have happened.
pub table ForecastReason | step: Int {
  handed_out             | 1
  handed_in              | 2
  added                  | 3
  lost                   | 3
  postponed              | 3
  pulled_forward         | 3
  resized                | 4
  won                    | 5
  advanced               | 5
  moved_back             | 5
}

pub ForecastReason is Json

// This is exactly `amount * share / out_of`. Only a difference between two is ever rounded.
pub data Worth { amount: Total, share: Int, out_of: Int } where 0 <= share <= out_of and out_of >= 1

const nothing = Worth { amount: 0, share: 0, out_of: 1 }

pub fn weighted(amount: Total, rate: WinRate?) -> Worth {
  claim exactly(result) == share_of(amount.units, rate)

  known = rate else return nothing
  Worth { amount, share: known.won, out_of: known.finished }
}

// `deal` is none if the team didn't have it.
fn deal_worth(quarter: Quarter, rates: Rates, deal: Terms?) -> Worth {
  claim exactly(result) == worth_of(quarter, rates, deal)

  terms = deal else return nothing
  if not quarter.has(terms.close_on) { return nothing }
  if terms.stage is :won { return Worth { amount: terms.amount, share: 1, out_of: 1 } }
  weighted(terms.amount, rates.at(terms.stage))
}

// How far `to` is above `from`, to the cent.
pub fn rise(from: Worth, to: Worth) -> Money {
  claim result.units == rounded_rise(exactly(from), exactly(to))

  starting = i128(from.amount.units) * from.share * to.out_of
  ending = i128(to.amount.units) * to.share * from.out_of
  cents = (ending - starting).div_round(i128(from.out_of) * to.out_of, :half_even)
  Money.units(Int(cents else panic("the divisor is at least 1")))
}

data Step { reason: ForecastReason, from: Terms?, to: Terms? }

// Takes a deal from how it was on the first day to how it is on the second. A step may change
// nothing, and then its reason doesn't matter, since it comes to 0.00.
fn steps(course: Course) -> List<Step> {
  match course {
    :stayed(before, after) => steps_in_team(before, after)
    :joined(before, after) =>
      [Step { reason: :handed_in, from: none, to: before }] + steps_in_team(before, after)
    :left(before) => [Step { reason: :handed_out, from: before, to: none }]
  }
}

fn steps_in_team(before: Terms?, after: Terms) -> List<Step> {
  if before is some(was) and was.stage is not :lost {
    if after.stage is :lost { return [Step { reason: :lost, from: was, to: after }] }
    redated = Terms { ..was, close_on: after.close_on }
    resized = Terms { ..redated, amount: after.amount }
    return [
      Step { reason: date_reason(was, after), from: was, to: redated },
      Step { reason: :resized, from: redated, to: resized },
      Step { reason: stage_reason(was, after), from: resized, to: after },
    ]
  }

  [Step { reason: if after.stage is :won { :won } else { :added }, from: before, to: after }]
}

fn date_reason(before: Terms, after: Terms) -> ForecastReason {
  if after.close_on > before.close_on { :postponed } else { :pulled_forward }
}

// `won` comes after every open stage, so a win that's reopened has moved back.
fn stage_reason(before: Terms, after: Terms) -> ForecastReason {
  if after.stage is :won { return :won }
  if Int(after.stage) > Int(before.stage) { :advanced } else { :moved_back }
}

// An amount is positive if it raised the forecast, and negative if it lowered it.
pub data Line { reason: ForecastReason, amount: Money }

pub fn lines(quarter: Quarter, rates: Rates, course: Course) -> List<Line> {
  claim every line in result {
    line.amount != 0 and line.amount.units == forecast_effect(quarter, rates, course, line.reason)
  }

  claim every reason: ForecastReason {
    result.count(line => line.reason == reason)
      == Int(forecast_effect(quarter, rates, course, reason) != 0)
  }

  claim every reason: ForecastReason {
    cents_under(result, reason) == forecast_effect(quarter, rates, course, reason)
  } by {
    equal_lines_add_up(result, reason, forecast_effect(quarter, rates, course, reason))
  }

  all_lines(quarter, rates, course).filter(line => line.amount != 0)
}

fn all_lines(quarter: Quarter, rates: Rates, course: Course) -> List<Line> {
  claim every line in result {
    line.amount.units == forecast_effect(quarter, rates, course, line.reason)
  }

  claim every reason: ForecastReason {
    times = result.count(line => line.reason == reason)
    times == 1 or (times == 0 and forecast_effect(quarter, rates, course, reason) == 0)
  } by {
    cases reason
  }

  steps(course).map(step => line_of(quarter, rates, step))
}

fn line_of(quarter: Quarter, rates: Rates, step: Step) -> Line {
  claim result.reason == step.reason
  claim result.amount.units
    == rounded_rise(worth_of(quarter, rates, step.from), worth_of(quarter, rates, step.to))

  (from, to) = (deal_worth(quarter, rates, step.from), deal_worth(quarter, rates, step.to))
  Line { reason: step.reason, amount: rise(from, to) }
}

// ## What NOTES.md says to list

// An exact number of cents.
pub spec data Fraction { cents: Int, per: Int }

pub spec fn exactly(worth: Worth) -> Fraction {
  Fraction { cents: worth.amount.units * worth.share, per: worth.out_of }
}

pub spec fn share_of(cents: Int, rate: WinRate?) -> Fraction {
  claim result.per >= 1

  known = rate else return Fraction { cents: 0, per: 1 }
  Fraction { cents: cents * known.won, per: known.finished }
}

pub spec fn worth_of(quarter: Quarter, rates: Rates, deal: Terms?) -> Fraction {
  claim result.per >= 1

  if deal is some(terms) and quarter.has(terms.close_on) and terms.stage is not :lost {
    if terms.stage is :won { return Fraction { cents: terms.amount.units, per: 1 } }
    return share_of(terms.amount.units, rates.at(terms.stage))
  }

  Fraction { cents: 0, per: 1 }
}

pub spec fn rounded(exact: Fraction) -> Int {
  opaque

  claim if exact.per >= 1 { is_nearest(result, exact.cents, exact.per) }

  if exact.per < 1 { return 0 }
  (below, rest) = (exact.cents.floor_div(exact.per), exact.cents.floor_mod(exact.per))
  if 2 * rest < exact.per or (2 * rest == exact.per and below % 2 == 0) { below } else { below + 1 }
}

pub spec fn rounded_rise(from: Fraction, to: Fraction) -> Int {
  opaque

  claim if from == to { result == 0 }
  claim if from.per >= 1 and to.per >= 1 and to.cents * from.per >= from.cents * to.per {
    result >= 0
  }

  claim if from.per >= 1 and to.per >= 1 and to.cents * from.per <= from.cents * to.per {
    result <= 0
  }

  rounded(Fraction { cents: to.cents * from.per - from.cents * to.per, per: from.per * to.per })
}

// The deal just before and just after what `reason` names. They're the same if that didn't happen.
pub spec fn around(course: Course, reason: ForecastReason) -> (Terms?, Terms?) {
  match (course, reason) {
    (:joined(was, _), :handed_in) => (none, was)
    (:left(was), :handed_out) => (was, none)
    (:left(_), _) => (none, none)
    (:joined(was, after), _) => around_in_team(was, after, reason)
    (:stayed(before, after), _) => around_in_team(before, after, reason)
  }
}

spec fn around_in_team(before: Terms?, after: Terms, reason: ForecastReason) -> (Terms?, Terms?) {
  was = before else Terms { ..after, stage: :lost }
  is_new = was.stage is :lost
  takes_steps = not is_new and after.stage is not :lost
  redated = Terms { stage: was.stage, amount: was.amount, close_on: after.close_on }
  resized = Terms { stage: was.stage, amount: after.amount, close_on: after.close_on }
  match reason {
    :added if is_new and after.stage.is_open => (none, after)
    :won if is_new and after.stage is :won => (none, after)
    :lost if not is_new and after.stage is :lost => (was, none)
    :postponed if takes_steps and after.close_on > was.close_on => (was, redated)
    :pulled_forward if takes_steps and after.close_on < was.close_on => (was, redated)
    :resized if takes_steps => (redated, resized)
    :won if takes_steps and after.stage is :won => (resized, after)
    :advanced if takes_steps and after.stage.is_open and Int(after.stage) > Int(was.stage) =>
      (resized, after)
    :moved_back
      if takes_steps
        and after.stage.is_open
        and (was.stage is :won or Int(after.stage) < Int(was.stage)) => (resized, after)
    else => (none, none)
  }
}

// The cents to list for a deal under one reason.
pub spec fn forecast_effect(
  quarter: Quarter,
  rates: Rates,
  course: Course,
  reason: ForecastReason,
) -> Int {
  opaque
  (from, to) = around(course, reason)
  rounded_rise(worth_of(quarter, rates, from), worth_of(quarter, rates, to))
}

pub spec fn cents_under(listed: [Line], reason: ForecastReason) -> Int {
  listed.sum(line => if line.reason == reason { line.amount.units } else { 0 })
}

proof fn equal_lines_add_up(listed: [Line], reason: ForecastReason, cents: Int) {
  require every line in listed { line.reason != reason or line.amount.units == cents }
  claim cents_under(listed, reason) == cents * listed.count(line => line.reason == reason)
}

// ## What must never be shown

// A win never shows as a fall, or a loss as a rise, and nothing else hides a loss.
pub proof fn news_has_the_right_sign(quarter: Quarter, rates: Rates, course: Course) {
  spec listed = lines(quarter, rates, course)
  claim every line in listed { line.reason is not (:won | :added) or line.amount > 0 }
  claim every line in listed { line.reason is not :lost or line.amount < 0 }
  claim every line in listed {
    line.reason is :handed_in or (line.reason is :lost) == (course.held_after()?.stage == :lost)
  }

  claim if course is :stayed(before, after) and before == some(after) { listed.is_empty() }

  // A handover is never made up, and a deal that left has no other line.
  claim every line in listed { line.reason is not :handed_in or course is :joined(_, _) }
  claim every line in listed { (line.reason is :handed_out) == (course is :left(_)) }

  prove forecast_effect(quarter, rates, course, :won) >= 0
  prove forecast_effect(quarter, rates, course, :added) >= 0
  prove forecast_effect(quarter, rates, course, :lost) <= 0
}
