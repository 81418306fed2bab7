// Sorts what one deal did to a quarter's forecast, between two days, into eight reasons.
//
// A deal is valued at the same win rates throughout, so that what happened to it is kept apart from
// what happened to the rates.
import json { Json }
import ./quarter { Quarter }
import ./terms { Money, Terms, Total }
import ./win_rates { Rates, WinRate }

// `step` is the order in which one deal's changes are taken to have happened.
pub table Reason | step: Int {
  added          | 1
  lost           | 1
  postponed      | 1
  pulled_forward | 1
  resized        | 2
  won            | 3
  advanced       | 3
  moved_back     | 3
}

pub Reason is Json

// This is exactly `amount * share / out_of`. Only a difference between two is ever rounded.
pub data Worth { amount: Total, share: Int, out_of: Int } where 0 <= share <= out_of and out_of >= 1

const nothing = Worth { amount: 0, share: 0, out_of: 1 }

pub fn weighted(amount: Total, rate: WinRate?) -> Worth {
  known = rate else return nothing
  Worth { amount, share: known.won, out_of: known.finished }
}

// `deal` is none if it didn't exist yet.
fn of_deal(quarter: Quarter, rates: Rates, deal: Terms?) -> Worth {
  terms = deal else return nothing
  if not quarter.has(terms.close_on) { return nothing }
  if terms.stage is :won { return Worth { amount: terms.amount, share: 1, out_of: 1 } }
  weighted(terms.amount, rates.at(terms.stage))
}

// How far `to` is above `from`, to the cent.
pub fn rise(from: Worth, to: Worth) -> Money {
  starting = i128(from.amount.units) * from.share * to.out_of
  ending = i128(to.amount.units) * to.share * from.out_of
  cents = (ending - starting).div_round(i128(from.out_of) * to.out_of, :half_even)
  Money.units(Int(cents else panic("the divisor is at least 1")))
}

data Step { reason: Reason, from: Terms?, to: Terms }

// Takes a deal from how it was on the first day to how it is on the second. A step may change
// nothing, and then its reason doesn't matter, since it comes to 0.00.
fn steps(before: Terms?, after: Terms) -> List<Step> {
  if before is some(was) and was.stage is not :lost {
    if after.stage is :lost { return [Step { reason: :lost, from: was, to: after }] }
    redated = Terms { ..was, close_on: after.close_on }
    resized = Terms { ..redated, amount: after.amount }
    return [
      Step { reason: date_reason(was, after), from: was, to: redated },
      Step { reason: :resized, from: redated, to: resized },
      Step { reason: stage_reason(was, after), from: resized, to: after },
    ]
  }

  [Step { reason: if after.stage is :won { :won } else { :added }, from: before, to: after }]
}

fn date_reason(before: Terms, after: Terms) -> Reason {
  if after.close_on > before.close_on { :postponed } else { :pulled_forward }
}

// `won` comes after every open stage, so a win that's reopened has moved back.
fn stage_reason(before: Terms, after: Terms) -> Reason {
  if after.stage is :won { return :won }
  if Int(after.stage) > Int(before.stage) { :advanced } else { :moved_back }
}

// An amount is positive if it raised the forecast, and negative if it lowered it.
pub data Line { reason: Reason, amount: Money }

pub fn lines(quarter: Quarter, rates: Rates, before: Terms?, after: Terms) -> List<Line> {
  var listed = List<Line>()
  for step in steps(before, after) {
    amount = rise(of_deal(quarter, rates, step.from), of_deal(quarter, rates, step.to))
    if amount != 0 { listed.push(Line { reason: step.reason, amount }) }
  }

  listed
}
