// Sorts what one deal did to a quarter's pipeline, between two days, into six reasons.
//
// If a deal changed in several ways, its date is taken to have moved first, then its amount, and
// then it's won. So it leaves one quarter and enters another at the same amount, its resizing
// counts only in the quarter where it ends up, and it's won at the amount that was really sold.
import json { Json }
import ./quarter { Quarter }
import ./terms { Money, Terms }

pub type Reason = added | won | lost | resized | postponed | pulled_forward
pub Reason is Json

// An amount is positive if it raised the pipeline, and negative if it lowered it.
pub data Breakdown {
  added: Money = 0,
  won: Money = 0,
  lost: Money = 0,
  resized: Money = 0,
  postponed: Money = 0,
  pulled_forward: Money = 0,
}

pub Breakdown is Json

pub fn Breakdown.of(self, reason: Reason) -> Money {
  match reason {
    :added => @added
    :won => @won
    :lost => @lost
    :resized => @resized
    :postponed => @postponed
    :pulled_forward => @pulled_forward
  }
}

pub fn Breakdown.plus(self, other: Breakdown) -> Breakdown {
  Breakdown {
    added: @added + other.added,
    won: @won + other.won,
    lost: @lost + other.lost,
    resized: @resized + other.resized,
    postponed: @postponed + other.postponed,
    pulled_forward: @pulled_forward + other.pulled_forward,
  }
}

// What a deal puts in the quarter's pipeline. `deal` is none if it didn't exist yet.
pub spec fn in_pipeline(quarter: Quarter, deal: Terms?) -> Money {
  if deal is some(terms) and terms.stage is not (:won | :lost) and quarter.has(terms.close_on) {
    terms.amount
  } else {
    0
  }
}

pub spec fn in_sales(quarter: Quarter, deal: Terms?) -> Money {
  if deal is some(terms) and terms.stage is :won and quarter.has(terms.close_on) {
    terms.amount
  } else {
    0
  }
}

pub spec fn net(parts: Breakdown) -> Money {
  parts.added + parts.won + parts.lost + parts.resized + parts.postponed + parts.pulled_forward
}

pub fn of_deal(quarter: Quarter, before: Terms?, after: Terms) -> Breakdown {
  claim in_pipeline(quarter, before) + net(result) == in_pipeline(quarter, after)

  // What's listed as won is exactly what the quarter's sales rose by.
  claim in_sales(quarter, before) - result.won == in_sales(quarter, after)

  // No reason is given unless it happened.
  claim if before == some(after) { result == Breakdown {} }
  claim if result.added != 0 {
    result.added == after.amount and (before?.stage else :lost) is :lost
  }

  claim if result.lost != 0 {
    result.lost < 0 and after.stage is :lost and before?.stage != :lost
  }

  claim if result.resized != 0 {
    before is some(was) and result.resized == after.amount - was.amount
  }

  claim if result.postponed != 0 { before is some(was) and after.close_on > was.close_on }
  claim if result.pulled_forward != 0 { before is some(was) and after.close_on < was.close_on }

  // A date that moves within the quarter, or stays outside it, changes nothing.
  claim if before is some(was) and quarter.has(was.close_on) == quarter.has(after.close_on) {
    result.postponed == 0 and result.pulled_forward == 0
  }

  var parts = apart_from_winning(quarter, before, after)
  parts.won = won_amount(quarter, before) - won_amount(quarter, after)
  parts
}

fn apart_from_winning(quarter: Quarter, before: Terms?, after: Terms) -> Breakdown {
  ending = amount_due(quarter, after)
  is_lost = after.stage is :lost
  was = before else return Breakdown { added: ending, lost: if is_lost { -ending } else { 0 } }
  if was.stage is :lost {
    return Breakdown { added: if is_lost { 0 } else { ending } }
  }

  // People often zero a deal or redate it as they give up on it, which mustn't hide the loss.
  starting = amount_due(quarter, was)
  if is_lost { return Breakdown { lost: -starting } }

  redated = amount_due(quarter, Terms { ..was, close_on: after.close_on })
  if after.close_on > was.close_on {
    Breakdown { postponed: redated - starting, resized: ending - redated }
  } else {
    Breakdown { pulled_forward: redated - starting, resized: ending - redated }
  }
}

fn amount_due(quarter: Quarter, deal: Terms) -> Money {
  if quarter.has(deal.close_on) { deal.amount } else { 0 }
}

pub fn open_amount(quarter: Quarter, deal: Terms?) -> Money {
  if deal is some(terms) and terms.stage.is_open { amount_due(quarter, terms) } else { 0 }
}

pub fn won_amount(quarter: Quarter, deal: Terms?) -> Money {
  if deal is some(terms) and terms.stage is :won { amount_due(quarter, terms) } else { 0 }
}

// Someone who adds up two quarters' reports counts nothing twice, and sees no money vanish on its
// way from one to the other.
pub proof fn quarters_agree(left: Quarter, entered: Quarter, before: Terms, after: Terms) {
  require left != entered and left.has(before.close_on) and entered.has(after.close_on)

  spec leaving = of_deal(left, before, after)
  spec entering = of_deal(entered, before, after)
  claim leaving.postponed + entering.postponed == 0
  claim leaving.pulled_forward + entering.pulled_forward == 0
  claim leaving.resized == 0 and leaving.added == 0 and entering.lost == 0
}
