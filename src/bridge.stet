// Explains how a quarter's pipeline got from its total on one day to its total on another.
import json { Json }
import ./breakdown { Breakdown, Reason, in_pipeline, in_sales, net }
import ./quarter { Quarter }
import ./terms { Money, Terms }

// A deal on the two days. `before` is none if it didn't exist on the first.
pub data Movement { deal_id: Int, name: Text, before: Terms?, after: Terms }

// A deal that changed in several ways has one of these for each.
pub data Change {
  reason: Reason,
  amount: Money,
  deal_id: Int,
  name: Text,
  before: Terms?,
  after: Terms,
}

pub data Bridge {
  starting_pipeline: Money,
  totals: Breakdown,
  ending_pipeline: Money,
  starting_sales: Money,
  ending_sales: Money,
  changes: List<Change>,  // with the largest fall first
}

pub Bridge is Json

pub fn explain(quarter: Quarter, deals: [Movement]) -> Bridge {
  claim result.starting_pipeline == deals.sum(deal => in_pipeline(quarter, deal.before))
  claim result.ending_pipeline == deals.sum(deal => in_pipeline(quarter, deal.after))
  claim result.starting_pipeline + result.changes.sum(change => change.amount)
    == result.ending_pipeline
  claim result.starting_pipeline + net(result.totals) == result.ending_pipeline
  claim result.starting_sales == deals.sum(deal => in_sales(quarter, deal.before))
  claim result.ending_sales == deals.sum(deal => in_sales(quarter, deal.after))
  claim result.starting_sales - result.totals.won == result.ending_sales

  var changes = List<Change>(), totals = Breakdown {}
  for at, deal in deals {
    invariant deals[..at].sum(done => in_pipeline(quarter, done.before)) + net(totals)
      == deals[..at].sum(done => in_pipeline(quarter, done.after))
    invariant deals[..at].sum(done => in_sales(quarter, done.before)) - totals.won
      == deals[..at].sum(done => in_sales(quarter, done.after))
    invariant changes.sum(change => change.amount) == net(totals)

    parts = breakdown.of_deal(quarter, deal.before, deal.after)
    totals = totals.plus(parts)
    changes.append(changes_of(deal, parts))
  }

  changes.sort_by(change => (change.amount.units, change.deal_id))
  Bridge {
    starting_pipeline: deals.sum(deal => breakdown.open_amount(quarter, deal.before)),
    totals,
    ending_pipeline: deals.sum(deal => breakdown.open_amount(quarter, deal.after)),
    starting_sales: deals.sum(deal => breakdown.won_amount(quarter, deal.before)),
    ending_sales: deals.sum(deal => breakdown.won_amount(quarter, deal.after)),
    changes,
  }
}

fn changes_of(deal: Movement, parts: Breakdown) -> List<Change> {
  claim result.sum(change => change.amount) == net(parts)

  Movement { deal_id, name, before, after } = deal
  var changes = List<Change>()
  for reason in Reason.all {
    amount = parts.of(reason)
    if amount != 0 {
      changes.push(Change { reason, amount, deal_id, name, before, after })
    }
  }

  changes
}
