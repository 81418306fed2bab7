// Explains how a quarter's pipeline got from its total on one day to its total on another.
// pipeline_breakdown.stet explains each deal.
import json { Json }
import ./movement { Movement }
import ./pipeline_breakdown {
  PipelineReason, PipelineTotals, in_pipeline, in_sales, pipeline_effect, pipeline_net,
  pipeline_zeros,
}
import ./quarter { Quarter }
import ./terms { Money, Terms }

// A deal that changed in several ways has one of these for each.
pub data PipelineChange {
  reason: PipelineReason,
  amount: Money,
  deal_id: Int,
  name: Text,
  before: Terms?,
  after: Terms?,
}

pub data PipelineBridge {
  starting_pipeline: Money,
  totals: PipelineTotals,
  ending_pipeline: Money,
  starting_sales: Money,
  ending_sales: Money,
  changes: List<PipelineChange>,  // with the largest fall first
}

pub PipelineBridge is Json

spec fn is_about(change: PipelineChange, deal: Movement) -> Bool {
  change.deal_id == deal.deal_id
    and change.name == deal.name
    and change.before == deal.course.before_in_any_team()
    and change.after == deal.course.held_after()
}

spec fn is_true_of(quarter: Quarter, change: PipelineChange, deal: Movement) -> Bool {
  is_about(change, deal)
    and change.amount != 0
    and change.amount == pipeline_effect(quarter, deal.course, change.reason)
}

spec fn times_listed(changes: [PipelineChange], deal_id: Int, reason: PipelineReason) -> Int {
  changes.count(change => change.deal_id == deal_id and change.reason == reason)
}

// This is 0 or 1, unless two of the deals have the same id.
spec fn times_happened(
  quarter: Quarter,
  deals: [Movement],
  deal_id: Int,
  reason: PipelineReason,
) -> Int {
  deals.count(
    deal => deal.deal_id == deal_id and pipeline_effect(quarter, deal.course, reason) != 0
  )
}

spec fn total_effect(quarter: Quarter, deals: [Movement], reason: PipelineReason) -> Money {
  deals.sum(deal => pipeline_effect(quarter, deal.course, reason))
}

pub fn explain(quarter: Quarter, deals: [Movement]) -> PipelineBridge {
  claim result.starting_pipeline
    == deals.sum(deal => in_pipeline(quarter, deal.course.held_before()))
  claim result.ending_pipeline == deals.sum(deal => in_pipeline(quarter, deal.course.held_after()))
  claim result.starting_pipeline + result.changes.sum(change => change.amount)
    == result.ending_pipeline
  claim result.starting_pipeline + pipeline_net(result.totals) == result.ending_pipeline
  claim result.starting_sales == deals.sum(deal => in_sales(quarter, deal.course.held_before()))
  claim result.ending_sales == deals.sum(deal => in_sales(quarter, deal.course.held_after()))
  claim result.starting_sales - result.totals.won == result.ending_sales

  // Each line is true of one of the deals, and all that happened to a deal is listed, just once.
  claim every change in result.changes {
    any deal in deals { is_true_of(quarter, change, deal) }
  }

  claim every id: Int, reason: PipelineReason {
    times_listed(result.changes, id, reason) == times_happened(quarter, deals, id, reason)
  }

  claim every reason: PipelineReason {
    result.totals.of(reason) == total_effect(quarter, deals, reason)
  }

  claim every i in 1..result.changes.size {
    result.changes[i - 1].amount <= result.changes[i].amount
  }

  var changes = List<PipelineChange>(), totals = pipeline_zeros
  for at, deal in deals {
    invariant deals[..at].sum(done => in_pipeline(quarter, done.course.held_before()))
        + pipeline_net(totals)
      == deals[..at].sum(done => in_pipeline(quarter, done.course.held_after()))
    invariant deals[..at].sum(done => in_sales(quarter, done.course.held_before())) - totals.won
      == deals[..at].sum(done => in_sales(quarter, done.course.held_after()))
    invariant changes.sum(change => change.amount) == pipeline_net(totals)
    invariant every change in changes {
      any done in deals { is_true_of(quarter, change, done) }
    }

    invariant every id: Int, reason: PipelineReason {
      times_listed(changes, id, reason) == times_happened(quarter, deals[..at], id, reason)
    }

    invariant every reason: PipelineReason {
      totals.of(reason) == total_effect(quarter, deals[..at], reason)
    }

    parts = pipeline_breakdown.totals_of(quarter, deal.course)
    totals = totals.plus(parts)
    changes.append(changes_of(deal, parts))
  }

  changes.sort_by(change => (change.amount.units, change.deal_id))
  PipelineBridge {
    starting_pipeline: deals.sum(
      deal => pipeline_breakdown.open_amount(quarter, deal.course.held_before())
    ),
    totals,
    ending_pipeline: deals.sum(
      deal => pipeline_breakdown.open_amount(quarter, deal.course.held_after())
    ),
    starting_sales: deals.sum(
      deal => pipeline_breakdown.won_amount(quarter, deal.course.held_before())
    ),
    ending_sales: deals.sum(
      deal => pipeline_breakdown.won_amount(quarter, deal.course.held_after())
    ),
    changes,
  }
}

fn changes_of(deal: Movement, parts: PipelineTotals) -> List<PipelineChange> {
  claim result.sum(change => change.amount) == pipeline_net(parts)
  claim every change in result {
    is_about(change, deal) and change.amount != 0 and change.amount == parts.of(change.reason)
  }

  claim every id: Int, reason: PipelineReason {
    times_listed(result, id, reason) == Int(id == deal.deal_id and parts.of(reason) != 0)
  }

  Movement { deal_id, name, course, .. } = deal
  (before, after) = (course.before_in_any_team(), course.held_after())
  var changes = List<PipelineChange>()
  for at, reason in PipelineReason.all {
    invariant changes.sum(change => change.amount)
      == PipelineReason.all[..at].sum(done => parts.of(done))
    invariant every id: Int, done: PipelineReason {
      times_listed(changes, id, done)
        == Int(id == deal_id and Int(done) < at and parts.of(done) != 0)
    }

    amount = parts.of(reason)
    if amount != 0 {
      changes.push(PipelineChange { reason, amount, deal_id, name, before, after })
    }
  }

  changes
}
