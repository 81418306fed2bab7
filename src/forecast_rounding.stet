// Proves that `rounding` hides no real change. A team's figures add up whatever its lines are,
// since `rounding` takes what's left, so this is what says that the lines leave nothing out.
//
// Exact amounts are counted in parts of a cent. `scale` is the number of parts, which can be any
// that all the rates' denominators divide, such as their product.
part of forecast_team_bridge

spec fn per_of(rates: Rates, stage: Stage) -> Int { rates.at(stage)?.finished else 1 }

spec fn suits(scale: Int, rates: Rates) -> Bool {
  scale >= 1 and every stage: Stage { scale % per_of(rates, stage) == 0 }
}

spec fn in_parts(exact: Fraction, scale: Int) -> Int {
  if exact.per >= 1 { exact.cents * (scale / exact.per) } else { 0 }
}

spec fn exact_worth(quarter: Quarter, rates: Rates, deal: Terms?, scale: Int) -> Int {
  opaque
  in_parts(worth_of(quarter, rates, deal), scale)
}

// The forecast is what all the deals are worth.
spec fn exact_forecast(quarter: Quarter, rates: Rates, deals: [Terms?], scale: Int) -> Int {
  deals.sum(deal => exact_worth(quarter, rates, deal, scale))
}

// This is what `forecast_effect` rounds.
spec fn exact_line(
  quarter: Quarter,
  rates: Rates,
  deal: Movement,
  reason: ForecastReason,
  scale: Int,
) -> Int {
  (from, to) = around(deal.course, reason)
  exact_worth(quarter, rates, to, scale) - exact_worth(quarter, rates, from, scale)
}

spec fn exact_lines(quarter: Quarter, rates: Rates, deal: Movement, scale: Int) -> Int {
  opaque
  ForecastReason.all.sum(reason => exact_line(quarter, rates, deal, reason, scale))
}

spec fn exact_share(
  quarter: Quarter,
  rates: Rates,
  deals: [Terms?],
  stage: Stage,
  scale: Int,
) -> Int {
  in_parts(share_of(due(quarter, deals, stage), rates.at(stage)), scale)
}

// This is what `rate_effect` rounds.
spec fn exact_rate_line(
  quarter: Quarter,
  first: Rates,
  second: Rates,
  deals: [Terms?],
  stage: Stage,
  scale: Int,
) -> Int {
  exact_share(quarter, second, deals, stage, scale)
    - exact_share(quarter, first, deals, stage, scale)
}

// Before anything is rounded, the lines explain the whole difference.
pub proof fn lines_explain_everything(
  quarter: Quarter,
  first: Rates,
  second: Rates,
  deals: [Movement],
  scale: Int,
) {
  require suits(scale, first), suits(scale, second)
  claim exact_forecast(quarter, first, earlier(deals), scale)
      + deals.sum(deal => exact_lines(quarter, first, deal, scale))
      + open_stages.sum(
        stage => exact_rate_line(quarter, first, second, later(deals), stage, scale)
      )
    == exact_forecast(quarter, second, later(deals), scale)

  deals_explain_their_worth(quarter, first, deals, scale)
  adds_up_by_stage(quarter, first, later(deals), scale)
  adds_up_by_stage(quarter, second, later(deals), scale)
}

proof fn deals_explain_their_worth(quarter: Quarter, rates: Rates, deals: [Movement], scale: Int) {
  claim exact_forecast(quarter, rates, earlier(deals), scale)
      + deals.sum(deal => exact_lines(quarter, rates, deal, scale))
    == exact_forecast(quarter, rates, later(deals), scale)

  prove every deal in deals {
    exact_lines(quarter, rates, deal, scale)
      == exact_worth(quarter, rates, deal.course.held_after(), scale)
        - exact_worth(quarter, rates, deal.course.held_before(), scale)
  } by {
    steps_join_up(quarter, rates, deal, scale)
  }
}

proof fn steps_join_up(quarter: Quarter, rates: Rates, deal: Movement, scale: Int) {
  claim exact_lines(quarter, rates, deal, scale)
      == exact_worth(quarter, rates, deal.course.held_after(), scale)
        - exact_worth(quarter, rates, deal.course.held_before(), scale) by {
    cases deal.course
  }

  // A deal that's missing or lost is worth nothing, which is where some steps begin or end.
  prove exact_worth(quarter, rates, none, scale) == 0
  prove every terms: Terms {
    terms.stage is not :lost or exact_worth(quarter, rates, terms, scale) == 0
  }
}

proof fn adds_up_by_stage(quarter: Quarter, rates: Rates, deals: [Terms?], scale: Int) {
  claim exact_forecast(quarter, rates, deals, scale)
    == due(quarter, deals, :won) * scale
      + open_stages.sum(stage => exact_share(quarter, rates, deals, stage, scale))

  if deals.last() is some(last) {
    spec rest = deals[..deals.size - 1]
    adds_up_by_stage(quarter, rates, rest, scale)
    prove every stage: Stage {
      due(quarter, deals, stage) == due(quarter, rest, stage) + due(quarter, [last], stage)
    }

    prove every stage: Stage {
      exact_share(quarter, rates, deals, stage, scale)
        == exact_share(quarter, rates, rest, stage, scale)
          + exact_share(quarter, rates, [last], stage, scale)
    } by {
      shares_add(due(quarter, rest, stage), due(quarter, [last], stage), rates.at(stage), scale)
    }

    one_deal_by_stage(quarter, rates, last, scale)
  }
}

proof fn shares_add(a: Int, b: Int, rate: WinRate?, scale: Int) {
  claim in_parts(share_of(a + b, rate), scale)
    == in_parts(share_of(a, rate), scale) + in_parts(share_of(b, rate), scale)
}

proof fn one_deal_by_stage(quarter: Quarter, rates: Rates, deal: Terms?, scale: Int) {
  claim exact_worth(quarter, rates, deal, scale)
    == due(quarter, [deal], :won) * scale
      + open_stages.sum(stage => exact_share(quarter, rates, [deal], stage, scale))
}

// ## So `rounding` is small

// It's at most half a cent for each figure that was rounded: three lines for each deal that changed
// or left, one for each that joined, four for the rates, and four stages in each of the forecasts.
pub proof fn rounding_is_small(
  quarter: Quarter,
  team: Team,
  deals: [Movement],
  evidence: Evidence,
) {
  spec totals = explain(quarter, team, deals, evidence).summary.totals
  claim 2 * totals.rounding.units.abs() <= most_lines(deals) + 12

  spec first = win_rates.rates_of(evidence.before, team.id, evidence.minimum)
  spec second = win_rates.rates_of(evidence.after, team.id, evidence.minimum)
  spec changes = explain(quarter, team, deals, evidence).changes
  prove changes.sum(change => change.amount).units
      == ForecastReason.all.sum(reason => total_effect(quarter, first, deals, reason)) by {
    adds_up_by_reason(changes)
  }

  totals_add_up(quarter, first, deals)

  // This takes the report's figure over to the exact ones, which the other lemmas are about.
  prove totals.rounding.units == left_over(quarter, first, second, deals)
  little_is_left(quarter, first, second, deals, product(first) * product(second))
}

// Every denominator divides this, so there's always a scale that suits.
spec fn product(rates: Rates) -> Int {
  claim result >= 1

  per_of(rates, :prospecting) * per_of(rates, :qualified) * per_of(rates, :proposal)
    * per_of(rates, :negotiation)
}

spec fn left_over(quarter: Quarter, first: Rates, second: Rates, deals: [Movement]) -> Int {
  forecast_of(quarter, second, later(deals))
    - forecast_of(quarter, first, earlier(deals))
    - deals.sum(deal => net_effect(quarter, first, deal))
    - total_rate_effect(quarter, first, second, later(deals))
}

proof fn little_is_left(
  quarter: Quarter,
  first: Rates,
  second: Rates,
  deals: [Movement],
  scale: Int,
) {
  require suits(scale, first), suits(scale, second)
  claim 2 * left_over(quarter, first, second, deals).abs() <= most_lines(deals) + 12

  lines_explain_everything(quarter, first, second, deals, scale)
  forecast_is_near(quarter, first, earlier(deals), scale)
  forecast_is_near(quarter, second, later(deals), scale)
  deals_are_near(quarter, first, deals, scale)
  rates_are_near(quarter, first, second, later(deals), scale)
  prove is_near(left_over(quarter, first, second, deals), 0, most_lines(deals) + 12, scale)
}

spec fn most_lines(deals: [Movement]) -> Int {
  3 * deals.count(deal => deal.course.before_in_any_team() != deal.course.held_after())
    + deals.count(deal => deal.course is :joined(_, _))
}

// Whether `cents` is within so many half cents of `exact`.
spec fn is_near(cents: Int, exact: Int, halves: Int, scale: Int) -> Bool {
  2 * (cents * scale - exact).abs() <= halves * scale
}

proof fn errors_add<T: Exact>(
  items: [T],
  cents: fn(T) -> Int,
  exact: fn(T) -> Int,
  halves: fn(T) -> Int,
  scale: Int,
) {
  require every item in items { is_near(cents(item), exact(item), halves(item), scale) }
  claim is_near(items.sum(cents), items.sum(exact), items.sum(halves), scale)

  if items.size > 0 {
    errors_add(items[..items.size - 1], cents, exact, halves, scale)
  }
}

proof fn rounded_is_near(exact: Fraction, scale: Int) {
  require scale >= 1, exact.per >= 1, scale % exact.per == 0
  claim is_near(rounded(exact), in_parts(exact, scale), 1, scale)
}

proof fn rise_is_near(from: Fraction, to: Fraction, scale: Int) {
  require scale >= 1, from.per >= 1, to.per >= 1, scale % from.per == 0, scale % to.per == 0
  claim is_near(rounded_rise(from, to), in_parts(to, scale) - in_parts(from, scale), 1, scale)

  spec rise = Fraction { cents: to.cents * from.per - from.cents * to.per, per: from.per * to.per }
  stays_near(rise, in_parts(to, scale) - in_parts(from, scale), scale)
}

proof fn stays_near(exact: Fraction, parts: Int, scale: Int) {
  require scale >= 1, exact.per >= 1, parts * exact.per == exact.cents * scale
  claim is_near(rounded(exact), parts, 1, scale)
}

proof fn forecast_is_near(quarter: Quarter, rates: Rates, deals: [Terms?], scale: Int) {
  require suits(scale, rates)
  claim is_near(
    forecast_of(quarter, rates, deals),
    exact_forecast(quarter, rates, deals, scale),
    4,
    scale,
  )

  adds_up_by_stage(quarter, rates, deals, scale)
  prove every stage in open_stages {
    is_near(
      weighted_at(quarter, rates, deals, stage),
      exact_share(quarter, rates, deals, stage, scale),
      1,
      scale,
    )
  } by {
    rounded_is_near(share_of(due(quarter, deals, stage), rates.at(stage)), scale)
  }
}

proof fn rates_are_near(
  quarter: Quarter,
  first: Rates,
  second: Rates,
  deals: [Terms?],
  scale: Int,
) {
  require suits(scale, first), suits(scale, second)
  claim is_near(
    total_rate_effect(quarter, first, second, deals),
    open_stages.sum(stage => exact_rate_line(quarter, first, second, deals, stage, scale)),
    4,
    scale,
  )

  prove every stage in open_stages {
    is_near(
      rate_effect(due(quarter, deals, stage), stage, first, second),
      exact_rate_line(quarter, first, second, deals, stage, scale),
      1,
      scale,
    )
  } by {
    rise_is_near(
      share_of(due(quarter, deals, stage), first.at(stage)),
      share_of(due(quarter, deals, stage), second.at(stage)),
      scale,
    )
  }
}

proof fn deal_is_near(quarter: Quarter, rates: Rates, deal: Movement, scale: Int) {
  require suits(scale, rates)
  claim is_near(
    net_effect(quarter, rates, deal),
    exact_lines(quarter, rates, deal, scale),
    step_count(deal),
    scale,
  )

  prove every reason in ForecastReason.all {
    is_near(
      forecast_effect(quarter, rates, deal.course, reason),
      exact_line(quarter, rates, deal, reason, scale),
      Int(is_step(deal, reason)),
      scale,
    )
  } by {
    line_is_near(quarter, rates, deal, reason, scale)
  }

  errors_add(
    ForecastReason.all,
    reason => forecast_effect(quarter, rates, deal.course, reason),
    reason => exact_line(quarter, rates, deal, reason, scale),
    reason => Int(is_step(deal, reason)),
    scale,
  )
}

spec fn is_step(deal: Movement, reason: ForecastReason) -> Bool {
  opaque
  (from, to) = around(deal.course, reason)
  from != to
}

spec fn step_count(deal: Movement) -> Int {
  ForecastReason.all.sum(reason => Int(is_step(deal, reason)))
}

proof fn few_steps(deals: [Movement]) {
  claim deals.sum(deal => step_count(deal)) <= most_lines(deals)
}

proof fn line_is_near(
  quarter: Quarter,
  rates: Rates,
  deal: Movement,
  reason: ForecastReason,
  scale: Int,
) {
  require suits(scale, rates)

  spec ends = around(deal.course, reason)
  claim is_near(
    forecast_effect(quarter, rates, deal.course, reason),
    exact_line(quarter, rates, deal, reason, scale),
    Int(is_step(deal, reason)),
    scale,
  )

  rise_is_near(worth_of(quarter, rates, ends.0), worth_of(quarter, rates, ends.1), scale)
}

proof fn deals_are_near(quarter: Quarter, rates: Rates, deals: [Movement], scale: Int) {
  require suits(scale, rates)
  claim is_near(
    deals.sum(deal => net_effect(quarter, rates, deal)),
    deals.sum(deal => exact_lines(quarter, rates, deal, scale)),
    most_lines(deals),
    scale,
  )

  prove every deal in deals {
    is_near(
      net_effect(quarter, rates, deal),
      exact_lines(quarter, rates, deal, scale),
      step_count(deal),
      scale,
    )
  } by {
    deal_is_near(quarter, rates, deal, scale)
  }

  errors_add(
    deals,
    deal => net_effect(quarter, rates, deal),
    deal => exact_lines(quarter, rates, deal, scale),
    deal => step_count(deal),
    scale,
  )
  few_steps(deals)
}

spec fn net_effect(quarter: Quarter, rates: Rates, deal: Movement) -> Int {
  opaque
  ForecastReason.all.sum(reason => forecast_effect(quarter, rates, deal.course, reason))
}

proof fn totals_add_up(quarter: Quarter, rates: Rates, deals: [Movement]) {
  claim ForecastReason.all.sum(reason => total_effect(quarter, rates, deals, reason))
    == deals.sum(deal => net_effect(quarter, rates, deal))
}

proof fn adds_up_by_reason(changes: [ForecastChange]) {
  claim changes.sum(change => change.amount).units
    == ForecastReason.all.sum(reason => listed_under(changes, reason).units)

  if changes.last() is some(last) {
    spec rest = changes[..changes.size - 1]
    adds_up_by_reason(rest)
    prove every reason: ForecastReason {
      listed_under(changes, reason).units
        == listed_under(rest, reason).units
          + if last.reason == reason { last.amount.units } else { 0 }
    }
  }
}
