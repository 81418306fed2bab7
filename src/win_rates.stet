// Learns how often the deals that reached a stage went on to be won.
import json { Json }
import sql { Row }
import ./terms { Stage, open_stages }

// Counts a team's deals that count toward the open stage `reached`, and are now at `now_at`.
pub data Cohort { team_id: Int, reached: Stage, now_at: Stage, deals: Size }
pub Cohort is Row

// How many finished deals a team needs at a stage, for its own rate to be used.
pub type Minimum = Int where it >= 1

pub type Basis = team | company
pub Basis is Json

// It's kept as a fraction, so that an amount is rounded only once.
pub data WinRate { basis: Basis, won: Int, finished: Int }
  where 0 <= won <= finished and finished >= 1

// The deals that reached `stage` and are now at `outcome`, in one team or in all of them.
spec fn count(cohorts: [Cohort], team_id: Int?, stage: Stage, outcome: Stage) -> Int {
  cohorts.sum(cohort => {
    is_ours = team_id is none or team_id == cohort.team_id
    if is_ours and cohort.reached == stage and cohort.now_at == outcome { cohort.deals } else { 0 }
  })
}

spec fn count_finished(cohorts: [Cohort], team_id: Int?, stage: Stage) -> Int {
  count(cohorts, team_id, stage, :won) + count(cohorts, team_id, stage, :lost)
}

// The cohorts, added up once for each team and for the company, so that finding a rate doesn't
// take longer the more teams there are.
pub type Tally { pub readonly cohorts: List<Cohort>, counts: Map<(Int?, Stage, Stage), Size> }
  claim every team_id: Int?, stage: Stage, outcome: Stage {
    (@counts.get((team_id, stage, outcome)) else 0) == count(@cohorts, team_id, stage, outcome)
  }

pub fn Tally.new(take cohorts: List<Cohort>) -> Tally {
  claim result.cohorts == old cohorts

  var counts = Map<(Int?, Stage, Stage), Size>()
  for at, cohort in cohorts {
    invariant every team_id: Int?, stage: Stage, outcome: Stage {
      (counts.get((team_id, stage, outcome)) else 0)
        == count(cohorts[..at], team_id, stage, outcome)
    }

    counts.get_or_insert((cohort.team_id, cohort.reached, cohort.now_at), 0) += cohort.deals
    counts.get_or_insert((none, cohort.reached, cohort.now_at), 0) += cohort.deals
  }

  Tally { cohorts, counts }
}

// Returns how many deals were won, and how many have finished.
fn Tally.at(self, team_id: Int?, stage: Stage) -> (Int, Int) {
  claim result.0 == count(@cohorts, team_id, stage, :won)
  claim result.1 == count_finished(@cohorts, team_id, stage)

  won = @counts.get((team_id, stage, :won)) else 0
  lost = @counts.get((team_id, stage, :lost)) else 0
  (won, won + lost)
}

// Returns the team's own rate if it has enough finished deals, and otherwise the company's. It's
// none if nobody has finished a deal that reached this stage.
pub fn for_team(tally: Tally, team_id: Int, stage: Stage, minimum: Minimum) -> WinRate? {
  claim (result is none) == (count_finished(tally.cohorts, none, stage) == 0)
  claim if result is some(rate) {
    (rate.basis is :team) == (count_finished(tally.cohorts, team_id, stage) >= minimum)
  }

  claim if result is some(rate) {
    whose = if rate.basis is :team { some(team_id) } else { none }
    rate.won == count(tally.cohorts, whose, stage, :won)
      and rate.finished == count_finished(tally.cohorts, whose, stage)
  }

  (won, finished) = tally.at(team_id, stage)
  if finished >= minimum { return WinRate { basis: :team, won, finished } }
  for_company(tally, stage)
}

pub fn for_company(tally: Tally, stage: Stage) -> WinRate? {
  claim (result is none) == (count_finished(tally.cohorts, none, stage) == 0)
  claim if result is some(rate) {
    rate.basis is :company
      and rate.won == count(tally.cohorts, none, stage, :won)
      and rate.finished == count_finished(tally.cohorts, none, stage)
  }

  (won, finished) = tally.at(none, stage)
  if finished == 0 { none } else { WinRate { basis: :company, won, finished } }
}

// The rates that one team's forecast uses on one day.
pub data Rates {
  prospecting: WinRate? = none,
  qualified: WinRate? = none,
  proposal: WinRate? = none,
  negotiation: WinRate? = none,
}

pub fn Rates.at(self, stage: Stage) -> WinRate? {
  match stage {
    :prospecting => @prospecting
    :qualified => @qualified
    :proposal => @proposal
    :negotiation => @negotiation
    :won | :lost => none
  }
}

pub fn rates_of(tally: Tally, team_id: Int, minimum: Minimum) -> Rates {
  claim every stage in open_stages { result.at(stage) == for_team(tally, team_id, stage, minimum) }

  Rates {
    prospecting: for_team(tally, team_id, :prospecting, minimum),
    qualified: for_team(tally, team_id, :qualified, minimum),
    proposal: for_team(tally, team_id, :proposal, minimum),
    negotiation: for_team(tally, team_id, :negotiation, minimum),
  }
}

pub type Share = Decimal(4)

pub data RateView { basis: Basis, won: Int, finished: Int, rate: Share }
pub RateView is Json

// Whether `rounded` is the whole number nearest to the fraction, and the even one if two are.
pub spec fn is_nearest(rounded: Int, numerator: Int, denominator: Int) -> Bool {
  twice_off = 2 * (rounded * denominator - numerator).abs()
  twice_off < denominator or (twice_off == denominator and rounded % 2 == 0)
}

// Whether `shown` is what a report should show for this team and stage.
pub spec fn is_rate_for(
  shown: RateView?,
  cohorts: [Cohort],
  team_id: Int,
  stage: Stage,
  minimum: Int,
) -> Bool {
  has_enough = count_finished(cohorts, team_id, stage) >= minimum
  whose = if has_enough { some(team_id) } else { none }
  rate = shown else return count_finished(cohorts, none, stage) == 0
  (rate.basis is :team) == has_enough
    and rate.won == count(cohorts, whose, stage, :won)
    and rate.finished == count_finished(cohorts, whose, stage)
    and rate.finished >= 1
    and is_nearest(rate.rate.units, 10_000 * rate.won, rate.finished)
}

pub fn WinRate.view(self) -> RateView {
  claim result.basis == @basis and result.won == @won and result.finished == @finished
  claim is_nearest(result.rate.units, 10_000 * @won, @finished)

  rate = Share.from_ratio(@won, @finished, :half_even) else panic("a rate is from 0 to 1")
  RateView { basis: @basis, won: @won, finished: @finished, rate }
}
