// A plain model of the reports, which model_checks.tests compares with the server's replies.
//
// It keeps a list of what was entered, in cents and with dates as text, and calls none of the
// server's code. So it has its own stages and reasons too.

// ## What can be entered

// The days on which things happen, which straddle the start of 2027-Q1.
pub table Day | date: Str {
  dec_30      | "2026-12-30"
  dec_31      | "2026-12-31"
  jan_1       | "2027-01-01"
  jan_2       | "2027-01-02"
}

// The closing dates straddle both of that quarter's ends.
pub table Closing | date: Str {
  end_of_q4       | "2026-12-31"
  start_of_q1     | "2027-01-01"
  end_of_q1       | "2027-03-31"
  start_of_q2     | "2027-04-01"
}

pub table Period | title: Str | first: Str   | last: Str {
  q4             | "2026-Q4"  | "2026-10-01" | "2026-12-31"
  q1             | "2027-Q1"  | "2027-01-01" | "2027-03-31"
  q2             | "2027-Q2"  | "2027-04-01" | "2027-06-30"
}

pub type Stage = prospecting | qualified | proposal | negotiation | won | lost

pub const open_stages: List<Stage> = [:prospecting, :qualified, :proposal, :negotiation]

fn Stage.is_before(self, other: Stage) -> Bool { Int(self) < Int(other) }

pub type Team = east | west

pub table Owner | team: Team | is_manager: Bool {
  east_seller   | :east      | false
  west_seller   | :west      | false
  east_manager  | :east      | true
  west_manager  | :west      | true
}

pub const deal_count = 6

pub type DealIndex = Int where 0 <= it < deal_count
pub type Cents = Int where 0 <= it <= 1_000_000_000_000

pub data Entry {
  deal: DealIndex,
  day: Day,
  stage: Stage,
  cents: Cents,
  close: Closing,
  is_renamed: Bool,
  owner: Owner,
}

pub fn Entry.team(self) -> Team { @owner.team }

pub fn Entry.name(self) -> Text {
  if @is_renamed { "renamed {@deal}" } else { "deal {@deal}" }
}

pub fn Entry.is_won(self) -> Bool { @stage is :won }
fn Entry.is_lost(self) -> Bool { @stage is :lost }
pub fn Entry.is_open(self) -> Bool { not @is_won() and not @is_lost() }
fn Entry.is_made_by(self, day: Day) -> Bool { @day.date <= day.date }

pub fn Entry.close_on(self) -> Str {
  if @is_won() and @day.date < @close.date { @day.date } else { @close.date }
}

fn Entry.is_due(self, quarter: Period) -> Bool { quarter.first <= @close_on() <= quarter.last }

// Whether the entry would have a sale close after the day that it was won.
pub fn Entry.is_too_late(self, log: [Entry]) -> Bool {
  var won_on = @day
  for past in reverse log.filter(entry => entry.deal == @deal) {
    if not past.is_won() { break }
    won_on = past.day
  }

  @is_won() and @close_on() > won_on.date
}

pub fn deals_on(log: [Entry], day: Day) -> List<Entry> {
  var deals = Map<Int, Entry>()
  for entry in log {
    if entry.is_made_by(day) { deals[entry.deal] = entry }
  }

  deals.values()
}

pub fn teams_deals_on(log: [Entry], day: Day, teams: [Team]) -> List<Entry> {
  deals_on(log, day).filter(deal => teams.has(deal.team()))
}

pub fn cents_due(deals: [Entry], quarter: Period, counts: fn(Entry) -> Bool) -> Int {
  deals.filter(deal => deal.is_due(quarter) and counts(deal)).sum(deal => deal.cents)
}

// ## Changes in the pipeline

// The two changes reports' reasons. One deal's pipeline lines of equal amount are in this order.
pub table Reason | is_in_pipeline_report: Bool | is_handover: Bool {
  added          | true                        | false
  won            | true                        | false
  lost           | true                        | false
  resized        | true                        | false
  postponed      | true                        | false
  pulled_forward | true                        | false
  handed_in      | true                        | true
  handed_out     | true                        | true
  advanced       | false                       | false
  moved_back     | false                       | false
}

// Takes a deal from one day to the other in the steps that NOTES.md gives. Each has its reason, and
// what the deal is worth to the quarter after it, whether that's open or won.
fn steps(quarter: Period, before: Entry?, after: Entry) -> List<(Reason, Int)> {
  share = Int(after.is_due(quarter))
  match (before, after.is_lost()) {
    (none, true) => [(:added, share * after.cents), (:lost, 0)]
    (some(_), true) => [(:lost, 0)]
    (some(was), false) if not was.is_lost() => {
      redating: Reason = if after.close_on() < was.close_on() {
        :pulled_forward
      } else {
        :postponed
      }

      [(redating, share * was.cents), (:resized, share * after.cents)]
    }
    else => [(:added, share * after.cents)]
  }
}

pub data Line { reason: Reason, cents: Int, before: Entry?, after: Entry, has_left: Bool = false }

// The deal as the line's team knew it.
pub fn Line.known(self) -> Entry {
  if @has_left and @before is some(was) { was } else { @after }
}

// A deal's lines in a report that covers `teams`.
pub fn pipeline_lines_of(
  quarter: Period,
  teams: [Team],
  earlier: [Entry],
  after: Entry,
) -> List<Line> {
  was = earlier.filter(deal => deal.deal == after.deal)
  had = was.filter(deal => teams.has(deal.team()))
  has = [after].filter(deal => teams.has(deal.team()))
  (before, has_left) = (was.first(), has.is_empty())
  course: List<(Reason, Int)> = if has_left {
    [(:handed_out, 0)]
  } else {
    [(:handed_in, cents_due(was, quarter, deal => not deal.is_lost()))]
      + steps(quarter, before, after)
  }

  var lines = List<Line>(), worth = cents_due(had, quarter, deal => not deal.is_lost())
  for (reason, next) in course {
    lines.push(Line { reason, cents: next - worth, before, after, has_left })
    worth = next
  }

  sold = cents_due(has, quarter, Entry.is_won) - cents_due(had, quarter, Entry.is_won)
  lines.push(Line { reason: :won, cents: -sold, before, after, has_left })
  lines.filter(line => line.cents != 0)
}

// ## Win rates and the forecast

pub data Rate { basis: Text, won: Int, finished: Int }

// Whether one of a deal's entries is at the stage, and no later one that day has an earlier stage.
fn counts_at(entries: [Entry], stage: Stage) -> Bool {
  for at, entry in entries {
    that_day = entries[at + 1..].filter(later => later.day == entry.day and later.is_open())
    if entry.stage == stage and not that_day.any(later => later.stage.is_before(stage)) {
      return true
    }
  }

  false
}

// A team's win rate, or with no team, the company's. The scenes' minimum is 2.
pub fn rate_of(log: [Entry], day: Day, team: Team?, stage: Stage) -> Rate? {
  company = deals_on(log, day).filter(deal => {
    not deal.is_open()
      and counts_at(log.filter(past => past.deal == deal.deal and past.is_made_by(day)), stage)
  })

  own = company.filter(deal => team == deal.team())
  (basis, sample) = if own.size >= 2 { ("team", own) } else { ("company", company) }
  if sample.is_empty() { return none }
  Rate { basis, won: sample.count(Entry.is_won), finished: sample.size }
}

fn rounded(numerator: Int, denominator: Int) -> Int {
  (whole, rest) = (numerator.abs() / denominator, numerator.abs() % denominator)
  rounds_up = rest * 2 > denominator or (rest * 2 == denominator and whole % 2 == 1)
  numerator.sign() * (whole + if rounds_up { 1 } else { 0 })
}

pub fn Rate.share_of(self, units: Int) -> Int { rounded(units * @won, @finished) }

pub data Outlook { stage: Stage, pipeline: Int, rate: Rate? }

pub fn Outlook.weighted(self) -> Int { @rate?.share_of(@pipeline) else 0 }

pub fn outlooks_of(log: [Entry], quarter: Period, day: Day, team: Team) -> List<Outlook> {
  deals = teams_deals_on(log, day, [team])
  open_stages.map(stage => Outlook {
    stage,
    pipeline: cents_due(deals, quarter, deal => deal.stage == stage),
    rate: rate_of(log, day, team, stage),
  })
}

// ## Changes in the forecast

// No rate rests on more than six deals, so in sixtieths of a cent, nothing needs rounding.
const cent = 60

fn sixtieths(rate: Rate?) -> Int { rate?.share_of(cent) else 0 }

// In sixtieths of a cent, at the rates of `day`.
fn worth_of(log: [Entry], quarter: Period, day: Day, deal: Entry) -> Int {
  if deal.is_lost() or not deal.is_due(quarter) { return 0 }
  if deal.is_won() { return deal.cents * cent }
  deal.cents * sixtieths(rate_of(log, day, deal.team(), deal.stage))
}

// Like `steps`, for the forecast. Each has its reason, and the deal's worth after it.
fn worth_steps(
  log: [Entry],
  quarter: Period,
  from: Day,
  before: Entry?,
  after: Entry,
) -> List<(Reason, Int)> {
  ending = worth_of(log, quarter, from, after)
  if before?.is_lost() else true {
    return [(if after.is_won() { :won } else { :added }, ending)]
  }

  if after.is_lost() { return [(:lost, 0)] }
  was = before else panic("a new deal was handled above")
  rate = rate_of(log, from, after.team(), was.stage)
  per_cent = Int(after.is_due(quarter)) * if was.is_won() { cent } else { sixtieths(rate) }
  redating: Reason = if after.close_on() < was.close_on() { :pulled_forward } else { :postponed }
  turn: Reason = if after.is_won() {
    :won
  } else if after.stage.is_before(was.stage) {
    :moved_back
  } else {
    :advanced
  }

  [(redating, per_cent * was.cents), (:resized, per_cent * after.cents), (turn, ending)]
}

// The lines are in the order of their steps. Each has what it came to before it was rounded.
fn worth_lines(
  log: [Entry],
  quarter: Period,
  from: Day,
  team: Team,
  after: Entry,
) -> List<(Line, Int)> {
  earlier = deals_on(log, from).filter(deal => deal.deal == after.deal)
  (before, has_left) = (earlier.first(), after.team() != team)
  course: List<(Reason, Int)> = if has_left {
    [(:handed_out, 0)]
  } else {
    handed = earlier.sum(was => worth_of(log, quarter, from, Entry { ..was, owner: after.owner }))
    [(:handed_in, handed)] + worth_steps(log, quarter, from, before, after)
  }

  had = earlier.filter(was => was.team() == team)
  var lines = List<(Line, Int)>(), worth = had.sum(was => worth_of(log, quarter, from, was))
  for (reason, next) in course {
    exact = next - worth
    lines.push((Line { reason, cents: rounded(exact, cent), before, after, has_left }, exact))
    worth = next
  }

  lines
}

pub data RateLine { team: Team, before: Rate?, after: Outlook }

fn RateLine.exact(self) -> Int {
  @after.pipeline * (sixtieths(@after.rate) - sixtieths(@before))
}

pub fn RateLine.cents(self) -> Int { rounded(@exact(), cent) }

// One team's lines, without those that come to 0.00.
pub fn forecast_lines_of(
  log: [Entry],
  quarter: Period,
  from: Day,
  to: Day,
  team: Team,
) -> (List<Line>, List<RateLine>) {
  lines = deals_on(log, to).flat_map(deal => worth_lines(log, quarter, from, team, deal))
  rate_lines = outlooks_of(log, quarter, to, team).map(after => {
    RateLine { team, before: rate_of(log, from, team, after.stage), after }
  })

  // Before anything is rounded, the lines explain the whole difference.
  starting = teams_deals_on(log, from, [team]).sum(deal => worth_of(log, quarter, from, deal))
  ending = teams_deals_on(log, to, [team]).sum(deal => worth_of(log, quarter, to, deal))
  expect starting + lines.sum(line => line.1) + rate_lines.sum(RateLine.exact) == ending

  (
    lines.map(line => line.0).filter(line => line.cents != 0),
    rate_lines.filter(line => line.cents() != 0),
  )
}
