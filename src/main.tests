// Tests of the whole server: its reports and histories against a plain model.
import json { Json }
import random
import server/scenarios { Reply, TestClient }
import ./scenes { SalesTeam, add_team, admin, with_server }
import ./terms

with scenarios
with Keys, keys.KeyChecks = scenes.test_keys()

// ## The model
// It keeps a list of what was entered, in cents and with dates as text, and calls none of the
// server's code. Its days straddle the start of 2027-Q1, and its closing dates both of its ends.

const days: List<Str> = ["2026-12-30", "2026-12-31", "2027-01-01", "2027-01-02"]
const closing_dates: List<Str> = ["2026-12-31", "2027-01-01", "2027-03-31", "2027-04-01"]
const stages: List<Str> = ["prospecting", "qualified", "proposal", "negotiation", "won", "lost"]
const reasons: List<Str> = ["added", "won", "lost", "resized", "postponed", "pulled_forward"]
const handovers: List<Str> = ["handed_in", "handed_out"]
const team_names: List<Str> = ["east", "west"]
const deal_count = 6

data Period { name: Str, first: Str, last: Str }

const quarters: List<Period> = [
  Period { name: "2026-Q4", first: "2026-10-01", last: "2026-12-31" },
  Period { name: "2027-Q1", first: "2027-01-01", last: "2027-03-31" },
  Period { name: "2027-Q2", first: "2027-04-01", last: "2027-06-30" },
]

type DayIndex = Int where 0 <= it < 4
type DealIndex = Int where 0 <= it < deal_count
type StageIndex = Int where 0 <= it < 6
type OwnerIndex = Int where 0 <= it < 4  // the two teams' salespeople, and then their managers
type Cents = Int where 0 <= it <= 1_000_000_000_000

data Entry {
  deal: DealIndex,
  day: DayIndex,
  stage: StageIndex,
  cents: Cents,
  close: DayIndex,
  is_renamed: Bool,
  owner: OwnerIndex,
}

type Entries = List<Entry> where it.size <= 24

fn Entry.team(self) -> Int { @owner % 2 }

fn Entry.owner_id(self, teams: [SalesTeam]) -> Int {
  if @owner < 2 { teams[@team()].seller.id } else { teams[@team()].manager.id }
}

fn Entry.name(self) -> Text {
  if @is_renamed { "renamed {@deal}" } else { "deal {@deal}" }
}

fn Entry.is_at(self, stage: Str) -> Bool { stages[@stage] == stage }
fn Entry.is_won(self) -> Bool { @is_at("won") }
fn Entry.is_open(self) -> Bool { not @is_at("won") and not @is_at("lost") }

fn Entry.close_on(self) -> Str {
  if @is_at("won") and days[@day] < closing_dates[@close] {
    days[@day]
  } else {
    closing_dates[@close]
  }
}

fn Entry.is_due(self, quarter: Period) -> Bool { quarter.first <= @close_on() <= quarter.last }

// Whether the entry would have a sale close after the day that it was won.
fn Entry.is_too_late(self, log: [Entry]) -> Bool {
  var won_on = @day
  for past in reverse log.filter(entry => entry.deal == @deal) {
    if not past.is_won() { break }
    won_on = past.day
  }

  @is_won() and @close_on() > days[won_on]
}

fn deals_on(log: [Entry], day: Int) -> List<Entry> {
  var deals = Map<Int, Entry>()
  for entry in log {
    if entry.day <= day { deals[entry.deal] = entry }
  }

  deals.values()
}

fn teams_deals_on(log: [Entry], day: Int, teams: [Int]) -> List<Entry> {
  deals_on(log, day).filter(deal => teams.has(deal.team()))
}

fn cents_due(deals: [Entry], quarter: Period, counts: fn(Entry) -> Bool) -> Int {
  deals.filter(deal => deal.is_due(quarter) and counts(deal)).sum(deal => deal.cents)
}

// Takes a deal from one day to the other in the steps that NOTES.md gives. Each has its reason, and
// what the deal is worth to the quarter after it, whether that's open or won.
fn steps(quarter: Period, before: Entry?, after: Entry) -> List<(Str, Int)> {
  share = Int(after.is_due(quarter))
  match (before, after.is_at("lost")) {
    (none, true) => [("added", share * after.cents), ("lost", 0)]
    (some(_), true) => [("lost", 0)]
    (some(was), false) if not was.is_at("lost") => {
      move = if after.close_on() < was.close_on() { "pulled_forward" } else { "postponed" }
      [(move, share * was.cents), ("resized", share * after.cents)]
    }
    else => [("added", share * after.cents)]
  }
}

data Line { reason: Text, cents: Int, before: Entry?, after: Entry, has_left: Bool = false }

// The deal as the line's team knew it.
fn Line.known(self) -> Entry {
  if @has_left and @before is some(was) { was } else { @after }
}

// A deal's lines in a report that covers `teams`.
fn lines_of(quarter: Period, teams: [Int], earlier: [Entry], after: Entry) -> List<Line> {
  was = earlier.filter(deal => deal.deal == after.deal)
  had = was.filter(deal => teams.has(deal.team()))
  has = [after].filter(deal => teams.has(deal.team()))
  (before, has_left) = (was.first(), has.is_empty())
  course: List<(Str, Int)> = if has_left {
    [("handed_out", 0)]
  } else {
    [("handed_in", cents_due(was, quarter, deal => not deal.is_at("lost")))]
      + steps(quarter, before, after)
  }

  var lines = List<Line>(), worth = cents_due(had, quarter, deal => not deal.is_at("lost"))
  for (reason, next) in course {
    lines.push(Line { reason, cents: next - worth, before, after, has_left })
    worth = next
  }

  sold = cents_due(has, quarter, Entry.is_won) - cents_due(had, quarter, Entry.is_won)
  lines.push(Line { reason: "won", cents: -sold, before, after, has_left })
  lines.filter(line => line.cents != 0)
}

data Rate { basis: Text, won: Int, finished: Int }

// Whether one of a deal's entries is at the stage, and no later one that day has an earlier stage.
fn counts_at(entries: [Entry], stage: Str) -> Bool {
  for at, entry in entries {
    that_day = entries[at + 1..].filter(later => later.day == entry.day and later.is_open())
    if entry.is_at(stage) and not that_day.any(later => later.stage < entry.stage) { return true }
  }

  false
}

// A team's win rate, or with no team, the company's. The scenes' minimum is 2.
fn rate_of(log: [Entry], day: Int, team: Int?, stage: Str) -> Rate? {
  company = deals_on(log, day).filter(deal => {
    not deal.is_open()
      and counts_at(log.filter(past => past.deal == deal.deal and past.day <= day), stage)
  })

  own = company.filter(deal => team == deal.team())
  (basis, sample) = if own.size >= 2 { ("team", own) } else { ("company", company) }
  if sample.is_empty() { return none }
  Rate { basis, won: sample.count(Entry.is_won), finished: sample.size }
}

fn rounded(numerator: Int, denominator: Int) -> Int {
  (whole, rest) = (numerator.abs() / denominator, numerator.abs() % denominator)
  rounds_up = rest * 2 > denominator or (rest * 2 == denominator and whole % 2 == 1)
  numerator.sign() * (whole + if rounds_up { 1 } else { 0 })
}

fn Rate.share_of(self, units: Int) -> Int { rounded(units * @won, @finished) }

data Outlook { stage: Text, pipeline: Int, rate: Rate? }

fn Outlook.weighted(self) -> Int { @rate?.share_of(@pipeline) else 0 }

fn outlooks_of(log: [Entry], quarter: Period, day: Int, team: Int) -> List<Outlook> {
  deals = teams_deals_on(log, day, [team])
  stages[..4].map(stage => Outlook {
    stage,
    pipeline: cents_due(deals, quarter, deal => deal.is_at(stage)),
    rate: rate_of(log, day, team, stage),
  })
}

// No rate rests on more than six deals, so in sixtieths of a cent, nothing needs rounding.
const cent = 60

const forecast_reasons: List<Str> = reasons + handovers + ["advanced", "moved_back"]

fn sixtieths(rate: Rate?) -> Int { rate?.share_of(cent) else 0 }

// In sixtieths of a cent, at the rates of `day`.
fn worth_of(log: [Entry], quarter: Period, day: Int, deal: Entry) -> Int {
  if deal.is_at("lost") or not deal.is_due(quarter) { return 0 }
  if deal.is_won() { return deal.cents * cent }
  deal.cents * sixtieths(rate_of(log, day, deal.team(), stages[deal.stage]))
}

// Like `steps`, for the forecast. Each has its reason, and the deal's worth after it.
fn worth_steps(
  log: [Entry],
  quarter: Period,
  from: Int,
  before: Entry?,
  after: Entry,
) -> List<(Str, Int)> {
  ending = worth_of(log, quarter, from, after)
  if before?.is_at("lost") else true {
    return [(if after.is_won() { "won" } else { "added" }, ending)]
  }

  if after.is_at("lost") { return [("lost", 0)] }
  was = before else panic("a new deal was handled above")
  rate = rate_of(log, from, after.team(), stages[was.stage])
  per_cent = Int(after.is_due(quarter)) * if was.is_won() { cent } else { sixtieths(rate) }
  move = if after.close_on() < was.close_on() { "pulled_forward" } else { "postponed" }
  turn = if after.is_won() {
    "won"
  } else if after.stage < was.stage {
    "moved_back"
  } else {
    "advanced"
  }

  [(move, per_cent * was.cents), ("resized", per_cent * after.cents), (turn, ending)]
}

// The lines are in the order of their steps. Each has what it came to before it was rounded.
fn worth_lines(
  log: [Entry],
  quarter: Period,
  from: Int,
  team: Int,
  after: Entry,
) -> List<(Line, Int)> {
  earlier = deals_on(log, from).filter(deal => deal.deal == after.deal)
  (before, has_left) = (earlier.first(), after.team() != team)
  course: List<(Str, Int)> = if has_left {
    [("handed_out", 0)]
  } else {
    handed = earlier.sum(was => worth_of(log, quarter, from, Entry { ..was, owner: after.owner }))
    [("handed_in", handed)] + worth_steps(log, quarter, from, before, after)
  }

  had = earlier.filter(was => was.team() == team)
  var lines = List<(Line, Int)>(), worth = had.sum(was => worth_of(log, quarter, from, was))
  for (reason, next) in course {
    exact = next - worth
    lines.push((Line { reason, cents: rounded(exact, cent), before, after, has_left }, exact))
    worth = next
  }

  lines
}

data RateLine { team: Int, before: Rate?, after: Outlook }

fn RateLine.exact(self) -> Int {
  @after.pipeline * (sixtieths(@after.rate) - sixtieths(@before))
}

fn RateLine.cents(self) -> Int { rounded(@exact(), cent) }

// One team's lines, without those that come to 0.00.
fn forecast_lines(
  log: [Entry],
  quarter: Period,
  from: Int,
  to: Int,
  team: Int,
) -> (List<Line>, List<RateLine>) {
  lines = deals_on(log, to).flat_map(deal => worth_lines(log, quarter, from, team, deal))
  rate_lines = outlooks_of(log, quarter, to, team).map(after => {
    RateLine { team, before: rate_of(log, from, team, after.stage), after }
  })

  // Before anything is rounded, the lines explain the whole difference.
  starting = teams_deals_on(log, from, [team]).sum(deal => worth_of(log, quarter, from, deal))
  ending = teams_deals_on(log, to, [team]).sum(deal => worth_of(log, quarter, to, deal))
  expect starting + lines.sum(line => line.1) + rate_lines.sum(RateLine.exact) == ending

  (
    lines.map(line => line.0).filter(line => line.cents != 0),
    rate_lines.filter(line => line.cents() != 0),
  )
}

// ## The server against the model

fn Entry.body(self, teams: [SalesTeam]) -> Text {
  json.object()
    .put("name", @name())
    .put("owner_id", @owner_id(teams))
    .put("stage", stages[@stage])
    .put("amount", terms.Money.units(@cents))
    .put("close_on", @close_on())
    .put("effective_on", days[@day])
    .finish()
}

// Logs the entries that are allowed, and the id that the server gave each deal. An entry that's
// refused for handing over a finished deal is sent again with the deal's own owner.
fn enter(entries: [Entry], teams: [SalesTeam], edit log: List<Entry>, edit ids: Map<Int, Int>) {
  for wanted in entries {
    var entry = wanted
    if log.last_where(past => past.deal == wanted.deal) is some(last) {
      path = "/deals/{ids[entry.deal]}"
      if entry.owner != last.owner and not last.is_open() {
        expect admin().patch(path, entry.body(teams)).status() == 409
        entry.owner = last.owner
      }

      status = admin().patch(path, entry.body(teams)).status()
      expect status == if entry.is_too_late(log) { 400 } else { 200 }
    } else {
      ids[entry.deal] = admin().post("/deals", entry.body(teams)).int_at("id")
    }

    if not entry.is_too_late(log) { log.push(entry) }
  }
}

fn cents_at(report: Reply, path: Str) -> Int {
  report.json_at(path).replace(".", "").to_int() else panic("{path} isn't an amount")
}

// Someone who asks for reports, what they add to each query, and the teams that they should get.
data Reader { client: TestClient, query: Text, teams: List<Int> }

fn terms_json(entry: Entry) -> Text {
  json.object()
    .put("stage", stages[entry.stage])
    .put("amount", terms.Money.units(entry.cents))
    .put("close_on", entry.close_on())
    .finish()
}

fn check_line(report: Reply, at: Int, line: Line, id: Int) {
  expect report.int_at("changes.{at}.deal_id") == id
  expect report.text_at("changes.{at}.name") == line.known().name()
  expect report.text_at("changes.{at}.reason") == line.reason
  expect cents_at(report, "changes.{at}.amount") == line.cents
  if line.has_left {
    expect not report.json_at("changes.{at}").contains(`"after"`)
  } else {
    expect report.json_at("changes.{at}.after") == terms_json(line.after)
  }

  if line.before is some(before) {
    expect report.json_at("changes.{at}.before") == terms_json(before)
  } else {
    expect not report.json_at("changes.{at}").contains(`"before"`)
  }
}

fn check_total(report: Reply, totals: Str, reason: Str, cents: Int) {
  if cents == 0 and handovers.has(reason) {
    expect not report.json_at(totals).contains(reason)
  } else {
    expect cents_at(report, "{totals}.{reason}") == cents
  }
}

fn check_changes(
  reader: Reader,
  log: [Entry],
  ids: Map<Int, Int>,
  quarter: Period,
  from: Int,
  to: Int,
) {
  path = "/quarters/{quarter.name}/changes?from={days[from]}&to={days[to]}"
  report = reader.client.get(path + reader.query)
  (before, after) = (teams_deals_on(log, from, reader.teams), teams_deals_on(log, to, reader.teams))
  starting = cents_due(before, quarter, Entry.is_open)
  ending = cents_due(after, quarter, Entry.is_open)
  expect cents_at(report, "starting_pipeline") == starting
  expect cents_at(report, "ending_pipeline") == ending
  expect cents_at(report, "starting_sales") == cents_due(before, quarter, Entry.is_won)
  expect cents_at(report, "ending_sales") == cents_due(after, quarter, Entry.is_won)

  expected = deals_on(log, to)
    .flat_map(deal => lines_of(quarter, reader.teams, deals_on(log, from), deal))
    .sorted_by(
      line => (
        line.cents,
        ids[line.after.deal],
        (reasons + handovers).find(line.reason) else panic("it's one of the eight"),
      )
    )
  expect report.int_at("changes.size") == expected.size
  for at, line in expected { check_line(report, at, line, ids[line.after.deal]) }

  var listed = Map<(Int, Text), Int>()
  for i in 0..report.int_at("changes.size") {
    key = (report.int_at("changes.{i}.deal_id"), report.text_at("changes.{i}.reason"))
    expect not listed.has(key)
    listed[key] = cents_at(report, "changes.{i}.amount")
  }

  expect starting + listed.values().sum() == ending
  for reason in reasons + handovers {
    lines = listed.entry_list().filter(line => line.key.1 == reason)
    check_total(report, "totals", reason, lines.sum(line => line.value))
  }
}

fn check_rate(report: Reply, path: Str, stage: Str, expected: Rate?) {
  expect report.text_at("{path}.stage") == stage
  check_shown_rate(report, "{path}.win_rate", expected)
}

fn check_shown_rate(report: Reply, path: Str, expected: Rate?) {
  if expected is some(rate) {
    expect report.text_at("{path}.basis") == rate.basis
    expect report.int_at("{path}.won") == rate.won
    expect report.int_at("{path}.finished") == rate.finished
    expect report.json_at("{path}.rate").replace(".", "").to_int() == rate.share_of(10_000)
  } else {
    expect report.json_at(path) == "null"
  }
}

fn check_win_rates(reader: Reader, log: [Entry], day: Int) {
  report = reader.client.get("/win-rates?as_of={days[day]}{reader.query}")
  expect report.int_at("teams.size") == reader.teams.size and report.int_at("company.size") == 4
  for i, stage in stages[..4] {
    check_rate(report, "company.{i}", stage, rate_of(log, day, none, stage))
    for at, team in reader.teams {
      expect report.text_at("teams.{at}.team.name") == team_names[team]
      check_rate(report, "teams.{at}.stages.{i}", stage, rate_of(log, day, team, stage))
    }
  }
}

fn check_figures(report: Reply, path: Str, won: Int, outlooks: [Outlook]) {
  unrated = outlooks.filter(outlook => outlook.rate is none)
  expect cents_at(report, "{path}.won") == won
  expect cents_at(report, "{path}.pipeline") == outlooks.sum(outlook => outlook.pipeline)
  expect cents_at(report, "{path}.unrated") == unrated.sum(outlook => outlook.pipeline)
  expect cents_at(report, "{path}.forecast") == won + outlooks.sum(Outlook.weighted)
}

// Returns the forecast that the server gave for each of the reader's teams.
fn check_forecast(reader: Reader, log: [Entry], quarter: Period, day: Int) -> List<Int> {
  report = reader.client.get("/quarters/{quarter.name}/forecast?as_of={days[day]}{reader.query}")
  expect report.int_at("teams.size") == reader.teams.size

  var all_won = 0, all_outlooks = List<Outlook>()
  for at, team in reader.teams {
    won = cents_due(deals_on(log, day), quarter, deal => deal.team() == team and deal.is_won())
    outlooks = outlooks_of(log, quarter, day, team)
    expect report.text_at("teams.{at}.team.name") == team_names[team]
    check_figures(report, "teams.{at}.figures", won, outlooks)
    for i, outlook in outlooks {
      path = "teams.{at}.stages.{i}"
      check_rate(report, path, outlook.stage, outlook.rate)
      expect cents_at(report, "{path}.pipeline") == outlook.pipeline
      expect cents_at(report, "{path}.weighted") == outlook.weighted()
    }

    all_won += won
    all_outlooks += outlooks
  }

  check_figures(report, "total", all_won, all_outlooks)
  List.filled_by(reader.teams.size, at => cents_at(report, "teams.{at}.figures.forecast"))
}

fn check_summary(
  report: Reply,
  prefix: Str,
  starting: Int,
  ending: Int,
  lines: [Line],
  rate_lines: [RateLine],
) {
  expect cents_at(report, "{prefix}starting_forecast") == starting
  expect cents_at(report, "{prefix}ending_forecast") == ending
  for reason in forecast_reasons {
    total = lines.filter(line => line.reason == reason).sum(line => line.cents)
    check_total(report, "{prefix}totals", reason, total)
  }

  (by_deals, by_rates) = (lines.sum(line => line.cents), rate_lines.sum(RateLine.cents))
  expect cents_at(report, "{prefix}totals.win_rates") == by_rates
  expect starting + by_deals + by_rates + cents_at(report, "{prefix}totals.rounding") == ending
}

fn check_rate_lines(report: Reply, teams: [SalesTeam], expected: [RateLine]) {
  expect report.int_at("rate_changes.size") == expected.size
  for at, line in expected {
    path = "rate_changes.{at}"
    expect report.int_at("{path}.team_id") == teams[line.team].id
    expect report.text_at("{path}.stage") == line.after.stage
    expect cents_at(report, "{path}.pipeline") == line.after.pipeline
    expect cents_at(report, "{path}.amount") == line.cents()
    check_shown_rate(report, "{path}.before", line.before)
    check_shown_rate(report, "{path}.after", line.after.rate)
  }
}

// `forecasts` has what the forecast report gave, for each day and each team.
fn check_forecast_changes(
  reader: Reader,
  log: [Entry],
  ids: Map<Int, Int>,
  teams: [SalesTeam],
  quarter: Period,
  from: Int,
  to: Int,
  forecasts: [List<Int>],
) {
  limit = [3, 10_000][(from + to) % 2]
  path = "/quarters/{quarter.name}/forecast/changes?from={days[from]}&to={days[to]}&limit={limit}"
  report = reader.client.get(path + reader.query)
  expect report.int_at("teams.size") == reader.teams.size

  var all_lines = List<Line>(), all_rate_lines = List<RateLine>()
  for at, team in reader.teams {
    (lines, rate_lines) = forecast_lines(log, quarter, from, to, team)
    expect report.text_at("teams.{at}.team.name") == team_names[team]
    check_summary(report, "teams.{at}.", forecasts[from][at], forecasts[to][at], lines, rate_lines)
    all_lines += lines
    all_rate_lines += rate_lines
  }

  check_summary(report, "", forecasts[from].sum(), forecasts[to].sum(), all_lines, all_rate_lines)
  check_rate_lines(report, teams, all_rate_lines)

  // The sort is stable, which keeps a deal's steps in order.
  all_lines.sort_by(line => (-line.cents.abs(), ids[line.after.deal], not line.has_left))
  shown = all_lines.first_items(limit)
  colleagues = reader.teams.flat_map(team => [teams[team].seller.id, teams[team].manager.id])
  expect report.int_at("changes.size") == shown.size
  for at, line in shown {
    check_line(report, at, line, ids[line.after.deal])
    expect report.int_at("changes.{at}.team_id") == teams[line.known().team()].id
    expect report.int_at("changes.{at}.owner_id") == line.known().owner_id(teams)
    expect colleagues.has(report.int_at("changes.{at}.owner_id"))
  }

  others = all_lines[shown.size..]
  expect report.int_at("others.count") == others.size
  expect cents_at(report, "others.amount") == others.sum(line => line.cents)
}

fn check_history(entries: [Entry], id: Int, teams: [SalesTeam]) {
  var versions = copy entries
  versions.dedup_by(entry => (entry.owner, entry.name(), terms_json(entry)))
  kept = admin().get("/deals/{id}/history")
  expect kept.int_at("items.size") == versions.size
  for at, entry in versions {
    expect kept.int_at("items.{at}.version") == at + 1
    expect kept.text_at("items.{at}.effective_on") == days[entry.day]
    expect kept.int_at("items.{at}.owner_id") == entry.owner_id(teams)
    expect kept.text_at("items.{at}.name") == entry.name()
    expect kept.text_at("items.{at}.stage") == stages[entry.stage]
    expect cents_at(kept, "items.{at}.amount") == entry.cents
    expect kept.text_at("items.{at}.close_on") == entry.close_on()
  }
}

// Only a deal's last owner and their manager reach it.
fn check_reach(deal: Entry, id: Int, teams: [SalesTeam]) {
  for at, team in teams {
    for (person, may) in [(team.seller, deal.owner == at), (team.manager, deal.team() == at)] {
      expect person.client.get("/deals/{id}").status() == if may { 200 } else { 404 }
    }
  }
}

fn check_reports(entries: [Entry]) {
  with_server(() => {
    teams = team_names.map(name => add_team(name))
    var log = List<Entry>(), ids = Map<Int, Int>()
    enter(entries.sorted_by(entry => entry.day), teams, edit log, edit ids)
    for deal, id in ids {
      check_history(log.filter(entry => entry.deal == deal), id, teams)
    }

    for deal in deals_on(log, days.size) { check_reach(deal, ids[deal.deal], teams) }

    for (reader, asked) in [
      (Reader { client: admin(), query: "", teams: [0, 1] }, quarters[..]),
      (Reader { client: admin(), query: "&team_id={teams[0].id}", teams: [0] }, quarters[1..2]),
      (Reader { client: teams[1].manager.client, query: "", teams: [1] }, quarters[1..2]),
    ] {
      for day in 0..days.size { check_win_rates(reader, log, day) }
      for quarter in asked {
        forecasts = List.filled_by(days.size, day => check_forecast(reader, log, quarter, day))
        for to in 0..days.size {
          for from in 0..=to {
            check_changes(reader, log, ids, quarter, from, to)
            check_forecast_changes(reader, log, ids, teams, quarter, from, to, forecasts)
          }
        }
      }
    }
  })
}

test "the reports agree with a plain list of what was entered" (entries: Entries) {
  set_time_limit(5m)
  check_reports(entries)
}

fn busy_days(seed: Int, has_handovers: Bool) -> List<Entry> {
  var rng = random.new(seed)
  List.filled_by(30, _ => {
    deal = rng.below(deal_count)
    Entry {
      deal,
      day: rng.below(4),
      stage: rng.below(6),
      cents: rng.below(100_000),
      close: rng.below(4),
      is_renamed: rng.below(2) == 1,
      owner: if has_handovers { rng.below(4) } else { deal % 2 },
    }
  })
}

// Generated lists tend to be short, and a team's own win rate takes a longer history.
test "the reports agree with the list after a busy four days" {
  set_time_limit(5m)
  check_reports(busy_days(each(0..12), each(false, true)))
}

fn reports_about(day: Int, readers: [TestClient]) -> List<Text> {
  (as_of, between) = ("as_of={days[day]}", "from={days[0]}&to={days[day]}")
  readers.flat_map(reader => [
    reader.get("/win-rates?{as_of}").body,
    reader.get("/quarters/2027-Q1/forecast?{as_of}").body,
    reader.get("/quarters/2027-Q1/changes?{between}").body,
    reader.get("/quarters/2027-Q1/forecast/changes?{between}").body,
  ])
}

test "a day's reports stay the same whatever is entered for later days" {
  set_time_limit(5m)
  entries = busy_days(each(0..12), true)
  with_server(() => {
    teams = team_names.map(name => add_team(name))
    readers = teams.map(team => team.manager.client) + [admin()]
    var log = List<Entry>(), ids = Map<Int, Int>(), seen = List<List<Text>>()
    for day in 0..days.size {
      enter(entries.filter(entry => entry.day == day), teams, edit log, edit ids)
      seen.push(reports_about(day, readers))
    }

    for day, reports in seen { expect reports_about(day, readers) == reports }
  })
}

// Generated entries seldom differ in just one way.
test "a change of any one thing is kept, and a change of nothing isn't" {
  set_time_limit(5m)
  first = Entry { deal: 0, day: 0, stage: 2, cents: 100, close: 1, is_renamed: false, owner: 0 }
  same = Entry { ..first, day: 1 }
  check_reports([
    first,
    each(
      same,
      Entry { ..same, is_renamed: true },
      Entry { ..same, stage: 3 },
      Entry { ..same, cents: 101 },
      Entry { ..same, close: 2 },
      Entry { ..same, owner: 1 },
      Entry { ..same, owner: 2 },
    ),
  ])
}

// Nor do they often win one deal, and then correct it or win it again.
test "a sale's closing date can be corrected up to the day that it was last won, and no further" {
  set_time_limit(5m)
  won = Entry { deal: 0, day: 1, stage: 4, cents: 100, close: 0, is_renamed: false, owner: 0 }
  check_reports([
    Entry { ..won, day: 0, stage: each(2, 4) },
    Entry { ..won, stage: each(2, 4, 5), cents: 90 },
    Entry { ..won, day: 2 },
    Entry { ..won, day: 3, close: each(1, 2) },
  ])
}

// Or reopen a deal, hand it to another team and finish it there.
test "a deal that changes teams is explained however it began and ended" {
  set_time_limit(5m)
  open = Entry { deal: 0, day: 2, stage: 2, cents: 100, close: 1, is_renamed: false, owner: 0 }
  check_reports([
    Entry { ..open, deal: 1 },
    Entry { ..open, deal: 1, stage: 4 },
    Entry { ..open, stage: each(2, 4, 5) },
    Entry { ..open, day: 3 },
    Entry { ..open, day: 3, stage: each(2, 4, 5), cents: 70, is_renamed: true, owner: 1 },
  ])
}
