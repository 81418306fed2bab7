// Sends entries to the server, and compares its reports and histories with model.tests.
import json
import server/scenarios { Reply, TestClient }
import ./model {
  Day, Entry, Line, Outlook, Owner, Period, Rate, RateLine, Reason, Stage, Team, cents_due,
  deals_on, forecast_lines_of, open_stages, outlooks_of, pipeline_lines_of, rate_of, teams_deals_on,
}
import ./scenes { Person, SalesTeam, TestDeal, add_team, admin, with_server }
import ./terms

// ## Entering a history

// The server's teams and deals, beside the model's log of the entries that were allowed.
pub type Company { teams: List<SalesTeam>, deals: Map<Int, TestDeal>, log: List<Entry> }

pub fn add_company() -> Company {
  Company { teams: Team.all.map(team => add_team(team.name)), deals: Map(), log: [] }
}

fn Company.team_id(self, team: Team) -> Int { @teams[Int(team)].id }
fn Company.deal_of(self, entry: Entry) -> TestDeal { @deals[entry.deal] }

pub fn Company.person(self, owner: Owner) -> Person {
  team = @teams[Int(owner.team)]
  if owner.is_manager { team.manager } else { team.seller }
}

fn Company.body_of(self, entry: Entry) -> Text {
  json.object()
    .put("name", entry.name())
    .put("owner_id", @person(entry.owner).id)
    .put("stage", entry.stage.name)
    .put("amount", terms.Money.units(entry.cents))
    .put("close_on", entry.close_on())
    .put("effective_on", entry.day.date)
    .finish()
}

// An entry that's refused for handing over a finished deal is sent again with the deal's own owner.
pub fn Company.enter(edit self, entries: [Entry]) {
  for wanted in entries {
    var entry = wanted
    if @log.last_where(past => past.deal == wanted.deal) is some(last) {
      path = @deal_of(entry).path
      if entry.owner != last.owner and not last.is_open() {
        expect admin().patch(path, @body_of(entry)).status() == 409
        entry.owner = last.owner
      }

      status = admin().patch(path, @body_of(entry)).status()
      expect status == if entry.is_too_late(@log) { 400 } else { 200 }
    } else {
      @deals[entry.deal] = scenes.post_deal(admin(), @body_of(entry))
    }

    if not entry.is_too_late(@log) { @log.push(entry) }
  }
}

// ## What the checks share

fn cents_at(report: Reply, path: Str) -> Int {
  report.json_at(path).replace(".", "").to_int() else panic("{path} isn't an amount")
}

// Someone who asks for reports, what they add to each query, and the teams that they should get.
data Reader { client: TestClient, query: Text, teams: List<Team> }

fn terms_json(entry: Entry) -> Text {
  json.object()
    .put("stage", entry.stage.name)
    .put("amount", terms.Money.units(entry.cents))
    .put("close_on", entry.close_on())
    .finish()
}

fn check_line(report: Reply, at: Int, line: Line, deal: TestDeal) {
  expect report.int_at("changes.{at}.deal_id") == deal.id
  expect report.text_at("changes.{at}.name") == line.known().name()
  expect report.text_at("changes.{at}.reason") == line.reason.name
  expect cents_at(report, "changes.{at}.amount") == line.cents
  if line.has_left {
    expect not report.json_at("changes.{at}").contains(`"after"`)
  } else {
    expect report.json_at("changes.{at}.after") == terms_json(line.after)
  }

  if line.before is some(before) {
    expect report.json_at("changes.{at}.before") == terms_json(before)
  } else {
    expect not report.json_at("changes.{at}").contains(`"before"`)
  }
}

fn check_total(report: Reply, totals: Str, reason: Reason, cents: Int) {
  if cents == 0 and reason.is_handover {
    expect not report.json_at(totals).contains(reason.name)
  } else {
    expect cents_at(report, "{totals}.{reason.name}") == cents
  }
}

// ## Changes in the pipeline

fn check_pipeline_changes(company: Company, reader: Reader, quarter: Period, from: Day, to: Day) {
  log = company.log
  path = "/quarters/{quarter.title}/changes?from={from.date}&to={to.date}"
  report = reader.client.get(path + reader.query)
  (before, after) = (teams_deals_on(log, from, reader.teams), teams_deals_on(log, to, reader.teams))
  starting = cents_due(before, quarter, Entry.is_open)
  ending = cents_due(after, quarter, Entry.is_open)
  expect cents_at(report, "starting_pipeline") == starting
  expect cents_at(report, "ending_pipeline") == ending
  expect cents_at(report, "starting_sales") == cents_due(before, quarter, Entry.is_won)
  expect cents_at(report, "ending_sales") == cents_due(after, quarter, Entry.is_won)

  expected = deals_on(log, to)
    .flat_map(deal => pipeline_lines_of(quarter, reader.teams, deals_on(log, from), deal))
    .sorted_by(line => (line.cents, company.deal_of(line.after).id, Int(line.reason)))
  expect report.int_at("changes.size") == expected.size
  for at, line in expected { check_line(report, at, line, company.deal_of(line.after)) }

  var listed = Map<(Int, Text), Int>()
  for i in 0..report.int_at("changes.size") {
    key = (report.int_at("changes.{i}.deal_id"), report.text_at("changes.{i}.reason"))
    expect not listed.has(key)
    listed[key] = cents_at(report, "changes.{i}.amount")
  }

  expect starting + listed.values().sum() == ending
  for reason in Reason.all.filter(reason => reason.is_in_pipeline_report) {
    lines = listed.entry_list().filter(line => line.key.1 == reason.name)
    check_total(report, "totals", reason, lines.sum(line => line.value))
  }
}

// ## Win rates and the forecast

fn check_rate(report: Reply, path: Str, stage: Stage, expected: Rate?) {
  expect report.text_at("{path}.stage") == stage.name
  check_shown_rate(report, "{path}.win_rate", expected)
}

fn check_shown_rate(report: Reply, path: Str, expected: Rate?) {
  if expected is some(rate) {
    expect report.text_at("{path}.basis") == rate.basis
    expect report.int_at("{path}.won") == rate.won
    expect report.int_at("{path}.finished") == rate.finished
    expect report.json_at("{path}.rate").replace(".", "").to_int() == rate.share_of(10_000)
  } else {
    expect report.json_at(path) == "null"
  }
}

fn check_win_rates(reader: Reader, log: [Entry], day: Day) {
  report = reader.client.get("/win-rates?as_of={day.date}{reader.query}")
  expect report.int_at("teams.size") == reader.teams.size and report.int_at("company.size") == 4
  for i, stage in open_stages {
    check_rate(report, "company.{i}", stage, rate_of(log, day, none, stage))
    for at, team in reader.teams {
      expect report.text_at("teams.{at}.team.name") == team.name
      check_rate(report, "teams.{at}.stages.{i}", stage, rate_of(log, day, team, stage))
    }
  }
}

fn check_figures(report: Reply, path: Str, won: Int, outlooks: [Outlook]) {
  unrated = outlooks.filter(outlook => outlook.rate is none)
  expect cents_at(report, "{path}.won") == won
  expect cents_at(report, "{path}.pipeline") == outlooks.sum(outlook => outlook.pipeline)
  expect cents_at(report, "{path}.unrated") == unrated.sum(outlook => outlook.pipeline)
  expect cents_at(report, "{path}.forecast") == won + outlooks.sum(Outlook.weighted)
}

// Returns the forecast that the server gave for each of the reader's teams.
fn check_forecast(reader: Reader, log: [Entry], quarter: Period, day: Day) -> List<Int> {
  report = reader.client.get("/quarters/{quarter.title}/forecast?as_of={day.date}{reader.query}")
  expect report.int_at("teams.size") == reader.teams.size

  var all_won = 0, all_outlooks = List<Outlook>()
  for at, team in reader.teams {
    won = cents_due(deals_on(log, day), quarter, deal => deal.team() == team and deal.is_won())
    outlooks = outlooks_of(log, quarter, day, team)
    expect report.text_at("teams.{at}.team.name") == team.name
    check_figures(report, "teams.{at}.figures", won, outlooks)
    for i, outlook in outlooks {
      path = "teams.{at}.stages.{i}"
      check_rate(report, path, outlook.stage, outlook.rate)
      expect cents_at(report, "{path}.pipeline") == outlook.pipeline
      expect cents_at(report, "{path}.weighted") == outlook.weighted()
    }

    all_won += won
    all_outlooks += outlooks
  }

  check_figures(report, "total", all_won, all_outlooks)
  List.filled_by(reader.teams.size, at => cents_at(report, "teams.{at}.figures.forecast"))
}

// ## Changes in the forecast

fn check_summary(
  report: Reply,
  prefix: Str,
  starting: Int,
  ending: Int,
  lines: [Line],
  rate_lines: [RateLine],
) {
  expect cents_at(report, "{prefix}starting_forecast") == starting
  expect cents_at(report, "{prefix}ending_forecast") == ending
  for reason in Reason.all {
    total = lines.filter(line => line.reason == reason).sum(line => line.cents)
    check_total(report, "{prefix}totals", reason, total)
  }

  (by_deals, by_rates) = (lines.sum(line => line.cents), rate_lines.sum(RateLine.cents))
  expect cents_at(report, "{prefix}totals.win_rates") == by_rates
  expect starting + by_deals + by_rates + cents_at(report, "{prefix}totals.rounding") == ending
}

fn check_rate_lines(company: Company, report: Reply, expected: [RateLine]) {
  expect report.int_at("rate_changes.size") == expected.size
  for at, line in expected {
    path = "rate_changes.{at}"
    expect report.int_at("{path}.team_id") == company.team_id(line.team)
    expect report.text_at("{path}.stage") == line.after.stage.name
    expect cents_at(report, "{path}.pipeline") == line.after.pipeline
    expect cents_at(report, "{path}.amount") == line.cents()
    check_shown_rate(report, "{path}.before", line.before)
    check_shown_rate(report, "{path}.after", line.after.rate)
  }
}

// `forecasts` has what the forecast report gave, for each day and each team.
fn check_forecast_changes(
  company: Company,
  reader: Reader,
  quarter: Period,
  from: Day,
  to: Day,
  forecasts: Map<Day, List<Int>>,
) {
  // Some pairs of days get a limit that cuts lines off, and the rest get one that doesn't.
  limit = if (Int(to) - Int(from)) % 2 == 0 { 3 } else { 10_000 }
  path = "/quarters/{quarter.title}/forecast/changes?from={from.date}&to={to.date}&limit={limit}"
  report = reader.client.get(path + reader.query)
  expect report.int_at("teams.size") == reader.teams.size

  var all_lines = List<Line>(), all_rate_lines = List<RateLine>()
  for at, team in reader.teams {
    (lines, rate_lines) = forecast_lines_of(company.log, quarter, from, to, team)
    expect report.text_at("teams.{at}.team.name") == team.name
    check_summary(report, "teams.{at}.", forecasts[from][at], forecasts[to][at], lines, rate_lines)
    all_lines += lines
    all_rate_lines += rate_lines
  }

  check_summary(report, "", forecasts[from].sum(), forecasts[to].sum(), all_lines, all_rate_lines)
  check_rate_lines(company, report, all_rate_lines)

  // The sort is stable, which keeps a deal's steps in order.
  all_lines.sort_by(line => (-line.cents.abs(), company.deal_of(line.after).id, not line.has_left))
  shown = all_lines.first_items(limit)
  colleagues =
    Owner.all.filter(owner => reader.teams.has(owner.team)).map(owner => company.person(owner).id)
  expect report.int_at("changes.size") == shown.size
  for at, line in shown {
    check_line(report, at, line, company.deal_of(line.after))
    expect report.int_at("changes.{at}.team_id") == company.team_id(line.known().team())
    expect report.int_at("changes.{at}.owner_id") == company.person(line.known().owner).id
    expect colleagues.has(report.int_at("changes.{at}.owner_id"))
  }

  others = all_lines[shown.size..]
  expect report.int_at("others.count") == others.size
  expect cents_at(report, "others.amount") == others.sum(line => line.cents)
}

// ## Deals

// `last` is the deal's last entry.
fn check_history(company: Company, last: Entry) {
  var versions = company.log.filter(entry => entry.deal == last.deal)
  versions.dedup_by(entry => (entry.owner, entry.name(), terms_json(entry)))
  kept = admin().get("{company.deal_of(last).path}/history")
  expect kept.int_at("items.size") == versions.size
  for at, entry in versions {
    expect kept.int_at("items.{at}.version") == at + 1
    expect kept.text_at("items.{at}.effective_on") == entry.day.date
    expect kept.int_at("items.{at}.owner_id") == company.person(entry.owner).id
    expect kept.text_at("items.{at}.name") == entry.name()
    expect kept.text_at("items.{at}.stage") == entry.stage.name
    expect cents_at(kept, "items.{at}.amount") == entry.cents
    expect kept.text_at("items.{at}.close_on") == entry.close_on()
  }
}

// Only a deal's last owner and their manager reach it.
fn check_reach(company: Company, last: Entry) {
  for caller in Owner.all {
    may = caller == last.owner or (caller.is_manager and caller.team == last.team())
    status = company.person(caller).client.get(company.deal_of(last).path).status()
    expect status == if may { 200 } else { 404 }
  }
}

// ## All of it

pub fn check_reports(entries: [Entry]) {
  with_server(() => {
    var company = add_company()
    company.enter(entries.sorted_by(entry => entry.day.date))
    for last in deals_on(company.log, :jan_2) {
      check_history(company, last)
      check_reach(company, last)
    }

    director = Reader { client: admin(), query: "", teams: [:east, :west] }
    of_east = Reader { ..director, query: "&team_id={company.team_id(:east)}", teams: [:east] }
    manager = Reader { client: company.person(:west_manager).client, query: "", teams: [:west] }
    check_reports_of(company, director, Period.all)
    check_reports_of(company, of_east, [:q1])
    check_reports_of(company, manager, [:q1])
  })
}

fn check_reports_of(company: Company, reader: Reader, quarters: [Period]) {
  for day in Day.all { check_win_rates(reader, company.log, day) }
  for quarter in quarters {
    var forecasts = Map<Day, List<Int>>()
    for day in Day.all {
      forecasts[day] = check_forecast(reader, company.log, quarter, day)
    }

    for to in Day.all {
      for from in Day.all.filter(day => day.date <= to.date) {
        check_pipeline_changes(company, reader, quarter, from, to)
        check_forecast_changes(company, reader, quarter, from, to, forecasts)
      }
    }
  }
}
