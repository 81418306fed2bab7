// Sends entries to the server, and compares its reports and histories with model.tests.
import json
import server/scenarios { Reply, TestClient }
import ./model {
  Entry, Line, Outlook, Period, Rate, RateLine, cents_due, days, deals_on, forecast_lines,
  forecast_reasons, handovers, lines_of, outlooks_of, quarters, rate_of, reasons, stages,
  team_names, teams_deals_on,
}
import ./scenes { SalesTeam, add_team, admin, with_server }
import ./terms

fn owner_id(entry: Entry, teams: [SalesTeam]) -> Int {
  if entry.owner < 2 { teams[entry.team()].seller.id } else { teams[entry.team()].manager.id }
}

fn body_of(entry: Entry, teams: [SalesTeam]) -> Text {
  json.object()
    .put("name", entry.name())
    .put("owner_id", owner_id(entry, teams))
    .put("stage", stages[entry.stage])
    .put("amount", terms.Money.units(entry.cents))
    .put("close_on", entry.close_on())
    .put("effective_on", days[entry.day])
    .finish()
}

// Logs the entries that are allowed, and the id that the server gave each deal. An entry that's
// refused for handing over a finished deal is sent again with the deal's own owner.
pub fn enter(entries: [Entry], teams: [SalesTeam], edit log: List<Entry>, edit ids: Map<Int, Int>) {
  for wanted in entries {
    var entry = wanted
    if log.last_where(past => past.deal == wanted.deal) is some(last) {
      path = "/deals/{ids[entry.deal]}"
      if entry.owner != last.owner and not last.is_open() {
        expect admin().patch(path, body_of(entry, teams)).status() == 409
        entry.owner = last.owner
      }

      status = admin().patch(path, body_of(entry, teams)).status()
      expect status == if entry.is_too_late(log) { 400 } else { 200 }
    } else {
      ids[entry.deal] = admin().post("/deals", body_of(entry, teams)).int_at("id")
    }

    if not entry.is_too_late(log) { log.push(entry) }
  }
}

fn cents_at(report: Reply, path: Str) -> Int {
  report.json_at(path).replace(".", "").to_int() else panic("{path} isn't an amount")
}

// Someone who asks for reports, what they add to each query, and the teams that they should get.
data Reader { client: TestClient, query: Text, teams: List<Int> }

fn terms_json(entry: Entry) -> Text {
  json.object()
    .put("stage", stages[entry.stage])
    .put("amount", terms.Money.units(entry.cents))
    .put("close_on", entry.close_on())
    .finish()
}

fn check_line(report: Reply, at: Int, line: Line, id: Int) {
  expect report.int_at("changes.{at}.deal_id") == id
  expect report.text_at("changes.{at}.name") == line.known().name()
  expect report.text_at("changes.{at}.reason") == line.reason
  expect cents_at(report, "changes.{at}.amount") == line.cents
  if line.has_left {
    expect not report.json_at("changes.{at}").contains(`"after"`)
  } else {
    expect report.json_at("changes.{at}.after") == terms_json(line.after)
  }

  if line.before is some(before) {
    expect report.json_at("changes.{at}.before") == terms_json(before)
  } else {
    expect not report.json_at("changes.{at}").contains(`"before"`)
  }
}

fn check_total(report: Reply, totals: Str, reason: Str, cents: Int) {
  if cents == 0 and handovers.has(reason) {
    expect not report.json_at(totals).contains(reason)
  } else {
    expect cents_at(report, "{totals}.{reason}") == cents
  }
}

fn check_changes(
  reader: Reader,
  log: [Entry],
  ids: Map<Int, Int>,
  quarter: Period,
  from: Int,
  to: Int,
) {
  path = "/quarters/{quarter.name}/changes?from={days[from]}&to={days[to]}"
  report = reader.client.get(path + reader.query)
  (before, after) = (teams_deals_on(log, from, reader.teams), teams_deals_on(log, to, reader.teams))
  starting = cents_due(before, quarter, Entry.is_open)
  ending = cents_due(after, quarter, Entry.is_open)
  expect cents_at(report, "starting_pipeline") == starting
  expect cents_at(report, "ending_pipeline") == ending
  expect cents_at(report, "starting_sales") == cents_due(before, quarter, Entry.is_won)
  expect cents_at(report, "ending_sales") == cents_due(after, quarter, Entry.is_won)

  expected = deals_on(log, to)
    .flat_map(deal => lines_of(quarter, reader.teams, deals_on(log, from), deal))
    .sorted_by(
      line => (
        line.cents,
        ids[line.after.deal],
        (reasons + handovers).find(line.reason) else panic("it's one of the eight"),
      )
    )
  expect report.int_at("changes.size") == expected.size
  for at, line in expected { check_line(report, at, line, ids[line.after.deal]) }

  var listed = Map<(Int, Text), Int>()
  for i in 0..report.int_at("changes.size") {
    key = (report.int_at("changes.{i}.deal_id"), report.text_at("changes.{i}.reason"))
    expect not listed.has(key)
    listed[key] = cents_at(report, "changes.{i}.amount")
  }

  expect starting + listed.values().sum() == ending
  for reason in reasons + handovers {
    lines = listed.entry_list().filter(line => line.key.1 == reason)
    check_total(report, "totals", reason, lines.sum(line => line.value))
  }
}

fn check_rate(report: Reply, path: Str, stage: Str, expected: Rate?) {
  expect report.text_at("{path}.stage") == stage
  check_shown_rate(report, "{path}.win_rate", expected)
}

fn check_shown_rate(report: Reply, path: Str, expected: Rate?) {
  if expected is some(rate) {
    expect report.text_at("{path}.basis") == rate.basis
    expect report.int_at("{path}.won") == rate.won
    expect report.int_at("{path}.finished") == rate.finished
    expect report.json_at("{path}.rate").replace(".", "").to_int() == rate.share_of(10_000)
  } else {
    expect report.json_at(path) == "null"
  }
}

fn check_win_rates(reader: Reader, log: [Entry], day: Int) {
  report = reader.client.get("/win-rates?as_of={days[day]}{reader.query}")
  expect report.int_at("teams.size") == reader.teams.size and report.int_at("company.size") == 4
  for i, stage in stages[..4] {
    check_rate(report, "company.{i}", stage, rate_of(log, day, none, stage))
    for at, team in reader.teams {
      expect report.text_at("teams.{at}.team.name") == team_names[team]
      check_rate(report, "teams.{at}.stages.{i}", stage, rate_of(log, day, team, stage))
    }
  }
}

fn check_figures(report: Reply, path: Str, won: Int, outlooks: [Outlook]) {
  unrated = outlooks.filter(outlook => outlook.rate is none)
  expect cents_at(report, "{path}.won") == won
  expect cents_at(report, "{path}.pipeline") == outlooks.sum(outlook => outlook.pipeline)
  expect cents_at(report, "{path}.unrated") == unrated.sum(outlook => outlook.pipeline)
  expect cents_at(report, "{path}.forecast") == won + outlooks.sum(Outlook.weighted)
}

// Returns the forecast that the server gave for each of the reader's teams.
fn check_forecast(reader: Reader, log: [Entry], quarter: Period, day: Int) -> List<Int> {
  report = reader.client.get("/quarters/{quarter.name}/forecast?as_of={days[day]}{reader.query}")
  expect report.int_at("teams.size") == reader.teams.size

  var all_won = 0, all_outlooks = List<Outlook>()
  for at, team in reader.teams {
    won = cents_due(deals_on(log, day), quarter, deal => deal.team() == team and deal.is_won())
    outlooks = outlooks_of(log, quarter, day, team)
    expect report.text_at("teams.{at}.team.name") == team_names[team]
    check_figures(report, "teams.{at}.figures", won, outlooks)
    for i, outlook in outlooks {
      path = "teams.{at}.stages.{i}"
      check_rate(report, path, outlook.stage, outlook.rate)
      expect cents_at(report, "{path}.pipeline") == outlook.pipeline
      expect cents_at(report, "{path}.weighted") == outlook.weighted()
    }

    all_won += won
    all_outlooks += outlooks
  }

  check_figures(report, "total", all_won, all_outlooks)
  List.filled_by(reader.teams.size, at => cents_at(report, "teams.{at}.figures.forecast"))
}

fn check_summary(
  report: Reply,
  prefix: Str,
  starting: Int,
  ending: Int,
  lines: [Line],
  rate_lines: [RateLine],
) {
  expect cents_at(report, "{prefix}starting_forecast") == starting
  expect cents_at(report, "{prefix}ending_forecast") == ending
  for reason in forecast_reasons {
    total = lines.filter(line => line.reason == reason).sum(line => line.cents)
    check_total(report, "{prefix}totals", reason, total)
  }

  (by_deals, by_rates) = (lines.sum(line => line.cents), rate_lines.sum(RateLine.cents))
  expect cents_at(report, "{prefix}totals.win_rates") == by_rates
  expect starting + by_deals + by_rates + cents_at(report, "{prefix}totals.rounding") == ending
}

fn check_rate_lines(report: Reply, teams: [SalesTeam], expected: [RateLine]) {
  expect report.int_at("rate_changes.size") == expected.size
  for at, line in expected {
    path = "rate_changes.{at}"
    expect report.int_at("{path}.team_id") == teams[line.team].id
    expect report.text_at("{path}.stage") == line.after.stage
    expect cents_at(report, "{path}.pipeline") == line.after.pipeline
    expect cents_at(report, "{path}.amount") == line.cents()
    check_shown_rate(report, "{path}.before", line.before)
    check_shown_rate(report, "{path}.after", line.after.rate)
  }
}

// `forecasts` has what the forecast report gave, for each day and each team.
fn check_forecast_changes(
  reader: Reader,
  log: [Entry],
  ids: Map<Int, Int>,
  teams: [SalesTeam],
  quarter: Period,
  from: Int,
  to: Int,
  forecasts: [List<Int>],
) {
  limit = [3, 10_000][(from + to) % 2]
  path = "/quarters/{quarter.name}/forecast/changes?from={days[from]}&to={days[to]}&limit={limit}"
  report = reader.client.get(path + reader.query)
  expect report.int_at("teams.size") == reader.teams.size

  var all_lines = List<Line>(), all_rate_lines = List<RateLine>()
  for at, team in reader.teams {
    (lines, rate_lines) = forecast_lines(log, quarter, from, to, team)
    expect report.text_at("teams.{at}.team.name") == team_names[team]
    check_summary(report, "teams.{at}.", forecasts[from][at], forecasts[to][at], lines, rate_lines)
    all_lines += lines
    all_rate_lines += rate_lines
  }

  check_summary(report, "", forecasts[from].sum(), forecasts[to].sum(), all_lines, all_rate_lines)
  check_rate_lines(report, teams, all_rate_lines)

  // The sort is stable, which keeps a deal's steps in order.
  all_lines.sort_by(line => (-line.cents.abs(), ids[line.after.deal], not line.has_left))
  shown = all_lines.first_items(limit)
  colleagues = reader.teams.flat_map(team => [teams[team].seller.id, teams[team].manager.id])
  expect report.int_at("changes.size") == shown.size
  for at, line in shown {
    check_line(report, at, line, ids[line.after.deal])
    expect report.int_at("changes.{at}.team_id") == teams[line.known().team()].id
    expect report.int_at("changes.{at}.owner_id") == owner_id(line.known(), teams)
    expect colleagues.has(report.int_at("changes.{at}.owner_id"))
  }

  others = all_lines[shown.size..]
  expect report.int_at("others.count") == others.size
  expect cents_at(report, "others.amount") == others.sum(line => line.cents)
}

fn check_history(entries: [Entry], id: Int, teams: [SalesTeam]) {
  var versions = copy entries
  versions.dedup_by(entry => (entry.owner, entry.name(), terms_json(entry)))
  kept = admin().get("/deals/{id}/history")
  expect kept.int_at("items.size") == versions.size
  for at, entry in versions {
    expect kept.int_at("items.{at}.version") == at + 1
    expect kept.text_at("items.{at}.effective_on") == days[entry.day]
    expect kept.int_at("items.{at}.owner_id") == owner_id(entry, teams)
    expect kept.text_at("items.{at}.name") == entry.name()
    expect kept.text_at("items.{at}.stage") == stages[entry.stage]
    expect cents_at(kept, "items.{at}.amount") == entry.cents
    expect kept.text_at("items.{at}.close_on") == entry.close_on()
  }
}

// Only a deal's last owner and their manager reach it.
fn check_reach(deal: Entry, id: Int, teams: [SalesTeam]) {
  for at, team in teams {
    for (person, may) in [(team.seller, deal.owner == at), (team.manager, deal.team() == at)] {
      expect person.client.get("/deals/{id}").status() == if may { 200 } else { 404 }
    }
  }
}

pub fn check_reports(entries: [Entry]) {
  with_server(() => {
    teams = team_names.map(name => add_team(name))
    var log = List<Entry>(), ids = Map<Int, Int>()
    enter(entries.sorted_by(entry => entry.day), teams, edit log, edit ids)
    for deal, id in ids {
      check_history(log.filter(entry => entry.deal == deal), id, teams)
    }

    for deal in deals_on(log, days.size) { check_reach(deal, ids[deal.deal], teams) }

    for (reader, asked) in [
      (Reader { client: admin(), query: "", teams: [0, 1] }, quarters[..]),
      (Reader { client: admin(), query: "&team_id={teams[0].id}", teams: [0] }, quarters[1..2]),
      (Reader { client: teams[1].manager.client, query: "", teams: [1] }, quarters[1..2]),
    ] {
      for day in 0..days.size { check_win_rates(reader, log, day) }
      for quarter in asked {
        forecasts = List.filled_by(days.size, day => check_forecast(reader, log, quarter, day))
        for to in 0..days.size {
          for from in 0..=to {
            check_changes(reader, log, ids, quarter, from, to)
            check_forecast_changes(reader, log, ids, teams, quarter, from, to, forecasts)
          }
        }
      }
    }
  })
}
