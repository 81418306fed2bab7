// Putting a deal's stage right after a slip, through the server.
import keys
import random
import server/scenarios
import ./replies { history_of, rates_at, refusal_of }
import ./scenes {
  Mark, Person, TestDeal, add_team, admin, change, change_on, enter_on, stage_field, with_minimum,
  with_server,
}
import ./terms { Stage }

with scenarios
with keys.Keys, keys.KeyChecks = scenes.test_keys()

// ## Closing dates

test "a sale that's marked lost and put back that day stays in its quarter" {
  with_server(() => {
    seller = add_team("East").seller
    deal = enter_on("2026-11-02", seller, :proposal)
    _ = change_on("2026-11-05", deal, `"stage":"won"`)
    _ = change(seller.client, deal, `"stage":"lost"`)
    restored = change(seller.client, deal, `"stage":"won"`)
    expect restored.int_at("version") == 4 and restored.text_at("close_on") == "2026-11-05"

    report = admin().get("/quarters/2026-Q4/changes?from=2026-11-06")
    expect report.json_at("changes") == "[]"
    expect report.json_at("starting_sales") == "10000.00"
    expect report.json_at("ending_sales") == "10000.00"
  })
}

test "a win that's put back can be dated up to the day that it was put back" {
  with_server(() => {
    a = add_team("East").seller
    deal = enter_on("2026-11-02", a, :proposal)
    _ = change_on("2026-11-05", deal, `"stage":"won"`)
    _ = change_on("2026-11-20", deal, `"stage":"lost"`)
    expect change_on("2026-11-20", deal, `"stage":"won"`).text_at("close_on") == "2026-11-05"

    expect refusal_of(a.client.patch(deal.path, `{"close_on":"2026-11-21"}`)) == "400 close_on"
    redated = change(a.client, deal, `"close_on":"2026-11-20"`)
    expect redated.text_at("close_on") == "2026-11-20" and redated.int_at("version") == 5
  })
}

test "a proposal that's marked won and put back that day is due when it was" {
  with_server(() => {
    deal = enter_on("2026-11-02", add_team("East").seller, :proposal)
    _ = change_on("2026-11-05", deal, `"close_on":"2027-05-15"`)
    expect change_on("2026-11-06", deal, `"stage":"won"`).text_at("close_on") == "2026-11-06"
    _ = change_on("2026-11-06", deal, `"amount":9000`)
    restored = change_on("2026-11-06", deal, `"stage":"proposal"`)
    expect restored.int_at("version") == 5 and restored.json_at("amount") == "9000.00"
    expect restored.text_at("close_on") == "2027-05-15"

    report = admin().get("/quarters/2027-Q2/changes?from=2026-11-05&to=2026-11-09")
    expect report.int_at("changes.size") == 1 and report.text_at("changes.0.reason") == "resized"
    expect report.json_at("changes.0.amount") == "-1000.00"
  })
}

test "a deal that's won again on a later day closes then, and a date that's sent is taken" {
  with_server(() => {
    deal = enter_on("2026-11-02", add_team("East").seller, :proposal)
    _ = change_on("2026-11-05", deal, `"stage":"won"`)
    _ = change_on("2026-11-06", deal, `"stage":"lost"`)
    expect change_on("2026-11-07", deal, `"stage":"won"`).text_at("close_on") == "2026-11-07"
    reopened = change_on("2026-11-07", deal, `"stage":"proposal","close_on":"2027-02-01"`)
    expect reopened.text_at("close_on") == "2027-02-01"
  })
}

test "a deal that's entered as won keeps its date when it's reopened and won that day" {
  with_server(() => {
    deal = enter_on("2026-11-05", add_team("East").seller, :won, close_on: "2026-11-03")
    for stage in [`"stage":"proposal"`, `"stage":"won"`] {
      expect change_on("2026-11-05", deal, stage).text_at("close_on") == "2026-11-03"
    }
  })
}

// An update always sends the name, so that each one saves a version.
data Step { is_next_day: Bool, mark: Mark?, sends_date: Bool }
type Steps = List<Step> where it.size <= 16
type Detour = List<Mark> where it.size <= 5

data Saved { day: Text, mark: Mark, close_on: Text }

fn Saved.is_won(self) -> Bool { @mark is :won }

// The closing date after an update that sends none.
fn expected_date(log: [Saved], day: Str, mark: Mark) -> Text {
  present = log[log.size - 1]
  if present.is_won() == (mark is :won) { return present.close_on }
  for at in reverse 1..log.size {
    is_flip = log[at].is_won() != log[at - 1].is_won()
    if is_flip and log[at].day == day { return log[at - 1].close_on }
  }

  if mark is :won { day } else { present.close_on }
}

// Each date that's sent is a new one. Returns the deal, and what each step should have saved.
fn play(first: Mark, steps: [Step]) -> (TestDeal, List<Saved>) {
  deal = enter_on("2026-11-10", add_team("East").seller, first.stage, close_on: "2026-09-30")
  var log: List<Saved> = [Saved { day: "2026-11-10", mark: first, close_on: "2026-09-30" }]
  for at, step in steps {
    day = "2026-11-{10 + steps[..=at].count(past => past.is_next_day)}"
    mark = step.mark else log[at].mark
    var fields = "\"name\":\"step {at}\"", close_on = expected_date(log, day, mark)
    if step.mark is some(sent) { fields += ",{stage_field(sent.stage)}" }
    if step.sends_date {
      close_on = if mark is :won { "2026-10-{10 + at}" } else { "2027-05-{10 + at}" }
      fields += ",\"close_on\":\"{close_on}\""
    }

    _ = change_on(day, deal, fields)
    log.push(Saved { day, mark, close_on })
  }

  (deal, log)
}

fn check_dates(first: Mark, steps: [Step]) {
  with_server(() => {
    (deal, log) = play(first, steps)
    expect history_of<Text>(admin(), deal, "close_on") == log.map(saved => saved.close_on)
  })
}

test "closing dates agree with a plain list of what was saved" (first: Mark, steps: Steps) {
  check_dates(first, steps)
}

// Generated lists tend to be short, and seldom stay on one day.
test "closing dates agree with the list after a few busy days" {
  var rng = random.new(each(0..8))
  steps = List.filled_by(16, _ => Step {
    is_next_day: rng.below(4) == 0,
    mark: Mark.all.get(rng.below(4)),
    sends_date: rng.below(5) == 0,
  })

  check_dates(each(Mark.all), steps)
}

test "stages that are tried and taken back within a day leave any deal's date alone" (
  first: Mark,
  steps: Steps,
  detour: Detour,
  is_later: Bool,
) {
  with_server(() => {
    (deal, log) = play(first, steps)
    last = log[log.size - 1]
    day = if is_later { "2027-01-07" } else { last.day }
    before = admin().get(deal.path).text_at("close_on")
    for mark in detour { _ = change_on(day, deal, stage_field(mark.stage)) }
    expect change_on(day, deal, stage_field(last.mark.stage)).text_at("close_on") == before
  })
}

// ## Win rates

fn company_rates() -> List<Text> {
  rates_at(admin().get("/win-rates?as_of=2026-11-09"), "company")
}

test "a mistyped stage only counts if it's left until a later day" {
  (corrected_on, rate, forecast) =
    each(("2026-11-03", "1 of 1", "100000.00"), ("2026-11-04", "1 of 2", "50000.00"))
  with_minimum(10, () => {
    (a, west) = (add_team("East").seller, add_team("West"))
    _ = enter_on("2026-11-02", a, :proposal)
    _ = change_on("2026-09-01", enter_on("2026-08-01", a, :negotiation), `"stage":"won"`)
    _ = enter_on("2026-11-02", west.seller, :negotiation, 100_000)
    mistyped = enter_on("2026-11-03", a, :negotiation)
    _ = change_on(corrected_on, mistyped, `"stage":"prospecting"`)
    _ = change_on("2026-11-04", mistyped, `"stage":"lost"`)

    expect company_rates() == ["0 of 1", "none", "none", rate]
    report = west.manager.client.get("/quarters/2026-Q4/forecast?as_of=2026-11-09")
    expect report.json_at("total.forecast") == forecast
  })
}

test "a stage that's taken back still counts if the deal was also at it at another time" {
  with_server(() => {
    a = add_team("East").seller
    (first, second) = (enter_on("2026-11-02", a, :proposal), enter_on("2026-11-02", a, :proposal))
    for stage in [Stage.negotiation, :qualified, :proposal, :won] {
      _ = change_on("2026-11-05", first, stage_field(stage))
    }

    _ = change_on("2026-11-05", second, `"name":"Bolt"`)
    _ = change_on("2026-11-05", second, `"stage":"prospecting"`)
    _ = change_on("2026-11-06", second, `"stage":"lost"`)
    expect company_rates() == ["0 of 1", "1 of 1", "1 of 2", "none"]
  })
}

// `slip` is a stage that's typed first, if it's further on than the one that's meant.
data Visit { is_next_day: Bool, stage: Stage, slip: Stage }
type Visits = List<Visit> where 1 <= it.size <= 8

// Takes a deal through the stages, and then loses it.
fn visit_all(owner: Person, visits: [Visit], has_slips: Bool) {
  var deal: TestDeal? = none
  for at, visit in visits {
    day = "2026-11-{10 + visits[..=at].count(past => past.is_next_day)}"
    is_mistyped = has_slips and visit.slip.is_open and Int(visit.slip) > Int(visit.stage)
    for stage in [if is_mistyped { visit.slip } else { visit.stage }, visit.stage] {
      if deal is some(entered) {
        _ = change_on(day, entered, stage_field(stage))
      } else {
        deal = enter_on(day, owner, stage, close_on: "2026-11-01")
      }
    }
  }

  _ = change_on("2026-11-30", deal else panic("there's at least one visit"), `"stage":"lost"`)
}

test "a team that corrects its slips at once has the rates of one that makes none" (
  visits: Visits,
) {
  with_minimum(1, () => {
    visit_all(add_team("Careful").seller, visits, false)
    careful = rates_at(admin().get("/win-rates"), "company")
    visit_all(add_team("Hasty").seller, visits, true)
    report = admin().get("/win-rates")
    expect rates_at(report, "teams.0.stages") == careful
    expect rates_at(report, "teams.1.stages") == careful
    expect rates_at(report, "company") == careful.map(rate => rate.replace("of 1", "of 2"))
  })
}
