import keys
import server/scenarios
import ./replies { listed_changes, rates_at }
import ./scenes {
  Person, TestDeal, add_team, admin, change, new_deal, skip_days, stage_field, with_server,
}

with scenarios
with keys.Keys, keys.KeyChecks = scenes.test_keys()

test "a week's fall is explained deal by deal" {
  with_server(() => {
    seller = add_team("east").seller
    for amount in [100, 200, 300, 400, 500] {
      _ = new_deal(seller, :proposal, terms.Money.units(amount * 100), "2027-03-20")
    }

    _ = new_deal(seller, :qualified, 600, "2027-04-01")
    skip_days(7)
    _ = new_deal(seller, :prospecting, 70.07, "2027-03-31")
    for (id, fields) in [
      (1, `"stage":"won"`),
      (2, `"stage":"lost"`),
      (3, `"close_on":"2027-04-01"`),
      (4, `"amount":1`),
      (4, `"amount":350.25`),
      (6, `"amount":550,"close_on":"2027-03-31"`),
    ] {
      _ = change(seller.client, TestDeal(id), fields)
    }

    report = admin().get("/quarters/2027-Q1/changes?from=2027-03-01")
    expect report.json_at("starting_pipeline") == "1500.00"
    expect report.json_at("ending_pipeline") == "1470.32"
    expect report.json_at("ending_sales") == "100.00"
    expect report.json_at("totals")
      == `{"added":70.07,"won":-100.00,"lost":-200.00,`
        + `"resized":-99.75,"postponed":-300.00,"pulled_forward":600.00}`
    expect listed_changes(report) == [
      "3 postponed -300.00",
      "2 lost -200.00",
      "1 won -100.00",
      "6 resized -50.00",
      "4 resized -49.75",
      "7 added 70.07",
      "6 pulled_forward 600.00",
    ]
    expect report.text_at("changes.0.before.close_on") == "2027-03-20"
    expect report.text_at("changes.0.after.close_on") == "2027-04-01"

    earlier = admin().get("/quarters/2027-Q1/changes?from=2027-03-01&to=2027-03-07")
    expect listed_changes(earlier).is_empty() and earlier.json_at("ending_pipeline") == "1500.00"
  })
}

test "a manager's report is of their team, and a director's of any or all" {
  with_server(() => {
    (east, west) = (add_team("east"), add_team("west"))
    _ = new_deal(east.seller, :proposal, 100, "2027-03-20")
    _ = new_deal(west.seller, :proposal, 20, "2027-03-20")
    path = "/quarters/2027-Q1/changes?from=2027-02-28"
    expect admin().get(path).json_at("ending_pipeline") == "120.00"
    expect admin().get("{path}&team_id={west.id}").json_at("ending_pipeline") == "20.00"
    expect east.manager.client.get(path).json_at("ending_pipeline") == "100.00"
    expect east.manager.client.get("{path}&team_id={west.id}").status() == 404
    expect east.seller.client.get(path).status() == 403
  })
}

test "a report needs a quarter, and two days that are in order and have come" {
  with_server(() => {
    expect admin().get("/quarters/2027-Q5/changes?from=2027-03-01").status() == 404
    for days in [
      "", "from=2027-03-02", "from=2027-03-01&to=2027-03-02", "from=2027-02-02&to=2027-02-01",
      "from=0000-01-01",
    ] {
      expect admin().get("/quarters/2027-Q1/changes?{days}").status() == 400
    }

    for quarter in ["0001-Q1", "9999-Q4"] {
      expect admin().get("/quarters/{quarter}/changes?from=0001-01-01").int_at("changes.size") == 0
    }
  })
}

// Adds a deal at the first of the stages, and moves it through the others.
fn work_deal(owner: Person, stages: [Stage]) {
  deal = new_deal(owner, stages[0], 100, "2027-03-01")
  for stage in stages[1..] { _ = change(owner.client, deal, stage_field(stage)) }
}

test "win rates count each finished deal once at every stage that it was at" {
  with_server(() => {
    (east, west) = (add_team("east"), add_team("west"))
    work_deal(east.seller, [:qualified, :proposal, :qualified, :proposal, :won])
    work_deal(east.seller, [:qualified, :lost])
    work_deal(east.seller, [:proposal, :won, :negotiation])
    work_deal(west.seller, [:proposal, :lost])
    work_deal(west.seller, [:proposal, :lost])
    work_deal(west.seller, [:won])

    report = east.manager.client.get("/win-rates")
    expect report.int_at("teams.size") == 1
    expect report.json_at("teams.0.stages")
      == `[{"stage":"prospecting","win_rate":null},`
        + `{"stage":"qualified","win_rate":{"basis":"team","won":1,"finished":2,"rate":0.5000}},`
        + `{"stage":"proposal","win_rate":{"basis":"company","won":1,"finished":3,"rate":0.3333}},`
        + `{"stage":"negotiation","win_rate":null}]`
    expect report.json_at("company.2") == report.json_at("teams.0.stages.2")
    expect admin().get("/win-rates").json_at("teams.1.stages.2.win_rate")
      == `{"basis":"team","won":0,"finished":2,"rate":0.0000}`
  })
}

test "a past day's win rates leave out what finished later" {
  with_server(() => {
    seller = add_team("east").seller
    deal = new_deal(seller, :proposal, 100, "2027-03-01")
    skip_days(1)
    _ = change(seller.client, deal, `"stage":"won","close_on":"2027-03-01"`)
    expect admin().get("/win-rates").int_at("company.2.win_rate.won") == 1
    expect admin().get("/win-rates?as_of=2027-03-01").json_at("company.2.win_rate") == "null"
    expect admin().get("/win-rates?as_of=2027-03-03").status() == 400
  })
}

test "a single deal of 0.00 gives the company a win rate" {
  with_server(() => {
    seller = add_team("east").seller
    _ = change(seller.client, new_deal(seller, :proposal, 0, "2027-03-01"), `"stage":"won"`)
    expect rates_at(admin().get("/win-rates"), "company")[2] == "1 of 1"
  })
}

test "each team's open deals are weighted by its own rate or the company's" {
  with_server(() => {
    (east, west) = (add_team("east"), add_team("west"))
    work_deal(east.seller, [:proposal, :won])
    work_deal(east.seller, [:proposal, :lost])
    work_deal(west.seller, [:proposal, :lost])
    _ = new_deal(east.seller, :proposal, 1000, "2027-03-31")
    _ = new_deal(east.seller, :proposal, 5000, "2027-04-01")
    _ = new_deal(east.seller, :qualified, 40, "2027-01-01")
    _ = new_deal(west.seller, :proposal, 1000, "2027-03-31")

    report = admin().get("/quarters/2027-Q1/forecast")
    east_figures = `{"won":100.00,"pipeline":1040.00,"unrated":40.00,"forecast":600.00}`
    expect report.json_at("teams.0.figures") == east_figures
    expect report.json_at("teams.1.stages.2")
      == `{"stage":"proposal","pipeline":1000.00,`
        + `"win_rate":{"basis":"company","won":1,"finished":3,"rate":0.3333},"weighted":333.33}`
    expect report.json_at("total")
      == `{"won":100.00,"pipeline":2040.00,"unrated":40.00,"forecast":933.33}`
    expect east.manager.client.get("/quarters/2027-Q1/forecast").json_at("total") == east_figures
    expect admin().get("/quarters/2027-Q1/forecast?as_of=2027-02-28").json_at("total.pipeline")
      == "0.00"
  })
}
