// The forecast changes report, through the server.
import keys
import server/scenarios { Reply }
import ./replies { forecast_changes, listed_changes, week }
import ./scenes { SalesTeam, add_team, admin, change_on, enter_on, stage_field, with_minimum }
import ./terms { Stage }

with scenarios
with keys.Keys, keys.KeyChecks = scenes.test_keys()

// East has won 4 of 5 at negotiation and 1 of 5 at qualified, as deals 1 to 10. West has none.
fn with_history(scene: fn(SalesTeam, SalesTeam)) {
  with_minimum(5, () => {
    (east, west) = (add_team("East"), add_team("West"))
    for (stage, wins) in [(Stage.negotiation, 4), (Stage.qualified, 1)] {
      for i in 0..5 {
        deal = enter_on("2026-09-01", east.seller, stage, 1000, "2026-09-01")
        _ = change_on("2026-09-01", deal, stage_field(if i < wins { :won } else { :lost }))
      }
    }

    scene(east, west)
  })
}

const total_names: List<Str> = [
  "added", "won", "lost", "resized", "postponed", "pulled_forward", "advanced", "moved_back",
  "win_rates", "rounding",
]

// The two forecasts, and the totals that aren't 0.00.
fn ends_and_totals(report: Reply, at: Str = "") -> Text {
  totals = total_names
    .map(name => ", {name} {report.json_at("{at}totals.{name}")}")
    .filter(total => not total.ends_with(" 0.00"))
  "{report.json_at("{at}starting_forecast")} to {report.json_at("{at}ending_forecast")}"
    + totals.join("")
}

test "a deal that slips a stage explains the forecast's fall" {
  with_history((east, _) => {
    deal = enter_on("2026-11-02", east.seller, :negotiation, 100_000)
    _ = change_on("2026-11-05", deal, `"stage":"qualified"`)
    figures = (
      `"starting_forecast":80000.00,"ending_forecast":20000.00,"totals":{`
        + `"added":0.00,"won":0.00,"lost":0.00,"resized":0.00,"postponed":0.00,`
        + `"pulled_forward":0.00,"advanced":0.00,"moved_back":-60000.00,`
        + `"win_rates":0.00,"rounding":0.00}`
    )
    zeros = figures.replace("80000", "0").replace("20000", "0").replace("-60000", "0")
    expect forecast_changes(admin()).body
      == `{"quarter":"2026-Q4","from":"2026-11-02","to":"2026-11-09",`
        + figures
        + `,"teams":[{"team":{"id":1,"name":"East"},`
        + figures
        + `},{"team":{"id":2,"name":"West"},`
        + zeros
        + `}],"changes":[{"reason":"moved_back","amount":-60000.00,`
        + `"deal_id":11,"team_id":1,"owner_id":3,"name":"Acme",`
        + `"before":{"stage":"negotiation","amount":100000.00,"close_on":"2026-12-15"},`
        + `"after":{"stage":"qualified","amount":100000.00,"close_on":"2026-12-15"}}],`
        + `"others":{"count":0,"amount":0.00},"rate_changes":[]}`
  })
}

test "a deal that changed in three ways has three lines, and a limit doesn't alter the totals" {
  with_history((east, _) => {
    deal = enter_on("2026-11-02", east.seller, :qualified, 10_000, "2027-01-15")
    _ = change_on(
      "2026-11-05",
      deal,
      `"stage":"negotiation","amount":15000,"close_on":"2026-12-15"`,
    )
    whole = forecast_changes(admin())
    expect ends_and_totals(whole)
      == "0.00 to 12000.00, resized 1000.00, pulled_forward 2000.00, advanced 9000.00"
    expect listed_changes(whole)
      == ["11 advanced 9000.00", "11 pulled_forward 2000.00", "11 resized 1000.00"]
    expect whole.json_at("rate_changes") == "[]"

    cut = forecast_changes(admin(), "{week}&limit=1")
    expect listed_changes(cut) == ["11 advanced 9000.00"]
      and ends_and_totals(cut) == ends_and_totals(whole)
    expect cut.json_at("others") == `{"count":2,"amount":3000.00}`

    next = forecast_changes(admin(), quarter: "2027-Q1")
    expect ends_and_totals(next) == "2000.00 to 0.00, pulled_forward -2000.00"
    expect listed_changes(next) == ["11 pulled_forward -2000.00"]
  })
}

test "a win raises the forecast, and the rate of the deals that are left" {
  with_history((east, _) => {
    deal = enter_on("2026-11-02", east.seller, :negotiation, 50_000)
    _ = change_on("2026-11-05", deal, `"stage":"won"`)
    _ = enter_on("2026-11-02", east.seller, :negotiation, 30_000)
    report = forecast_changes(admin())
    expect ends_and_totals(report) == "64000.00 to 75000.00, won 10000.00, win_rates 1000.00"
    expect listed_changes(report) == ["11 won 10000.00"]
    expect report.json_at("rate_changes")
      == `[{"team_id":1,"stage":"negotiation","pipeline":30000.00,"amount":1000.00,`
        + `"before":{"basis":"team","won":4,"finished":5,"rate":0.8000},`
        + `"after":{"basis":"team","won":5,"finished":6,"rate":0.8333}}]`
  })
}

test "another team's loss reaches a manager only as a change in the company's rate" {
  with_history((east, west) => {
    _ = enter_on("2026-11-02", west.seller, :negotiation, 60_000)
    deal = enter_on("2026-11-02", east.seller, :negotiation, 10_000)
    _ = change_on("2026-11-05", deal, `"stage":"lost","amount":7000`)
    own = forecast_changes(west.manager.client)
    expect ends_and_totals(own) == "48000.00 to 40000.00, win_rates -8000.00"
      and listed_changes(own).is_empty()
    expect own.int_at("teams.size") == 1 and own.text_at("teams.0.team.name") == "West"
    expect own.json_at("rate_changes")
      == `[{"team_id":2,"stage":"negotiation","pipeline":60000.00,"amount":-8000.00,`
        + `"before":{"basis":"company","won":4,"finished":5,"rate":0.8000},`
        + `"after":{"basis":"company","won":4,"finished":6,"rate":0.6667}}]`

    all = forecast_changes(admin())
    expect ends_and_totals(all) == "56000.00 to 40000.00, lost -8000.00, win_rates -8000.00"
    expect ends_and_totals(all, "teams.0.") == "8000.00 to 0.00, lost -8000.00"
    expect listed_changes(all) == ["12 lost -8000.00"]
    expect all.json_at("rate_changes") == own.json_at("rate_changes")
  })
}

test "a stage that had no rate is worth nothing, until the rate's own line" {
  with_history((east, _) => {
    advanced = enter_on("2026-11-02", east.seller, :qualified, 5000)
    _ = change_on("2026-11-05", advanced, `"stage":"proposal"`)
    won = enter_on("2026-11-03", east.seller, :proposal, 2000)
    _ = change_on("2026-11-05", won, `"stage":"won"`)
    report = forecast_changes(admin())
    expect ends_and_totals(report)
      == "1000.00 to 7000.00, won 2000.00, advanced -1000.00, win_rates 5000.00"
    expect listed_changes(report) == ["12 won 2000.00", "11 advanced -1000.00"]
    expect report.json_at("rate_changes")
      == `[{"team_id":1,"stage":"proposal","pipeline":5000.00,"amount":5000.00,"before":null,`
        + `"after":{"basis":"company","won":1,"finished":1,"rate":1.0000}}]`
  })
}

test "each line is rounded by itself, and what's left over is rounding" {
  with_history((east, _) => {
    for _ in 0..3 { _ = enter_on("2026-11-05", east.seller, :qualified, 100.03) }
    report = forecast_changes(admin())
    expect ends_and_totals(report) == "0.00 to 60.02, added 60.03, rounding -0.01"
    expect listed_changes(report) == ["11 added 20.01", "12 added 20.01", "13 added 20.01"]
    expect report.json_at("rate_changes") == "[]"
  })
}

test "a win that's reopened has moved back" {
  with_history((east, _) => {
    deal = enter_on("2026-11-02", east.seller, :won, 20_000, "2026-10-20")
    _ = change_on("2026-11-05", deal, `"stage":"negotiation","close_on":"2026-12-15"`)
    report = forecast_changes(admin())
    expect ends_and_totals(report) == "20000.00 to 16000.00, moved_back -4000.00"
    expect listed_changes(report) == ["11 moved_back -4000.00"]
      and report.json_at("rate_changes") == "[]"
  })
}

test "the report needs a leader, their own team, two days in order and a limit in range" {
  with_history((east, west) => {
    deal = enter_on("2026-11-02", east.seller, :negotiation, 100_000)
    _ = change_on("2026-11-05", deal, `"stage":"qualified"`)
    expect forecast_changes(east.seller.client).status() == 403
    expect forecast_changes(west.manager.client, "{week}&team_id={east.id}").status() == 404
    for query in [
      "to=2026-11-09",
      "from=2026-11-10&to=2026-11-09",
      "from=2026-11-02&to=2027-03-02",
      "{week}&limit=0",
      "{week}&limit=10001",
    ] {
      expect forecast_changes(admin(), query).status() == 400
    }

    expect forecast_changes(admin(), "from=2026-11-02&limit=10000").text_at("to") == "2027-03-01"
    same_day = forecast_changes(admin(), "from=2026-11-09&to=2026-11-09")
    expect ends_and_totals(same_day) == "20000.00 to 20000.00"
      and listed_changes(same_day).is_empty()
    expect same_day.json_at("rate_changes") == "[]"
  })
}

test "changes of equal size go by deal id and then by step, whatever their team or sign" {
  with_history((east, west) => {
    grown = enter_on("2026-11-02", west.seller, :qualified, 100)
    _ = change_on("2026-11-05", grown, `"amount":200`)
    emptied = enter_on("2026-11-02", east.seller, :negotiation, 25, "2027-01-15")
    _ = change_on("2026-11-05", emptied, `"amount":0,"close_on":"2026-12-15"`)
    won = enter_on("2026-11-02", east.seller, :negotiation, 75)
    _ = change_on("2026-11-05", won, `"amount":100,"stage":"won"`)
    expect listed_changes(forecast_changes(admin())) == [
      "11 resized 20.00",
      "12 pulled_forward 20.00",
      "12 resized -20.00",
      "13 resized 20.00",
      "13 won 20.00",
    ]
  })
}
