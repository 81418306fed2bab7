// Putting a deal's stage right after a slip, through the server.
import keys
import server/scenarios
import ./scenes { add_team, admin, change_on, enter_on, with_server }

with scenarios
with keys.Keys, keys.KeyChecks = scenes.test_keys()

// ## Closing dates

test "a sale that's marked lost and put back that day stays in its quarter" {
  with_server(() => {
    seller = add_team("East").seller
    deal = enter_on("2026-11-02", seller, :proposal)
    _ = change_on("2026-11-05", deal, `"stage":"won"`)
    expect seller.client.patch(deal, `{"stage":"lost"}`).status() == 200
    restored = seller.client.patch(deal, `{"stage":"won"}`)
    expect restored.int_at("version") == 4 and restored.text_at("close_on") == "2026-11-05"

    report = admin().get("/quarters/2026-Q4/changes?from=2026-11-06")
    expect report.json_at("changes") == "[]"
    expect report.json_at("starting_sales") == "10000.00"
    expect report.json_at("ending_sales") == "10000.00"
  })
}

test "a proposal that's marked won and put back that day is due when it was" {
  with_server(() => {
    deal = enter_on("2026-11-02", add_team("East").seller, :proposal)
    _ = change_on("2026-11-05", deal, `"close_on":"2027-05-15"`)
    expect change_on("2026-11-06", deal, `"stage":"won"`).text_at("close_on") == "2026-11-06"
    _ = change_on("2026-11-06", deal, `"amount":9000`)
    restored = change_on("2026-11-06", deal, `"stage":"proposal"`)
    expect restored.int_at("version") == 5 and restored.json_at("amount") == "9000.00"
    expect restored.text_at("close_on") == "2027-05-15"

    report = admin().get("/quarters/2027-Q2/changes?from=2026-11-05&to=2026-11-09")
    expect report.int_at("changes.size") == 1 and report.text_at("changes.0.reason") == "resized"
    expect report.json_at("changes.0.amount") == "-1000.00"
  })
}

test "a deal that's won again on a later day closes then, and a date that's sent is taken" {
  with_server(() => {
    deal = enter_on("2026-11-02", add_team("East").seller, :proposal)
    _ = change_on("2026-11-05", deal, `"stage":"won"`)
    _ = change_on("2026-11-06", deal, `"stage":"lost"`)
    expect change_on("2026-11-07", deal, `"stage":"won"`).text_at("close_on") == "2026-11-07"
    reopened = change_on("2026-11-07", deal, `"stage":"proposal","close_on":"2027-02-01"`)
    expect reopened.text_at("close_on") == "2027-02-01"
  })
}

test "a deal that's entered as won keeps its date when it's reopened and won that day" {
  with_server(() => {
    deal = enter_on("2026-11-05", add_team("East").seller, :won, close_on: "2026-11-03")
    for stage in [`"stage":"proposal"`, `"stage":"won"`] {
      expect change_on("2026-11-05", deal, stage).text_at("close_on") == "2026-11-03"
    }
  })
}
