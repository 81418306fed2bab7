import keys
import server/scenarios
import ./scenes { add_person, add_team, admin, new_deal, skip_days, with_server }

with scenarios
with keys.Keys, keys.KeyChecks = scenes.test_keys()

const path: Str = "/quarters/2027-Q1/forecast"

test "each manager's latest forecast is shown beside the service's" {
  with_server(() => {
    (east, _) = (add_team("east"), add_team("west"))
    deputy = add_person("deputy", :manager, east.id)
    _ = new_deal(east.seller, :won, 100, "2027-03-01")
    expect east.manager.client.post(path, `{"amount":500}`).status() == 201
    skip_days(1)
    _ = east.manager.client.post(path, `{"amount":400}`)
    _ = east.manager.client.post(path, `{"amount":350.50}`)
    _ = east.manager.client.post("/quarters/2027-Q2/forecast", `{"amount":9}`)
    _ = deputy.client.post(path, `{"amount":80}`)

    report = admin().get(path)
    expect report.json_at("teams.0.managers")
      == `[{"manager_id":2,"submitted_on":"2027-03-02","amount":350.50,"gap":250.50},`
        + `{"manager_id":6,"submitted_on":"2027-03-02","amount":80.00,"gap":-20.00}]`
    expect report.json_at("teams.1.managers") == "[]"
    expect admin().get("{path}?as_of=2027-03-01").json_at("teams.0.managers")
      == `[{"manager_id":2,"submitted_on":"2027-03-01","amount":500.00,"gap":400.00}]`
  })
}

test "only a manager submits a forecast, which can't be negative" {
  with_server(() => {
    east = add_team("east")
    expect east.seller.client.post(path, `{"amount":1}`).status() == 403
    expect admin().post(path, `{"amount":1}`).status() == 403
    expect east.manager.client.post(path, `{"amount":-1}`).status() == 400
    expect east.manager.client.post(path, `{"amount":92233720368547758.07}`).status() == 201
    expect admin().get(path).json_at("teams.0.managers.0.gap") == "92233720368547758.07"
  })
}

test "a manager's forecast stays after their token is revoked" {
  with_server(() => {
    manager = add_team("east").manager
    expect manager.client.post("/quarters/2027-Q1/forecast", `{"amount":500}`).status() == 201
    expect admin().delete("/accounts/{manager.id}/token").status() == 204
    expect admin().get("/quarters/2027-Q1/forecast").json_at("teams.0.managers.0.amount")
      == "500.00"
  })
}
