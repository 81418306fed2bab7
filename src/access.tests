// Who can reach what. These tests find each route by themselves, even one that's added later.
import server/access_test { Customer }
import server/scenarios
import ./scenes { add_person, add_team, admin, new_deal, with_server }

with scenarios
with keys.Keys, keys.KeyChecks = scenes.test_keys()

fn set_up_team(name: Str) -> Customer {
  team = add_team(name)
  (manager, seller) = (team.manager.client, team.seller.client)
  id = new_deal(team.seller, :proposal, 100, "2027-03-20")
  _ = new_deal(team.seller, :won, 200, "2027-03-01")
  _ = admin().post("/accounts", json.object().put("name", "boss").put("role", "director").finish())
  _ = seller.patch("/deals/{id}", `{"amount":80}`)
  _ = manager.post("/quarters/2027-Q1/forecast", `{"amount":500}`)
  _ = manager.get("/quarters/2027-Q1/changes?from=2027-02-28&team_id={team.id}")
  _ = manager.get("/quarters/2027-Q1/forecast?team_id={team.id}")
  _ = manager.get("/win-rates?team_id={team.id}")
  for list in ["/accounts", "/deals", "/deals/{id}/history"] {
    _ = manager.get("{list}?after={manager.get("{list}?limit=1").text_at("next")}")
  }

  Customer {
    people: [manager, seller],
    staff: [admin()],
    staff_only: ["POST /teams", "POST /accounts", "/accounts/:id/token"],
    refused: [(seller, "/quarters/*"), (seller, "/win-rates")],
  }
}

test "each route keeps teams apart" {
  set_time_limit(5m)
  access_test.run(with_server, set_up_team)
}

fn with_one_team(scene: fn()) {
  with_server(() => {
    expect admin().post("/teams", `{"name":"east"}`).int_at("id") == 1
    scene()
  })
}

fn set_up_salesperson(name: Str) -> Customer {
  seller = add_person(name, :salesperson, 1)
  manager = add_person("{name}-manager", :manager, 1).client
  id = new_deal(seller, :proposal, 100, "2027-03-20")
  _ = new_deal(seller, :won, 200, "2027-03-01")
  _ = admin().post("/accounts", json.object().put("name", "boss").put("role", "director").finish())
  _ = seller.client.patch("/deals/{id}", `{"amount":80}`)
  _ = manager.post("/quarters/2027-Q1/forecast", `{"amount":500}`)
  for list in ["/deals", "/deals/{id}/history"] {
    _ = seller.client.get("{list}?after={seller.client.get("{list}?limit=1").text_at("next")}")
  }

  Customer {
    people: [seller.client],
    staff: [admin(), manager],
    staff_only: [
      "POST /teams", "POST /accounts", "/accounts/:id/token", "/quarters/*", "/win-rates",
    ],
  }
}

test "each route keeps two salespeople in one team apart" {
  set_time_limit(5m)
  access_test.run(with_one_team, set_up_salesperson)
}
