// Who can reach what. These tests find each route by themselves, even one that's added later.
import server/access_test { Customer }
import server/scenarios { Reply }
import server/two_worlds
import ./scenes {
  Person, SalesTeam, add_person, add_team, admin, change, new_deal, owner_field, stage_field,
  with_server,
}
import ./terms { Money, Stage }

with scenarios
with keys.Keys, keys.KeyChecks = scenes.test_keys()

fn set_up_team(name: Str) -> Customer {
  team = add_team(name)
  (manager, seller) = (team.manager.client, team.seller.client)
  deal = new_deal(team.seller, :proposal, 100, "2027-03-20")
  _ = new_deal(team.seller, :won, 200, "2027-03-01")
  _ = admin().post("/accounts", json.object().put("name", "boss").put("role", "director").finish())
  _ = seller.patch(deal.path, `{"amount":80}`)
  _ = manager.post("/quarters/2027-Q1/forecast", `{"amount":500}`)
  _ = manager.get("/quarters/2027-Q1/changes?from=2027-02-28&team_id={team.id}")
  _ = manager.get("/quarters/2027-Q1/forecast?team_id={team.id}")
  _ = manager.get("/quarters/2027-Q1/forecast/changes?from=2027-02-28&team_id={team.id}")
  _ = manager.get("/win-rates?team_id={team.id}")
  for list in ["/accounts", "/deals", "{deal.path}/history"] {
    _ = manager.get("{list}?after={manager.get("{list}?limit=1").text_at("next")}")
  }

  Customer {
    people: [manager, seller],
    staff: [admin()],
    staff_only: ["POST /teams", "POST /accounts", "/accounts/:id/token"],
    refused: [(seller, "/quarters/*"), (seller, "/win-rates")],
  }
}

test "each route keeps teams apart" {
  set_time_limit(5m)
  access_test.run(with_server, set_up_team)
}

fn with_one_team(scene: fn()) {
  with_server(() => {
    expect admin().post("/teams", `{"name":"east"}`).int_at("id") == 1
    scene()
  })
}

fn set_up_salesperson(name: Str) -> Customer {
  seller = add_person(name, :salesperson, 1)
  manager = add_person("{name}-manager", :manager, 1).client
  deal = new_deal(seller, :proposal, 100, "2027-03-20")
  _ = new_deal(seller, :won, 200, "2027-03-01")
  _ = admin().post("/accounts", json.object().put("name", "boss").put("role", "director").finish())
  _ = seller.client.patch(deal.path, `{"amount":80}`)
  _ = manager.post("/quarters/2027-Q1/forecast", `{"amount":500}`)
  for list in ["/deals", "{deal.path}/history"] {
    _ = seller.client.get("{list}?after={seller.client.get("{list}?limit=1").text_at("next")}")
  }

  Customer {
    people: [seller.client],
    staff: [admin(), manager],
    staff_only: [
      "POST /teams", "POST /accounts", "/accounts/:id/token", "/quarters/*", "/win-rates",
    ],
  }
}

test "each route keeps two salespeople in one team apart" {
  set_time_limit(5m)
  access_test.run(with_one_team, set_up_salesperson)
}

// ## Hidden data
// Each of these plays a scene twice, with different secrets, and compares what outsiders are sent.

// With one finished deal, the team falls back on the company's win rate, which is where other
// teams' deals come closest to its reports.
fn add_small_team(name: Str) -> SalesTeam {
  team = add_team(name)
  finished = new_deal(team.seller, :proposal, 100, "2027-03-20")
  _ = change(team.seller.client, finished, `"stage":"lost"`)
  _ = new_deal(team.seller, :proposal, 900, "2027-03-20")
  expect team.manager.client.post("/quarters/2027-Q1/forecast", `{"amount":500}`).status() == 201
  team
}

fn report_paths(teams: [SalesTeam], from: Str = "2027-02-28") -> List<Text> {
  queries: List<Text> = [""] + teams.map(team => "team_id={team.id}")
  queries.flat_map(query => [
    "/quarters/2027-Q1/changes?from={from}&{query}",
    "/quarters/2027-Q1/forecast?{query}",
    "/quarters/2027-Q1/forecast/changes?from={from}&{query}",
    "/win-rates?{query}",
  ])
}

fn propose_and_move(owner: Person, name: Str, amount: Money, stage: Stage) -> Reply {
  change(owner.client, new_deal(owner, :proposal, amount, "2027-03-20", name), stage_field(stage))
}

// It always wins one deal and loses one, since every manager may see the company's counts.
fn do_business(team: SalesTeam, name: Str, amount: Money, open_stage: Stage) -> Reply {
  submission = json.object().put("amount", amount * 3).finish()
  expect team.manager.client.post("/quarters/2027-Q1/forecast", submission).status() == 201
  _ = propose_and_move(team.seller, "{name} tools", amount + 1, :won)
  _ = propose_and_move(team.manager, "{name} parts", amount + 2, :lost)
  propose_and_move(team.seller, name, amount, open_stage)
}

test "a team's replies are the same whatever another's amounts, deal names and forecasts are" {
  set_time_limit(5m)
  two_worlds.run(with_server, worlds => {
    (east, west) = (add_small_team("east"), add_team("west"))
    _ = worlds.secretly_either(
      owner: west.manager.client,
      outsiders: [east.manager.client, east.seller.client],
      () => do_business(west, "Acme", 7000, :negotiation),
      () => do_business(west, "Bolt", 0, :qualified),
    )
    worlds.also_get(report_paths([east, west]))
  })
}

test "a team's replies are the same whatever becomes of a deal that it handed over" {
  set_time_limit(5m)
  two_worlds.run(with_server, worlds => {
    (east, west) = (add_team("east"), add_team("west"))
    _ = propose_and_move(east.seller, "Acme", 100, :won)
    deal = new_deal(east.seller, :proposal, 900, "2027-03-20")
    scenes.skip_days(1)
    _ = change(admin(), deal, owner_field(west.seller))
    _ = worlds.secretly_either(
      owner: west.seller.client,
      outsiders: [east.manager.client],
      () => change(west.seller.client, deal, `"name":"Bolt","amount":7000,"stage":"negotiation"`),
      () => change(west.seller.client, deal, `"close_on":"2027-04-02"`),
    )
    worlds.also_get(report_paths([east]) + report_paths([east], "2027-03-01"))
  })
}

test "a team's replies are the same whoever has a deal that left it" {
  set_time_limit(5m)
  two_worlds.run(with_server, worlds => {
    (east, west, north) = (add_team("east"), add_team("west"), add_team("north"))
    _ = propose_and_move(east.seller, "Acme", 100, :won)
    deal = new_deal(east.seller, :proposal, 900, "2027-03-20")
    scenes.skip_days(1)
    _ = worlds.secretly_either(
      owner: admin(),
      outsiders: [east.manager.client],
      () => change(admin(), deal, owner_field(west.seller)),
      () => change(admin(), deal, owner_field(north.seller)),
    )
    worlds.also_get(report_paths([east]) + report_paths([east], "2027-03-01"))
  })
}

test "a salesperson's replies are the same whatever happens to a colleague's deal" {
  set_time_limit(5m)
  two_worlds.run(with_server, worlds => {
    east = add_small_team("east")
    colleague = add_person("colleague", :salesperson, east.id)
    _ = worlds.secretly_either(
      owner: colleague.client,
      outsiders: [east.seller.client],
      () => propose_and_move(colleague, "Acme", 7000, :won),
      () => propose_and_move(colleague, "Bolt", 30, :proposal),
    )
    worlds.also_get(report_paths([east]))
  })
}

// The exception is because deals are numbered in order, across the company.
test "only a new deal's id shows that a deal exists out of one's reach" {
  set_time_limit(5m)
  two_worlds.run(
    with_server,
    worlds => {
      (east, west) = (add_small_team("east"), add_small_team("west"))
      colleague = add_person("colleague", :salesperson, east.id)
      _ = worlds.secretly(
        owner: colleague.client,
        outsiders: [east.seller.client, west.manager.client],
        () => propose_and_move(colleague, "Acme", 7000, :negotiation),
      )
      worlds.also_get(report_paths([east, west]))
    },
    except: ["POST /deals"],
  )
}
