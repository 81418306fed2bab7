// How a scene is set. A scene runs the real server beside an empty database, on a simulated
// network and a clock that starts on 2027-03-01. replies.tests reads what the server sends back.
import json
import keys { FakeKeys }
import sql
import server/db { Schema }
import server/scenarios { Reply, TestClient, as_user }
import server/test_db
import ./access { Role }
import ./database
import ./main
import ./terms { Money, Stage }

const admin_token: Str = "the admin's token for tests"

// The test database accepts any client, so its password is empty.
pub fn test_keys() -> FakeKeys {
  FakeKeys.with_keys([("DATABASE_URL", "".bytes), ("ADMIN_TOKEN", admin_token.bytes)])
}

// With a minimum of 2, a scene needs few deals to reach both sides of the fallback.
pub fn with_server(scene: fn()) { with_minimum(2, scene) }

pub fn with_minimum(finished_deals: Int, scene: fn()) {
  setting = "MIN_FINISHED_DEALS={finished_deals}"
  test_db.run(main.main, database.Migrations.steps, settings: [setting], scene)
}

// Time passes quickest while the server is off.
pub fn skip_days(days: Int) {
  scenarios.kill()
  scenarios.wait(scenarios.day * days)
  scenarios.start([])
}

// Sends a statement straight to the scene's database.
pub fn is_refused(statement: sql.Statement) -> Bool {
  with db.Pool = db.new_pool(), db.Db = test_db.of_scene() {
    _ = db.execute(statement) catch _ { return true }
  }

  false
}

// ## People

pub fn with_token(name: Str, token: Str) -> TestClient {
  as_user(name).with_header("authorization", "Bearer {token}")
}

pub fn admin() -> TestClient { with_token("admin", admin_token) }

pub data Person { id: Int, team_id: Int, client: TestClient }

pub fn add_person(name: Str, role: Role, team_id: Int) -> Person {
  body = json.object().put("name", name).put("role", role.name).put("team_id", team_id).finish()
  id = admin().post("/accounts", body).int_at("id")
  token = admin().post("/accounts/{id}/token", "").text_at("token")
  Person { id, team_id, client: with_token(name, token) }
}

pub data SalesTeam { id: Int, manager: Person, seller: Person }

pub fn add_team(name: Str) -> SalesTeam {
  id = admin().post("/teams", json.object().put("name", name).finish()).int_at("id")
  manager = add_person("{name}-manager", :manager, id)
  SalesTeam { id, manager, seller: add_person("{name}-seller", :salesperson, id) }
}

// A, B and the manager are in East, which is team 1. C is in West.
pub data Cast { manager: Person, a: Person, b: Person, west_manager: Person, c: Person }

pub fn add_cast() -> Cast {
  (east, west) = (add_team("East"), add_team("West"))
  Cast {
    manager: east.manager,
    a: east.seller,
    b: add_person("b", :salesperson, east.id),
    west_manager: west.manager,
    c: west.seller,
  }
}

// ## Deals

// Every helper knows a deal by one of these.
pub type TestDeal { pub readonly id: Int, pub readonly path: Text }

pub fn TestDeal.new(id: Int) -> TestDeal { TestDeal { id, path: "/deals/{id}" } }

pub fn post_deal(by: TestClient, body: Str) -> TestDeal {
  reply = by.post("/deals", body)
  expect reply.status() == 201
  TestDeal(reply.int_at("id"))
}

// Its owner adds a deal today.
pub fn new_deal(
  owner: Person,
  stage: Stage,
  amount: Money,
  close_on: Str,
  name: Str? = none,
) -> TestDeal {
  body = json.object()
    .put("name", name else "{owner.client.name}'s deal")
    .put("stage", stage)
    .put("amount", amount)
    .put("close_on", close_on)
  post_deal(owner.client, body.finish())
}

// The director enters a deal with effect from `day`.
pub fn enter_on(
  day: Str,
  owner: Person,
  stage: Stage,
  amount: Money = 10_000,
  close_on: Str = "2026-12-15",
) -> TestDeal {
  body = json.object()
    .put("name", "Acme")
    .put("owner_id", owner.id)
    .put("stage", stage)
    .put("amount", amount)
    .put("close_on", close_on)
    .put("effective_on", day)
  post_deal(admin(), body.finish())
}

// Someone changes a deal today, which has to succeed. `fields` are the request's members.
pub fn change(by: TestClient, deal: TestDeal, fields: Str) -> Reply {
  reply = by.patch(deal.path, "\{{fields}}")
  expect reply.status() == 200
  reply
}

// The director changes a deal with effect from `day`, which has to succeed.
pub fn change_on(day: Str, deal: TestDeal, fields: Str) -> Reply {
  change(admin(), deal, "{fields},\"effective_on\":\"{day}\"")
}

pub fn stage_field(stage: Stage) -> Text { "\"stage\":\"{stage.name}\"" }
pub fn owner_field(owner: Person) -> Text { "\"owner_id\":{owner.id}" }

// The stages for generated steps. With only three, a deal often goes into and out of won.
pub table Mark | stage: Stage {
  proposal     | :proposal
  won          | :won
  lost         | :lost
}
