// What the scenes share. A scene runs the real server beside an empty database, on a simulated
// network and a clock that starts on 2027-03-01.
import json
import keys { FakeKeys }
import sql
import server/db { Schema }
import server/scenarios { Reply, TestClient, as_user }
import server/test_db
import ./access { Role }
import ./database
import ./main
import ./terms { Money, Stage }

const admin_token: Str = "the admin's token for tests"

// The test database accepts any client, so its password is empty.
pub fn test_keys() -> FakeKeys {
  FakeKeys.with_keys([("DATABASE_URL", "".bytes), ("ADMIN_TOKEN", admin_token.bytes)])
}

// With a minimum of 2, a scene needs few deals to reach both sides of the fallback.
pub fn with_server(scene: fn()) { with_minimum(2, scene) }

pub fn with_minimum(finished_deals: Int, scene: fn()) {
  setting = "MIN_FINISHED_DEALS={finished_deals}"
  test_db.run(main.main, database.Migrations.steps, settings: [setting], scene)
}

pub fn with_token(name: Str, token: Str) -> TestClient {
  as_user(name).with_header("authorization", "Bearer {token}")
}

pub fn admin() -> TestClient { with_token("admin", admin_token) }

pub data Person { id: Int, client: TestClient }

pub fn add_person(name: Str, role: Role, team_id: Int) -> Person {
  body = json.object().put("name", name).put("role", role.name).put("team_id", team_id).finish()
  id = admin().post("/accounts", body).int_at("id")
  Person { id, client: with_token(name, admin().post("/accounts/{id}/token", "").text_at("token")) }
}

pub data SalesTeam { id: Int, manager: Person, seller: Person }

pub fn add_team(name: Str) -> SalesTeam {
  id = admin().post("/teams", json.object().put("name", name).finish()).int_at("id")
  manager = add_person("{name}-manager", :manager, id)
  SalesTeam { id, manager, seller: add_person("{name}-seller", :salesperson, id) }
}

pub fn new_deal(owner: Person, stage: Stage, amount: Money, close_on: Str) -> Int {
  body = json.object()
    .put("name", "{owner.client.name}'s deal")
    .put("stage", stage)
    .put("amount", amount)
    .put("close_on", close_on)
  owner.client.post("/deals", body.finish()).int_at("id")
}

// The director enters a deal with effect from `day`. Returns its path.
pub fn enter_on(
  day: Str,
  owner: Person,
  stage: Stage,
  amount: Money = 10_000,
  close_on: Str = "2026-12-15",
) -> Text {
  body = json.object()
    .put("name", "Acme")
    .put("owner_id", owner.id)
    .put("stage", stage)
    .put("amount", amount)
    .put("close_on", close_on)
    .put("effective_on", day)
  "/deals/{admin().post("/deals", body.finish()).int_at("id")}"
}

// The director changes a deal with effect from `day`. `fields` are the request's other members.
pub fn change_on(day: Str, path: Str, fields: Str) -> Reply {
  reply = admin().patch(path, "\{{fields},\"effective_on\":\"{day}\"}")
  expect reply.status() == 200
  reply
}

// The win rates at a `path` in a report of them, each as "1 of 2" or "none".
pub fn rates_at(report: Reply, path: Str) -> List<Text> {
  List.filled_by(report.int_at("{path}.size"), at => {
    rate = "{path}.{at}.win_rate"
    if report.json_at(rate) == "null" { return "none" }
    "{report.int_at("{rate}.won")} of {report.int_at("{rate}.finished")}"
  })
}

// Time passes quickest while the server is off.
pub fn skip_days(days: Int) {
  scenarios.kill()
  scenarios.wait(scenarios.day * days)
  scenarios.start([])
}

// Sends a statement straight to the scene's database.
pub fn is_refused(statement: sql.Statement) -> Bool {
  with db.Pool = db.new_pool(), db.Db = test_db.of_scene() {
    _ = db.execute(statement) catch _ { return true }
  }

  false
}
