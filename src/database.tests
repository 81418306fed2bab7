import keys
import sql { Sql }
import server/scenarios
import server/test_db
import ./main
import ./scenes { admin }

with scenarios
with keys.Keys, keys.KeyChecks = scenes.test_keys()

const deals_before_handovers: Sql = """
  insert into team (name) values ('east'), ('west');
  insert into account (name, role, team_id) values ('ann', 'salesperson', 1), ('cy', 'salesperson', 2);
  insert into deal (team_id, owner_id) values (1, 2), (2, 3);
  insert into deal_version (deal_id, version, effective_on, changed_by, name, stage, amount, close_on)
  values (1, 1, '2026-11-02', 1, 'Acme', 'proposal', 100, '2026-12-15'),
    (1, 2, '2026-11-03', 1, 'Acme', 'proposal', 80, '2026-12-15'),
    (2, 1, '2026-11-02', 1, 'Bolt', 'proposal', 7, '2026-12-15')
  """

test "versions that were saved without an owner get their deal's" {
  test_db.run(main.main, Migrations.steps[..10], inserts: [deals_before_handovers], () => {
    expect admin().patch("/deals/1", `{"amount":60}`).int_at("version") == 3
    kept = admin().get("/deals/1/history")
    expect List.filled_by(3, at => kept.int_at("items.{at}.owner_id")) == [2, 2, 2]
    expect admin().get("/deals/2/history").int_at("items.0.owner_id") == 3

    report = admin().get("/quarters/2026-Q4/forecast?as_of=2026-11-02")
    expect report.json_at("teams.0.figures.pipeline") == "100.00"
    expect report.json_at("teams.1.figures.pipeline") == "7.00"
    expect scenes.is_refused("update deal_version set amount = 1")
  })
}
