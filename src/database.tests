import keys
import sql { Sql }
import server/scenarios
import server/test_db
import ./main
import ./replies { history_of, rates_at }
import ./scenes { TestDeal, admin, change }

with scenarios
with keys.Keys, keys.KeyChecks = scenes.test_keys()

const deals_before_handovers: Sql = """
  insert into team (name) values ('east'), ('west');
  insert into account (name, role, team_id) values ('ann', 'salesperson', 1), ('cy', 'salesperson', 2);
  insert into deal (team_id, owner_id) values (1, 2), (2, 3);
  insert into deal_version (deal_id, version, effective_on, changed_by, name, stage, amount, close_on)
  values (1, 1, '2026-11-02', 1, 'Acme', 'proposal', 100, '2026-12-15'),
    (1, 2, '2026-11-03', 1, 'Acme', 'proposal', 80, '2026-12-15'),
    (2, 1, '2026-11-02', 1, 'Bolt', 'proposal', 7, '2026-12-15')
  """

test "versions that were saved without an owner get their deal's" {
  test_db.run(main.main, Migrations.steps[..10], inserts: [deals_before_handovers], () => {
    expect change(admin(), TestDeal(1), `"amount":60`).int_at("version") == 3
    expect history_of<Int>(admin(), TestDeal(1), "owner_id") == [2, 2, 2]
    expect history_of<Int>(admin(), TestDeal(2), "owner_id") == [3]

    report = admin().get("/quarters/2026-Q4/forecast?as_of=2026-11-02")
    expect report.json_at("teams.0.figures.pipeline") == "100.00"
    expect report.json_at("teams.1.figures.pipeline") == "7.00"
    expect scenes.is_refused("update deal_version set amount = 1")
  })
}

const deals_with_mistyped_stages: Sql = """
  insert into team (name) values ('east');
  insert into account (name, role, team_id) values ('ann', 'salesperson', 1);
  insert into deal (team_id, owner_id) values (1, 2), (1, 2);
  insert into deal_version (deal_id, version, effective_on, changed_by, name, stage, amount, close_on)
  values (1, 1, '2026-11-02', 1, 'Acme', 'proposal', 100, '2026-12-15'),
    (1, 2, '2026-11-05', 1, 'Acme', 'negotiation', 100, '2026-12-15'),
    (1, 3, '2026-11-05', 1, 'Acme', 'qualified', 100, '2026-12-15'),
    (1, 4, '2026-11-05', 1, 'Acme', 'proposal', 100, '2026-12-15'),
    (1, 5, '2026-11-05', 1, 'Acme', 'won', 100, '2026-11-05'),
    (2, 1, '2026-11-02', 1, 'Acme', 'proposal', 100, '2026-12-15'),
    (2, 2, '2026-11-05', 1, 'Bolt', 'proposal', 100, '2026-12-15'),
    (2, 3, '2026-11-05', 1, 'Bolt', 'prospecting', 100, '2026-12-15'),
    (2, 4, '2026-11-06', 1, 'Bolt', 'lost', 100, '2026-12-15')
  """

test "a mistyped stage that an older build saved leaves the win rates, and stays in the history" {
  test_db.run(main.main, Migrations.steps[..10], inserts: [deals_with_mistyped_stages], () => {
    report = admin().get("/win-rates?as_of=2026-11-09")
    expect rates_at(report, "company") == ["0 of 1", "1 of 1", "1 of 2", "none"]
    expect history_of<Text>(admin(), TestDeal(1), "stage")
      == ["proposal", "negotiation", "qualified", "proposal", "won"]
    expect history_of<Text>(admin(), TestDeal(2), "stage")
      == ["proposal", "proposal", "prospecting", "lost"]
  })
}
