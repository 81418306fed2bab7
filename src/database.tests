import keys
import sql { Sql }
import server/scenarios
import server/test_db
import ./main
import ./scenes { admin }

with scenarios
with keys.Keys, keys.KeyChecks = scenes.test_keys()

const deals_before_handovers: Sql = """
  insert into team (name) values ('east'), ('west');
  insert into account (name, role, team_id) values ('ann', 'salesperson', 1), ('cy', 'salesperson', 2);
  insert into deal (team_id, owner_id) values (1, 2), (2, 3);
  insert into deal_version (deal_id, version, effective_on, changed_by, name, stage, amount, close_on)
  values (1, 1, '2026-11-02', 1, 'Acme', 'proposal', 100, '2026-12-15'),
    (1, 2, '2026-11-03', 1, 'Acme', 'proposal', 80, '2026-12-15'),
    (2, 1, '2026-11-02', 1, 'Bolt', 'proposal', 7, '2026-12-15')
  """

test "versions that were saved without an owner get their deal's" {
  test_db.run(main.main, Migrations.steps[..10], inserts: [deals_before_handovers], () => {
    expect admin().patch("/deals/1", `{"amount":60}`).int_at("version") == 3
    kept = admin().get("/deals/1/history")
    expect List.filled_by(3, at => kept.int_at("items.{at}.owner_id")) == [2, 2, 2]
    expect admin().get("/deals/2/history").int_at("items.0.owner_id") == 3

    report = admin().get("/quarters/2026-Q4/forecast?as_of=2026-11-02")
    expect report.json_at("teams.0.figures.pipeline") == "100.00"
    expect report.json_at("teams.1.figures.pipeline") == "7.00"
    expect scenes.is_refused("update deal_version set amount = 1")
  })
}

const deals_with_mistyped_stages: Sql = """
  insert into team (name) values ('east');
  insert into account (name, role, team_id) values ('ann', 'salesperson', 1);
  insert into deal (team_id, owner_id) values (1, 2), (1, 2);
  insert into deal_version (deal_id, version, effective_on, changed_by, name, stage, amount, close_on)
  values (1, 1, '2026-11-02', 1, 'Acme', 'proposal', 100, '2026-12-15'),
    (1, 2, '2026-11-05', 1, 'Acme', 'negotiation', 100, '2026-12-15'),
    (1, 3, '2026-11-05', 1, 'Acme', 'qualified', 100, '2026-12-15'),
    (1, 4, '2026-11-05', 1, 'Acme', 'proposal', 100, '2026-12-15'),
    (1, 5, '2026-11-05', 1, 'Acme', 'won', 100, '2026-11-05'),
    (2, 1, '2026-11-02', 1, 'Acme', 'proposal', 100, '2026-12-15'),
    (2, 2, '2026-11-05', 1, 'Bolt', 'proposal', 100, '2026-12-15'),
    (2, 3, '2026-11-05', 1, 'Bolt', 'prospecting', 100, '2026-12-15'),
    (2, 4, '2026-11-06', 1, 'Bolt', 'lost', 100, '2026-12-15')
  """

fn stages_kept(id: Int) -> List<Text> {
  kept = admin().get("/deals/{id}/history")
  List.filled_by(kept.int_at("items.size"), at => kept.text_at("items.{at}.stage"))
}

test "a mistyped stage that an older build saved leaves the win rates, and stays in the history" {
  test_db.run(main.main, Migrations.steps[..10], inserts: [deals_with_mistyped_stages], () => {
    report = admin().get("/win-rates?as_of=2026-11-09")
    expect scenes.rates_at(report, "company") == ["0 of 1", "1 of 1", "1 of 2", "none"]
    expect stages_kept(1) == ["proposal", "negotiation", "qualified", "proposal", "won"]
    expect stages_kept(2) == ["proposal", "proposal", "prospecting", "lost"]
  })
}
