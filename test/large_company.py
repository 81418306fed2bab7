#!/usr/bin/env python3
"""Runs the built server on a large company's deals."""
import os
from decimal import Decimal

from harness import run_sql, running_server, timed_get

TEAMS = int(os.environ.get("TEAMS", 200))
DEALS = int(os.environ.get("DEALS", 50_000))
SMALL_TEAMS = 30_000
LARGEST_AMOUNT = 10_000_000_000


# Every deal has the longest name and the largest amount, and changes in three ways: it's pulled
# forward into 2026-Q1, it shrinks by a cent, and one in four is won. Another one in four is lost.
# The tables aren't analyzed, so the reports have to be quick just after an import.
def add_large_company():
    run_sql(f"""
        insert into team (id, name) select 100 + n, 'team ' || n from generate_series(0, {TEAMS - 1}) n;
        insert into account (id, name, role, team_id)
          select id, 'seller', 'salesperson', id from team where id >= 100;
        insert into deal (id, team_id, owner_id)
          select 100 + n, 100 + n / 4 % {TEAMS}, 100 + n / 4 % {TEAMS} from generate_series(0, {DEALS - 1}) n;
        insert into deal_version (deal_id, team_id, owner_id, version, effective_on, changed_by, name, stage, amount, close_on)
          select id, team_id, owner_id, 1, date '2026-01-05', 1, repeat('n', 200), 'proposal', {LARGEST_AMOUNT}, date '2026-04-01'
          from deal where id >= 100
          union all
          select id, team_id, owner_id, 2, date '2026-01-12', 1, repeat('n', 200),
            (array['won', 'lost', 'proposal', 'proposal'])[id % 4 + 1], {LARGEST_AMOUNT} - 0.01, date '2026-01-12'
          from deal where id >= 100;
        """)


def check_large_reports():
    amount = LARGEST_AMOUNT - Decimal("0.01")
    quarter_of_deals = DEALS // 4

    report = timed_get("/quarters/2026-Q1/changes?from=2026-01-05")
    assert report["starting_pipeline"] == 0
    assert report["ending_pipeline"] == 2 * quarter_of_deals * amount
    assert len(report["changes"]) == 7 * quarter_of_deals
    assert sum(change["amount"] for change in report["changes"]) == report["ending_pipeline"]

    rates = timed_get("/win-rates")
    assert rates["min_finished_deals"] == 10
    rate = rates["company"][2]["win_rate"]
    assert (rate["won"], rate["finished"]) == (quarter_of_deals, 2 * quarter_of_deals), rate

    total = timed_get("/quarters/2026-Q1/forecast")["total"]
    assert total["forecast"] == 2 * quarter_of_deals * amount, total

    assert len(timed_get("/deals")["items"]) == 100
    assert timed_get(f"/deals/{DEALS}")["version"] == 2


# Proposals have no rate on the 5th, so only the wins are listed, and the rest is the new rate.
def check_large_forecast_changes():
    sales = DEALS // 4 * (LARGEST_AMOUNT - Decimal("0.01"))
    report = timed_get("/quarters/2026-Q1/forecast/changes?from=2026-01-05")
    assert (report["starting_forecast"], report["ending_forecast"]) == (0, 2 * sales)
    assert {name: total for name, total in report["totals"].items() if total} == {"won": sales, "win_rates": sales}
    assert [change["deal_id"] for change in report["changes"]] == list(range(100, 500, 4))
    assert report["others"]["count"] == DEALS // 4 - 100

    # By the 12th the rate is a half, and then every open deal changes in three ways.
    run_sql(f"""
        insert into deal_version (deal_id, team_id, owner_id, version, effective_on, changed_by, name, stage, amount, close_on)
          select id, team_id, owner_id, 3, date '2026-04-02', 1, repeat('n', 200), 'won', {LARGEST_AMOUNT // 2}, date '2026-04-02'
          from deal where id >= 100 and id % 4 >= 2;
        """)
    report = timed_get("/quarters/2026-Q2/forecast/changes?from=2026-01-12&limit=10000")
    assert report["ending_forecast"] == DEALS // 2 * LARGEST_AMOUNT // 2
    assert (len(report["changes"]), report["others"]["count"]) == (10_000, 3 * DEALS // 2 - 10_000)
    listed = sum(change["amount"] for change in report["changes"] + report["rate_changes"])
    assert listed + report["others"]["amount"] + report["totals"]["rounding"] == report["ending_forecast"]
    assert report["totals"]["rounding"] == 0, report["totals"]


# In 2025, each has an open deal that's worth its id, and a finished one, which half of them won.
# Its manager expects all of the open one.
def add_small_teams():
    run_sql(f"""
        insert into team (id, name) select n, 'team ' || n from generate_series(1000001, {1000000 + SMALL_TEAMS}) n;
        insert into account (id, name, role, team_id) select id, 'boss', 'manager', id from team where id > 1000000;
        insert into deal (id, team_id, owner_id)
          select 2 * id + n, id, id from team, generate_series(0, 1) n where id > 1000000;
        insert into deal_version (deal_id, team_id, owner_id, version, effective_on, changed_by, name, stage, amount, close_on)
          select id, team_id, owner_id, 1, date '2025-01-05', 1, 'small', 'qualified', team_id, date '2025-01-05'
          from deal where team_id > 1000000
          union all
          select id, team_id, owner_id, 2, date '2025-01-12', 1, 'small', (array['won', 'lost'])[team_id % 2 + 1], 0, date '2025-01-05'
          from deal where team_id > 1000000 and id % 2 = 0;
        insert into manager_forecast (team_id, manager_id, quarter, submitted_on, amount)
          select id, id, '2025-Q1', date '2025-01-05', id from team where id > 1000000;
        """)


def check_reports_of_many_teams():
    rates = timed_get("/win-rates")["teams"][-SMALL_TEAMS:]
    expected = {"basis": "company", "won": SMALL_TEAMS // 2, "finished": SMALL_TEAMS, "rate": 0.5}
    assert [team["stages"][1]["win_rate"] for team in rates] == [expected] * SMALL_TEAMS

    forecasts = timed_get("/quarters/2025-Q1/forecast")["teams"][-SMALL_TEAMS:]
    for id, team in enumerate(forecasts, 1000001):
        half = Decimal(id) / 2
        assert team["figures"] == {"won": 0, "pipeline": id, "unrated": 0, "forecast": half}, team
        assert [(boss["manager_id"], boss["gap"]) for boss in team["managers"]] == [(id, half)], team

    # A deal that's won at 0.00 is only listed as resized, so each finished deal has one line.
    changes = timed_get("/quarters/2025-Q1/changes?from=2025-01-05")["changes"]
    assert [change["amount"] for change in changes] == list(range(-1000000 - SMALL_TEAMS, -1000000))

    # The finished deals had no rate on the first day and ended at 0.00, which leaves the new rate.
    report = timed_get("/quarters/2025-Q1/forecast/changes?from=2025-01-05")
    halves = [(id, Decimal(id) / 2) for id in range(1000001, 1000001 + SMALL_TEAMS)]
    assert [(line["team_id"], line["amount"]) for line in report["rate_changes"]] == halves
    assert [(team["team"]["id"], team["ending_forecast"]) for team in report["teams"][-SMALL_TEAMS:]] == halves


with running_server():
    add_large_company()
    check_large_reports()
    check_large_forecast_changes()
    add_small_teams()
    check_reports_of_many_teams()
