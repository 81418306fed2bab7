#!/usr/bin/env python3
"""Runs the built server with many people at work at once, and then on a large company's deals."""
import os
import time
import urllib.error
from concurrent.futures import ThreadPoolExecutor, as_completed
from decimal import Decimal

from harness import call, run_sql, running_server, slow_to_read

TEAMS = int(os.environ.get("TEAMS", 200))
DEALS = int(os.environ.get("DEALS", 50_000))
SMALL_TEAMS = 30_000
LARGEST_AMOUNT = 10_000_000_000


def timed_get(path):
    began = time.monotonic()
    reply = call("GET", path)
    print(f"{time.monotonic() - began:.2f} s  {path}", flush=True)
    return reply


def check_simultaneous_changes():
    team = call("POST", "/teams", {"name": "busy"})["id"]
    owner = call("POST", "/accounts", {"name": "ann", "role": "salesperson", "team_id": team})["id"]
    new = {"name": "shared", "stage": "proposal", "amount": 0, "close_on": "2030-01-01"}
    deals = [call("POST", "/deals", {**new, "owner_id": owner})["id"] for _ in range(4)]
    amounts = range(1, 201)
    with ThreadPoolExecutor(16) as pool:
        list(pool.map(lambda n: call("PATCH", f"/deals/{deals[n % 4]}", {"amount": n}), amounts))

    kept = [v["amount"] for deal in deals for v in call("GET", f"/deals/{deal}/history")["items"][1:]]
    assert sorted(kept) == list(amounts), kept


def add_person(role, team):
    account = call("POST", "/accounts", {"name": role, "role": role, "team_id": team})["id"]
    return call("POST", f"/accounts/{account}/token")["token"]


def check_one_busy_manager():
    team = call("POST", "/teams", {"name": "impatient"})["id"]
    busy, other, seller = (add_person(role, team) for role in ["manager", "manager", "salesperson"])
    new = {"name": "urgent", "stage": "proposal", "amount": 1, "close_on": "2030-01-01"}
    with ThreadPoolExecutor(20) as pool:
        with slow_to_read("manager_forecast"):
            reports = [pool.submit(call, "GET", "/quarters/2030-Q1/forecast", token=busy) for _ in range(20)]
            time.sleep(1)
            call("POST", "/deals", new, token=seller, timeout=10)
            call("GET", "/win-rates", token=other, timeout=10)
            assert not any(report.done() for report in reports)

        assert all(report.result()["quarter"] == "2030-Q1" for report in reports)


# Each report reads the teams, and saving or showing a deal doesn't.
def check_many_busy_managers():
    team = call("POST", "/teams", {"name": "monday"})["id"]
    managers = [add_person("manager", team) for _ in range(50)] * 4
    seller = add_person("salesperson", team)
    new = {"name": "in no report", "stage": "proposal", "amount": 1, "close_on": "2031-01-01"}
    for path in ["/quarters/2030-Q1/changes?from=2026-01-01", "/win-rates", "/quarters/2030-Q1/forecast"]:
        with ThreadPoolExecutor(len(managers)) as pool:
            with slow_to_read("team"):
                reports = [pool.submit(call, "GET", path, token=manager) for manager in managers]
                time.sleep(1)
                deal = call("POST", "/deals", new, token=seller, timeout=10)["id"]
                assert call("GET", f"/deals/{deal}", token=seller, timeout=10)["version"] == 1
                assert not any(report.done() for report in reports)

            assert all(report.result() == reports[0].result() for report in reports)


def check_turn_never_comes():
    with ThreadPoolExecutor(3) as pool:
        with slow_to_read("team"):
            reports = [pool.submit(call, "GET", "/win-rates") for _ in range(3)]
            refusal = next(as_completed(reports)).exception()

    assert isinstance(refusal, urllib.error.HTTPError), refusal
    assert (refusal.code, refusal.headers["retry-after"]) == (503, "10"), refusal
    assert sum(report.exception() is None for report in reports) == 2


# Every deal has the longest name and the largest amount, and changes in three ways: it's pulled
# forward into 2026-Q1, it shrinks by a cent, and one in four is won. Another one in four is lost.
# The tables aren't analyzed, so the reports have to be quick just after an import.
def add_large_company():
    run_sql(f"""
        insert into team (id, name) select 100 + n, 'team ' || n from generate_series(0, {TEAMS - 1}) n;
        insert into account (id, name, role, team_id)
          select id, 'seller', 'salesperson', id from team where id >= 100;
        insert into deal (id, team_id, owner_id)
          select 100 + n, 100 + n / 4 % {TEAMS}, 100 + n / 4 % {TEAMS} from generate_series(0, {DEALS - 1}) n;
        insert into deal_version (deal_id, version, effective_on, changed_by, name, stage, amount, close_on)
          select id, 1, date '2026-01-05', 1, repeat('n', 200), 'proposal', {LARGEST_AMOUNT}, date '2026-04-01'
          from deal where id >= 100
          union all
          select id, 2, date '2026-01-12', 1, repeat('n', 200),
            (array['won', 'lost', 'proposal', 'proposal'])[id % 4 + 1], {LARGEST_AMOUNT} - 0.01, date '2026-01-12'
          from deal where id >= 100;
        """)


def check_large_reports():
    amount = LARGEST_AMOUNT - Decimal("0.01")
    quarter_of_deals = DEALS // 4

    report = timed_get("/quarters/2026-Q1/changes?from=2026-01-05")
    assert report["starting_pipeline"] == 0
    assert report["ending_pipeline"] == 2 * quarter_of_deals * amount
    assert len(report["changes"]) == 7 * quarter_of_deals
    assert sum(change["amount"] for change in report["changes"]) == report["ending_pipeline"]

    rates = timed_get("/win-rates")
    assert rates["min_finished_deals"] == 10
    rate = rates["company"][2]["win_rate"]
    assert (rate["won"], rate["finished"]) == (quarter_of_deals, 2 * quarter_of_deals), rate

    total = timed_get("/quarters/2026-Q1/forecast")["total"]
    assert total["forecast"] == 2 * quarter_of_deals * amount, total

    assert len(timed_get("/deals")["items"]) == 100
    assert timed_get(f"/deals/{DEALS}")["version"] == 2


# In 2025, each has an open deal that's worth its id, and a finished one, which half of them won.
# Its manager expects all of the open one.
def add_small_teams():
    run_sql(f"""
        insert into team (id, name) select n, 'team ' || n from generate_series(1000001, {1000000 + SMALL_TEAMS}) n;
        insert into account (id, name, role, team_id) select id, 'boss', 'manager', id from team where id > 1000000;
        insert into deal (id, team_id, owner_id)
          select 2 * id + n, id, id from team, generate_series(0, 1) n where id > 1000000;
        insert into deal_version (deal_id, version, effective_on, changed_by, name, stage, amount, close_on)
          select id, 1, date '2025-01-05', 1, 'small', 'qualified', team_id, date '2025-01-05'
          from deal where team_id > 1000000
          union all
          select id, 2, date '2025-01-12', 1, 'small', (array['won', 'lost'])[team_id % 2 + 1], 0, date '2025-01-05'
          from deal where team_id > 1000000 and id % 2 = 0;
        insert into manager_forecast (team_id, manager_id, quarter, submitted_on, amount)
          select id, id, '2025-Q1', date '2025-01-05', id from team where id > 1000000;
        """)


def check_reports_of_many_teams():
    rates = timed_get("/win-rates")["teams"][-SMALL_TEAMS:]
    expected = {"basis": "company", "won": SMALL_TEAMS // 2, "finished": SMALL_TEAMS, "rate": 0.5}
    assert [team["stages"][1]["win_rate"] for team in rates] == [expected] * SMALL_TEAMS

    forecasts = timed_get("/quarters/2025-Q1/forecast")["teams"][-SMALL_TEAMS:]
    for id, team in enumerate(forecasts, 1000001):
        half = Decimal(id) / 2
        assert team["figures"] == {"won": 0, "pipeline": id, "unrated": 0, "forecast": half}, team
        assert [(boss["manager_id"], boss["gap"]) for boss in team["managers"]] == [(id, half)], team

    # A deal that's won at 0.00 is only listed as resized, so each finished deal has one line.
    changes = timed_get("/quarters/2025-Q1/changes?from=2025-01-05")["changes"]
    assert [change["amount"] for change in changes] == list(range(-1000000 - SMALL_TEAMS, -1000000))


with running_server():
    check_simultaneous_changes()
    check_one_busy_manager()
    check_many_busy_managers()
    check_turn_never_comes()
    add_large_company()
    check_large_reports()
    add_small_teams()
    check_reports_of_many_teams()
