#!/usr/bin/env python3
"""Runs the built server on a large company whose deals have all changed teams."""
import os

from harness import call, run_sql, running_server, timed_get

TEAMS = 200
DEALS = int(os.environ.get("DEALS", 50_000))  # a multiple of TEAMS
LARGEST_AMOUNT = 10_000_000_000
HALF = LARGEST_AMOUNT // 2
COLUMNS = "deal_id, team_id, owner_id, version, effective_on, changed_by, name, stage, amount, close_on"


# Every deal is renamed, halved and handed to the next team. The first goes through the server.
def hand_over_every_deal():
    run_sql(f"""
        insert into team (id, name) select 100 + n, 'team ' || n from generate_series(0, {TEAMS - 1}) n;
        insert into account (id, name, role, team_id) select id, 'seller', 'salesperson', id from team;
        insert into deal (id, team_id, owner_id) values (100, 100, 100);
        insert into deal (id, team_id, owner_id, former_team_ids)
          select 100 + n, 100 + (n + 1) % {TEAMS}, 100 + (n + 1) % {TEAMS}, array[100 + n % {TEAMS}]
          from generate_series(1, {DEALS - 1}) n;
        insert into deal_version ({COLUMNS})
          select 100 + n, 100 + n % {TEAMS}, 100 + n % {TEAMS}, 1, date '2026-01-05', 1, repeat('n', 200), 'proposal', {LARGEST_AMOUNT}, date '2026-03-31'
          from generate_series(0, {DEALS - 1}) n
          union all
          select id, team_id, owner_id, 2, date '2026-01-12', 1, repeat('m', 200), 'proposal', {HALF}, date '2026-03-31'
          from deal where id > 100;
        """)
    call("PATCH", "/deals/100", {"owner_id": 101, "name": "m" * 200, "amount": HALF, "effective_on": "2026-01-12"})


# After this, the rate for proposals is 1 of 1.
def win_an_earlier_deal():
    day = "2025-12-01"
    deal = call("POST", "/deals", {"name": "won", "owner_id": 100, "stage": "proposal", "amount": 1, "close_on": day, "effective_on": day})
    call("PATCH", f"/deals/{deal['id']}", {"stage": "won", "effective_on": day})


def totals_of(path):
    return {reason: total for reason, total in timed_get(path)["totals"].items() if total}


def totals_for(deals):
    return {"handed_in": deals * LARGEST_AMOUNT, "handed_out": -deals * LARGEST_AMOUNT, "resized": -deals * HALF}


with running_server():
    hand_over_every_deal()
    win_an_earlier_deal()
    assert totals_of("/quarters/2026-Q1/changes?from=2026-01-05") == {"resized": -DEALS * HALF}
    assert totals_of("/quarters/2026-Q1/forecast/changes?from=2026-01-05&limit=10000") == totals_for(DEALS)
    for report in ["changes", "forecast/changes"]:
        assert totals_of(f"/quarters/2026-Q1/{report}?from=2026-01-05&team_id=100") == totals_for(DEALS // TEAMS)
