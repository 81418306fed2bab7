#!/usr/bin/env python3
"""Runs the built server with many people at work at once."""
import time
import urllib.error
from concurrent.futures import ThreadPoolExecutor, as_completed

from harness import call, running_server, slow_to_read


def check_simultaneous_changes():
    team = call("POST", "/teams", {"name": "busy"})["id"]
    owner = call("POST", "/accounts", {"name": "ann", "role": "salesperson", "team_id": team})["id"]
    new = {"name": "shared", "stage": "proposal", "amount": 0, "close_on": "2030-01-01"}
    deals = [call("POST", "/deals", {**new, "owner_id": owner})["id"] for _ in range(4)]
    amounts = range(1, 201)
    with ThreadPoolExecutor(16) as pool:
        list(pool.map(lambda n: call("PATCH", f"/deals/{deals[n % 4]}", {"amount": n}), amounts))

    kept = [v["amount"] for deal in deals for v in call("GET", f"/deals/{deal}/history")["items"][1:]]
    assert sorted(kept) == list(amounts), kept


def add_person(role, team):
    account = call("POST", "/accounts", {"name": role, "role": role, "team_id": team})["id"]
    return call("POST", f"/accounts/{account}/token")["token"]


def check_one_busy_manager():
    team = call("POST", "/teams", {"name": "impatient"})["id"]
    busy, other, seller = (add_person(role, team) for role in ["manager", "manager", "salesperson"])
    new = {"name": "urgent", "stage": "proposal", "amount": 1, "close_on": "2030-01-01"}
    with ThreadPoolExecutor(20) as pool:
        with slow_to_read("manager_forecast"):
            reports = [pool.submit(call, "GET", "/quarters/2030-Q1/forecast", token=busy) for _ in range(20)]
            time.sleep(1)
            call("POST", "/deals", new, token=seller, timeout=10)
            call("GET", "/win-rates", token=other, timeout=10)
            assert not any(report.done() for report in reports)

        assert all(report.result()["quarter"] == "2030-Q1" for report in reports)


# Each report reads the teams, and saving or showing a deal doesn't.
def check_many_busy_managers():
    team = call("POST", "/teams", {"name": "monday"})["id"]
    managers = [add_person("manager", team) for _ in range(50)] * 4
    seller = add_person("salesperson", team)
    new = {"name": "in no report", "stage": "proposal", "amount": 1, "close_on": "2031-01-01"}
    for path in [
        "/quarters/2030-Q1/changes?from=2026-01-01",
        "/win-rates",
        "/quarters/2030-Q1/forecast",
        "/quarters/2030-Q1/forecast/changes?from=2026-01-01",
    ]:
        with ThreadPoolExecutor(len(managers)) as pool:
            with slow_to_read("team"):
                reports = [pool.submit(call, "GET", path, token=manager) for manager in managers]
                time.sleep(1)
                deal = call("POST", "/deals", new, token=seller, timeout=10)["id"]
                assert call("GET", f"/deals/{deal}", token=seller, timeout=10)["version"] == 1
                assert not any(report.done() for report in reports)

            assert all(report.result() == reports[0].result() for report in reports)


def check_turn_never_comes():
    with ThreadPoolExecutor(3) as pool:
        with slow_to_read("team"):
            reports = [pool.submit(call, "GET", "/win-rates") for _ in range(3)]
            refusal = next(as_completed(reports)).exception()

    assert isinstance(refusal, urllib.error.HTTPError), refusal
    assert (refusal.code, refusal.headers["retry-after"]) == (503, "10"), refusal
    assert sum(report.exception() is None for report in reports) == 2


with running_server():
    check_simultaneous_changes()
    check_one_busy_manager()
    check_many_busy_managers()
    check_turn_never_comes()
