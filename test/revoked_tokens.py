#!/usr/bin/env python3
"""Ends a token while the built server is keeping its requests waiting."""
import time
from concurrent.futures import ThreadPoolExecutor

from harness import call, running_server, slow_to_read


def is_refused(request):
    return getattr(request.exception(), "code", None) == 401


# Two of the manager's reports have begun when the token ends, and the third is waiting for its turn.
def check_waiting_report(manager, new_deal):
    token = call("POST", f"/accounts/{manager}/token")["token"]
    with ThreadPoolExecutor(3) as pool:
        with slow_to_read("manager_forecast"):
            reports = [pool.submit(call, "GET", "/quarters/2030-Q1/forecast", token=token) for _ in range(3)]
            time.sleep(1)
            call("POST", f"/accounts/{manager}/token")
            call("POST", "/deals", new_deal)

    for report in reports:
        assert is_refused(report) or report.result()["total"]["pipeline"] == 0, report.result()["total"]


with running_server():
    team = call("POST", "/teams", {"name": "east"})["id"]
    manager = call("POST", "/accounts", {"name": "max", "role": "manager", "team_id": team})["id"]
    new_deal = {"name": "Acme", "stage": "proposal", "amount": 4242, "close_on": "2030-01-01", "owner_id": manager}
    check_waiting_report(manager, new_deal)
