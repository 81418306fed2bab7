#!/usr/bin/env python3
"""Ends a token while the built server is keeping its requests waiting."""
import contextlib
import time
from concurrent.futures import ThreadPoolExecutor

from harness import call, run_sql, running_server, slow_to_read


def is_refused(request):
    return getattr(request.exception(), "code", None) == 401


# Two of the manager's reports have begun when the token ends, and the third is waiting for its turn.
def check_waiting_report(manager, new_deal):
    token = call("POST", f"/accounts/{manager}/token")["token"]
    with ThreadPoolExecutor(3) as pool:
        with slow_to_read("manager_forecast"):
            reports = [pool.submit(call, "GET", "/quarters/2030-Q1/forecast", token=token) for _ in range(3)]
            time.sleep(1)
            call("POST", f"/accounts/{manager}/token")
            call("POST", "/deals", new_deal)

    for report in reports:
        assert is_refused(report) or report.result()["total"]["pipeline"] == 0, report.result()["total"]


# Until the block ends, a request can sign in, but can't begin a transaction. There can be 14 of those.
@contextlib.contextmanager
def no_free_connection():
    with ThreadPoolExecutor(14) as pool, slow_to_read("team"):
        for _ in range(14):
            pool.submit(call, "GET", "/teams")
        run_sql("""
            set statement_timeout = '20s';
            do $$ begin
              while (select count(*) from pg_locks l join pg_database d on d.oid = l.database
                     where datname = current_database() and not granted) < 14
              loop perform pg_sleep(0.05); end loop;
            end $$
            """)
        yield


def check_waiting_requests(account, requests):
    for new_hash in ["null", f"sha256('the next token of account {account}')"]:
        token = call("POST", f"/accounts/{account}/token")["token"]
        with ThreadPoolExecutor(len(requests)) as pool, no_free_connection():
            waiting = [pool.submit(call, *request, token=token) for request in requests]
            time.sleep(1)
            assert not any(reply.done() for reply in waiting)

            # Another copy of the server revokes the token, or replaces it.
            run_sql(f"update account set token_hash = {new_hash} where id = {account}")

        let_in = [request[:2] for request, reply in zip(requests, waiting) if not is_refused(reply)]
        assert not let_in, let_in


with running_server():
    team = call("POST", "/teams", {"name": "east"})["id"]
    manager = call("POST", "/accounts", {"name": "max", "role": "manager", "team_id": team})["id"]
    new_deal = {"name": "Acme", "stage": "proposal", "amount": 4242, "close_on": "2030-01-01", "owner_id": manager}
    check_waiting_report(manager, new_deal)

    director = call("POST", "/accounts", {"name": "dee", "role": "director"})["id"]
    check_waiting_requests(director, [
        ("POST", "/teams", {"name": "west"}),
        ("GET", "/teams"),
        ("POST", "/accounts", {"name": "friend", "role": "director"}),
        ("GET", "/accounts"),
        ("POST", f"/accounts/{director}/token"),
        ("DELETE", f"/accounts/{manager}/token"),
        ("POST", "/deals", new_deal),
        ("GET", "/deals"),
        ("GET", "/deals/1"),
        ("PATCH", "/deals/1", {"amount": 1}),
        ("GET", "/deals/1/history"),
        ("GET", "/quarters/2030-Q1/changes?from=2026-01-01"),
        ("GET", "/win-rates"),
        ("GET", "/quarters/2030-Q1/forecast"),
    ])
    check_waiting_requests(manager, [
        ("POST", "/quarters/2030-Q1/forecast", {"amount": 1}),
        ("GET", "/quarters/2030-Q1/forecast/changes?from=2026-01-01"),
    ])
