"""What the scripts share: running the built server, calling it and reaching its database."""
import contextlib
import json
import os
import subprocess
import time
import urllib.request
from decimal import Decimal

TOKEN = "the-admin-token-for-this-script"


def call(method, path, body=None, token=TOKEN, timeout=60):
    request = urllib.request.Request(
        os.environ["URL"] + path,
        data=None if body is None else json.dumps(body).encode(),
        headers={"authorization": f"Bearer {token}", "content-type": "application/json"},
        method=method,
    )
    with urllib.request.urlopen(request, timeout=timeout) as reply:
        return json.load(reply, parse_float=Decimal)


def timed_get(path):
    began = time.monotonic()
    reply = call("GET", path)
    print(f"{time.monotonic() - began:.2f} s  {path}", flush=True)
    return reply


def wait_until_up():
    for _ in range(300):
        try:
            return urllib.request.urlopen(os.environ["URL"] + "/healthz").close()
        except OSError:
            time.sleep(0.1)
    raise SystemExit("the server didn't start")


@contextlib.contextmanager
def running_server():
    server = subprocess.Popen([os.environ["PROGRAM"]], env={**os.environ, "ADMIN_TOKEN": TOKEN})
    try:
        wait_until_up()
        yield
    finally:
        server.terminate()
        server.wait()


def run_sql(statements):
    command = ["psql", "-q", "-v", "ON_ERROR_STOP=1", "--single-transaction", "-f", "-", os.environ["DATABASE_URL"]]
    subprocess.run(command, check=True, text=True, input=statements)


# Whatever reads the table waits until the block ends, as if it were a very large company's.
@contextlib.contextmanager
def slow_to_read(table):
    command = ["psql", "-qAt", "-v", "ON_ERROR_STOP=1", os.environ["DATABASE_URL"]]
    with subprocess.Popen(command, stdin=subprocess.PIPE, stdout=subprocess.PIPE, text=True) as psql:
        print(f"begin; lock table {table}; select 'locked';", file=psql.stdin, flush=True)
        assert psql.stdout.readline() == "locked\n"
        yield
