#!/usr/bin/env python3
"""Starts the built server with settings that it has to refuse."""
import os
import subprocess

from harness import TOKEN

usual = {name: value for name, value in os.environ.items() if name != "ADMIN_TOKEN"}
for blamed, settings in [
    ("ADMIN_TOKEN", {}),
    ("ADMIN_TOKEN", {"ADMIN_TOKEN": "x" * 15}),
    ("MIN_FINISHED_DEALS", {"ADMIN_TOKEN": TOKEN, "MIN_FINISHED_DEALS": "0"}),
]:
    ended = subprocess.run([os.environ["PROGRAM"]], env={**usual, **settings}, capture_output=True, text=True, timeout=60)
    assert ended.returncode == 2 and blamed in ended.stderr, ended
