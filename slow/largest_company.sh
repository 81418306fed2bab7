#!/bin/sh
# Runs the two large scripts with 100,000 deals, the most that the service is meant for, each on a
# new database. Run it from the project's top, after `stet build`.
set -eu
unset DATABASE_URL
export DEALS=100000 PROGRAM="$PWD/tmp/main" PORT="${PORT:-8091}"
export URL="http://127.0.0.1:$PORT"
scratch=$(mktemp -d)
trap 'rm -rf "$scratch"' EXIT
for script in large_company large_handover; do
  DATA="$scratch/$script" kit/bin/with-database python3 "test/$script.py"
done
