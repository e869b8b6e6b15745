#!/bin/bash
# Runs the load tests with 200 parts on each of the 10,000 cars, and times the whole of each list.
# That can take over a minute, so the gate leaves it out.
set -e
cd "$(dirname "$0")/.."
project=$PWD
stet build

folder=$(mktemp -d)
trap 'rm -rf "$folder"' EXIT
cd "$folder"
export FULL_CARS=10000 PERCENT=100 PROGRAM=$project/tmp/main PORT=${PORT:-7001}

run() {
  rm -rf data
  python3 "$project/test/$1"
}

run load.py
run load_jobs.py
JOBS=0 run load_lists.py
run load_lists.py
