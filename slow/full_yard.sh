#!/bin/bash
# Runs the load tests with 200 parts on each of the 10,000 cars, and times the whole of each list.
# That can take over a minute, so the gate leaves it out.
set -e
cd "$(dirname "$0")/.."
project=$PWD
stet build

folder=$(mktemp -d)
trap 'rm -rf "$folder"' EXIT
cd "$folder"
for script in load.py load_jobs.py load_lists.py; do
  rm -rf data
  FULL_CARS=10000 PERCENT=100 PROGRAM=$project/tmp/main PORT=${PORT:-7001} \
    python3 "$project/test/$script"
done
