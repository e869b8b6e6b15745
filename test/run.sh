#!/bin/bash
# Runs the built server on real sockets and a real disk, through a kill and a shutdown.
# The test runner sets PROGRAM and PORT.
set -e
trap 'kill "$pid" 2> /dev/null || true' EXIT

export OFFICE_TOKENS=office:token-for-tests-office PULLER_TOKENS=ann:token-for-tests-ann

start_server() {
  "$PROGRAM" --listen "127.0.0.1:$PORT" &
  pid=$!
  for _ in $(seq 300); do
    (exec 3<> "/dev/tcp/127.0.0.1/$PORT") 2> /dev/null && break
    sleep 0.1
  done
  exec {office}<> "/dev/tcp/127.0.0.1/$PORT" {ann}<> "/dev/tcp/127.0.0.1/$PORT"
  ask "$office" 'AUTH token-for-tests-office' OK
  ask "$ann" 'AUTH token-for-tests-ann' OK
}

# ask CONNECTION REQUEST LINE...: fails unless the reply has those lines.
ask() {
  printf '%s\n' "$2" >&"$1"
  for expected in "${@:3}"; do
    read -r -t 20 line <&"$1" || line='no reply'
    [ "$line" = "$expected" ] || { echo "$2 gave '$line', and not '$expected'"; exit 1; }
  done
}

start_server
ask "$office" 'CAR c1 civic row-1' OK
ask "$office" 'PARTS c1 hood' OK
ask "$office" 'ORDER o1 hood civic' OK
ask "$ann" 'FETCH' 'OK 1' 'c1 civic row-1 hood o1'

kill -9 "$pid"
wait "$pid" 2> /dev/null || true
start_server
ask "$office" 'STATUS o1' 'OK sent c1'
ask "$ann" 'MISSING c1 hood' OK
ask "$office" 'UNFILLED' 'OK 1' 'o1 hood civic'

kill "$pid"
wait "$pid" || { echo "it didn't exit cleanly on SIGTERM"; exit 1; }
