#!/bin/sh
# Runs commands of the built program, $PROGRAM, beside 16 workers that never pause. It runs in an
# empty folder.
set -eu

store() { timeout 15 "$PROGRAM" members "$@"; }

start_workers() {
  touch go
  for _ in $(seq 16); do
    timeout 60 sh -c 'while [ -e go ]; do "$@" || touch failed; done' - "$PROGRAM" members "$@" > /dev/null &
  done
  sleep 1
}

stop_workers() { rm -f go; wait; }
trap stop_workers EXIT

# Each command holds the store while it reads this log, which is nearly full.
store init
seq 40000 | sed 's/.*/put & Member, 5 points/' | store run

start_workers scan --from 5000 --to 5999
store put 1 Ada
[ "$(store get 1)" = Ada ]
stop_workers

start_workers put 2 Bob
[ "$(store scan --to 1)" = '1 Ada' ]
stop_workers
[ ! -e failed ]
