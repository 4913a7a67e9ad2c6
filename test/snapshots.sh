#!/bin/sh
# Undoes a wrong promotion among 3 million members with the built program, $PROGRAM. It runs in an
# empty folder.
set -eu

store() { "$PROGRAM" members "$@"; }

awk 'BEGIN { for (n = 0; n < 3000000; n++) printf "%d member %d\n", 2 * n, n }' > friday
store init
sed 's/^/put /' friday | store run
store snapshot friday
[ "$(store snapshots)" = 'friday 0 B' ]

# The promotion spoils 30,000 records, and adds 500 cards.
{ seq 2000000 2 2059998; seq 2000001 2 2000999; } | sed 's/.*/put & spoiled/' | store run
store merge
store scan --at friday | cmp - friday

# The restore keeps a write that's in the log, and that's all that it puts in a new file.
store put 0 changed
sed '1s/.*/0 changed/' friday > expected
ls members/*.sorted > before
[ "$(store restore friday --from 2000000 --to 2059998)" = 'restored 2000000-2059998 from friday' ]
[ "$(wc -c < "$(ls members/*.sorted | comm -13 before -)")" -lt 100 ]
store scan | cmp - expected

# Restores of single cards cut the files into a thousand clips, which mustn't slow a scan much.
for card in $(seq 10000 10000 5000000); do store restore friday --from "$card" --to "$card"; done > /dev/null
timeout 30 "$PROGRAM" members scan | cmp - expected

# A scan that's stalled on its reader holds nobody up, and outlives its snapshot.
store scan --at friday | {
  read -r first
  store merge
  store drop friday
  echo "$first"
  cat
} | cmp - friday
[ -z "$(store snapshots)" ]
store scan | cmp - expected
