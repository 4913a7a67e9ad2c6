#!/bin/sh
# Takes a snapshot after each 2,000 puts with the built program, $PROGRAM, so that the log never
# fills. It runs in an empty folder.
set -eu
ulimit -n 1024

store() { "$PROGRAM" members "$@"; }

# 7919 has no factor in common with 400,000, so this writes each card once, out of order.
awk 'BEGIN { for (i = 0; i < 400000; i++) { n = i * 7919 % 400000; printf "put 634004%012d member %d\n", 250 * n, n } }' > load
split -l 2000 -a 3 -d load night-
store init
for night in night-*; do
  store run "$night"
  store snapshot "$night"
done

# A range's row has six words before its files.
store delete 0
store ranges | awk '/%/ && NF - 6 > 8 { print "too many files:", $0; exit 1 }'

records() { cut -d' ' -f2- "$@" | sort; }
records load > expected
store scan | cmp - expected
store scan --at night-199 | cmp - expected
records night-0* > expected
store scan --at night-099 | cmp - expected
