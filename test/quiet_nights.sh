#!/bin/sh
# Takes 200 nightly snapshots of 3 million members with the built program, $PROGRAM, while the ranges
# that a promotion left go quiet and are joined. It runs in an empty folder. An argument moves the
# promotion to that card.
set -eu

store() { "$PROGRAM" members "$@"; }

store init
seq 0 2999999 | awk '{ print "put", $1 * 7919 % 3000000, "Member, 0 points" }' | store run
seq 100000 |
  awk -v first="${1:-600000}" '{ print "get", $1 % 4 ? $1 * 7919 % 3000000 : first + $1 * 7919 % 300000 }' |
  store run > /dev/null
store merge

# Of each day's 2,000 puts, 50 are for the old members.
for day in $(seq 200); do
  seq $((day * 2000)) $((day * 2000 + 1999)) |
    awk '{ print "put", $1 % 40 ? 5000000 + $1 * 7919 % 10000 : $1 * 7919 % 3000000, "Member, 5 points" }' |
    store run
  store snapshot "night-$day"
done

size=$(du -sm members | cut -f1)
costly=$(store snapshots | awk '/MiB/ { count++ } END { print count + 0 }')
echo "the store takes $size MiB, and $costly nights hold 1 MiB or more"
[ "$size" -lt 250 ]
[ "$costly" -le 10 ]
