#!/bin/sh
# Runs a million members through the built program, $PROGRAM. It runs in an empty folder.
set -eu

store() { "$PROGRAM" members "$@"; }
sorted_files() { cksum members/*.sorted; }
range_count() { store ranges | grep -c '%'; }

# 7919 has no factor in common with a million, so this writes each card once, out of order.
awk 'BEGIN { for (i = 0; i < 1000000; i++) { n = i * 7919 % 1000000; printf "put 634004%012d member %d\n", n, n } }' > load
awk 'BEGIN { for (n = 0; n < 1000000; n++) printf "634004%012d member %d\n", n, n }' > expected
store init
store run load
store scan | cmp - expected

# A promotion on a thousand cards gets ranges of its own, and rewrites nothing.
store merge
sorted_files > before
awk 'BEGIN { for (i = 0; i < 100000; i++) printf "get 634004%012d\n", 500000 + i * 7 % 1000 }' > gets
store run gets | sort -u > answers
sed -n 500001,501000p expected | cmp - answers
[ "$(store ranges | grep -c '634004000000500.*%')" -ge 4 ]
store ranges | grep -q 'SHARED FILE'
sorted_files | cmp - before

# Delete the first half of the promotion, merge only its start, and join everything again.
awk 'BEGIN { for (n = 500000; n < 500500; n++) printf "delete 634004%012d\n", n }' | store run
sed 500001,500500d expected > remaining
store merge 634004000000500300
while [ "$(range_count)" -gt 1 ]; do store join 0 > /dev/null; done
store scan | cmp - remaining

# A scan that's stalled on its reader holds nobody up, and outlives the files that it reads.
store scan | {
  read -r first
  store put 634004000000999999 changed
  store merge
  echo "$first"
  cat
} | cmp - remaining
[ "$(store get 634004000000999999)" = changed ]
[ "$(sorted_files | wc -l)" -eq 1 ]

# Both ends of a pipe can use the same store.
store scan | awk '{ print "delete", $1 }' | store run
store merge
[ -z "$(store scan)" ]
