#!/bin/sh
# Gives the built program, $PROGRAM, more files than it may open. It runs in an empty folder.
set -eu
ulimit -n 1024

store() { "$PROGRAM" members "$@"; }
file_count() { ls members | grep -c sorted; }

# Make 64 ranges, each around a multiple of 100.
store init
seq 0 100 6300 | sed 's/^/get /' | store run > /dev/null
for step in 6400 3200 1600 800 400 200; do
  for card in $(seq 0 "$step" 6300); do store split "$card" > /dev/null; done
done

# Merging one range empties the log into all of them. The others' first files are missing until the
# end, so upkeep can't merge those ranges, and each ends up with 20 files.
mkdir missing
for round in $(seq 20); do
  seq "$round" 100 6399 | sed 's/.*/put & member &/' | tee -a load | store run 2>> warnings
  store merge 0
  if [ "$round" -eq 1 ]; then mv $(ls members/*.sorted | tail -n 63) missing; fi
done
mv missing/* members
[ "$(grep -c 'upkeep was put off' warnings)" -eq 11 ]
cut -d' ' -f2- load | sort -n > expected

# The store joins its quiet ranges, and the joined one refers to nearly all of the files.
yes 'get 6320' | head -n 300000 | store run > /dev/null
[ "$(file_count)" -eq 1261 ]
mv members crowded

for command in merge flush; do
  rm -rf members
  cp -R crowded members
  store "$command"
  [ "$(file_count)" -le 16 ]
  store scan | cmp - expected
done

# A restore checks every one of those files.
rm -rf members
mv crowded members
store snapshot crowded
store delete 101
store merge
[ "$(store get 101 --at crowded)" = 'member 101' ]
{ store scan --at crowded --to 3199; store scan --at crowded --from 3200; } | cmp - expected
store snapshots | grep -q '^crowded .* KiB$'
store restore crowded > /dev/null
store drop crowded
[ "$(file_count)" -eq 1261 ]
store merge
store scan | cmp - expected
