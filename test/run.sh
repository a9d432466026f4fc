#!/bin/sh
# Tests the built program, $PROGRAM, with no wiki. It runs in an empty folder.
set -eu

"$PROGRAM" --help | grep -q submit

# Eight bots submit at once, and none of their requests is lost.
for bot in 1 2 3 4 5 6 7 8; do
  seq 2000 | sed 's/.*/{"id":"&","bot":"'$bot'","rule":"r","page":"P&","action":"rename_link","from":"A","to":"B"}/' \
    | "$PROGRAM" submit queue > /dev/null &
done
wait
[ "$("$PROGRAM" report queue | sort -u | grep -c '"outcome":"waiting"')" = 16000 ]

# A report that can't be written ends with the exit code that README.md gives.
status=0
"$PROGRAM" report queue > /dev/full 2> /dev/null || status=$?
[ "$status" = 3 ]
