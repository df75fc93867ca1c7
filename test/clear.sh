#!/bin/sh
# Runs the built program, $PROGRAM, on scripts that clear many entries, or clear many times.
set -eu

# Plays a takeover and 19,999 writes, each followed by the step in $2, and then the step in $3.
# N in $2 is the number of entries so far. No batch may be lost, and the store has to end as in $4.
check_store() {
  awk -v interval="$1" -v each="$2" -v last="$3" 'BEGIN {
    print "checkpoint-every " interval "\ntake-over ann"
    for (i = 1; i < 20000; i++) {
      step = each
      sub(/N/, i + 1, step)
      print "write ann edit-" i "\n" step
    }
    print last
  }' > script
  timeout 60 "$PROGRAM" play script > played
  [ "$(grep -c "^  log/\([0-9]*\)  ann's batch \[edit-\1\]$" played)" = 19999 ]
  [ "$(tail -n 1 played)" = "  store: $4" ] || { echo "expected the store to be $4"; exit 1; }
}

check_store 20000 '' 'clear ann 19999' 'checkpoint/20000 log/19999'
check_store 1000000 '' 'clear ann 19999' 'checkpoint/20000 log/19999'
check_store 8 'clear ann N' '' 'checkpoint/20000'
