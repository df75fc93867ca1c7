#!/bin/sh
# Runs the built program, $PROGRAM, on a long simulation, a wide one and a long script.
set -eu

"$PROGRAM" simulate --ticks 1000000 > long
grep -q '^  log/40000  ' long
grep -q 'recreated a cleared name; judged by a checkpoint; rejected' long
grep -q 'acknowledged; a spare copy arrived after clearing' long

# No write that was acknowledged or has a spare copy is reported lost, and none that was rejected or
# recreated a name is in the history.
awk '/^Uncertain writes/ { on = 1 } /^At the end/ { on = 0 }
  on && /^  log/ { won = /: in the history$/ }
  on && /^    / && (won ? /rejected|recreated/ : /acknowledged|spare copy/) { print; bad = 1 }
  END { exit bad }' long

"$PROGRAM" simulate --servers 1000 > wide
grep -q 'server1000' wide

awk 'BEGIN {
  print "take-over ann"
  for (i = 1; i <= 20000; i++) print "lose-reply ann\nwrite ann edit-" i
}' | "$PROGRAM" play - > played
grep -qF "log/20000  ann's batch [edit-20000]: in the history" played
grep -qF 'batches: 20000 acknowledged, 0 rejected' played
