#!/bin/sh
# Runs the built program, $PROGRAM, on a long simulation, a wide one, a long script and a large
# batch.
set -eu

"$PROGRAM" simulate --ticks 1000000 > long
grep -q '^  log/40000  ' long
grep -q 'recreated a cleared name; judged by a checkpoint; rejected' long
grep -q 'acknowledged; a spare copy arrived after clearing' long

# No write that was acknowledged or has a spare copy is reported lost, and none that was rejected or
# recreated a name is in the history.
awk '/^Uncertain writes/ { on = 1 } /^At the end/ { on = 0 }
  on && /^  log/ { won = /: in the history$/ }
  on && /^    / && (won ? /rejected|recreated/ : /acknowledged|spare copy/) { print; bad = 1 }
  END { exit bad }' long

"$PROGRAM" simulate --servers 1000 > wide
grep -q 'server1000' wide

awk 'BEGIN {
  print "take-over ann"
  for (i = 1; i <= 20000; i++) print "lose-reply ann\nwrite ann edit-" i
}' > script
"$PROGRAM" play - < script > played
grep -qF "log/20000  ann's batch [edit-20000]: in the history" played
grep -qF 'batches: 20000 acknowledged, 0 rejected' played
tr '\n' '\r' < script | "$PROGRAM" play - | cmp - played

# A batch of a million edits is printed whole, also after it has gone through a checkpoint.
awk 'BEGIN {
  for (i = 0; i < 1000000; i++) printf "%s#%d", i ? " " : "", int(i / 2) * 7 % 1000
}' > edits
printf 'checkpoint-every 2\ntake-over ann\nlose-reply ann\nwrite ann %s\n' "$(cat edits)" > script
"$PROGRAM" play script > played
sed -n "s/^  log\/1  ann's batch \[\(.*\)\].*/\1/p" played > printed
printf '%s\n%s\n' "$(cat edits)" "$(cat edits)" | cmp - printed
