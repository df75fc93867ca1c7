#!/bin/sh
# Whatever a script leaves waiting, later steps mustn't get slower. Each of these takes the built
# program, $PROGRAM, about a second, and would take minutes if every step looked through the pile.
set -eu

# Plays the steps 200,000 times, with a new number for N each time, and looks for a text.
play_repeated() {
  awk -v steps="$1" 'BEGIN {
    print "checkpoint-every 200\ntake-over ann"
    gsub(/; /, "\n", steps)
    count = split(steps, parts, "N")
    for (i = 1; i <= 200000; i++) {
      for (j = 1; j < count; j++) printf "%s%d", parts[j], i
      print parts[count]
    }
  }' > script
  timeout 30 "$PROGRAM" play script > played || { echo "$1: ended with code $?"; exit 1; }
  grep -qF "$2" played || { echo "$1: expected '$2'"; exit 1; }
}

play_repeated 'pause-before sN list; follow sN' 's200000 (standby)'
play_repeated 'pause-after sN read; follow sN' 's200000 (standby)'
play_repeated 'delay-request ann; write ann edit-N' 'batches: 200000 acknowledged, 0 rejected'
play_repeated 'delay-request bob; pause-after bob create; take-over bob; crash bob' 'bob#200001'
play_repeated 'lose-request bob' 'bob (standby)'
play_repeated 'pause-after bob read; lose-reply cy; crash cy' 'line 600000, line 600001'
play_repeated 'submit ann rN logo; submit ann r1 logo; submit bob rN logo' 'r200000: at log/200000'
