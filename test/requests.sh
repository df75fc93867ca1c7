#!/bin/sh
# Runs the built program, $PROGRAM, on many requests, from a script and from simulated clients.
set -eu

# Prints how many milliseconds a script takes.
time_play() {
  start=$(date +%s%N)
  "$PROGRAM" play "$1" > played
  echo $((($(date +%s%N) - start) / 1000000))
}

# 50,000 submits take at most twice as long as 50,000 writes. The best of five evens out the noise.
awk 'BEGIN {
  print "take-over ann"
  for (i = 1; i <= 50000; i++) print "write ann edit-" i
}' > writes
awk '/^write/ { $1 = "submit"; $2 = "ann r" NR - 1 } { print }' writes > submits
for _ in 1 2 3 4 5; do
  time_play writes >> write-times
  time_play submits >> submit-times
done
grep -qF 'r50000: at log/50000' played
write_time=$(sort -n write-times | head -n 1)
submit_time=$(sort -n submit-times | head -n 1)
if [ "$submit_time" -gt $((2 * write_time)) ]; then
  echo "submits took $submit_time ms, and writes $write_time ms"
  exit 1
fi

# Each of 100 clients lands its requests once and in order, and the report counts them all.
check_clients() {
  timeout 120 "$PROGRAM" simulate --clients 100 "$@" > simulated
  awk '/^Uncertain writes/ { past = 1 }
    !past && $3 == "batch" {
      split($4, name, "-")
      if (name[2] != ++count[name[1]]) { print "out of order: " $0; bad = 1 }
      if (name[2] == 1) clients++
      total++
    }
    END { exit bad || clients != 100 || $1 != "requests:" || $2 != total "," }' simulated
}

check_clients --ticks 200000
check_clients --servers 1000
check_clients --ticks 20000 --loss 100 --late 100 --pauses 1000 --crashes 1000
