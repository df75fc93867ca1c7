# Reviews

## 2027-01-09, at a7f6e13
**No bug was found.**

### What was tried
- 4,000 runs of `simulate`, with 1 to 100 servers, 0 to 100 clients, and each fault from none to
  always. All ended. In each report, the fates, answers, counts and store agreed with the history,
  no batch followed a rival's takeover, and each client's requests landed once, in order.
- 1,500 random scripts that use every step, with the report checked against its history after each
  line.
- 5,855 `clear` steps after random faults and failovers. Each deleted exactly the entries before its
  slot, added a checkpoint only when it had to, and changed only `store:`.
- Odd scripts: empty, CRLF, a byte order mark, emoji, control characters, bad UTF-8, and numbers at
  and past their limits. Also a folder, a missing file, a full disk, closed streams, and a report
  piped back in.
- Large runs: 100,000 writes, 500,000 tries, a batch of 2,000,000 edits, 20,000 failovers, 100,000
  servers and five million ticks.

Stale listings and repeated ids, which the README calls unsafe, can't be produced by the command, so
they weren't tried.

### For the owner to decide
None of these breaks a stated rule, but each could hurt a user. `;` separates a script's lines.

1. **With rare checkpoints, failover all but stops, and nothing says so.** `simulate
   --checkpoint-every 3000` acknowledges 988 batches in 100,000 ticks, 1,909 in a million and 2,446
   in five million. The default interval gives 53,305 in a million. The README names this. Is it
   acceptable in a system that's for failover?
2. **`clear` can add to what the store costs.** After a takeover and 8 writes, `clear ann 9` leaves
   `checkpoint/8 checkpoint/9`. That's as many objects as before, and nearly all of the history
   twice, until the next batch or takeover. Should `clear` delete older checkpoints too?
3. **`clear S N` can get `log/N` and later entries deleted by the next batch.** `take-over ann;
   write ann a; write ann b; write ann c; clear ann 1; write ann d` ends with `checkpoint/4 log/4`.
   Without the `clear`, `log/0` to `log/4` all stay. No history is lost, but someone who chose N to
   keep the later objects doesn't keep them. This and 2 follow from the open question in NOTES.md.
4. **A replaced leader can clear, and isn't told that it was replaced.** In `take-over ann; write
   ann a; take-over bob; clear ann 2`, ann publishes a checkpoint and deletes two entries while bob
   leads. No history is lost. Should `clear` look for a newer takeover first?
5. **A candidate that slept can depose a working leader, or leave none.** In `take-over ann;
   pause-before cy list; take-over cy; take-over bob; write bob a; wake cy; write bob b`, cy
   replaces bob, whose batch is rejected. In `checkpoint-every 2; pause-before cy create; take-over
   cy; take-over ann; write ann a; crash ann; wake cy`, cy stops at the takeover of the crashed ann,
   and nobody leads. NOTES.md allows both.
6. **A long run with checkpoints all but off is slow.** `simulate --ticks 1000000 --loss 0 --late 0
   --pauses 0 --crashes 0 --checkpoint-every 1000000` took 92 seconds, and half as many ticks took
   22. With the default interval it took 3.5. The README says that each write lists the store, but
   its limits don't give this cost.
7. **Some clients wait far longer than others.** `simulate --ticks 1000000 --clients 100` has a
   longest wait of 16,714 ticks, where the mean is about 1,900. The README names this.
8. **A comment with no space after its `#` goes into the history for good.** `write ann a #todo fix
   this` writes four edits, with no warning. The README gives this rule.
9. **"request lost" can be told of a write that then turns out to have arrived.** `take-over ann;
   delay-request ann; lose-request ann; pause-before ann read; write ann a; pause-after ann create;
   wake ann; release ann; wake ann` tells "sent again; request lost; read its own entry". That's
   true of the second sending, but the report doesn't say that the first one arrived late. The fate
   is right.
