# Reviews

## 2027-01-09, at a7f6e13
**No bug was found.**

### What was tried
- 4,000 runs of `simulate`, with 1 to 100 servers, 0 to 100 clients, and each fault from none to
  always. All ended. In each report, the fates, answers, counts and store agreed with the history,
  no batch followed a rival's takeover, and each client's requests landed once, in order.
- 1,500 random scripts that use every step, with the report checked against its history after each
  line.
- 5,855 `clear` steps after random faults and failovers. Each deleted exactly the entries before its
  slot, added a checkpoint only when it had to, and changed only `store:`.
- Odd scripts: empty, CRLF, a byte order mark, emoji, control characters, bad UTF-8, and numbers at
  and past their limits. Also a folder, a missing file, a full disk, closed streams, and a report
  piped back in.
- Large runs: 100,000 writes, 500,000 tries, a batch of 2,000,000 edits, 20,000 failovers, 100,000
  servers and five million ticks.

Stale listings and repeated ids, which the README calls unsafe, can't be produced by the command, so
they weren't tried.

### For the owner to decide
None of these breaks a stated rule, but each could hurt a user. `;` separates a script's lines.

1. **With rare checkpoints, failover all but stops, and nothing says so.** `simulate
   --checkpoint-every 3000` acknowledges 988 batches in 100,000 ticks, 1,909 in a million and 2,446
   in five million. The default interval gives 53,305 in a million. The README names this. Is it
   acceptable in a system that's for failover?
2. **`clear` can add to what the store costs.** After a takeover and 8 writes, `clear ann 9` leaves
   `checkpoint/8 checkpoint/9`. That's as many objects as before, and nearly all of the history
   twice, until the next batch or takeover. Should `clear` delete older checkpoints too?
3. **`clear S N` can get `log/N` and later entries deleted by the next batch.** `take-over ann;
   write ann a; write ann b; write ann c; clear ann 1; write ann d` ends with `checkpoint/4 log/4`.
   Without the `clear`, `log/0` to `log/4` all stay. No history is lost, but someone who chose N to
   keep the later objects doesn't keep them. This and 2 follow from the open question in NOTES.md.
4. **A replaced leader can clear, and isn't told that it was replaced.** In `take-over ann; write
   ann a; take-over bob; clear ann 2`, ann publishes a checkpoint and deletes two entries while bob
   leads. No history is lost. Should `clear` look for a newer takeover first?
5. **A candidate that slept can depose a working leader, or leave none.** In `take-over ann;
   pause-before cy list; take-over cy; take-over bob; write bob a; wake cy; write bob b`, cy
   replaces bob, whose batch is rejected. In `checkpoint-every 2; pause-before cy create; take-over
   cy; take-over ann; write ann a; crash ann; wake cy`, cy stops at the takeover of the crashed ann,
   and nobody leads. NOTES.md allows both.
6. **A long run with checkpoints all but off is slow.** `simulate --ticks 1000000 --loss 0 --late 0
   --pauses 0 --crashes 0 --checkpoint-every 1000000` took 92 seconds, and half as many ticks took
   22. With the default interval it took 3.5. The README says that each write lists the store, but
   its limits don't give this cost.
7. **Some clients wait far longer than others.** `simulate --ticks 1000000 --clients 100` has a
   longest wait of 16,714 ticks, where the mean is about 1,900. The README names this.
8. **A comment with no space after its `#` goes into the history for good.** `write ann a #todo fix
   this` writes four edits, with no warning. The README gives this rule.
9. **"request lost" can be told of a write that then turns out to have arrived.** `take-over ann;
   delay-request ann; lose-request ann; pause-before ann read; write ann a; pause-after ann create;
   wake ann; release ann; wake ann` tells "sent again; request lost; read its own entry". That's
   true of the second sending, but the report doesn't say that the first one arrived late. The fate
   is right.

## 2027-01-09, at 1011574
**No bug was found.** This review looked where the one above didn't.

### What was tried
- 100,000 random scripts, with every step and up to five servers, against a second player of scripts
  written in Python. It predicts the whole report, with each note, answer and object, or the line of
  the mistake. All agreed. It was written after reading the code, so the two could share a
  misreading of the spec.
- 10,000 runs of `simulate`, with varied seeds and settings, against the program from before `clear`
  (50c33fa). Each printed the same bytes, as the ticket asks.
- Two large things at once: up to 10,000 servers with one client, 100 clients through a million
  ticks of total loss or pauses, 100,000 delayed requests released together, a `clear` after each of
  100,000 writes, 1,000 standbys on a long log, and 20,000 candidates racing for one slot. All
  ended, and the slowest took 55 seconds (100 servers for a million ticks).
- Each story cut short at every byte, and a script given twice, through a link, and through a slow
  pipe. Also joined emoji, Persian, direction marks, UTF-16, bare CRs, and odd spellings of numbers.

The notes that `simulate` gives for a missing reply were checked only by reading the code.

### For the owner to decide
None of these breaks a stated rule. They're numbered on from those above.

10. **With few clients, more servers get much less done.** At the default faults, `simulate --ticks
    100000 --clients 1` acknowledges 2,538 batches. With `--servers 10` it's 1,134, and as many are
    rejected. With `--servers 30` it's 407, with 973 rejected and 1,352 takeovers. Without clients,
    30 servers acknowledge 5,398. Every request still lands. NOTES.md gives the timers, but the
    README's limits don't give this cost.
11. **The report can say "sent again" of a write that wasn't.** `take-over ann; lose-request ann;
    pause-after ann list; write ann a; pause-before ann create; wake ann; crash ann` tells "request
    lost; read nothing there; sent again; writer crashed". But ann paused before sending it again,
    and the crash dropped it. The fate, "never stored", is right.
12. **A slip in a server's name turns a fault off, with no warning.** `take-over ann; lose-reply
    Ann; write ann a` has no uncertain write, and the only sign is a standby called `Ann`. Should a
    fault or a pause that never struck be reported?
13. **When a script ends, servers wake in the order that they were first named.** `pause-before ann
    create; pause-before bob create; take-over ann; take-over bob` makes ann the leader. Swap the
    first two lines and bob leads, though ann still paused first. No page gives this order.
14. **A bare CR doesn't end a line.** A script with only those line endings that starts with a
    comment plays as empty, with exit code 0. After `take-over ann`, the line `write ann a<CR>write
    ann b` is acknowledged as the one batch `[a write ann b]`. Such files are rare.
15. **An edit with a direction mark is refused.** Text pasted from Hebrew or Arabic may have one.
    `write ann a<U+200F>b` gives "an edit can't have a control character", with exit code 1. That
    looks deliberate, but neither README.md nor NOTES.md says that any edit is refused.
