# Notes

## Open questions
None.

## Rules that must always hold
1. An acknowledged batch is never lost, changed or moved, whatever is cleared.
2. There is one history. What any server has replayed is a beginning of it.
3. A batch that's recreated under a cleared name is never acknowledged or replayed. A write that won
   is acknowledged once, whatever copies of it arrive later, unless its writer crashes first.
4. No batch of a replaced leader lands after its successor's takeover entry, and a writer that
   finds a newer takeover entry stops writing.
5. A writer is never wrong about its own write. After a lost reply it reads the object first, and a
   write that it calls rejected never turns up in the history.
6. Nothing is cleared until a published checkpoint covers it.
7. Every entry in the history was ordered, and one order gives at most one batch.
8. A batch from a script is printed with exactly the edits that its step gave, in their order, with
   repeats.
9. A write that's told as "recreated a cleared name" is never acknowledged, and is never in the
   history.
10. A write that's told as "a spare copy arrived after clearing" is in the history, and is never
    rejected.
11. No two batches in the history have the same name, however often and wherever a request is tried.
12. A try that's answered `acknowledged` or `already` is in the history at that slot, with exactly
    its edits.
13. Every request of a simulated client ends up in the history, in that client's order.
14. `clear S N` never deletes anything that's numbered N or higher, and never the newest checkpoint.
    It writes no batch and no takeover.
15. A script gives the same report, or the same mistake, whether its lines end with LF, CRLF or CR.
16. Each fault, `pause-before` and `pause-after` in a script either strikes or is listed as never
    struck.
17. "sent again" is told exactly once for each sending of a write after its first.

## Other rules
- A takeover is "newer" by slot, and not by time: it's a rival's, in the slot of the writer's latest
  write or a later one. A recreated one counts, though it isn't in the history. So a candidate that
  was paused before its first write can depose a leader that took over meanwhile, or recreate
  `log/0` and stop at a takeover that's older than its own order.
- A candidate that loses its slot to a batch tries again. It stops if it finds a rival's takeover in
  that slot or a later one, even on its way to the next try. Takeovers in slots before its latest
  try don't stop it.
- A writer that has found a newer takeover goes on reading until it knows the fate of its write.
- A writer that has stopped never writes again. Its server has to restart, as a new writer.
- A checkpoint whose reply is lost is looked for in a listing, and isn't read. Two checkpoints with
  one name are the same, so it doesn't matter whose won.
- A leader clears at most 8 names after each batch or takeover, so some may be left when a run ends,
  unless a script's `clear` deletes them.
- `clear S N` publishes a checkpoint only if its listing has none that covers every slot before N.
  It then lists again, and deletes by that listing. The new checkpoint holds all that S has
  replayed, and is like any other: faults and pauses strike its create, the next one is due an
  interval after it, and later batches clear what it covers.
- `clear` reads no object. So a leader that has been replaced clears like any other, and doesn't
  find out, even if it lists a checkpoint that's past its own log.
- A write is uncertain if its create got no reply in time, it recreated a cleared name, a spare copy
  of it arrived after clearing, a checkpoint had to decide it, or its writer crashed first. One that
  simply lost a race isn't.
- "request lost", "reply lost" and "no reply in time" each speak of one sending of a write. The
  report says "request lost" only if no copy of that sending arrives, and "reply lost" only if one
  arrived and nothing of it is still on its way. Otherwise it says "no reply in time". So an earlier
  sending may still land after "request lost".
- In `simulate`, a request leaves its server as soon as its writer makes it, so a pause or a crash
  in that tick comes after "sent again".
- When a run ends, the faults stop, paused servers wake and delayed requests arrive. So every fate
  that's printed is final.
- In `simulate`, the first server takes over at once. A standby takes over when it finds that the
  log has been quiet for 50 to 60 ticks, even if the leader just has nothing to write. With
  clients, it waits 5 ticks more for each server past the tenth, so that they can find the leader. A
  server that stops or crashes restarts at once.
- Without clients, a simulated leader always has edits to write, and the edits of a rejected batch
  aren't offered again.
- A simulated client begins at a random server, and sends each later request to the one that told it
  that the last had landed. It moves to the next server when its latest try is refused, or has had
  no answer for 45 to 50 ticks. If a refusal ends a round of all the servers, it rests for 10 ticks.
- A simulated server takes tries in the order that they arrive. They wait while it's paused or is a
  busy leader, and a crash drops them.
- A client heeds only the first answer to a try, though a try that the network copies can get two.
  So the report always shows the answer that ended a wait.
- A try is shown with the life of the server that answered it, such as `ann#2`. With no answer, it's
  shown with the life that was running when it was made.
- A run with clients ends as soon as the last of them hears that its request landed. A try whose
  answer hasn't arrived by then shows `no answer`.
- Only ASCII white space separates a script's words, so a `#` beside a no-break space is part of a
  word, and starts no comment.
- In a script, several faults for one server strike its next creates in order, and a checkpoint's
  create counts. A crash drops the faults and the pauses that were waiting, and a request that was
  paused before it was sent, but not a delayed one.
- Several pauses can wait at once. Each strikes the next request of its kind, even one that's lost
  or delayed, so asking for the same pause twice gives one. If a delayed request is released while
  its writer is still paused just after sending it, the writer gets the reply when it wakes.
- When a script ends, servers wake in the order that they were first named, which can decide who
  leads.
- An edit with a control character or a direction mark is a mistake in the script.
- A step that a server can't take, such as a write by one that has stopped, is a mistake in the
  script, and no report is printed.
