# Notes

## Open questions
None.

## Rules that must always hold
1. There is one history, and what any server has replayed is a beginning of it. An acknowledged
   batch is never lost, changed or moved, whatever is cleared.
2. A writer is never wrong about its own write, and after a lost reply it reads the object first. A
   write that won is acknowledged once, whatever copies of it arrive later, unless its writer
   crashes first. One that's rejected never turns up in the history.
3. Creating a cleared name again changes nothing in the history. If another entry had won the slot,
   the write is told as "recreated a cleared name", and is never acknowledged or replayed. If it had
   won the slot itself, it's told as "a spare copy arrived after clearing", and is never rejected.
4. No batch of a replaced leader lands after its successor's takeover entry, and a writer that finds
   a newer takeover entry never writes again.
5. Nothing is cleared until a published checkpoint covers it, so the newest checkpoint never is.
   `clear S N` deletes nothing that's numbered N or higher, and writes no batch and no takeover.
6. Every entry in the history was ordered, and one order gives at most one batch. A batch from a
   script is printed with exactly the edits that its step gave, in their order, with repeats.
7. No two batches in the history have the same name, however often and wherever a request is tried.
   A try that's answered `acknowledged` or `already` is in the history at that slot, with exactly
   its edits.
8. Every request of a simulated client ends up in the history, in that client's order.
9. A script gives the same report, or the same mistake, whether its lines end with LF, CRLF or CR.
10. Each fault, `pause-before` and `pause-after` in a script either strikes or is listed as never
    struck.
11. "sent again" is told exactly once for each sending of a write after its first.

## Other rules
### Writers
- A takeover is "newer" by slot, and not by time: it's a rival's, in the slot of the writer's latest
  write or a later one. A recreated one counts, though it isn't in the history. So a candidate that
  was paused before its first write can depose a leader that took over meanwhile, or recreate
  `log/0` and stop at a takeover that's older than its own order.
- A candidate that loses its slot to a batch makes a new write at the end of the log, unless it
  finds a newer takeover on its way there.
- A checkpoint whose reply is lost is looked for in a listing, and isn't read. Two checkpoints with
  one name are the same, so it doesn't matter whose won.
- `clear` goes by a listing, and lists again after it publishes a checkpoint. That checkpoint holds
  all that its server has replayed, and the next one is due an interval after it.
- `clear` reads no object. So a leader that has been replaced clears like any other, and doesn't
  find out, even if it lists a checkpoint that's past its own log.

### Scripts
- Only ASCII white space separates a script's words, so a `#` beside a no-break space is part of a
  word, and starts no comment.
- Several faults for one server strike its next creates in order. A checkpoint's create counts, for
  faults and for pauses, even if it's for a `clear`.
- Several pauses can wait at once, and each strikes even a request that's lost or delayed.
- A crash drops a request that was paused before it was sent, but not a delayed one.
- If a delayed request is released while its writer is still paused just after sending it, the
  writer gets the reply when it wakes.
- When a script ends, servers wake in the order that they were first named, which can decide who
  leads.

### `simulate`
- A request leaves its server as soon as its writer makes it, so a pause or a crash in that tick
  comes after "sent again".
- The first server takes over at once. A standby takes over when it finds that the log has been
  quiet for 50 to 60 ticks, even if the leader just has nothing to write. With clients, it waits 5
  ticks more for each server past the tenth, so that they can find the leader. A server that stops
  or crashes restarts at once.
- Without clients, a simulated leader always has edits to write, and the edits of a rejected batch
  aren't offered again.
- A simulated client begins at a random server, and sends each later request to the one that told it
  that the last had landed. It moves to the next server when its latest try is refused, or has had
  no answer for 45 to 50 ticks. If a refusal ends a round of all the servers, it rests for 10 ticks.
- Tries wait while their server is paused or is a busy leader, and a crash drops them.
- A client heeds only the first answer to a try, though a try that the network copies can get two.
  So the report always shows the answer that ended a wait.
- A try is shown with the life of the server that answered it, such as `ann#2`. With no answer, it's
  shown with the life that was running when it was made.
- A run with clients ends as soon as the last of them hears that its request landed. A try whose
  answer hasn't arrived by then shows `no answer`.
