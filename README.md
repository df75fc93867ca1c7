# plainlog

Servers that never talk to each other keep one design history, with failover, on a store that can
create an object only if its name is unused. plainlog runs them on a simulated network that loses
replies and wakes long-paused writers. Then it prints the accepted history, and the fate of each
uncertain write.

    stet build
    tmp/main simulate --seed 23 --checkpoint-every 4 --ticks 400
    tmp/main play scripts/long-pause.txt

`simulate` takes its faults from a seed, and `simulate --help` lists the rates. `play` takes them
from a script, or from standard input for `-`. The last command above prints this:

    Accepted history
      log/0  ann's takeover
      log/1  ann's batch [draw-logo]
      log/2  bob's takeover
      log/3  bob's batch [add-title]
    Uncertain writes
      log/2  ann's batch [delete-logo]: lost to bob's takeover
        recreated a cleared name; judged by a checkpoint; rejected
    At the end
      batches: 2 acknowledged, 1 rejected
      writers: ann (stopped), cy (standby), bob (leader)
      store: checkpoint/4 log/2

The exit code is 1 for a mistake in a script, 2 for a wrong option or a file that can't be read, and
3 if output was lost, or 141 if that was to a closed pipe.

## Requests
A client that names its request can try it again at any server, and it lands only once.
`tmp/main play scripts/retry.txt` prints this section, after the uncertain writes:

    Requests
      r1: at log/1
        ann: no answer; ann#2: not the leader; bob: already at log/1

| Answer to a try | When |
|-|-|
| `not the leader` | The server doesn't believe that it leads |
| `already at log/N` | It has replayed a batch with this name and exactly these edits |
| `conflicts with log/N` | That batch has other edits |
| `acknowledged at log/N`, `rejected` | It wrote a batch with the name, which won or lost its slot |
| `no answer` | It crashed before it knew, or no answer reached a simulated client |

With `simulate --clients N`, for up to 100, leaders write only what clients submit. Each client has
one request at a time, and moves among the servers until it hears that the request has landed. Its
messages are lost and late like any others. When the ticks are up, the faults stop, and the run goes
on until every client has heard. "Requests" then leaves out those whose only try was acknowledged,
and the report's last line counts them all, as in `requests: 41, longest wait 312 ticks`.

## How it works
The rules are in src/writer.stet.
- **Order.** Each entry is an object, `log/0`, `log/1` and so on. The first to create one wins it.
- **Leadership.** A server leads once it wins a slot with a takeover entry. The old leader's next
  batch needs that very slot, so it finds the takeover. From then on it only reads, until it knows
  the fate of its batch, and then it stops.
- **Lost replies.** The writer reads the object. If nothing is there, it sends the same write again.
  The report says "sent again" when that request leaves its server, even if it's then lost or
  delayed. That's after whatever happened to the write during a pause, and before whatever this
  sending causes. "request lost", "reply lost" and "no reply in time" each speak of one sending.
- **Clearing.** A leader publishes `checkpoint/N`, which holds the first N entries, and only then
  deletes those entries and older checkpoints, at most 8 after each batch. A script's `clear` has no
  such limit. It too waits for a checkpoint that covers what it deletes.
- **Cleared names.** A writer that slept through a clearing can create its name again. So after
  creating or reading an entry, a writer lists the store before it acknowledges or replays it. If a
  checkpoint covers the slot, it believes that checkpoint and not the entry.
- **Request names.** A batch carries its request's name, also into checkpoints. A leader's batch can
  land only right after the entries that it has replayed, so it looks for the name among those. Only
  a batch in the history uses up a name, and it does so for good.
- **Spare copies.** When a cleared name is created again by the very entry that the history holds in
  that slot, the report says "a spare copy arrived after clearing", once for each time. Of any other
  entry it says "recreated a cleared name".

## Limits
- **The store** has to read, list and delete too, and each request has to take effect at one
  instant. **A store whose listings lag is unsafe:** one stale listing can get a recreated batch
  acknowledged.
- **Ids.** A real server draws a long random id at each start. Two writers with one id could both
  lead, and both acknowledge the same entry.
- **A checkpoint holds the whole history.** Clearing saves objects and not bytes, and the bytes
  written grow with the square of the history. Simulating a million ticks (56,000 entries) takes
  about a second, and five million (280,000 entries) take 40 to 50.
- **Every server indexes every request's name,** each time that it starts. A million ticks with 100
  clients take about 10 seconds and 600 MB, and print 90 MB. Three million take about 3 minutes.
- **A failover loses the queue.** A leader serves tries in the order that they arrive, and its
  successor starts afresh. So at the default faults, the unluckiest of 100 clients can wait ten
  times as long as is usual.
- **Very rare checkpoints can stall failover.** A standby has to read each entry since the last one,
  and may crash before it catches up. With `--checkpoint-every 3000`, a million ticks give under
  2,000 entries.

## Scripts
A script has a step on each line. A server starts when it's first named. After each step, that
server runs until it's idle or paused. scripts/ has four scripts.

LF, CRLF and a bare CR each end one line, also in a comment, and may be mixed. Nothing else ends a
line.

A comment starts only at a `#` that is the first non-blank character of its line, or that is a whole
word by itself. Any other `#` is an ordinary character, also at the start of a word. So
`write ann fill #00ff00 # green` has two edits, and `take-over ann#2` is refused for its name.

| Step | What happens |
|-|-|
| `checkpoint-every N` | Sets the entries between checkpoints, before the first step. It's 8 otherwise |
| `take-over S` | S replays the log, and races for the next slot |
| `write S EDIT...` | S, which believes that it leads, writes a batch |
| `submit S NAME EDIT...` | S gets one try of a request. NAME is spelled like a server's name |
| `clear S N` | S, which believes that it leads, deletes every entry before `log/N`, and then every checkpoint numbered below N, each lowest first. N is from 0 up to the number of entries that S has replayed. If no checkpoint covers those entries, S publishes one first |
| `follow S` | S, a standby, replays what's new |
| `lose-request S`, `lose-reply S` | S's next create never arrives, or is never answered |
| `delay-request S`, `release S` | S's next create stays in the network until it's released |
| `pause S`, `wake S` | S does nothing in between |
| `pause-before S OP`, `pause-after S OP` | S pauses at its next `create`, `read`, `list` or `delete` |
| `crash S` | S forgets everything, and starts again as the standby `S#2` |

A `lose-request`, `lose-reply`, `delay-request`, `pause-before` or `pause-after` that's still
waiting when its server crashes or the script ends never strikes. The report's last line lists these
in the script's order, as in `never struck: line 8, line 9`, and is left out if there are none. The
exit code stays 0. Asking again for a pause that's still waiting gives one pause, so either both
lines are listed or neither is.

## What's proved
The *history* is the first entry that was ever created in each slot. A *writer* is one life of a
server, from its start until it crashes or restarts. A *write* is its attempt to put a batch or a
takeover in one slot.

These hold for any number of writers, however their messages are lost, copied, delayed or reordered,
and whenever they pause, time out or crash:
- An acknowledged write is in the history, in its slot, for good. A rejected one has lost its slot
  to another entry. So a batch that only recreated a cleared name is never acknowledged.
- A write is acknowledged or rejected at most once, and only if its writer was told to make it.
- Every batch in the history is one that its author was told to write, with exactly that name
  and those edits. Being told once gives at most one batch. Every takeover is by a writer that was
  told to take over.
- No two batches in the history have the same name. An idle leader never turns away a batch whose
  name it hasn't replayed.
- What any writer has replayed is a beginning of the history, so it never replays a recreated batch.
- Whatever has been cleared or recreated, a new server can replay exactly the history from the
  store. It's sure to finish if the store doesn't change meanwhile, and answers every request.
- Nothing is deleted unless the store has a checkpoint with a higher number, which covers it. So the
  newest checkpoint is never deleted.
- Only an idle leader that has replayed at least N entries takes an order to clear before `log/N`,
  and it always does. For that order it deletes no entry or checkpoint that's numbered N or higher,
  and writes no batch and no takeover. It may publish a checkpoint, though, and the usual clearing
  after the next batch or takeover can then delete later entries too.
- Every batch in the history is by the author of the latest takeover before it.
- A leader or a candidate stands down as soon as it reads a rival's takeover, in the slot of its own
  latest write or a later one, and for no other reason. From then on it sends no create or delete.
  Once it has stopped, it makes no request at all.
- When a write gets no reply, its writer decides nothing. It asks to read that object, and asks
  again each time that the read gets no reply.
- No reply from the store, however late, makes a writer panic, short of overflowing its count of
  requests.

Those are claims on `Cluster`, `Witness` and `Writer`, in terms that src/safety.stet defines. These
are claims on `parse` and `Journal`, which read a script and record a run:
- If a script is read without a mistake, each `write` or `submit` line has a step with exactly that
  line's edits, in their order, with repeats, however many there are. A `submit` keeps its request's
  name too.
- A try that's answered `acknowledged` or `already` is in the history at that slot, with its name
  and exactly its edits. If it's told of a conflict, that slot has its name, with other edits.
- A write that's recorded as "recreated a cleared name" has lost its slot to another entry, and is
  never recorded as acknowledged. One that's recorded as having a spare copy is in the history, and
  is never recorded as rejected.

### Where the proofs stop
- They don't say that anything gets written or deleted. A leader is proved to take an order, but not
  to finish it.
- They're about the store in src/store.stet, where each request takes effect at one instant.
- They need each writer to have an id that was never used before. The simulator numbers its writers,
  but a real server's random id only makes a repeat very unlikely.
- They don't cover passing a script's steps on to the writers, or turning what was recorded into the
  printed report.
- A replaced leader stands down only once it reads the takeover, and it ignores a reply that it has
  given up on. Until then it can send creates and deletes, and those can arrive even later. The
  other rules hold all the same.

## What's only tested
- Progress: that a standby does take over, that batches get written and old names cleared, that a
  writer that has stood down does stop, and that every write is acknowledged or rejected once
  the faults end, unless its writer crashes.
- That `clear` does delete every entry and checkpoint that it should, in the order given above, and
  publishes a checkpoint only when it has to.
- That an order to take over gives at most one takeover, and that the latest leader never stands
  down. A model checks these, and most of the rules above, on random runs of four writers.
- That every request of a simulated client lands, in that client's order, that its client hears so,
  and that a busy leader starves nobody. The same goes for the clients' timers and their waits.
- That a script's try gets an answer unless its writer crashes, and that one that's answered
  `rejected` didn't land.
- The rest of reading a script: where its lines end, that a line gives just one step, the order of
  the steps, the other kinds of step, the N of a `clear`, which server a step names, and what is
  refused.
- Playing scripts, with their pauses, and with what a crash and the end of a script do to delayed
  requests. That each fault, `pause-before` and `pause-after` strikes or is listed as never struck.
- The faults of `simulate`, their rates and its timers.
- Finding the uncertain writes and their causes, that no note is left out, and printing the report.
  Batches of random edits are followed from a script to each place in the report that shows them.
- That "sent again" is told once for each sending of a write after its first, and in its place.
  Random scripts check this.

It's checked at run time that `play` and `simulate` name only writers, packets and tries that
exist, that a note never joins the story of another write, that a script's try never meets a busy
leader, and that nothing is on its way to or from the store when the report is made.
