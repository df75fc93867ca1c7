# plainlog

plainlog shows how several servers can keep one design history, with failover, without ever talking
to each other. All that they share is a store that creates an object only if its name is unused.
They decide who leads, and the order of the history, by racing to create numbered objects there.

The program is a simulator for those rules. It runs the servers on a network that loses replies and
wakes servers from long pauses. Then it prints the history that was accepted, and what became of
each write whose fate was in doubt. The main safety rules are also [proved](#whats-proved).

## A first run
Build the program, and play a script:

    stet build
    tmp/main play scripts/lost-replies.txt

A script says, a line at a time, what each server is told to do and what goes wrong. This is the one
that you just played:

    # Two replies are lost. From the outside they look alike, so each time ann reads the object.
    take-over ann
    lose-reply ann
    write ann draw-logo       # This one won.

    take-over bob
    lose-reply ann
    write ann move-logo       # This one lost to bob's takeover, so ann stops.
    write bob add-title

It prints this report:

    Accepted history
      log/0  ann's takeover
      log/1  ann's batch [draw-logo]
      log/2  bob's takeover
      log/3  bob's batch [add-title]
    Uncertain writes
      log/1  ann's batch [draw-logo]: in the history
        reply lost; read its own entry; acknowledged
      log/2  ann's batch [move-logo]: lost to bob's takeover
        reply lost; read a rival's entry; rejected
    At the end
      batches: 2 acknowledged, 1 rejected
      writers: ann (stopped), bob (leader)
      store: log/0 log/1 log/2 log/3

Ann heard nothing back about either of her batches. Each time she read the object to find out. Her
first batch was there, so she acknowledged it. In place of the second she found Bob's takeover, so
she rejected it and stopped.

To have a seed choose the faults instead, use `simulate`. The same options always give the same
report, and `tmp/main simulate --help` lists them.

    tmp/main simulate --seed 23 --checkpoint-every 4 --ticks 400

The exit code is 0 when the report is printed. It's 1 for a mistake in a script, 2 for a wrong
option or a file that can't be read, and 3 if output was lost, or 141 if that was to a closed pipe.

## Reading the report
The log is a row of numbered *slots*, which are the objects `log/0`, `log/1` and so on. Each holds
an *entry*, which is either a *batch* of edits or a *takeover* that makes its author the leader. A
*writer* is one life of a server, so after a crash `ann` comes back as the writer `ann#2`. A *write*
is a writer's attempt to put one entry in one slot, and it may take more than one *sending*.

When a run ends, the faults stop, paused servers wake and whatever was delayed arrives. So every
fate in the report is final.

**Accepted history** lists the entries that won their slots, as a new server would replay them from
the store.

**Uncertain writes** gives two lines to each write that was in doubt. The first has its fate, which
is `in the history`, `lost to` another entry, or `never stored`. The second is its *story*, which
tells what happened to it, in order. A write is listed if its story has one of these notes, so one
that simply lost a race isn't.

| Note | What it means |
|-|-|
| `request lost` | No copy of this sending reached the store, though an earlier sending still may. |
| `reply lost` | This sending reached the store, but no reply came, and nothing of it is still on its way. |
| `no reply in time` | The writer stopped waiting while this sending or its reply was still on its way. |
| `recreated a cleared name` | The write created an object that had been deleted, in a slot that another entry had won. |
| `a spare copy arrived after clearing` | The write created a deleted object too, but in a slot that it had won itself. Both notes are told once for each time. |
| `judged by a checkpoint` | The writer learned who won from a checkpoint, which is a saved copy of the history so far. |
| `writer crashed` | The writer crashed before it knew who won. |

The other notes say what the writer read in the slot, and whether it `acknowledged` or `rejected`
the write. The story says `sent again` when a later sending leaves its server, even if that's then
lost or delayed. So the note comes after whatever happened during a pause, and before whatever that
sending causes.

**At the end** counts the batches that writers acknowledged and rejected, and lists the objects that
are left in the store. It also gives each living writer's role. A `leader` writes, and a `standby`
only follows the log. A writer that has `stopped` found a newer takeover, and its server has to
restart before it can write again. One that's `replaced, and unaware` hasn't found that takeover
yet.

## Scripts
`play` reads a script from a file, or from standard input if the file is `-`. There are four samples
in scripts/.

A script has a step on each line. A server starts when it's first named. After each step, that
server runs until it's idle or paused, so to make two servers overlap, pause one of them.

| Step | What happens |
|-|-|
| `checkpoint-every N` | Leaders publish a checkpoint every N entries. This line has to come before the first step, and without it N is 8. |
| `take-over S` | S replays the log, and races for the next slot. |
| `write S EDIT...` | S, which believes that it leads, writes a batch. |
| `submit S NAME EDIT...` | S gets one try of a request. NAME is spelled like a server's name. |
| `clear S N` | S, which believes that it leads, deletes every entry before `log/N`, and then every checkpoint numbered below N, each lowest first. N is from 0 up to the number of entries that S has replayed. If no checkpoint covers those entries, S publishes one first. |
| `follow S` | S, a standby, replays what's new. |
| `lose-request S`, `lose-reply S` | S's next create never arrives, or is never answered. |
| `delay-request S`, `release S` | S's next create stays in the network until it's released. |
| `pause S`, `wake S` | S does nothing in between. |
| `pause-before S OP`, `pause-after S OP` | S pauses at its next `create`, `read`, `list` or `delete`. |
| `crash S` | S forgets everything, and starts again as the standby `S#2`. |

A `lose-request`, `lose-reply`, `delay-request`, `pause-before` or `pause-after` that's still
waiting when its server crashes or the script ends never strikes. The report's last line lists these
in the script's order, as in `never struck: line 8, line 9`, and is left out if there are none. The
exit code stays 0. Asking again for a pause that's still waiting gives one pause, so either both
lines are listed or neither is.

LF, CRLF and a bare CR each end one line, also in a comment, and may be mixed. Nothing else ends a
line.

A comment starts only at a `#` that is the first non-blank character of its line, or that is a whole
word by itself. Any other `#` is an ordinary character, also at the start of a word. So
`write ann fill #00ff00 # green` has two edits, and `take-over ann#2` is refused for its name.

If a script has a mistake, the program names its line and prints no report. A mistake is either a
line that can't be read, such as an edit with a control character or a direction mark, or a step
that its server can't take, such as a write by one that has stopped. The whole script is read before
any of it is played, so a line that can't be read is reported first, wherever it is.

## Requests
A client that gives its request a name can *try* it again at any server, and it lands only once. In
a script, each `submit` is one try. This is scripts/retry.txt:

    # Ann crashes in the middle of a write, so her client never hears that it landed.
    take-over ann
    pause-after ann create
    submit ann r1 move-logo
    crash ann

    # The client tries again under the same name, and the logo moves only once.
    submit ann r1 move-logo
    take-over bob
    submit bob r1 move-logo

Its report has one more section, which says where each request is in the history, and what each of
its tries was told:

    Accepted history
      log/0  ann's takeover
      log/1  ann's batch r1 [move-logo]
      log/2  bob's takeover
    Uncertain writes
      log/1  ann's batch r1 [move-logo]: in the history
        writer crashed
    Requests
      r1: at log/1
        ann: no answer; ann#2: not the leader; bob: already at log/1
    At the end
      batches: 0 acknowledged, 0 rejected
      writers: ann#2 (standby), bob (leader)
      store: log/0 log/1 log/2

| Answer to a try | What it means |
|-|-|
| `not the leader` | The server doesn't believe that it leads. |
| `already at log/N` | It has replayed a batch with this name and exactly these edits. |
| `conflicts with log/N` | It has replayed a batch with this name and other edits. |
| `acknowledged at log/N`, `rejected` | It wrote a batch with the name, which won or lost its slot. |
| `no answer` | It crashed before it knew, or no answer reached a simulated client. |

With `simulate --clients N`, for up to 100, leaders write only what clients submit. Each client has
one request at a time, and moves among the servers until it hears that the request has landed. Its
messages are lost and late like any others. When the ticks are up, the faults stop, and the run goes
on until every client has heard. "Requests" then leaves out those whose only try was acknowledged,
and the report's last line counts them all, as in `requests: 41, longest wait 312 ticks`.

## How it works
- **The first to create an entry's object wins its slot.** That decides the order of the history.
- **A server leads once it wins a slot with a takeover.** The old leader's next batch needs that
  very slot, so it finds the takeover. From then on it only reads, until it knows the fate of its
  batch, and then it stops.
- **After a lost reply, the writer reads the object.** If nothing is there, it sends the same write
  again.
- **A checkpoint comes before any clearing.** A leader publishes `checkpoint/N`, which holds the
  first N entries, and only then deletes those entries and older checkpoints. It deletes at most 8
  after each batch or takeover, so some may be left when a run ends. A script's `clear` has no such
  limit, but it too waits for a checkpoint that covers what it deletes.
- **A checkpoint outranks an entry.** A writer that slept through a clearing can create a cleared
  name again, as in scripts/long-pause.txt. So after creating or reading an entry, a writer lists
  the store before it acknowledges or replays it. If a checkpoint covers the slot, it believes that
  checkpoint and not the entry.
- **A batch carries its request's name,** also into checkpoints. A leader's batch can land only
  right after the entries that it has replayed, so it looks for the name among those. Only a batch
  in the history uses up a name, and it does so for good.

Those rules are in src/writer.stet, and src/cluster.stet joins the writers to the store.
src/play.stet and src/simulation.stet each drive a cluster through src/journal.stet, which keeps the
stories and the tries that src/report.stet prints.

## Limits
- **The store has to read, list and delete too,** and each request has to take effect at one
  instant. **A store whose listings lag is unsafe:** one stale listing can get a recreated batch
  acknowledged.
- **Ids must never repeat.** A real server draws a long random id at each start. Two writers with
  one id could both lead, and both acknowledge the same entry.
- **A checkpoint holds the whole history.** Clearing saves objects and not bytes, and the bytes
  written grow with the square of the history. Simulating a million ticks (56,000 entries) takes
  about a second, and five million (280,000 entries) take 40 to 50.
- **Every server indexes every request's name,** each time that it starts. A million ticks with 100
  clients take about 10 seconds and 600 MB, and print 90 MB. Three million take about 3 minutes.
- **A failover loses the queue.** A leader serves tries in the order that they arrive, and its
  successor starts afresh. So at the default faults, the unluckiest of 100 clients can wait ten
  times as long as is usual.
- **Very rare checkpoints can stall failover.** A standby has to read each entry since the last one,
  and may crash before it catches up. With `--checkpoint-every 3000`, a million ticks give under
  2,000 entries.
- **With checkpoints all but off, time grows with the square of the run,** since each write lists a
  store that's never cleared. With no faults and `--checkpoint-every 1000000`, half a million ticks
  take about 23 seconds, and a million take about 90.
- **With few clients, more servers get less done.** At `--ticks 100000 --clients 1`, 3 servers
  acknowledge 2,538 batches, and 30 acknowledge 407. Every request still lands.

## What's proved
In short, there is one history, and clearing never loses any of it. A write that's acknowledged is
in that history for good, and one that's rejected never will be. No batch of a replaced leader lands
after its successor's takeover, and a named request lands at most once.

The proofs are about safety, and not progress. They assume a store in which each request takes
effect at one instant, and writers whose ids never repeat. That anything gets written or cleared is
only tested, and so are playing a script, the simulator's faults and the printing of the report.

`stet prove` checks the proofs, and `stet test --scripts` runs the tests.

### The proofs in full
The *history* is the first entry that was ever created in each slot.

These rules hold for any number of writers, however their messages are lost, copied, delayed or
reordered, and whenever they pause, time out or crash:
- An acknowledged write is in the history, in its slot, for good. A rejected one has lost its slot
  to another entry. So a batch that only recreated a cleared name is never acknowledged.
- A write is acknowledged or rejected at most once, and only if its writer was told to make it.
- Every batch in the history is one that its author was told to write, with exactly that name
  and those edits. Being told once gives at most one batch. Every takeover is by a writer that was
  told to take over.
- No two batches in the history have the same name. An idle leader never turns away a batch whose
  name it hasn't replayed.
- What any writer has replayed is a beginning of the history, so it never replays a recreated batch.
- Whatever has been cleared or recreated, a new server can replay exactly the history from the
  store. It's sure to finish if the store doesn't change meanwhile, and answers every request.
- Nothing is deleted unless the store has a checkpoint with a higher number, which covers it. So the
  newest checkpoint is never deleted.
- Only an idle leader that has replayed at least N entries takes an order to clear before `log/N`,
  and it always does. For that order it deletes no entry or checkpoint that's numbered N or higher,
  and writes no batch and no takeover. It may publish a checkpoint, though, and the usual clearing
  after the next batch or takeover can then delete later entries too.
- Every batch in the history is by the author of the latest takeover before it.
- A leader or a candidate stands down as soon as it reads a rival's takeover, in the slot of its own
  latest write or a later one, and for no other reason. From then on it sends no create or delete.
  Once it has stopped, it makes no request at all.
- When a write gets no reply, its writer decides nothing. It asks to read that object, and asks
  again each time that the read gets no reply.
- No reply from the store, however late, makes a writer panic, short of overflowing its count of
  requests.

Those are claims on `Cluster`, `Witness` and `Writer`, in terms that src/safety.stet defines. These
are claims on `parse` and `Journal`, which read a script and record a run:
- If a script is read without a mistake, each `write` or `submit` line has a step with exactly that
  line's edits, in their order, with repeats, however many there are. A `submit` keeps its request's
  name too.
- A try that's answered `acknowledged` or `already` is in the history at that slot, with its name
  and exactly its edits. If it's told of a conflict, that slot has its name, with other edits.
- A write that's recorded as "recreated a cleared name" has lost its slot to another entry, and is
  never recorded as acknowledged. One that's recorded as having a spare copy is in the history, and
  is never recorded as rejected.

### Where the proofs stop
- They don't say that anything gets written or deleted. A leader is proved to take an order, but not
  to finish it.
- They're about the store in src/store.stet, where each request takes effect at one instant.
- They need each writer to have an id that was never used before. The simulator numbers its writers,
  but a real server's random id only makes a repeat very unlikely.
- They don't cover passing a script's steps on to the writers, or turning what was recorded into the
  printed report.
- A replaced leader stands down only once it reads the takeover, and it ignores a reply that it has
  given up on. Until then it can send creates and deletes, and those can arrive even later. The
  other rules hold all the same.

## What's only tested
- The servers make progress. A standby does take over, batches get written, old names get cleared,
  and a writer that has stood down does stop. Every write is acknowledged or rejected once the
  faults end, unless its writer crashes.
- `clear` deletes every entry and checkpoint that it should, in the order given above, and publishes
  a checkpoint only when it has to.
- An order to take over gives at most one takeover, and the latest leader never stands down. A model
  checks these, and most of the proved rules, on random runs of four writers.
- Every request of a simulated client lands, in that client's order, and its client hears so. A busy
  leader starves nobody. The clients' timers and their waits are only tested too.
- A script's try gets an answer unless its writer crashes, and one that's answered `rejected` didn't
  land.
- Apart from its edits and request names, reading a script is only tested. That covers where its
  lines end, that a line gives just one step, the order of the steps, the other kinds of step, the N
  of a `clear`, which server a step names, and what is refused.
- Playing a script is only tested. That covers its pauses, the reason that's given for a step that
  can't be taken, and what a crash and the end of the script do to delayed requests. Each fault,
  `pause-before` and `pause-after` strikes or is listed as never struck.
- `simulate` keeps to its timers, and to the rates of faults that it was given.
- The report lists each uncertain write with its causes, and leaves out no note. Tests follow
  batches of random edits from a script to each place in the report that shows them.
- "sent again" is told once for each sending of a write after its first, and in its place. Random
  scripts check this.

A few more things are checked at run time, and stop the program if they fail. `play` and `simulate`
name only writers, packets and tries that exist. A note never joins the story of another write. A
script's step never meets a busy writer, and a simulated server never gives an order of its own that
its writer refuses. Nothing is on its way to or from the store when the report is made.
