import random
import ./journal { notes_on }
import ./report
import ./script { Action }
import ./store { named, unnamed }
import ./stories { Note }
import ./writer

// In these tests, semicolons separate a script's steps.
fn parsed(steps: Str) -> Script { script.parse(steps.replace(";", "\n")) }

pub fn played(steps: Str) -> Journal { play(parsed(steps)).record }

pub fn report_on(steps: Str) -> Text { report.render(play(parsed(steps))) }

test "each fault strikes one create, in order" {
  expect notes_on(played("take-over a; lose-request a; lose-reply a; write a x"), 1, 0)
    == [:request_lost, :read_nothing, :sent_again, :reply_lost, :read_own, :acknowledged]
}

test "a late copy of an acknowledged batch is a spare, and isn't acknowledged again" {
  expect notes_on(
    played("checkpoint-every 2; take-over a; delay-request a; write a x; release a"),
    1,
    0,
  ) == [:timed_out, :read_nothing, :sent_again, :acknowledged, :spare_copy]
}

test "a crash takes an unsent request with it, but not one that was served" {
  for (pause, size) in [("pause-before", 1), ("pause-after", 2)] {
    record = played("take-over a; {pause} a create; write a x; crash a")
    expect record.cluster.recover().size == size
    expect record.names == ["a", "a#2"]
  }
}

// The request for x is still in the network when its writer crashes.
const crash_in_flight = "take-over a; delay-request a; pause-before a read; write a x; crash a"

test "a delayed request outlives a crash, and arrives when it's released or the script ends" {
  ending = each("", "crash a", "release a", "crash a; release a")
  expect report_on("{crash_in_flight}; {ending}")
    .contains("log/1  a's batch [x]: in the history\n    no reply in time; writer crashed\n")
}

test "a delayed request doesn't arrive before then" {
  expect report_on("{crash_in_flight}; take-over b; {each("", "release a")}")
    .contains("log/1  a's batch [x]: lost to b's takeover\n")
  expect report_on("{crash_in_flight}; release a; take-over b")
    .contains("log/1  a's batch [x]\n  log/2  b's takeover\n")
}

test "every delayed request arrives when the script ends, though its writer has moved on" {
  record = played(
    "checkpoint-every 3; take-over a; delay-request a; write a x; " + "delay-request a; write a y"
  )
  for slot in [1, 2] { expect notes_on(record, slot, 0).last() == :spare_copy }
}

test "a crash drops the faults and the pause that were waiting" {
  waiting = each(
    "lose-request a",
    "lose-reply a",
    "delay-request a",
    "pause a",
    "pause-before a create",
    "pause-after a list",
  )
  record = played("{waiting}; crash a; take-over a; write a x")
  expect notes_on(record, 0, 1) == [:acknowledged]
}

test "the faults that are still waiting when the script ends never strike" {
  record = played("take-over a; pause-before a create; write a x; lose-reply a; pause-after a list")
  expect notes_on(record, 1, 0) == [:acknowledged]
}

test "a pause that was asked for twice and never strikes is listed twice, and a plain pause isn't" {
  steps = "pause-after a list; pause a; pause-after a list; {each("", "crash a")}"
  expect report_on(steps).ends_with("\n  never struck: line 1, line 3\n")
}

test "a fault strikes a checkpoint's create too" {
  record = played(
    "checkpoint-every 1; pause-after a create; take-over a; lose-reply a; wake a; " + "write a x"
  )
  expect notes_on(record, 1, 0) == [:acknowledged]
}

test "a leader whose checkpoint loses to its own late first sending writes nothing more" {
  text = report_on(
    "checkpoint-every 2; take-over a; pause-after a create; write a x; "
      + "delay-request a; pause-after a list; wake a; pause-after a list; wake a; release a; wake a"
  )
  expect text == """
    Accepted history
      log/0  a's takeover
      log/1  a's batch [x]
    Uncertain writes
      none
    At the end
      batches: 1 acknowledged, 0 rejected
      writers: a (leader)
      store: checkpoint/2

    """
}

test "a server pauses at the operation that was named, just before it or just after" {
  // A crash shows how far the leader had got.
  for (pause, left) in [
    ("pause-before a create", "log/0"),
    ("pause-after a create", "log/0 log/1"),
    ("pause-after a list", "log/0 log/1"),
    ("pause-before a delete", "checkpoint/2 log/0 log/1"),
    ("pause-after a delete", "checkpoint/2 log/0"),
    ("pause-before a read", "checkpoint/2\n  never struck: line 3"),
  ] {
    expect report_on("checkpoint-every 2; take-over a; {pause}; write a x; crash a")
      .ends_with("store: {left}\n")
  }
}

test "a server pauses after its next create, even one that's lost or delayed" {
  fault = each("lose-request a", "delay-request a")
  expect report_on("take-over a; {fault}; pause-after a create; write a x; take-over b; wake a")
    .contains("log/1  a's batch [x]: lost to b's takeover\n")
}

fn Server.act_on(edit self, action: Action, edit record: Journal) {
  @act(Step { line_number: 0, server: @name, action }, edit record)
}

test "a paused server does nothing when its request is released, and gets the reply as it wakes" {
  var record = played("take-over a"), server = Server { name: "a", id: 0 }
  for step in parsed("delay-request a; pause-after a create; write a x; release a").steps {
    server.act(step, edit record)
    server.run(edit record)
  }

  expect record.cluster.recover().size == 2 and record.cluster.writers[0].task is :creating(_)
  server.act_on(:wake, edit record)
  server.run(edit record)
  expect notes_on(record, 1, 0) == [:acknowledged]
}

test "a second pause doesn't cancel the first" {
  steps = "take-over a; pause-before a create; pause-before a delete; write a x; take-over b"
  expect notes_on(played(steps), 1, 0) == [:read_rival, :rejected]
}

test "each pause strikes the next request of its kind, whatever else is waiting" (
  points: List<Breakpoint>,
  faults: List<Fault>,
) {
  var record = played("checkpoint-every 1; take-over a"), server = Server { name: "a", id: 0 }
  for point in points { server.act_on(:pause_at(point), edit record) }
  for fault in faults { server.act_on(:fault(fault), edit record) }

  // The requests that it pauses at, counted from the batch's create.
  first_ticket = record.cluster.writers[0].ticket + 1
  var paused_at = List<Int>()
  server.act_on(:order(:append(unnamed(["x"]))), edit record)
  server.run(edit record)
  while server.is_paused {
    paused_at.push(record.cluster.writers[0].ticket - first_ticket)
    server.act_on(:wake, edit record)
    server.run(edit record)
  }

  // It creates, reads if that met a fault, and lists. It ends by clearing two names.
  request_count = record.cluster.writers[0].ticket - first_ticket
  expected = Set.of(points).keys().filter_map(point => {
    operation = match point {
      :before(asked) | :after(asked) => asked
    }

    match operation {
      :create => some(0)
      :read => if faults.is_empty() { none } else { 1 }
      :list => if faults.is_empty() { 1 } else { 2 }
      :delete => request_count - 2
    }
  })

  expect paused_at == expected.sorted()
}

test "whoever is still paused at the end is woken" {
  expect notes_on(played("pause-before a create; take-over a; take-over b"), 0, 0)
    == [:read_rival, :rejected]
}

fn store_after(steps: Str) -> Text {
  (_, names) = report_on(steps).cut_text("store: ")
  (names else panic("the report doesn't show the store")).trim()
}

const three_entries = "checkpoint-every 4; take-over a; write a x; write a y"

test "pauses strike each request of a clear, and it goes on when its server wakes" {
  for (pause, left) in [
    ("pause-before a list", "log/0 log/1 log/2"),
    ("pause-before a create", "log/0 log/1 log/2"),
    ("pause-after a create", "checkpoint/3 log/0 log/1 log/2"),
    ("pause-before a delete", "checkpoint/3 log/0 log/1 log/2"),
    ("pause-after a delete", "checkpoint/3 log/1 log/2"),
  ] {
    paused = "{three_entries}; {pause}; clear a 2"
    expect store_after("{paused}; crash a") == left
    expect store_after("{paused}; wake a; crash a") == "checkpoint/3 log/2"
    expect store_after(paused) == "checkpoint/3 log/2"
  }
}

test "a pause strikes a clear's delete of a checkpoint, as it does any other" {
  // Only checkpoint/3 is left to delete.
  start = "{three_entries}; clear a 3; write a z; pause-after a delete; clear a 4"
  for (pause, left) in [
    ("pause-before a delete", "checkpoint/3 checkpoint/4"),
    ("pause-after a delete", "checkpoint/4"),
  ] {
    paused = "{start}; {pause}; wake a"
    expect store_after("{paused}; crash a") == left
    expect store_after("{paused}; wake a; crash a") == "checkpoint/4"
  }
}

test "a fault strikes the checkpoint of a clear, which still finishes" {
  steps = "{three_entries}; {each("lose-request", "lose-reply", "delay-request")} a; clear a 3"
  expect store_after("{steps}; crash a") == "checkpoint/3"
  expect notes_on(played("{steps}; write a z"), 3, 0) == [:acknowledged]
}

test "later batches go by the checkpoint of a clear, as by any other" {
  cleared = "{three_entries}; clear a 1"
  expect store_after("{cleared}; clear a 2") == "checkpoint/3 log/2"
  expect store_after("{cleared}; write a z") == "checkpoint/3 log/3"
  expect store_after("{cleared}; write a z; clear a 4") == "checkpoint/4"
  expect store_after("{cleared}{"; write a z".repeat(4)}") == "checkpoint/7"
}

test "a replaced leader clears like any other, and doesn't find out" {
  replaced = "checkpoint-every 12; take-over a{"; write a x".repeat(10)}"
  for (steps, left) in [
    ("pause-after b create; take-over b; crash b; clear a 11", "checkpoint/11 log/11"),
    ("take-over b; clear a 10", "checkpoint/12 log/10 log/11"),
  ] {
    expect store_after("{replaced}; {steps}") == left
    expect report_on("{replaced}; {steps}").contains("a (replaced, and unaware)")
    expect answers_in("{replaced}; {steps}; submit a r y") == [:rejected]
  }
}

test "a clear that sleeps through a failover deletes none of its successor's entries" {
  pause = "{each("pause-before", "pause-after")} a {each("list", "create", "delete")}"
  steps = "{three_entries}; {pause}; clear a 3; take-over b; write b z; wake a"
  expect store_after(steps).ends_with(" log/4")
  expect played(steps).cluster.recover().size == 5
}

test "a clear goes by slot, and not by when an entry was created" {
  // The spare copy of log/1 arrives after log/3 has been written.
  steps = "checkpoint-every 3; take-over a; delay-request a; write a x; write a y; write a z"
  expect store_after("{steps}; release a; pause-after a delete; clear a 4; crash a")
    == "checkpoint/3 checkpoint/4 log/3"
}

fn answers_in(steps: Str) -> List<writer.Answer?> {
  played(steps).tries.made.map(made => made.answer)
}

test "a try that's paused gets its answer later, unless its server crashes before it knows" {
  paused = "checkpoint-every 2; take-over a; pause-before a create; submit a r x"
  expect answers_in(paused) == [:acknowledged(1)]
  expect answers_in("{paused}; take-over b") == [:rejected]
  expect answers_in("{paused}; pause-after a list; wake a; crash a") == [none]
  expect answers_in("{paused}; pause-before a delete; wake a; crash a") == [:acknowledged(1)]
}

test "an answer from memory asks nothing of the store" {
  start = "take-over a; submit a r x; follow b"
  record = played("{start}; submit a r x; submit a r y; submit b r x")
  expect record.tries.made[1..].map(made => made.answer)
    == [:already(1), :conflicts(1), :not_leader]
  expect record.cluster.next_packet == played(start).cluster.next_packet
}

// Returns why a server can't take one of these steps, which all have to be readable.
fn problem_in(steps: Str) -> Problem? {
  script = parsed(steps)
  _ = play(script) catch mistake { return mistake.problem }
  none
}

test problem_in {
  "write a x"                                      => :not_leader
  "take-over a; follow a"                          => :leader
  "take-over a; take-over b; write a x; write a y" => :stopped
  "pause a; take-over a"                           => :paused
  "pause a; pause a; take-over a"                  => :paused
  "pause a; submit a r x"                          => :paused
  "take-over a; pause a; submit a r x"             => :paused
  "submit a r x"                                   => none
  "wake a"                                         => :awake
  "release a"                                      => :nothing_to_release
}

test "an order to write a name that's used is refused for that reason" {
  var script = parsed("take-over a; submit a r x")
  script.steps.push(Step {
    line_number: 3,
    server: "a",
    action: :order(:append(named("r", ["y"]))),
  })

  expect play(script) fails Mistake { line_number: 3, server: some("a"), problem: :name_used }
}

type Name = a | b | c

test "any script that's accepted leaves no write pending" (moves: List<(Name, Action)>) {
  var script = parsed("checkpoint-every 2; take-over a")
  for (name, action) in moves {
    script.steps.push(Step { line_number: 0, server: name.name, action })
    run = play(script) catch _ {
      _ = script.steps.pop()
      continue
    }

    record = run.record
    expect record.cluster.writers.all((_, each_writer) => each_writer.pending is none)
    expect record.cluster.recover() == record.cluster.witness.history
    expect report.render(run).starts_with("Accepted history\n  log/0  a's takeover\n")
  }
}

// What a kind of random script is made of. A step is drawn as often as it's listed. In it, S stands
// for any server, OP for any operation, and NAME for one of the two request names of the moment.
data Recipe {
  steps: List<Text>,
  max_interval: Int,
  // These two are each drawn from the first number up to the second.
  server_count: (Int, Int),
  step_count: (Int, Int),
}

const mishaps: List<Text> = [
  "take-over S",
  "take-over S",
  "follow S",
  "crash S",
  "wake S",
  "wake S",
  "release S",
  "lose-request S",
  "lose-reply S",
  "delay-request S",
  "pause-before S create",
  "pause-after S create",
  "write S x",
]

// Three servers race to write a few names, each with one of two lists of edits.
const racing_tries = Recipe {
  steps: mishaps + List.filled(5, "submit S NAME x y") + List.filled(2, "submit S NAME y x"),
  max_interval: 6,
  server_count: (3, 3),
  step_count: (80, 80),
}

// After a fault, these steps pause a server just before it sends its write again.
const pause_before_repeat = "pause-after S list; write S z; pause-before S create; wake S"

const many_pauses = Recipe {
  steps: mishaps + [
    "pause S",
    "pause-before S OP",
    "pause-after S OP",
    "wake S",
    "wake S",
    "write S y",
    "submit S r x",
    "clear S 1",
    "crash S; take-over S",
    "lose-request S; {pause_before_repeat}",
    "delay-request S; {pause_before_repeat}",
    "delay-request S; {pause_before_repeat}; crash s2; take-over s2; release S",
  ],
  max_interval: 4,
  server_count: (1, 3),
  step_count: (0, 99),
}

// Draws a script, and leaves out the steps that a server can't take.
fn Recipe.script(self, seed: u64) -> Script {
  var rng = random.new(seed), steps = "checkpoint-every {rng.between(1, @max_interval)}"
  server_count = rng.between(@server_count.0, @server_count.1)
  for at in 0..rng.between(@step_count.0, @step_count.1) {
    step = @steps[rng.below(@steps.size)]
      .replace("OP", script.Operation.all[rng.below(4)].name)
      .replace("NAME", "r{at / 20 + rng.below(2)}")
      .replace("S", "s{rng.below(server_count)}")
    if problem_in("{steps}; {step}") is none { steps.add("; {step}") }
  }

  parsed(steps)
}

test "however tries race, a name lands once, and each answer agrees with the history" (seed: u64) {
  record = play(racing_tries.script(seed)).record
  history = record.cluster.recover()
  for made in record.tries.made {
    own = store.entry_by(made.writer, :batch(made.submission.batch))
    holders = history.filter(entry => store.name_of(entry) == made.submission.name())
    expect holders.size <= 1
    expect match made.answer {
      some(:acknowledged(slot)) => history[slot] == own
      some(:already(slot)) => history[slot].content == own.content
      some(:conflicts(slot)) => [history[slot]] == holders and history[slot].content != own.content
      some(:rejected) => not history.has(own)
      some(:not_leader) => true
      none => not record.cluster.writers.has(made.writer)
    }
  }
}

test "such races give every answer" {
  var text = ""
  for seed in 0..40 {
    text.add(report.render(play(racing_tries.script(u64(seed)))))
  }

  for answer in [
    "no answer", "not the leader", "already", "conflicts", "acknowledged", "rejected",
  ] {
    expect text.contains(": {answer}")
  }
}

// Plays a script one request at a time. It keeps the faults and the pauses to itself, and works out
// from the requests that it sees which of them strike, and when a write is sent again.
type Watcher {
  record: Journal,
  servers: Map<Text, Server> = Map(),
  waiting: List<Step> = [],
  struck_lines: Set<Size> = Set(),
  // How much had happened to a write as each of its sendings left its server.
  sendings: Map<(Size, WriterId), List<Size>> = Map(),
}

fn watch(script: Script) -> Watcher {
  var watcher = Watcher { record: Journal.new(script.checkpoint_interval) }
  for step in script.steps { watcher.take_step(step) }

  watcher.waiting.clear()
  for name in watcher.servers.keys() {
    watcher.servers[name].is_paused = false
    watcher.run(name)
    watcher.servers[name].release(edit watcher.record)
  }

  watcher
}

fn Watcher.take_step(edit self, step: Step) {
  name = step.server
  if not @servers.has(name) { @servers[name] = Server { name, id: @record.start(name) } }
  if step.action is :fault(_) | :pause_at(_) { return @waiting.push(step) }
  if step.action is :crash { @waiting.retain(other => other.server != name) }
  @servers[name].act(step, edit @record)
  @run(name)
}

fn Watcher.run(edit self, name: Str) {
  id = @servers[name].id
  while not @servers[name].is_paused and @record.cluster.writers[id].task is not :idle {
    packet = @servers[name].packet
    if packet is some(next) and copy @record.cluster.packets[next].message is :request(request) {
      if @pauses_at(name, :before(operation_of(request))) { return }
      @send(name, next, request)
      _ = @pauses_at(name, :after(operation_of(request)))
    } else {
      @servers[name].packet = match packet {
        some(reply) => @record.deliver(reply, departure: :held)
        none => @record.time_out(id)
      }
    }
  }
}

fn Watcher.send(edit self, name: Str, packet: PacketId, request: Request) {
  first_fault = @waiting.find_where(step => step.server == name and step.action is :fault(_))
  if request is :create(_, _) and first_fault is some(at) {
    step = @waiting.remove(at)
    @struck_lines.add(step.line_number)
    @servers[name].act(step, edit @record)
  }

  if request is :create(:entry(slot), :entry(entry)) {
    notes = @record.stories.by_write.get((slot, entry.author))?.notes else []
    @sendings.get_or_insert((slot, entry.author), []).push(count_events(notes))
  }

  @servers[name].send(packet, request, edit @record)
}

fn count_events(notes: [Note]) -> Size { notes.count(note => note is not :sent_again) }

fn Watcher.pauses_at(edit self, name: Str, point: Breakpoint) -> Bool {
  pauses = @waiting.filter(step => step.server == name and step.action == :pause_at(point))
  @waiting.retain(step => not pauses.has(step))
  for step in pauses { @struck_lines.add(step.line_number) }
  @servers[name].is_paused = not pauses.is_empty()
  not pauses.is_empty()
}

test "each fault and each waiting pause either strikes or is listed as never struck" (seed: u64) {
  script = many_pauses.script(seed)
  watcher = watch(script)
  run = play(script)
  expect run.record.stories.by_write == watcher.record.stories.by_write
  expect run.record.cluster.next_packet == watcher.record.cluster.next_packet

  unstruck = script.steps
    .filter(step => step.action is :fault(_) | :pause_at(_))
    .filter(step => not watcher.struck_lines.has(step.line_number))
    .map(step => "line {step.line_number}")
  listed = report.render(run).cut_text("  never struck: ").1
  expect if unstruck.is_empty() { listed is none } else { listed == "{unstruck.join(", ")}\n" }
}

test "sent again is told once for each later sending of a write, just as it leaves" (seed: u64) {
  script = many_pauses.script(seed)
  watcher = watch(script)
  record = play(script).record
  expect watcher.sendings.all((key, _) => record.stories.by_write.has(key))
  for key, told in record.stories.by_write {
    var places = List<Size>()
    for at, note in told.notes {
      if note is :sent_again { places.push(count_events(told.notes[..at])) }
    }

    sendings = watcher.sendings.get(key) else []
    expect places == sendings[min(sendings.size, 1)..]
  }
}

test "in such scripts, a crash or a late request does come before a write can be sent again" {
  var text = ""
  for seed in 0..60 { text.add(report.render(play(many_pauses.script(u64(seed))))) }
  for told in ["read nothing there; writer crashed", "recreated a cleared name; sent again"] {
    expect text.contains(told)
  }
}
