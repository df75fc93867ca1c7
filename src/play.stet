// Plays a script. After each step, the server that it names runs until it's idle or paused, so a
// script makes two servers overlap by pausing one of them.
import ./cluster { PacketId }
import ./journal { Journal }
import ./mistake { Mistake, Problem }
import ./run { Run }
import ./script { Breakpoint, Fault, Script, Step, operation_of }
import ./store { Request, WriterId }
import ./writer { Refusal }

type Server {
  name: Text,
  id: WriterId,
  life: Size = 1,
  is_paused: Bool = false,
  // The pauses and the faults that have yet to strike, each with the lines that asked for it.
  breakpoints: Map<Breakpoint, List<Size>> = Map(),
  faults: Deque<(Fault, Size)> = Deque(),
  // The request or the reply that it's waiting on, unless that's lost or delayed.
  packet: PacketId? = none,
  delayed: List<PacketId> = [],
  // The lines of the pauses and the faults that it has dropped, in any of its lives.
  never_struck: List<Size> = [],
}

pub fn play(script: Script) -> Run {
  var record = Journal.new(script.checkpoint_interval), servers = Map<Text, Server>()
  for step in script.steps {
    name = step.server
    edit server = servers.get_or_insert_by(name, () => Server { name, id: record.start(name) })
    server.act(step, edit record) catch problem {
      fail Mistake { line_number: step.line_number, server: name, problem }
    }

    server.run(edit record)
  }

  // The faults end with the script, so that every write meets its fate.
  for name in servers.keys() { servers[name].finish(edit record) }

  // No fault in a script strikes an answer.
  for id in 0..record.tries.responses.size { _ = record.hear(id) }

  var never_struck = List<Size>()
  for _, server in servers { never_struck.extend(server.never_struck) }
  Run { record, driver: :script(never_struck.sorted()) }
}

fn Server.act(edit self, step: Step, edit record: Journal) {
  match step.action {
    :order(order) => {
      if @is_paused { fail Problem.paused }
      record.order(@id, order) catch refusal { fail problem_for(refusal) }
      @pick_up_request(record)
    }
    :submit(submission) => {
      if @is_paused { fail Problem.paused }
      try_id = record.add_try(submission, @id)
      record.submit(try_id, @id) catch refusal { fail problem_for(refusal) }
      @pick_up_request(record)
    }
    :fault(fault) => @faults.push_back((fault, step.line_number))
    :release => {
      if @delayed.is_empty() { fail Problem.nothing_to_release }
      @release(edit record)
    }
    :pause => @is_paused = true
    :pause_at(breakpoint) => @breakpoints.get_or_insert(breakpoint, []).push(step.line_number)
    :wake => {
      if not @is_paused { fail Problem.awake }
      @is_paused = false
    }
    :crash => @crash(edit record)
  }
}

// Only its delayed requests outlive it.
fn Server.crash(edit self, edit record: Journal) {
  @drop_waiting()
  if @packet.take() is some(packet) { record.lose(packet) }
  record.remove(@id)
  @life += 1
  @id = record.start(journal.writer_name(@name, @life))
  @is_paused = false
}

fn problem_for(refusal: Refusal) -> Problem {
  match refusal {
    :stood_down => :stopped
    :not_leader => :not_leader
    :not_standby => :leader
    :not_replayed => :not_replayed
    :name_used => :name_used  // A parsed script never gets this, since its `write` has no name.
    :busy => panic("a server that's awake is busy")
  }
}

fn Server.finish(edit self, edit record: Journal) {
  @is_paused = false
  @drop_waiting()
  @run(edit record)
  @release(edit record)
}

fn Server.drop_waiting(edit self) {
  for _, lines in @breakpoints { @never_struck.extend(lines) }
  for (_, line) in @faults { @never_struck.push(line) }
  @breakpoints.clear()
  @faults.clear()
}

// A writer that paused as it sent one of these gets the reply when it wakes. Nothing comes of the
// other replies, since their writer gave up on them long ago.
fn Server.release(edit self, edit record: Journal) {
  for packet in replace(edit @delayed, []) {
    record.deliver(packet)
    reply = newest_packet(record)
    if record.cluster.is_awaited(record.cluster.packets[reply]) {
      @packet = reply
    } else {
      record.deliver(reply)
    }
  }
}

fn Server.run(edit self, edit record: Journal) {
  while not @is_paused and record.cluster.writers[@id].task is not :idle {
    if @packet is some(id) and record.cluster.packets[id].message is :request(request) {
      @send(id, request, edit record)
    } else {
      if @packet is some(reply) { record.deliver(reply) } else { record.time_out(@id) }
      @pick_up_request(record)
    }
  }
}

fn Server.send(edit self, id: PacketId, request: Request, edit record: Journal) {
  operation = operation_of(request)
  if @pauses_at(:before(operation)) { return }
  record.send(@id)
  fault = if operation is :create { @faults.pop_front()?.0 } else { none }
  @packet = none
  match fault {
    some(:lose_request) => record.lose(id)
    some(:delay_request) => @delayed.push(id)
    some(:lose_reply) | none => {
      record.deliver(id)
      reply = newest_packet(record)
      if fault is none { @packet = reply } else { record.lose(reply) }
    }
  }

  _ = @pauses_at(:after(operation))
}

fn Server.pauses_at(edit self, point: Breakpoint) -> Bool {
  if @breakpoints.swap_remove(point) is none { return false }
  @is_paused = true
  true
}

// Call this when the writer has taken a step. Unless it's now idle, it has just made a request.
fn Server.pick_up_request(edit self, record: Journal) {
  @packet = if record.cluster.writers[@id].task is :idle { none } else { newest_packet(record) }
}

// Returns the request that has just been made, or the reply to the one that has just been served.
fn newest_packet(record: Journal) -> PacketId { record.cluster.next_packet - 1 }
