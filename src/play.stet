// Plays a script. After each step, the server that it names runs until it's idle or paused, so a
// script makes two servers overlap by pausing one of them.
import ./cluster { PacketId }
import ./journal { Journal }
import ./mistake { Mistake, Problem }
import ./run { Run }
import ./script { Action, Breakpoint, Fault, Script, Step, operation_of }
import ./store { Request, WriterId }
import ./writer { Refusal }

type Server {
  name: Text,
  id: WriterId,
  life: Size = 1,
  is_paused: Bool = false,
  // The pauses and the faults that have yet to strike, each with the lines that asked for it.
  breakpoints: Map<Breakpoint, List<Size>> = Map(),
  faults: Deque<(Fault, Size)> = Deque(),
  // The request or the reply that it's waiting on, unless that's lost or delayed.
  packet: PacketId? = none,
  delayed: List<PacketId> = [],
  // The lines of the pauses and the faults that it has dropped, in any of its lives.
  never_struck: List<Size> = [],
}

pub fn play(script: Script) -> Run {
  var record = Journal.new(script.checkpoint_interval), servers = Map<Text, Server>()
  for step in script.steps {
    name = step.server
    edit server = servers.get_or_insert_by(name, () => Server { name, id: record.start(name) })
    server.act(step, edit record) catch e {
      problem = match e {
        Problem(found) => found
        Refusal(refusal) => problem_for(refusal)
      }

      fail Mistake { line_number: step.line_number, server: name, problem }
    }

    server.run(edit record)
  }

  // The faults end with the script, so that every write meets its fate.
  for name in servers.keys() { servers[name].finish(edit record) }

  // No fault in a script strikes an answer.
  for id in 0..record.tries.responses.size { _ = record.hear(id) }

  var never_struck = List<Size>()
  for _, server in servers { never_struck.extend(server.never_struck) }
  Run { record, driver: :script(never_struck.sorted()) }
}

fn problem_for(refusal: Refusal) -> Problem {
  match refusal {
    :stood_down => :stopped
    :not_leader => :not_leader
    :not_standby => :leader
    :not_replayed => :not_replayed
    :name_used => :name_used  // A parsed script never gets this, since its `write` has no name.
    :busy => panic("a server that's awake is busy")
  }
}

// Fails with a `Problem` if the server can't take the step, or a `Refusal` if its writer won't.
fn Server.act(edit self, step: Step, edit record: Journal) {
  if @problem_with(step.action) is some(problem) { fail problem }
  match step.action {
    :order(order) => @packet = record.order(@id, order)
    :submit(submission) => @packet = record.submit(record.add_try(submission, @id), @id)
    :fault(fault) => @faults.push_back((fault, step.line_number))
    :release => @release(edit record)
    :pause => @is_paused = true
    :pause_at(breakpoint) => @breakpoints.get_or_insert(breakpoint, []).push(step.line_number)
    :wake => @is_paused = false
    :crash => @crash(edit record)
  }
}

fn Server.problem_with(self, action: Action) -> Problem? {
  match action {
    :order(_) | :submit(_) if @is_paused => :paused
    :wake if not @is_paused => :awake
    :release if @delayed.is_empty() => :nothing_to_release
    else => none
  }
}

// Only its delayed requests outlive it.
fn Server.crash(edit self, edit record: Journal) {
  @drop_waiting()
  record.remove(@id)  // This comes first, or losing a held request would count as sending it.
  if @packet.take() is some(packet) { record.lose(packet) }
  @life += 1
  @id = record.start(journal.writer_name(@name, @life))
  @is_paused = false
}

fn Server.finish(edit self, edit record: Journal) {
  @is_paused = false
  @drop_waiting()
  @run(edit record)
  @release(edit record)
}

fn Server.drop_waiting(edit self) {
  for _, lines in @breakpoints { @never_struck.extend(lines) }
  for (_, line) in @faults { @never_struck.push(line) }
  @breakpoints.clear()
  @faults.clear()
}

// A writer that paused as it sent one of these gets the reply when it wakes. Nothing comes of the
// other replies, since their writer gave up on them long ago.
fn Server.release(edit self, edit record: Journal) {
  for packet in replace(edit @delayed, []) {
    reply = reply_to(packet, edit record)
    if record.cluster.is_awaited(record.cluster.packets[reply]) {
      @packet = reply
    } else {
      _ = record.deliver(reply)
    }
  }
}

fn Server.run(edit self, edit record: Journal) {
  while not @is_paused and record.cluster.writers[@id].task is not :idle {
    match @packet {
      none => @packet = record.time_out(@id)
      some(id) => match record.cluster.packets[id].message {
        :request(request) => @send(id, request, edit record)
        // The request that this leads to is held, since the server may pause before it sends that.
        :reply(_) => @packet = record.deliver(id, departure: :held)
      }
    }
  }
}

fn Server.send(edit self, id: PacketId, request: Request, edit record: Journal) {
  operation = operation_of(request)
  if @pauses_at(:before(operation)) { return }
  fault = if operation is :create { @faults.pop_front()?.0 } else { none }
  @packet = none
  match fault {
    some(:lose_request) => record.lose(id)
    some(:delay_request) => {
      record.delay(id)
      @delayed.push(id)
    }
    some(:lose_reply) | none => {
      reply = reply_to(id, edit record)
      if fault is none { @packet = reply } else { record.lose(reply) }
    }
  }

  _ = @pauses_at(:after(operation))
}

fn Server.pauses_at(edit self, point: Breakpoint) -> Bool {
  if @breakpoints.swap_remove(point) is none { return false }
  @is_paused = true
  true
}

fn reply_to(request: PacketId, edit record: Journal) -> PacketId {
  record.deliver(request) else panic("the store replies to every request")
}
