// Plays a script. After each step, the server that it names runs until it's idle or paused, so a
// script makes two servers overlap by pausing one of them.
import ./cluster { PacketId }
import ./journal { Journal }
import ./script { Action, Breakpoint, Fault, Script, operation_of }
import ./store { Request, WriterId }

// A step that the server can't take, given what has happened so far.
pub data Refusal { line_number: Size, server: Text, reason: Reason }

pub table Reason     | message: Str {
  paused             | "is paused"
  awake              | "isn't paused"
  stopped            | "has stopped, and can only crash and start again"
  not_leader         | "isn't a leader"
  leader             | "is a leader"
  nothing_to_release | "has no delayed request"
}

type Server {
  name: Text,
  id: WriterId,
  life: Size = 1,
  is_paused: Bool = false,
  breakpoints: Set<Breakpoint> = Set(),
  faults: Deque<Fault> = Deque(),
  delayed: List<PacketId> = [],
}

pub fn play(story: Script) -> Journal {
  var record = Journal.new(story.checkpoint_interval), servers = Map<Text, Server>()
  for step in story.steps {
    name = step.server
    edit server = servers.get_or_insert_by(name, () => Server { name, id: record.start(name) })
    server.act(step.action, edit record) catch reason {
      fail Refusal { line_number: step.line_number, server: name, reason }
    }

    server.run(edit record)
  }

  // The faults end with the script, so that every write meets its fate.
  for name in servers.keys() { servers[name].finish(edit record) }
  record
}

fn Server.act(edit self, action: Action, edit record: Journal) {
  match action {
    :order(order) => {
      if @is_paused { fail Reason.paused }
      if not record.order(@id, order) { fail @reason_to_refuse(record) }
    }
    :fault(fault) => @faults.push_back(fault)
    :release => {
      if @delayed.is_empty() { fail Reason.nothing_to_release }
      @release(edit record)
    }
    :pause => @is_paused = true
    :pause_at(breakpoint) => @breakpoints.add(breakpoint)
    :wake => {
      if not @is_paused { fail Reason.awake }
      @is_paused = false
    }
    :crash => {
      while @next_packet(record) is some(packet) { record.lose(packet) }
      record.remove(@id)
      life = @life + 1
      id = record.start(journal.writer_name(@name, life))
      self = Server { name: @name, id, life, delayed: @delayed }
    }
  }
}

fn Server.reason_to_refuse(self, record: Journal) -> Reason {
  match record.cluster.writers[@id].role {
    :standby | :candidate => :not_leader
    :leader => :leader
    :deposed | :stopped => :stopped
  }
}

fn Server.finish(edit self, edit record: Journal) {
  @is_paused = false
  @breakpoints.clear()
  @faults.clear()
  @run(edit record)
  @release(edit record)
}

// A writer that paused as it sent one of these gets the reply when it wakes. Nothing comes of the
// other replies, since their writer gave up on them long ago.
fn Server.release(edit self, edit record: Journal) {
  for packet in replace(edit @delayed, []) {
    record.deliver(packet)
    reply = newest_packet(record)
    if @next_packet(record) != reply { record.deliver(reply) }
  }
}

fn Server.run(edit self, edit record: Journal) {
  while not @is_paused and record.cluster.writers[@id].task is not :idle {
    if @next_packet(record) is some(id) {
      match record.cluster.packets[id].message {
        :request(request) => @send(id, request, edit record)
        :reply(_) => record.deliver(id)
      }
    } else {
      record.time_out(@id)
    }
  }
}

fn Server.send(edit self, id: PacketId, request: Request, edit record: Journal) {
  operation = operation_of(request)
  if @pauses_at(:before(operation)) { return }
  fault = if operation is :create { @faults.pop_front() } else { none }
  match fault {
    some(:lose_request) => record.lose(id)
    some(:delay_request) => @delayed.push(id)
    some(:lose_reply) | none => {
      record.deliver(id)
      if fault is not none { record.lose(newest_packet(record)) }
    }
  }

  _ = @pauses_at(:after(operation))
}

fn Server.pauses_at(edit self, point: Breakpoint) -> Bool {
  if not @breakpoints.swap_remove(point) { return false }
  @is_paused = true
  true
}

// Returns the request or the reply that this server is waiting on, unless it's lost or delayed.
fn Server.next_packet(self, record: Journal) -> PacketId? {
  ticket = record.cluster.writers[@id].ticket
  for id, packet in record.cluster.packets {
    if packet.writer == @id and packet.ticket == ticket and not @delayed.has(id) { return id }
  }

  none
}

// Returns the reply to the request that has just been delivered.
fn newest_packet(record: Journal) -> PacketId {
  record.cluster.packets.keys().max() else panic("the store answers every request")
}
