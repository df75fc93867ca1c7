// Writers, the store, and the network between them. Nothing here happens by itself: the caller
// chooses every step, so a packet can be lost, copied or held for any time. To pause a writer, give
// it no steps.
import ./safety { asks, is_harmless, is_sound, is_true, may_believe }
import ./store { Entry, Reply, Request, WriterId }
import ./witness { Witness }
import ./writer { Interval, Order, Verdict, Writer }

pub type PacketId = Size
pub type Message = request(Request) | reply(Reply)

// A message from a writer to the store, or back.
pub data Packet { writer: WriterId, ticket: Size, message: Message }

pub type Cluster {
  checkpoint_interval: Interval,
  pub readonly witness: Witness,
  pub readonly writers: Map<WriterId, Writer> = Map(),
  next_writer: WriterId = 0,
  pub readonly packets: Map<PacketId, Packet> = Map(),
  next_packet: PacketId = 0,
  // All that any writer has told its clients.
  pub readonly verdicts: List<Verdict> = [],
}
  claim every verdict in @verdicts { is_true(verdict, @witness.history) }
  claim every id, node in @writers {
    id < @next_writer and is_sound(node, @witness.history, @witness.covered)
  }
  claim every _, packet in @packets { @may_carry(packet) }

spec fn Cluster.may_carry(self, packet: Packet) -> Bool {
  history = @witness.history
  covered = @witness.covered
  packet.writer < @next_writer
    and (if packet.message is :request(request) { is_harmless(request, history, covered) })
    and if @writers.get(packet.writer) is some(node) {
      packet.ticket < node.ticket
        or (packet.ticket == node.ticket and match packet.message {
          :request(request) => asks(node, request)
          :reply(reply) => may_believe(node, reply, history, covered)
        })
    }
}

pub fn Cluster.new(checkpoint_interval: Interval) -> Cluster {
  Cluster { checkpoint_interval, witness: Witness.new() }
}

// Starts a standby that knows nothing.
pub fn Cluster.start(edit self) -> WriterId {
  id = @next_writer
  @writers[id] = Writer.new(id, @checkpoint_interval)
  @next_writer += 1
  id
}

// The writer's memory is gone, but its requests may still arrive.
pub fn Cluster.remove(edit self, id: WriterId) { @writers.swap_remove(id) }

pub fn Cluster.order(edit self, id: WriterId, order: Order) -> Bool {
  require @writers.has(id)

  is_obeyed = @writers[id].obey(order)
  if is_obeyed { @send_request(id) }
  is_obeyed
}

pub fn Cluster.time_out(edit self, id: WriterId) {
  require @writers.has(id)

  @writers[id].time_out()
  @send_request(id)
}

pub fn Cluster.lose(edit self, id: PacketId) { @packets.swap_remove(id) }

pub fn Cluster.duplicate(edit self, id: PacketId) {
  require @packets.has(id)

  @send(@packets[id])
}

// Returns the verdict that the packet led a writer to, if any.
pub fn Cluster.deliver(edit self, id: PacketId) -> Verdict? {
  packet = @packets.swap_remove(id) else panic("the packet isn't in the network")
  match packet.message {
    :request(request) => {
      reply = @witness.serve(request)
      @send(Packet { writer: packet.writer, ticket: packet.ticket, message: :reply(reply) })
      none
    }
    :reply(reply) => {
      edit receiver = try @writers.get(packet.writer)
      ticket = receiver.ticket
      verdict = receiver.receive(packet.ticket, reply)
      has_moved_on = receiver.ticket != ticket
      if verdict is some(told) { @verdicts.push(told) }
      if has_moved_on { @send_request(packet.writer) }
      verdict
    }
  }
}

// Returns the history that a new server would replay from the store as it is now.
pub fn Cluster.recover(self) -> List<Entry> {
  var reader = Writer.new(@next_writer, @checkpoint_interval), snapshot = copy @witness.store
  _ = reader.obey(:follow)
  while reader.request() is some(request) {
    _ = reader.receive(reader.ticket, snapshot.serve(request))
  }

  reader.log
}

fn Cluster.send_request(edit self, id: WriterId) {
  sender = @writers[id]
  if sender.request() is some(request) {
    @send(Packet { writer: id, ticket: sender.ticket, message: :request(request) })
  }
}

fn Cluster.send(edit self, take packet: Packet) {
  proved require @may_carry(packet)

  @packets[@next_packet] = packet
  @next_packet += 1
}
