// Writers, the store, and the network between them. Nothing here happens by itself: the caller
// chooses every step, so a packet can be lost, copied or held for any time. To pause a writer, give
// it no steps.
must only panic explicitly

import ./safety {
  Obeyed, asks, follows_orders, has_stood_down, is_harmless, is_ordered, is_same_write, is_sound,
  is_true, may_believe, shows_newer_takeover,
}
import ./store { Entry, Reply, Request, WriterId }
import ./witness { Witness }
import ./writer { Interval, Order, Verdict, Write, Writer }

pub type PacketId = Size
pub type Message = request(Request) | reply(Reply)

// A message from a writer to the store, or back.
pub data Packet { writer: WriterId, ticket: Size, message: Message }

// What came of delivering a packet. `next` is the store's reply, or the writer's next request.
pub data Delivery { packet: Packet, next: PacketId? = none, verdict: Verdict? = none }

pub type Cluster {
  checkpoint_interval: Interval,
  pub readonly witness: Witness,
  pub readonly writers: Map<WriterId, Writer> = Map(),
  next_writer: WriterId = 0,
  pub readonly packets: Map<PacketId, Packet> = Map(),
  pub readonly next_packet: PacketId = 0,
  // All that any writer has told its clients.
  pub readonly verdicts: List<Verdict> = [],
  // Each order that a writer has taken.
  pub readonly orders: ProofOnly<List<Obeyed>> = proof_only([]),
}
  // Every entry in the history was ordered, and one order gives at most one batch.
  claim every slot, entry in @witness.history { is_ordered(entry, slot, @orders) }
  claim every method except [order] { @orders == old @orders }
  // What's in the history stays there, in its place.
  claim every method { (old @witness.history).is_prefix_of(@witness.history) }
  // An acknowledged write is in the history. A rejected one has lost its slot to another entry.
  claim every verdict in @verdicts { is_true(verdict, @witness.history) }
  // A verdict is on a write that was ordered, and no write gets a second one.
  claim every verdict in @verdicts { is_ordered(verdict.write.entry, verdict.write.slot, @orders) }
  claim every later, verdict in @verdicts {
    every earlier in 0..later { not is_same_write(@verdicts[earlier].write, verdict.write) }
  }
  claim every method { (old @verdicts).is_prefix_of(@verdicts) }
  // Whatever a writer has replayed is a beginning of the history.
  claim every _, node in @writers { node.log.is_prefix_of(@witness.history) }
  // A writer that has stopped has nothing to send, and a deposed one stops when it has nothing
  // left.
  claim every _, node in @writers {
    if has_stood_down(node) { (node.role is :stopped) == (node.task is :idle) }
  }
  // A writer that has stood down has done so for good.
  claim every method {
    every id, node in @writers {
      if (old @writers).get(id) is some(was) and has_stood_down(was) { has_stood_down(node) }
    }
  }
  // It sends no more creates or deletes, though the network may copy those that it sent before.
  claim every pub method except [duplicate] {
    every id, packet in @packets {
      if @is_from_stood_down(packet) and packet.message is :request(:create(_, _) | :delete(_)) {
        (old @packets).get(id) == packet
      }
    }
  }
  // No two writers share an id, so none can mistake another's entry for its own.
  claim every id, node in @writers { node.id == id and id < @next_writer }
  // These are what keeps the others true.
  claim every _, node in @writers { follows_orders(node, @orders) }
  claim every _, node in @writers { is_sound(node, @witness.history, @witness.covered) }
  claim every verdict in @verdicts { @is_settled(verdict.write) }
  claim every _, packet in @packets { @may_carry(packet) }

spec fn Cluster.may_carry(self, packet: Packet) -> Bool {
  history = @witness.history
  covered = @witness.covered
  packet.writer < @next_writer
    and (if packet.message is :request(request) { is_harmless(request, history, covered) })
    and (if packet.message is :request(:create(:entry(slot), :entry(entry))) {
      is_ordered(entry, slot, @orders)
    })
    and if @writers.get(packet.writer) is some(node) {
      packet.ticket < node.ticket
        or (packet.ticket == node.ticket and match packet.message {
          :request(request) => asks(node, request)
          :reply(reply) => may_believe(node, reply, history, covered)
        })
    }
}

// Its writer has replayed the write's slot, or is gone for good.
spec fn Cluster.is_settled(self, write: Write) -> Bool {
  write.entry.author < @next_writer
    and if @writers.get(write.entry.author) is some(node) { write.slot < node.log.size }
}

spec fn Cluster.is_from_stood_down(self, packet: Packet) -> Bool {
  @writers.get(packet.writer) is some(node) and has_stood_down(node)
}

pub spec fn Cluster.pending_of(self, id: WriterId) -> Write? { @writers.get(id)?.pending }

pub fn Cluster.new(checkpoint_interval: Interval) -> Cluster {
  Cluster { checkpoint_interval, witness: Witness.new() }
}

// Whether the packet's writer is still waiting on it.
pub fn Cluster.is_awaited(self, packet: Packet) -> Bool {
  @writers.get(packet.writer)?.ticket == packet.ticket
}

// Starts a standby that knows nothing.
pub fn Cluster.start(edit self) -> WriterId {
  id = @next_writer
  @writers[id] = Writer.new(id, @checkpoint_interval)
  @next_writer += 1
  id
}

// The writer's memory is gone, but its requests may still arrive.
pub fn Cluster.remove(edit self, id: WriterId) { @writers.swap_remove(id) }

// Returns the writer's first request for the order, or fails with its `Refusal`.
pub fn Cluster.order(edit self, id: WriterId, order: Order) -> PacketId {
  require @writers.has(id)
  claim if succeeds {
    @orders == old @orders + [Obeyed { writer: id, order, slot: (old @writers)[id].log.size }]
  } else {
    @orders == old @orders
  }

  @writers[id].obey(order)
  @orders = proof_only(@orders + [Obeyed { writer: id, order, slot: @writers[id].log.size }])
  @send_request(id) else never
}

// Returns the request that the writer makes instead, unless it's idle.
pub fn Cluster.time_out(edit self, id: WriterId) -> PacketId? {
  require @writers.has(id)

  @writers[id].time_out()
  @send_request(id)
}

pub fn Cluster.lose(edit self, id: PacketId) { @packets.swap_remove(id) }

pub fn Cluster.duplicate(edit self, id: PacketId) {
  require @packets.has(id)

  _ = @send(@packets[id])
}

pub fn Cluster.deliver(edit self, id: PacketId) -> Delivery {
  require @packets.has(id)
  claim result.packet == (old @packets)[id]
  claim @verdicts
    == if result.verdict is some(verdict) { old @verdicts + [verdict] } else { old @verdicts }

  // A write stays pending until a packet for its writer brings the verdict on it.
  claim every other: WriterId {
    if (old self).pending_of(other) is some(write) {
      if other == (old @packets)[id].writer and result.verdict is some(verdict) {
        verdict.write == write
      } else {
        @pending_of(other) == write
      }
    }
  }

  // A writer stands down in the very step in which a newer takeover reaches it.
  claim if (old @packets).get(id) is some(packet)
      and packet.message is :reply(reply)
      and (old @writers).get(packet.writer) is some(was)
      and packet.ticket == was.ticket
      and shows_newer_takeover(was, reply) {
    @writers.get(packet.writer) is some(node) and has_stood_down(node)
  }

  packet = @packets.swap_remove(id) else never
  match packet.message {
    :request(request) => {
      reply = @witness.serve(request)
      next = @send(Packet { writer: packet.writer, ticket: packet.ticket, message: :reply(reply) })
      Delivery { packet, next }
    }
    :reply(reply) => {
      edit receiver = @writers.get(packet.writer) else return Delivery { packet }
      ticket = receiver.ticket
      verdict = receiver.receive(packet.ticket, reply)
      has_moved_on = receiver.ticket != ticket
      if verdict is some(told) { @verdicts.push(told) }
      next = if has_moved_on { @send_request(packet.writer) } else { none }
      Delivery { packet, next, verdict }
    }
  }
}

// Returns the history that a new server would replay from the store as it is now.
pub fn Cluster.recover(self) -> List<Entry> {
  // Whatever has been cleared or recreated, the store alone gives back exactly the history.
  claim result == @witness.history
  claim terminates

  var reader = Writer.new(@next_writer, @checkpoint_interval), snapshot = copy @witness.store
  reader.obey(:follow) catch _ { never }
  while reader.request() is some(request) {
    invariant identical(snapshot, @witness.store) and reader.role is :standby
    invariant is_sound(reader, @witness.history, @witness.covered)
    invariant if reader.task is :idle { reader.log.size == @witness.history.size }
    invariant if reader.task is :loading(size) { size == @witness.covered }
    invariant if reader.task is :checking(_) {
      reader.log.size < @witness.covered or reader.next_slot() == @witness.history.size
    }

    // It reads, checks and loads in that order, and only starts again once its log has grown.
    decreases (
      @witness.history.size - reader.log.size,
      match reader.task {
        :reading => 3
        :checking(_) => 2
        :loading(_) => 1
        else => 0
      },
      @witness.history.size - reader.next_slot(),
    )

    spec next = reader.next_slot()
    prove if @witness.covered <= next < @witness.history.size { snapshot.objects.has(:entry(next)) }
    _ = reader.receive(reader.ticket, snapshot.serve(request))
  }

  reader.log
}

fn Cluster.send_request(edit self, id: WriterId) -> PacketId? {
  require @writers.has(id)

  sender = @writers[id]
  request = try sender.request()
  @send(Packet { writer: id, ticket: sender.ticket, message: :request(request) })
}

fn Cluster.send(edit self, take packet: Packet) -> PacketId {
  proved require @may_carry(packet)

  id = @next_packet
  @packets[id] = packet
  @next_packet += 1
  id
}
