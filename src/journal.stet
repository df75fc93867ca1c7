// Drives a cluster, and notes what happens to each write on the way. It only watches: nothing that
// a writer does depends on it.
import ./cluster { Cluster, Packet, PacketId }
import ./store { Reply, Slot, WriterId }
import ./writer { Interval, Order, Write }

// Something that happened to a write. One that `raises_doubt` leaves the store's answer to its
// create missing, or not to be believed.
pub table Note    | raises_doubt: Bool | text: Str {
  request_lost    | true               | "request lost"
  reply_lost      | true               | "reply lost"
  timed_out       | true               | "no reply in time"
  recreated       | true               | "recreated a cleared name"
  used_checkpoint | true               | "judged by a checkpoint"
  crashed         | true               | "writer crashed"
  read_nothing    | false              | "read nothing there"
  read_own        | false              | "read its own entry"
  read_rival      | false              | "read a rival's entry"
  sent_again      | false              | "sent again"
  acknowledged    | false              | "acknowledged"
  rejected        | false              | "rejected"
}

pub data Story { write: Write, notes: List<Note> = [] }

pub fn Story.is_uncertain(self) -> Bool { @notes.any(note => note.raises_doubt) }

pub type Journal {
  pub readonly cluster: Cluster,
  // Each writer's name, by its id.
  pub readonly names: List<Text> = [],
  // A writer makes at most one write for a slot, however often it sends it.
  pub readonly stories: Map<(Slot, WriterId), Story> = Map(),
  // What the network did to a create, by writer and ticket, until the writer notices.
  losses: Map<(WriterId, Size), Note> = Map(),
}

pub fn Journal.new(checkpoint_interval: Interval) -> Journal {
  Journal { cluster: Cluster.new(checkpoint_interval) }
}

// A server's first writer has the server's own name, and the next is as in "ann#2".
pub fn writer_name(server: Str, life: Size) -> Text {
  if life == 1 { server } else { "{server}#{life}" }
}

pub fn Journal.start(edit self, name: Str) -> WriterId {
  @names.push(name)
  @cluster.start()
}

pub fn Journal.remove(edit self, id: WriterId) {
  if @cluster.writers[id].pending is some(write) { @note(write, :crashed) }
  @cluster.remove(id)
}

pub fn Journal.order(edit self, id: WriterId, order: Order) -> Bool { @cluster.order(id, order) }

pub fn Journal.time_out(edit self, id: WriterId) {
  waiting = @cluster.writers[id]
  if waiting.task is :creating(write) {
    @note(write, @losses.swap_remove((id, waiting.ticket)) else :timed_out)
  }

  @cluster.time_out(id)
}

pub fn Journal.lose(edit self, id: PacketId) {
  packet = @cluster.packets[id]
  if @is_awaited(packet) and @cluster.writers[packet.writer].task is :creating(_) {
    loss: Note = if packet.message is :request(_) { :request_lost } else { :reply_lost }
    @losses[(packet.writer, packet.ticket)] = loss
  }

  @cluster.lose(id)
}

pub fn Journal.duplicate(edit self, id: PacketId) { @cluster.duplicate(id) }

pub fn Journal.deliver(edit self, id: PacketId) {
  packet = @cluster.packets[id]
  is_checkpoint = packet.message is :reply(:found(:checkpoint(_)))
  if @note_for(packet) is some((write, note)) { @note(write, note) }
  sender = packet.writer
  was_checking = @cluster.writers.get(sender)?.task is some(:checking)
  outcome = @cluster.deliver(id)
  if was_checking and @cluster.writers[sender].task is :creating(write) {
    @note(write, :sent_again)
  }

  verdict = outcome else return
  if is_checkpoint { @note(verdict.write, :used_checkpoint) }
  @note(verdict.write, if verdict.is_accepted { :acknowledged } else { :rejected })
}

fn Journal.is_awaited(self, packet: Packet) -> Bool {
  @cluster.writers.get(packet.writer)?.ticket == packet.ticket
}

// Returns what delivering this packet is about to do to a write, apart from deciding it.
fn Journal.note_for(self, packet: Packet) -> (Write, Note)? {
  match packet.message {
    :request(request) => {
      :create(:entry(slot), :entry(entry)) = request else return none
      if not @cluster.witness.would_recreate(request) { return none }
      (Write { slot, entry }, :recreated)
    }
    :reply(reply) => {
      if not @is_awaited(packet) { return none }
      reader = @cluster.writers[packet.writer]
      write = try reader.pending
      if reader.task is not :reading or reader.next_slot() != write.slot { return none }
      (write, note_on_reading(write, reply))
    }
  }
}

fn note_on_reading(write: Write, reply: Reply) -> Note {
  :found(:entry(entry)) = reply else return :read_nothing
  if entry == write.entry { :read_own } else { :read_rival }
}

fn Journal.note(edit self, write: Write, note: Note) {
  @stories
    .get_or_insert_by((write.slot, write.entry.author), () => Story { write }).notes
    .push(note)
}
