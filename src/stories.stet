// The story of each write, which is a list of notes on what happened to it. The journal shows each
// step to `Stories` just before the cluster takes it.
import ./cluster { Cluster, Packet, PacketId }
import ./store { Entry, Reply, Slot, WriterId }
import ./writer { Verdict, Write }

// Something that happened to a write. One that `raises_doubt` leaves the store's answer to its
// create missing, or not to be believed.
pub table Note    | raises_doubt: Bool | text: Str {
  request_lost    | true               | "request lost"
  reply_lost      | true               | "reply lost"
  timed_out       | true               | "no reply in time"
  recreated       | true               | "recreated a cleared name"
  spare_copy      | true               | "a spare copy arrived after clearing"
  used_checkpoint | true               | "judged by a checkpoint"
  crashed         | true               | "writer crashed"
  read_nothing    | false              | "read nothing there"
  read_own        | false              | "read its own entry"
  read_rival      | false              | "read a rival's entry"
  sent_again      | false              | "sent again"
  acknowledged    | false              | "acknowledged"
  rejected        | false              | "rejected"
}

pub data Story { write: Write, notes: List<Note> = [] }

pub fn Story.is_uncertain(self) -> Bool { @notes.any(note => note.raises_doubt) }

// Some notes say that a write won its slot, and some that another entry did.
pub spec fn is_true_of(note: Note, write: Write, history: [Entry]) -> Bool {
  match note {
    :acknowledged | :spare_copy => write.slot < history.size and history[write.slot] == write.entry
    :rejected | :recreated => write.slot < history.size and history[write.slot] != write.entry
    else => true
  }
}

// What the network has done so far with one sending of a write.
data Trip {
  underway: Size = 1,  // how many copies of the request or its reply are still in the network
  is_served: Bool = false,
}

// Says why no reply has come. Nothing counts as lost while a copy may yet arrive.
fn Trip.cause(self) -> Note {
  if @underway > 0 { :timed_out } else if @is_served { :reply_lost } else { :request_lost }
}

// A claim on `Journal` says that these notes are true of its cluster.
pub type Stories {
  // A writer makes at most one write for a slot, however often it sends it.
  pub readonly by_write: Map<(Slot, WriterId), Story> = Map(),
  // The trip of the write that each writer is waiting on, once something has happened to it.
  trips: Map<WriterId, Trip> = Map(),
  // The write that each writer has decided to send again, until that request leaves its server.
  repeats: Map<WriterId, Write> = Map(),
}

pub fn Stories.new() -> Stories { Stories {} }

pub fn Stories.see_crash(edit self, id: WriterId, cluster: Cluster) {
  if cluster.writers[id].pending is some(write) { @note(write, :crashed) }
  @trips.swap_remove(id)
  @repeats.swap_remove(id)
}

pub fn Stories.see_repeat(edit self, write: Write) { @repeats[write.entry.author] = write }

pub fn Stories.see_departure(edit self, id: WriterId) {
  if @repeats.swap_remove(id) is some(write) { @note(write, :sent_again) }
}

pub fn Stories.see_time_out(edit self, id: WriterId, cluster: Cluster) {
  :creating(write) = cluster.writers[id].task else return
  trip = @trips.swap_remove(id) else Trip {}
  @note(write, trip.cause())
}

pub fn Stories.see_loss(edit self, id: PacketId, cluster: Cluster) {
  sender = writer_waiting_on(id, cluster) else return
  @trips.get_or_insert(sender, Trip {}).underway -= 1
}

pub fn Stories.see_copy(edit self, id: PacketId, cluster: Cluster) {
  sender = writer_waiting_on(id, cluster) else return
  @trips.get_or_insert(sender, Trip {}).underway += 1
}

pub fn Stories.see_arrival(edit self, id: PacketId, cluster: Cluster) {
  packet = cluster.packets[id]
  if writer_waiting_on(id, cluster) is some(sender) {
    match packet.message {
      :request(_) => @trips.get_or_insert(sender, Trip {}).is_served = true
      :reply(_) => _ = @trips.swap_remove(sender)
    }
  }

  if note_for(packet, cluster) is some((write, note)) { @note(write, note) }
}

pub fn Stories.see_verdict(edit self, verdict: Verdict, is_by_checkpoint: Bool) {
  if is_by_checkpoint { @note(verdict.write, :used_checkpoint) }
  @note(verdict.write, if verdict.is_accepted { :acknowledged } else { :rejected })
}

fn Stories.note(edit self, write: Write, note: Note) {
  edit story = @by_write.get_or_insert_by((write.slot, write.entry.author), () => Story { write })
  if story.write != write { panic("a writer made two writes for one slot") }
  story.notes.push(note)
}

// Returns the packet's writer, if the packet is a write or its reply, and hasn't been given up on.
fn writer_waiting_on(id: PacketId, cluster: Cluster) -> WriterId? {
  packet = cluster.packets[id]
  is_waiting = cluster.is_awaited(packet) and cluster.writers[packet.writer].task is :creating(_)
  if is_waiting { packet.writer } else { none }
}

// Returns what delivering this packet is about to do to a write, apart from deciding it.
fn note_for(packet: Packet, cluster: Cluster) -> (Write, Note)? {
  match packet.message {
    :request(request) => {
      :create(:entry(slot), :entry(entry)) = request else return none
      if not cluster.witness.would_recreate(request) { return none }
      has_won = cluster.witness.history[slot] == entry
      (Write { slot, entry }, if has_won { :spare_copy } else { :recreated })
    }
    :reply(reply) => {
      if not cluster.is_awaited(packet) { return none }
      reader = cluster.writers[packet.writer]
      write = try reader.pending
      if reader.task is not :reading or reader.next_slot() != write.slot { return none }
      (write, note_on_reading(write, reply))
    }
  }
}

fn note_on_reading(write: Write, reply: Reply) -> Note {
  :found(:entry(entry)) = reply else return :read_nothing
  if entry == write.entry { :read_own } else { :read_rival }
}
