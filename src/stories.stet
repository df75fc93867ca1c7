// The story of each write, which is a list of notes on what happened to it. The journal shows each
// step to `Stories` just before the cluster takes it.
import ./cluster { Cluster, Delivery, Packet, PacketId }
import ./safety { is_true }
import ./store { Entry, Reply, Slot, WriterId }
import ./writer { Verdict, Write }

// Something that happened to a write. One that `raises_doubt` leaves the store's answer to its
// create missing, or not to be believed.
pub table Note    | raises_doubt: Bool | text: Str {
  request_lost    | true               | "request lost"
  reply_lost      | true               | "reply lost"
  timed_out       | true               | "no reply in time"
  recreated       | true               | "recreated a cleared name"
  spare_copy      | true               | "a spare copy arrived after clearing"
  used_checkpoint | true               | "judged by a checkpoint"
  crashed         | true               | "writer crashed"
  read_nothing    | false              | "read nothing there"
  read_own        | false              | "read its own entry"
  read_rival      | false              | "read a rival's entry"
  sent_again      | false              | "sent again"
  acknowledged    | false              | "acknowledged"
  rejected        | false              | "rejected"
}

pub data Story { write: Write, notes: List<Note> = [] }

pub fn Story.is_uncertain(self) -> Bool { @notes.any(note => note.raises_doubt) }

// Some notes say that a write won its slot, and some that another entry did.
pub spec fn is_true_of(note: Note, write: Write, history: [Entry]) -> Bool {
  match note {
    :acknowledged | :spare_copy => write.slot < history.size and history[write.slot] == write.entry
    :rejected | :recreated => write.slot < history.size and history[write.slot] != write.entry
    else => true
  }
}

// When a request that a writer has just made leaves its server.
pub type Departure =
  | at_once
  | held  // not until the network does something with it, since the server may pause or crash first

// What the network does with a packet.
pub type Event = delayed | lost | copied | arrived

// One sending of a write, from when its writer makes the request until it stops waiting.
data Sending {
  // It repeats the write, but hasn't left its server, so "sent again" has yet to be told.
  is_held: Bool = false,
  underway: Size = 1,  // how many copies of the request or its reply may yet arrive
  is_served: Bool = false,
}

// Says why no reply has come. Nothing counts as lost while a copy may yet arrive.
fn Sending.cause(self) -> Note {
  if @underway > 0 { :timed_out } else if @is_served { :reply_lost } else { :request_lost }
}

// A claim on `Journal` says that these notes are true of its cluster.
pub type Stories {
  // A writer makes at most one write for a slot, however often it sends it.
  pub readonly by_write: Map<(Slot, WriterId), Story> = Map(),
  // The sending that each writer is waiting on, once it differs from a new one.
  sendings: Map<WriterId, Sending> = Map(),
}

spec fn Stories.agree_with(self, history: [Entry]) -> Bool {
  every _, story in @by_write {
    every note in story.notes { is_true_of(note, story.write, history) }
  }
}

pub fn Stories.new() -> Stories { Stories {} }

pub fn Stories.see_crash(edit self, id: WriterId, cluster: Cluster) {
  if cluster.writers[id].pending is some(write) { @note(write, :crashed) }
  @sendings.swap_remove(id)
}

pub fn Stories.see_time_out(edit self, id: WriterId, cluster: Cluster) {
  :creating(write) = cluster.writers[id].task else return
  sending = @sendings.swap_remove(id) else Sending {}
  @note(write, sending.cause())
}

pub fn Stories.see_packet(edit self, id: PacketId, event: Event, cluster: Cluster) {
  claim if (old self).agree_with(cluster.witness.history) { @agree_with(cluster.witness.history) }

  packet = cluster.packets[id]
  if cluster.is_awaited(packet) and cluster.writers[packet.writer].task is :creating(write) {
    @track_sending(write, packet, event)
  }

  if event is :arrived and note_for(packet, cluster) is some((write, note)) { @note(write, note) }
}

// Unlike the others, this is given the cluster as it is after the step.
pub fn Stories.see_delivery(edit self, delivery: Delivery, departure: Departure, cluster: Cluster) {
  proved require if delivery.verdict is some(verdict) { is_true(verdict, cluster.witness.history) }
  claim if (old self).agree_with(cluster.witness.history) { @agree_with(cluster.witness.history) }

  if delivery.verdict is some(verdict) { @tell_verdict(verdict, delivery.packet) }
  write = repeated_write(delivery, cluster) else return
  match departure {
    :at_once => @note(write, :sent_again)
    :held => @sendings[delivery.packet.writer] = Sending { is_held: true }
  }
}

// The packet is the request or the reply of the sending that its writer is waiting on.
fn Stories.track_sending(edit self, write: Write, packet: Packet, event: Event) {
  if event is :arrived and packet.message is :reply(_) {
    @sendings.swap_remove(packet.writer)
    return
  }

  edit sending = @sendings.get_or_insert(packet.writer, Sending {})
  match event {
    :delayed => {}
    :lost => sending.underway -= 1
    :copied => sending.underway += 1
    :arrived => sending.is_served = true
  }

  was_held = replace(edit sending.is_held, false)
  if was_held { @note(write, :sent_again) }
}

fn Stories.tell_verdict(edit self, verdict: Verdict, cause: Packet) {
  if cause.message is :reply(:found(:checkpoint(_))) { @note(verdict.write, :used_checkpoint) }
  @note(verdict.write, if verdict.is_accepted { :acknowledged } else { :rejected })
}

fn Stories.note(edit self, write: Write, note: Note) {
  claim every history: List<Entry> {
    if (old self).agree_with(history) and is_true_of(note, write, history) { @agree_with(history) }
  }

  edit story = @by_write.get_or_insert_by((write.slot, write.entry.author), () => Story { write })
  if story.write != write { panic("a writer made two writes for one slot") }
  story.notes.push(note)
}

// Only a listing leads a writer to send a write again, and it never leads straight to a new one.
fn repeated_write(delivery: Delivery, cluster: Cluster) -> Write? {
  if delivery.next is none or delivery.packet.message is not :reply(:names(_)) { return none }
  if cluster.writers[delivery.packet.writer].task is :creating(write) { write } else { none }
}

// Returns what delivering this packet is about to do to a write, apart from deciding it.
fn note_for(packet: Packet, cluster: Cluster) -> (Write, Note)? {
  match packet.message {
    :request(request) => {
      :create(:entry(slot), :entry(entry)) = request else return none
      if not cluster.witness.would_recreate(request) { return none }
      has_won = cluster.witness.history[slot] == entry
      (Write { slot, entry }, if has_won { :spare_copy } else { :recreated })
    }
    :reply(reply) => {
      if not cluster.is_awaited(packet) { return none }
      reader = cluster.writers[packet.writer]
      write = try reader.pending
      if reader.task is not :reading or reader.next_slot() != write.slot { return none }
      (write, note_on_reading(write, reply))
    }
  }
}

fn note_on_reading(write: Write, reply: Reply) -> Note {
  :found(:entry(entry)) = reply else return :read_nothing
  if entry == write.entry { :read_own } else { :read_rival }
}
