// Drives a cluster, and notes what happens to each write and each try of a request on the way. It
// only watches: nothing that a writer decides depends on it.
import ./cluster { Cluster, Packet, PacketId }
import ./store { Entry, Reply, Slot, Submission, WriterId }
import ./tries { ResponseId, Tries, TryId, is_true_answer }
import ./writer { Interval, Order, Write }

// Something that happened to a write. One that `raises_doubt` leaves the store's answer to its
// create missing, or not to be believed.
pub table Note    | raises_doubt: Bool | text: Str {
  request_lost    | true               | "request lost"
  reply_lost      | true               | "reply lost"
  timed_out       | true               | "no reply in time"
  recreated       | true               | "recreated a cleared name"
  spare_copy      | true               | "a spare copy arrived after clearing"
  used_checkpoint | true               | "judged by a checkpoint"
  crashed         | true               | "writer crashed"
  read_nothing    | false              | "read nothing there"
  read_own        | false              | "read its own entry"
  read_rival      | false              | "read a rival's entry"
  sent_again      | false              | "sent again"
  acknowledged    | false              | "acknowledged"
  rejected        | false              | "rejected"
}

pub data Story { write: Write, notes: List<Note> = [] }

pub fn Story.is_uncertain(self) -> Bool { @notes.any(note => note.raises_doubt) }

// Some notes say that a write won its slot, and some that another entry did.
spec fn is_true_of(note: Note, write: Write, history: [Entry]) -> Bool {
  match note {
    :acknowledged | :spare_copy => write.slot < history.size and history[write.slot] == write.entry
    :rejected | :recreated => write.slot < history.size and history[write.slot] != write.entry
    else => true
  }
}

// What the network has done so far with one sending of a write.
data Trip {
  underway: Size = 1,  // how many copies of the request or its reply are still in the network
  is_served: Bool = false,
}

// Says why no reply has come. Nothing counts as lost while a copy may yet arrive.
fn Trip.cause(self) -> Note {
  if @underway > 0 { :timed_out } else if @is_served { :reply_lost } else { :request_lost }
}

pub type Journal {
  pub readonly cluster: Cluster,
  // Each writer's name, by its id.
  pub readonly names: List<Text> = [],
  // A writer makes at most one write for a slot, however often it sends it.
  pub readonly stories: Map<(Slot, WriterId), Story> = Map(),
  // The trip of the write that each writer is waiting on, once something has happened to it.
  trips: Map<WriterId, Trip> = Map(),
  // The write that each writer has decided to send again, until that request leaves its server.
  repeats: Map<WriterId, Write> = Map(),
  pub readonly tries: Tries = Tries.new(),
}
  // No note contradicts the history, so none contradicts another about who won.
  claim every _, story in @stories {
    every note in story.notes { is_true_of(note, story.write, @cluster.witness.history) }
  }
  // A try that's answered `acknowledged` or `already` is in the history at that slot, with exactly
  // its edits. One that's told of a conflict has its name there, with other edits.
  claim every made in @tries.made {
    if made.answer is some(answer) {
      is_true_answer(answer, made.submission, @cluster.witness.history)
    }
  }
  // So is an answer that's still on its way, or was lost.
  claim every response in @tries.responses {
    response.try_id < @tries.made.size
      and is_true_answer(
        response.answer,
        @tries.made[response.try_id].submission,
        @cluster.witness.history,
      )
  }
  // A writer's next verdict is on the very batch of the try that it's serving.
  claim every id, try_id in @tries.serving {
    try_id < @tries.made.size
      and @cluster.pending_of(id) is some(write)
      and write.entry.content == :batch(@tries.made[try_id].submission.batch)
  }

pub fn Journal.new(checkpoint_interval: Interval) -> Journal {
  Journal { cluster: Cluster.new(checkpoint_interval) }
}

// A server's first writer has the server's own name, and the next is as in "ann#2".
pub fn writer_name(server: Str, life: Size) -> Text {
  if life == 1 { server } else { "{server}#{life}" }
}

pub fn Journal.start(edit self, name: Str) -> WriterId {
  @names.push(name)
  @cluster.start()
}

pub fn Journal.remove(edit self, id: WriterId) {
  if @cluster.writers[id].pending is some(write) { @note(write, :crashed) }
  @trips.swap_remove(id)
  @repeats.swap_remove(id)
  @tries.forget_writer(id)
  @cluster.remove(id)
}

pub fn Journal.order(edit self, id: WriterId, order: Order) -> Bool { @cluster.order(id, order) }

// Notes that a client has sent a try. It hasn't arrived yet.
pub fn Journal.add_try(edit self, submission: Submission, id: WriterId) -> TryId {
  @tries.add(submission, id)
}

// Hands a try to a writer, which responds at once or when its write gets a verdict. Returns false,
// and does nothing, if the try has to wait for a busy leader.
pub fn Journal.submit(edit self, try_id: TryId, id: WriterId) -> Bool {
  batch = @tries.made[try_id].submission.batch
  if @cluster.writers[id].answer_without_writing(batch) is some(answer) {
    @tries.respond(try_id, id, answer)
    return true
  }

  if not @cluster.order(id, :append(batch)) { return false }
  @tries.start_serving(try_id, id)
  true
}

// A response reaches its client. Returns false, and does nothing, if its try already has an answer.
pub fn Journal.hear(edit self, id: ResponseId) -> Bool { @tries.hear(id) }

// Call this when the writer's request leaves its server, before anything happens to it.
pub fn Journal.send(edit self, id: WriterId) {
  if @repeats.swap_remove(id) is some(write) { @note(write, :sent_again) }
}

pub fn Journal.time_out(edit self, id: WriterId) {
  if @cluster.writers[id].task is :creating(write) {
    trip = @trips.swap_remove(id) else Trip {}
    @note(write, trip.cause())
  }

  @cluster.time_out(id)
}

pub fn Journal.lose(edit self, id: PacketId) {
  if @writer_waiting_on(id) is some(sender) { @trips.get_or_insert(sender, Trip {}).underway -= 1 }
  @cluster.lose(id)
}

pub fn Journal.duplicate(edit self, id: PacketId) {
  if @writer_waiting_on(id) is some(sender) { @trips.get_or_insert(sender, Trip {}).underway += 1 }
  @cluster.duplicate(id)
}

pub fn Journal.deliver(edit self, id: PacketId) {
  packet = @cluster.packets[id]
  if @writer_waiting_on(id) is some(waiting) {
    match packet.message {
      :request(_) => @trips.get_or_insert(waiting, Trip {}).is_served = true
      :reply(_) => _ = @trips.swap_remove(waiting)
    }
  }

  is_checkpoint = packet.message is :reply(:found(:checkpoint(_)))
  if @note_for(packet) is some((write, note)) { @note(write, note) }
  sender = packet.writer
  was_checking = @cluster.writers.get(sender)?.task is some(:checking)
  outcome = @cluster.deliver(id)
  if was_checking and @cluster.writers[sender].task is :creating(write) { @repeats[sender] = write }

  verdict = outcome else return
  @tries.finish_serving(sender, verdict)
  if is_checkpoint { @note(verdict.write, :used_checkpoint) }
  @note(verdict.write, if verdict.is_accepted { :acknowledged } else { :rejected })
}

pub fn Journal.is_awaited(self, packet: Packet) -> Bool {
  @cluster.writers.get(packet.writer)?.ticket == packet.ticket
}

// Returns the packet's writer, if the packet is a write or its reply, and hasn't been given up on.
fn Journal.writer_waiting_on(self, id: PacketId) -> WriterId? {
  packet = @cluster.packets[id]
  is_waiting = @is_awaited(packet) and @cluster.writers[packet.writer].task is :creating(_)
  if is_waiting { packet.writer } else { none }
}

// Returns what delivering this packet is about to do to a write, apart from deciding it.
fn Journal.note_for(self, packet: Packet) -> (Write, Note)? {
  match packet.message {
    :request(request) => {
      :create(:entry(slot), :entry(entry)) = request else return none
      if not @cluster.witness.would_recreate(request) { return none }
      has_won = @cluster.witness.history[slot] == entry
      (Write { slot, entry }, if has_won { :spare_copy } else { :recreated })
    }
    :reply(reply) => {
      if not @is_awaited(packet) { return none }
      reader = @cluster.writers[packet.writer]
      write = try reader.pending
      if reader.task is not :reading or reader.next_slot() != write.slot { return none }
      (write, note_on_reading(write, reply))
    }
  }
}

fn note_on_reading(write: Write, reply: Reply) -> Note {
  :found(:entry(entry)) = reply else return :read_nothing
  if entry == write.entry { :read_own } else { :read_rival }
}

fn Journal.note(edit self, write: Write, note: Note) {
  proved require is_true_of(note, write, @cluster.witness.history)

  edit story = @stories.get_or_insert_by((write.slot, write.entry.author), () => Story { write })
  if story.write != write { panic("a writer made two writes for one slot") }
  story.notes.push(note)
}
