// The rules that every server follows. A writer has at most one request out to the store. Its host
// sends `request()` whenever `ticket` changes, and calls `receive` or `time_out` with what came of
// it. It uses no clock and no network, and never hears from another writer.
import ./store { Entry, Reply, Request, Slot, WriterId }

// A writer moves only forward through these. Once it has stopped, it never sends anything again.
pub type Role = standby | candidate | leader | stopped

// An attempt to put an entry in a slot.
pub data Write { slot: Slot, entry: Entry }

// What a writer tells its client. An accepted batch is acknowledged.
pub data Verdict { write: Write, is_accepted: Bool }

// What a writer is waiting for.
pub type Task =
  | idle
  | creating(Write)
  | reading  // the next slot

pub type Writer {
  pub readonly id: WriterId,
  pub readonly role: Role = :standby,
  pub readonly task: Task = :idle,
  // The number of the current request. A reply to any earlier one is ignored.
  pub readonly ticket: Size = 0,
  // The history, as far as this writer has replayed it.
  pub readonly log: List<Entry> = [],
  // The write that has been sent, and has no verdict yet.
  pub readonly pending: Write? = none,
}

pub fn Writer.new(id: WriterId) -> Writer { Writer { id } }

pub fn Writer.is_idle_as(self, role: Role) -> Bool { @role == role and @task is :idle }

pub fn Writer.request(self) -> Request? {
  match @task {
    :idle => none
    :creating(write) => :create(:entry(write.slot), :entry(write.entry))
    :reading => :read(:entry(@log.size))
  }
}

// What a host can ask of a writer.
pub type Order =
  | follow              // replay what's new in the log
  | take_over           // replay it, and then race for the next slot
  | append(List<Text>)  // write a batch of edits

// Returns false, and does nothing, if the writer is busy or doesn't have the role for this order.
pub fn Writer.obey(edit self, order: Order) -> Bool {
  if not @is_idle_as(if order is :append(_) { :leader } else { :standby }) { return false }
  match order {
    :follow => @begin(:reading)
    :take_over => {
      @role = :candidate
      @begin(:reading)
    }
    :append(edits) => @propose(Entry { author: @id, content: :batch(edits) })
  }

  true
}

// Gives up waiting for the current reply. The request may have taken effect, or may yet.
pub fn Writer.time_out(edit self) {
  match @task {
    :idle => {}
    :creating(_) | :reading => @begin(:reading)
  }
}

// Takes the store's reply, and returns the verdict on the pending write if that's now known.
pub fn Writer.receive(edit self, ticket: Size, reply: Reply) -> Verdict? {
  if ticket != @ticket { return none }
  match (@task, reply) {
    (:creating(write), :created) => return @replay(write.entry)
    // The name may have been taken by an earlier try of this same write.
    (:creating(_), :exists) => @begin(:reading)
    (:reading, :found(:entry(entry))) => return @replay(entry)
    (:reading, :missing) => @reach_end()
    else => panic("the store's reply doesn't answer the request")
  }

  none
}

fn Writer.begin(edit self, take task: Task) {
  @task = task
  @ticket += 1
}

fn Writer.propose(edit self, take entry: Entry) {
  write = Write { slot: @log.size, entry }
  @pending = write
  @begin(:creating(write))
}

fn Writer.reach_end(edit self) {
  if @pending is some(write) {
    // An earlier try may still be on its way, so the only safe thing is the same write again.
    @begin(:creating(write))
  } else if @role is :candidate {
    @propose(Entry { author: @id, content: :takeover })
  } else {
    @begin(:idle)
  }
}

fn Writer.replay(edit self, take entry: Entry) -> Verdict? {
  @log.push(entry)
  verdict = @settle()
  @begin(if @role is :standby | :candidate { :reading } else { :idle })
  verdict
}

// Decides the pending write, and the writer's role, by what the log has in the write's slot.
fn Writer.settle(edit self) -> Verdict? {
  write = try @pending.take()
  winner = @log[write.slot]
  is_accepted = winner == write.entry
  if is_accepted { @role = :leader } else if winner.content is :takeover { @role = :stopped }

  Verdict { write, is_accepted }
}
