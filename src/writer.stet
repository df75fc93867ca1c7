// The rules that every server follows. A writer has at most one request out to the store. Its host
// sends `request()` whenever `ticket` changes, and calls `receive` or `time_out` with what came of
// it. It uses no clock and no network, and never hears from another writer.
//
// The store forgets what it deletes, so neither a `created` reply nor an entry that was read shows
// that the entry is the first under its name. A writer therefore trusts neither until a *later*
// listing has no checkpoint that covers the slot. If one does, only that checkpoint counts.
must only panic explicitly

import ./safety {
  asks, fits_role, has_heeded, has_stood_down, is_clearing_before, is_fenced, is_harmless,
  is_index_of, is_name_free, is_numbered_below, is_overtaken, is_sound, is_true, may_believe,
  shows_newer_takeover,
}
import ./store { Batch, Content, Entry, Name, Reply, Request, RequestName, Slot, WriterId }

// How many entries a leader lets the log grow by before it publishes a checkpoint.
pub type Interval = Int where it >= 1
pub const default_interval: Interval = 8

// A leader writes nothing while it clears, so it clears only this many names between two batches.
const clears_per_batch = 8

// A writer moves only forward through these.
pub type Role =
  | standby
  | candidate
  | leader
  | deposed  // It has read a newer takeover, and now only reads, to learn the fate of its write.
  | stopped  // It never sends anything again.

// An attempt to put an entry in a slot. Each create that its writer sends for it is a *sending*.
pub data Write { slot: Slot, entry: Entry }

// What a writer tells its client. An accepted batch is acknowledged.
pub data Verdict { write: Write, is_accepted: Bool }

// What a client is told about one try of a named request.
pub type Answer = not_leader | already(Slot) | conflicts(Slot) | acknowledged(Slot) | rejected

// Why a writer is listing the store, or publishing a checkpoint.
pub type Purpose =
  | routine            // to confirm what it has seen, and for a leader's usual clearing after that
  | clear_order(Slot)  // for an order to clear what's numbered below this slot

// What a writer is waiting for.
pub type Task =
  | idle
  | creating(Write)
  | reading              // the next slot
  | checking(Purpose)    // the list of names, to find the newest checkpoint
  | loading(Size)        // that checkpoint
  | publishing(Purpose)  // a checkpoint of its own
  | clearing(Name)

pub type Writer {
  pub readonly id: WriterId,
  checkpoint_interval: Interval,
  pub readonly role: Role = :standby,
  pub readonly task: Task = :idle,
  // The number of the current request. A reply to any earlier one is ignored.
  pub readonly ticket: Size = 0,
  // The history, as far as this writer has replayed it.
  pub readonly log: List<Entry> = [],
  // The slot of each named batch in `log`.
  slots_by_name: Map<RequestName, Slot> = Map(),
  // What it has seen in the slots after `log`, and not yet checked.
  pub readonly unconfirmed: List<Entry> = [],
  // The write that has been sent, and has no verdict yet.
  pub readonly pending: Write? = none,
  // The slot of its latest write. A rival's takeover is newer if it's in that slot or a later one.
  pub readonly latest_slot: Slot? = none,
  // The names that it has yet to clear.
  pub readonly garbage: List<Name> = [],
}
  claim is_index_of(@slots_by_name, @log)
  // A writer that has stopped never starts again.
  claim every method {
    if old @role is :stopped { @role is :stopped }
  }
  // Only an order ends a standby's waiting, or starts a write other than a candidate's takeover.
  claim every pub method except [obey] {
    (if fits_role(old self) { (@role is :standby) == (old @role is :standby) })
      and if @pending is some(write) and @pending != old @pending {
        old @role is :candidate and write.entry.content is :takeover
      }
  }
  // Only a reply can make it stand down.
  claim every pub method except [receive] { has_stood_down(self) == has_stood_down(old self) }
  // It keeps to an order to clear until it takes another order.
  claim every pub method except [obey] {
    every end: Slot {
      if is_clearing_before(old self, end) { is_clearing_before(self, end) }
    }
  }
  // `latest_slot` is the slot of its latest write.
  claim every pub method {
    if fits_role(old self) {
      @latest_slot == if @pending is some(write) { write.slot } else { old @latest_slot }
    }
  }

pub fn Writer.new(id: WriterId, checkpoint_interval: Interval) -> Writer {
  Writer { id, checkpoint_interval }
}

pub fn Writer.request(self) -> Request? {
  claim if result is some(request) { asks(self, request) } else { @task is :idle }
  claim every history: List<Entry>, covered: Size {
    if result is some(request) and is_sound(self, history, covered) {
      is_harmless(request, history, covered)
    }
  }

  // An order to clear deletes only what's numbered below its slot, and writes no entry.
  claim every end: Slot {
    if is_clearing_before(self, end) {
      match result {
        some(:delete(name)) => is_numbered_below(name, end)
        else => result is none | some(:list | :create(:checkpoint(_), _))
      }
    }
  }

  match @task {
    :idle => none
    :creating(write) => :create(:entry(write.slot), :entry(write.entry))
    :reading => :read(:entry(@next_slot()))
    :checking(_) => :list
    :loading(size) => :read(:checkpoint(size))
    :publishing(_) => :create(:checkpoint(@log.size), :checkpoint(Frozen.of(@log)))
    :clearing(name) => :delete(name)
  }
}

// Returns the answer to a request that this writer won't write, or none if it should be written.
//
// A leader's batch can land only in the slot right after its log. So if the log doesn't have the
// name, no earlier batch in the history has it, even if this leader has since been replaced.
pub fn Writer.answer_without_writing(self, batch: Frozen<Batch>) -> Answer? {
  claim match result {
    some(:not_leader) => @role is not :leader
    some(:already(slot)) => @role is :leader and safety.has_landed_at(batch, slot, @log)
    some(:conflicts(slot)) => @role is :leader and safety.conflicts_at(batch, slot, @log)
    some(:acknowledged(_) | :rejected) => false
    none => @role is :leader and is_name_free(batch, @log)
  }

  if @role is not :leader { return :not_leader }
  slot = try @slots_by_name.get(try batch.name)
  if @log[slot].content == :batch(batch) { :already(slot) } else { :conflicts(slot) }
}

// What a host can ask of a writer.
pub type Order =
  | follow                 // replay what's new in the log
  | take_over              // replay it, and then race for the next slot
  | append(Frozen<Batch>)  // write a batch of edits
  | clear(Slot)            // delete every entry and checkpoint that's numbered below this slot

// Why a writer won't take an order.
pub type Refusal =
  | stood_down
  | busy
  | not_standby   // Only a standby follows or takes over.
  | not_leader    // Only a leader appends or clears.
  | name_used     // It has replayed a batch with the same name.
  | not_replayed  // It hasn't replayed all that it would clear.

fn Writer.refusal(self, order: Order) -> Refusal? {
  if @role is :deposed | :stopped { return :stood_down }
  if @task is not :idle { return :busy }
  match order {
    :follow | :take_over if @role is not :standby => :not_standby
    :append(_) | :clear(_) if @role is not :leader => :not_leader
    :append(batch) if @answer_without_writing(batch) is not none => :name_used
    :clear(end) if end > @log.size => :not_replayed
    else => none
  }
}

// Starts on an order, or fails with a `Refusal` and does nothing.
pub fn Writer.obey(edit self, order: Order) {
  // An idle leader takes any batch whose name is free, and proposes exactly that. Nobody else takes
  // one.
  claim if order is :append(batch) {
    succeeds == (old @role is :leader and old @task is :idle and is_name_free(batch, old @log))
      and if succeeds {
        @pending is some(write) and write.entry.content is :batch(sent) and sent == batch
      }
  }

  // An idle leader takes any order to clear what it has replayed. Nobody else takes one.
  claim if order is :clear(end) {
    succeeds == (old @role is :leader and old @task is :idle and end <= old @log.size)
      and if succeeds { is_clearing_before(self, end) }
  }

  claim if succeeds { @ticket > old @ticket } else { self == old self }
  claim every history: List<Entry>, covered: Size {
    if is_sound(old self, history, covered) { is_sound(self, history, covered) }
  }

  if @refusal(order) is some(refusal) { fail refusal }
  match order {
    :follow => @begin(:reading)
    :take_over => {
      @role = :candidate

      // A standby may be far behind, so it looks for a checkpoint first.
      @begin(:checking(:routine))
    }
    :append(batch) => @propose(:batch(batch))
    :clear(end) => @begin(:checking(:clear_order(end)))
  }
}

// Gives up waiting for the current reply. The request may have taken effect, or may yet.
pub fn Writer.time_out(edit self) {
  // After a lost reply to its write, a writer decides nothing, and reads that very object.
  claim @pending == old @pending and @log == old @log
  claim if old @task is :creating(write) and safety.fits_task(old self) {
    asks(self, :read(:entry(write.slot)))
  }

  // If that read gets no reply either, it asks for the same object again.
  claim if old @task is :reading { asks(self, :read(:entry((old self).next_slot()))) }

  claim if old @task is :idle { self == old self } else { @ticket > old @ticket }
  claim every history: List<Entry>, covered: Size {
    if is_sound(old self, history, covered) { is_sound(self, history, covered) }
  }

  match @task {
    :idle => {}
    :creating(_) => @begin(:reading)
    :publishing(purpose) => @begin(:checking(purpose))
    :reading | :checking(_) | :loading(_) | :clearing(_) => @begin(@task)
  }
}

// Takes the store's reply, and returns the verdict on the pending write if that's now known.
pub fn Writer.receive(edit self, ticket: Size, reply: Reply) -> Verdict? {
  proved require ticket != @ticket or safety.answers(self, reply)
  claim never panics except [Writer.begin]  // That one counts the requests.

  // A leader or a candidate stands down as soon as it reads a newer takeover, and only then.
  claim if ticket == old @ticket and fits_role(old self) and safety.fits_task(old self) {
    has_stood_down(self) == (has_stood_down(old self) or shows_newer_takeover(old self, reply))
  }

  // By the time that it has replayed that takeover, it has stopped.
  claim (old @log).is_prefix_of(@log)
  claim if fits_role(old self) and has_heeded(old self) {
    (if old @role is :leader and is_overtaken(self, old @log.size) { @role is :stopped })
      and if result is some(verdict) and is_overtaken(self, verdict.write.slot) {
        @role is :stopped
      }
  }

  // A write stays pending until it gets its verdict, which is as soon as its slot is replayed.
  claim if old @pending is some(write) and fits_role(old self) {
    if write.slot < @log.size {
      result?.write == write and @pending is none
    } else {
      result is none and @pending == write
    }
  }

  claim if ticket == old @ticket { @ticket > ticket } else { self == old self and result is none }
  claim every history: List<Entry>, covered: Size {
    if is_fenced(history)
        and is_sound(old self, history, covered)
        and may_believe(old self, reply, history, covered) {
      is_sound(self, history, covered) and if result is some(verdict) { is_true(verdict, history) }
    }
  }

  if ticket != @ticket { return none }
  match (@task, reply) {
    (:creating(write), :created) => @see(write.entry)
    // The name may have been taken by an earlier sending of this same write.
    (:creating(_), :exists) => @begin(:reading)
    (:reading, :found(:entry(entry))) => @see(entry)
    (:reading, :missing) => @reach_end()
    (:checking(:routine), :names(names)) => return @check(names)
    // An order to clear loads no checkpoint, even one that's past this leader's log.
    (:checking(purpose), :names(names)) =>
      @publish_or_clear(purpose, names, newest_checkpoint(names))
    (:loading(_), :found(:checkpoint(entries))) => return @load(entries.value)
    (:loading(_), :missing) => @begin(:checking(:routine))  // A newer one has replaced it.
    // Two checkpoints of one size are the same, so it doesn't matter who won.
    (:publishing(purpose), :created | :exists) => @begin(:checking(purpose))
    (:clearing(_), :deleted) => @clear_next()
    else => never
  }

  none
}

pub fn Writer.next_slot(self) -> Slot { @log.size + @unconfirmed.size }

fn Writer.begin(edit self, take task: Task) {
  @task = task
  @ticket += 1
}

fn Writer.propose(edit self, take content: Content) {
  write = Write { slot: @next_slot(), entry: store.entry_by(@id, content) }
  @pending = write
  @latest_slot = write.slot
  @begin(:creating(write))
}

// Stands down at a newer takeover. This can come before the check for a checkpoint, since it's
// always safe to stop writing.
fn Writer.heed(edit self, entries: [Entry], first_slot: Slot) {
  latest_slot = @latest_slot else return
  newer = entries[(latest_slot - first_slot).clamp(0, entries.size)..]
  if @role is :candidate | :leader and has_rival_takeover(newer, @id) { @role = :deposed }
}

fn Writer.see(edit self, take entry: Entry) {
  @heed([entry], @next_slot())
  @unconfirmed.push(entry)
  has_seen_outcome = @pending is some(write) and write.slot < @next_slot()
  @begin(if has_seen_outcome { :checking(:routine) } else { :reading })
}

// A missing entry is either the end of the log, or has been cleared. A candidate claims the slot at
// once and checks afterward, since a busy leader would beat it to every slot if it checked first.
fn Writer.reach_end(edit self) {
  if @role is :candidate and @pending is none {
    @propose(:takeover)
  } else {
    @begin(:checking(:routine))
  }
}

fn Writer.check(edit self, names: [Name]) -> Verdict? {
  claim every history: List<Entry>, covered: Size {
    if is_fenced(history)
        and is_sound(old self, history, covered)
        and old @task is :checking(:routine)
        and safety.may_believe_listing(old self, names, history, covered) {
      is_sound(self, history, covered) and if result is some(verdict) { is_true(verdict, history) }
    }
  }

  checkpoint = newest_checkpoint(names)
  if checkpoint > @log.size {
    @unconfirmed.clear()
    @begin(:loading(checkpoint))
    return none
  }

  verdict = @replay(replace(edit @unconfirmed, []))
  if @pending is some(write) {
    // An earlier sending may still be on its way, so the only safe thing is the same write again.
    may_send_again = write.slot == @log.size and @role is not :deposed
    @begin(if may_send_again { :creating(write) } else { :reading })
  } else {
    match @role {
      :standby | :deposed | :stopped => @begin(:idle)
      :candidate => @begin(:reading)
      :leader => @publish_or_clear(:routine, names, checkpoint)
    }
  }

  verdict
}

// A leader clears only what a listed checkpoint covers, or it could delete an entry's only copy. So
// when it needs a new checkpoint, it publishes that and then lists again. `checkpoint` is the
// newest among the names.
fn Writer.publish_or_clear(edit self, purpose: Purpose, names: [Name], checkpoint: Size) {
  needs_checkpoint = match purpose {
    :routine => @log.size - checkpoint >= @checkpoint_interval
    :clear_order(end) => checkpoint < end
  }

  if needs_checkpoint { return @begin(:publishing(purpose)) }
  @garbage = match purpose {
    :routine => garbage_for_routine(checkpoint, names)
    :clear_order(end) => garbage_for_order(end, names)
  }

  @clear_next()
}

fn Writer.clear_next(edit self) {
  @begin(if @garbage.pop() is some(name) { :clearing(name) } else { :idle })
}

fn Writer.load(edit self, checkpoint: [Entry]) -> Verdict? {
  proved require @log.size <= checkpoint.size

  @heed(checkpoint, 0)
  verdict = @replay(checkpoint[@log.size..])
  @begin(if @role is :stopped { :idle } else { :reading })
  verdict
}

// Adds confirmed entries to the log. They alone decide the pending write, and make a leader.
fn Writer.replay(edit self, entries: [Entry]) -> Verdict? {
  claim @log == old @log + entries
  claim self == Writer {
    ..old self,
    log: @log,
    slots_by_name: @slots_by_name,
    role: @role,
    pending: @pending,
  }

  claim if old @pending is some(write) and write.slot < @log.size {
    @pending is none
      and result is some(verdict)
      and verdict.write == write
      and is_true(verdict, @log)
  } else {
    @pending == old @pending and result is none
  }

  claim if fits_role(old self) and is_fenced(@log) and has_heeded(self) { fits_role(self) }
  claim if old @role is :deposed {
    @role == if @pending is none { :stopped } else { :deposed }
  } else {
    @role == old @role or (old @role is :candidate and @role is :leader)
  }

  first_slot = @log.size
  @log.extend(entries)
  add_names(edit @slots_by_name, @log, first_slot)
  verdict = @decide()

  // A leader that has met no rival's takeover still has the last entry.
  prove if @role is :leader and fits_role(old self) and is_fenced(@log) and has_heeded(self) {
    @log[@log.size - 1].author == @id
  } by {
    own_slot = if old @role is :leader { old @log.size - 1 } else { @latest_slot else 0 }
    safety.only_a_takeover_changes_the_author(@log, own_slot, @log.size - 1)
  }

  if @role is :deposed and @pending is none { @role = :stopped }
  verdict
}

fn Writer.decide(edit self) -> Verdict? {
  write = try @pending
  if write.slot >= @log.size { return none }

  @pending = none
  is_accepted = @log[write.slot] == write.entry
  if is_accepted and @role is :candidate { @role = :leader }
  Verdict { write, is_accepted }
}

// Extends an index of the entries before slot `from` to all of the log.
pub fn add_names(edit slots_by_name: Map<RequestName, Slot>, log: [Entry], from: Slot) {
  proved require from <= log.size and is_index_of(slots_by_name, log[..from])
  claim is_index_of(slots_by_name, log)

  for slot in from..log.size {
    if store.name_of(log[slot]) is some(name) { slots_by_name[name] = slot }
  }
}

fn has_rival_takeover(entries: [Entry], id: WriterId) -> Bool {
  entries.any(entry => entry.content is :takeover and entry.author != id)
}

// Returns how many entries the newest checkpoint covers, which is 0 if there's none.
fn newest_checkpoint(names: [Name]) -> Size {
  claim safety.has_no_checkpoint_past(names, result)
  claim result == 0 or names.has(:checkpoint(result))

  var newest: Size = 0
  for name in names {
    if name is :checkpoint(size) { newest = max(newest, size) }
  }

  newest
}

// This includes whatever has been recreated, or left behind by an earlier leader.
fn garbage_for_routine(checkpoint: Size, names: [Name]) -> List<Name> {
  var covered = names.filter(name => is_below(name, checkpoint))
  covered.truncate(clears_per_batch)
  covered
}

// Entries go before checkpoints, each lowest first. The list is in reverse, since garbage is
// cleared from its end.
fn garbage_for_order(end: Slot, names: [Name]) -> List<Name> {
  claim every name in result { is_numbered_below(name, end) }
  claim every name in names {
    if is_numbered_below(name, end) { result.has(name) }
  }

  in_order = names.filter(name => is_below(name, end)).sorted_by(name => match name {
    :entry(slot) => (0, slot)
    :checkpoint(size) => (1, size)
  })

  in_order.reversed()
}

fn is_below(name: Name, limit: Size) -> Bool {
  match name {
    :entry(slot) => slot < limit
    :checkpoint(size) => size < limit
  }
}
