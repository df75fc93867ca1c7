// The terms in which the log is proved safe. None of this runs.
//
// `history` is the first entry that was ever created in each slot, and `covered` is the size of the
// newest checkpoint. Both only grow, and whatever is said here stays true as they do. That's why no
// delay or pause can do harm.
import ./store { Batch, Entry, Name, Object, Reply, Request, RequestName, Slot, WriterId }
import ./writer { Order, Verdict, Write, Writer }

// A batch may only follow an entry of its own author's, and no slot may be skipped.
pub spec fn may_occupy(entry: Entry, slot: Int, history: [Entry]) -> Bool {
  0 <= slot <= history.size
    and (entry.content is :takeover or (slot > 0 and history[slot - 1].author == entry.author))
}

// So every batch is by the author of the latest takeover before it.
pub spec fn is_fenced(history: [Entry]) -> Bool {
  every slot, entry in history { may_occupy(entry, slot, history) }
}

pub spec fn has_name(entry: Entry, name: RequestName) -> Bool {
  entry.content is :batch(batch) and batch.name == name
}

// None of these entries has the batch's name, if it has one.
pub spec fn is_name_free(batch: Frozen<Batch>, entries: [Entry]) -> Bool {
  if batch.name is some(name) {
    every entry in entries { not has_name(entry, name) }
  }
}

pub spec fn share_a_name(a: Entry, b: Entry) -> Bool {
  a.content is :batch(batch) and batch.name is some(name) and has_name(b, name)
}

// No entry before the slot has this one's name.
pub spec fn repeats_no_name(entry: Entry, slot: Int, history: [Entry]) -> Bool {
  every at, earlier in history { at >= slot or not share_a_name(entry, earlier) }
}

// That slot has a batch with this one's name, and exactly its edits.
pub spec fn has_landed_at(batch: Frozen<Batch>, slot: Slot, entries: [Entry]) -> Bool {
  slot < entries.size
    and entries[slot].content is :batch(landed)
    and landed.name is not none
    and landed == batch
}

// That slot has a batch with this one's name, and other edits.
pub spec fn conflicts_at(batch: Frozen<Batch>, slot: Slot, entries: [Entry]) -> Bool {
  slot < entries.size
    and entries[slot].content is :batch(landed)
    and landed.name is not none
    and landed.name == batch.name
    and landed.edits != batch.edits
}

// The index has the name of each of these entries, and gives the slot of one with that name.
pub spec fn is_index_of(slots_by_name: Map<RequestName, Slot>, entries: [Entry]) -> Bool {
  (every name, slot in slots_by_name { slot < entries.size and has_name(entries[slot], name) })
    and every entry in entries {
      if entry.content is :batch(batch) and batch.name is some(name) { slots_by_name.has(name) }
    }
}

pub spec fn is_numbered_below(name: Name, limit: Int) -> Bool {
  match name {
    :entry(slot) => slot < limit
    :checkpoint(size) => size < limit
  }
}

pub spec fn is_checkpoint_of(entries: [Entry], size: Int, history: [Entry]) -> Bool {
  entries.size == size and entries.is_prefix_of(history)
}

// A request that may reach the store, now or at any later time.
pub spec fn is_harmless(request: Request, history: [Entry], covered: Int) -> Bool {
  match request {
    :create(:entry(slot), :entry(entry)) =>
      may_occupy(entry, slot, history) and repeats_no_name(entry, slot, history)
    :create(:checkpoint(size), :checkpoint(entries)) =>
      is_checkpoint_of(entries.value, size, history)
    :create(_, _) => false
    :delete(name) => is_numbered_below(name, covered)
    :read(_) | :list => true
  }
}

// An entry that's found in a slot is the true one, unless a checkpoint covers the slot.
pub spec fn may_be_seen(entry: Entry, slot: Int, history: [Entry], covered: Int) -> Bool {
  0 <= slot < history.size and (slot < covered or history[slot] == entry)
}

pub spec fn may_be_stored(name: Name, object: Object, history: [Entry], covered: Int) -> Bool {
  match (name, object) {
    (:entry(slot), :entry(entry)) => may_be_seen(entry, slot, history, covered)
    (:checkpoint(size), :checkpoint(entries)) => {
      size <= covered and is_checkpoint_of(entries.value, size, history)
    }
    else => false
  }
}

pub spec fn has_no_checkpoint_past(names: [Name], limit: Int) -> Bool {
  every name in names {
    if name is :checkpoint(size) { size <= limit }
  }
}

// What a reply shows at the moment when the store gives it.
pub spec fn is_fresh(request: Request, reply: Reply, history: [Entry], covered: Int) -> Bool {
  match (request, reply) {
    (:create(name, object), :created) => may_be_stored(name, object, history, covered)
    (:read(name), :found(object)) => may_be_stored(name, object, history, covered)
    (:list, :names(names)) => {
      has_no_checkpoint_past(names, covered) and (covered == 0 or names.has(:checkpoint(covered)))
    }
    (:create(_, _), :exists) | (:read(_), :missing) | (:delete(_), :deleted) => true
    else => false
  }
}

pub spec fn has_seen_truly(node: Writer, history: [Entry]) -> Bool {
  every offset, entry in node.unconfirmed { history.get(node.log.size + offset) == entry }
}

// A leader wrote the last entry that it has replayed, and writes only in the slot after that.
pub spec fn fits_role(node: Writer) -> Bool {
  fits_pending = if node.pending is some(write) {
    write.entry.author == node.id
      and write.slot >= node.log.size
      and node.latest_slot == write.slot
      and (node.role is :candidate | :deposed
        or (node.role is :leader and write.slot == node.log.size))
  }

  fits_pending
    and (if node.role is :standby { node.latest_slot is none })
    and if node.role is :leader {
      node.log.size > 0
        and node.log[node.log.size - 1].author == node.id
        and node.latest_slot is some(latest_slot)
        and latest_slot <= node.log.size
    }
}

pub spec fn has_stood_down(node: Writer) -> Bool { node.role is :deposed | :stopped }

// A rival's takeover, in the slot of the writer's latest write or a later one.
pub spec fn is_newer_takeover(entry: Entry, slot: Int, node: Writer) -> Bool {
  entry.content is :takeover
    and entry.author != node.id
    and node.latest_slot is some(latest_slot)
    and slot >= latest_slot
}

// Whether the reply to a writer's current request has one, by itself or in a checkpoint.
pub spec fn shows_newer_takeover(node: Writer, reply: Reply) -> Bool {
  match reply {
    :found(:entry(entry)) => is_newer_takeover(entry, node.log.size + node.unconfirmed.size, node)
    :found(:checkpoint(entries)) => {
      any slot, entry in entries.value { is_newer_takeover(entry, slot, node) }
    }
    else => false
  }
}

// A writer that hasn't stood down knows of no newer takeover.
pub spec fn has_heeded(node: Writer) -> Bool {
  has_stood_down(node)
    or ((every slot, entry in node.log { not is_newer_takeover(entry, slot, node) })
      and every offset, entry in node.unconfirmed {
        not is_newer_takeover(entry, node.log.size + offset, node)
      })
}

pub spec fn fits_task(node: Writer) -> Bool {
  is_settled = node.pending is none and node.unconfirmed.size == 0
  match node.task {
    :idle => is_settled and node.role is not :candidate | :deposed
    :publishing(_) | :checking(:clear_order(_)) | :clearing(_) =>
      is_settled and node.role is :leader
    :creating(write) => node.pending == write
      and write.slot == node.log.size + node.unconfirmed.size
      and not has_stood_down(node)
    :loading(size) =>
      size > node.log.size and node.unconfirmed.size == 0 and node.role is not :stopped
    :reading | :checking(:routine) => node.role is not :stopped
  }
}

// All that a writer believes is true, and what it has left to do is harmless. What's unconfirmed
// may be false, but only if a checkpoint covers it, which the writer's next listing will show.
pub spec fn is_sound(node: Writer, history: [Entry], covered: Int) -> Bool {
  fits_role(node)
    and fits_task(node)
    and has_heeded(node)
    and node.log.is_prefix_of(history)
    and node.log.size + node.unconfirmed.size <= history.size
    and (node.log.size < covered or has_seen_truly(node, history))
    and (if node.pending is some(write) {
      may_occupy(write.entry, write.slot, history)
        and repeats_no_name(write.entry, write.slot, history)
    })
    and (if node.task is :clearing(name) { is_numbered_below(name, covered) })
    and every name in node.garbage { is_numbered_below(name, covered) }
}

// The writer is carrying out an order to clear what's numbered below `end`, or has finished it.
pub spec fn is_clearing_before(node: Writer, end: Slot) -> Bool {
  match node.task {
    :idle => true
    :checking(:clear_order(ordered)) | :publishing(:clear_order(ordered)) => ordered == end
    :clearing(name) => {
      is_numbered_below(name, end) and every later in node.garbage { is_numbered_below(later, end) }
    }
    else => false
  }
}

pub spec fn asks(node: Writer, request: Request) -> Bool {
  next = node.log.size + node.unconfirmed.size
  match (node.task, request) {
    (:creating(write), :create(:entry(slot), :entry(entry))) => {
      slot == write.slot and entry == write.entry
    }
    (:reading, :read(:entry(slot))) => slot == next
    (:checking(_), :list) => true
    (:loading(wanted), :read(:checkpoint(size))) => size == wanted
    (:publishing(_), :create(:checkpoint(size), :checkpoint(entries))) => {
      size == node.log.size and entries.value == node.log
    }
    (:clearing(wanted), :delete(name)) => name == wanted
    else => false
  }
}

// The reply is of a kind that the writer's current request can get.
pub spec fn answers(node: Writer, reply: Reply) -> Bool {
  match (node.task, reply) {
    (:creating(_) | :publishing(_), :created | :exists) => true
    (:reading, :found(:entry(_))) | (:reading | :loading(_), :missing) => true
    (:loading(_), :found(:checkpoint(entries))) => entries.value.size > node.log.size
    (:checking(_), :names(_)) | (:clearing(_), :deleted) => true
    else => false
  }
}

pub spec fn may_believe_listing(
  node: Writer,
  names: [Name],
  history: [Entry],
  covered: Int,
) -> Bool {
  has_no_checkpoint_past(names, covered)
    and if has_no_checkpoint_past(names, node.log.size) { has_seen_truly(node, history) }
}

// What the reply to a writer's current request still shows, however late it arrives.
pub spec fn may_believe(node: Writer, reply: Reply, history: [Entry], covered: Int) -> Bool {
  next = node.log.size + node.unconfirmed.size
  match (node.task, reply) {
    (:creating(write), :created) => may_be_seen(write.entry, next, history, covered)
    (:reading, :found(:entry(entry))) => may_be_seen(entry, next, history, covered)
    (:checking(:routine), :names(names)) => may_believe_listing(node, names, history, covered)
    (:loading(size), :found(:checkpoint(entries))) => is_checkpoint_of(entries.value, size, history)
    (:creating(_), :exists) | (:reading, :missing) | (:loading(_), :missing) => true
    (:checking(:clear_order(_)), :names(names)) => has_no_checkpoint_past(names, covered)
    (:publishing(_), :created | :exists) | (:clearing(_), :deleted) => true
    else => false
  }
}

// Whether a writer has replayed another's takeover, in slot `from` or a later one.
pub spec fn is_overtaken(node: Writer, from: Int) -> Bool {
  any slot, entry in node.log {
    slot >= from and entry.content is :takeover and entry.author != node.id
  }
}

pub spec fn is_true(verdict: Verdict, history: [Entry]) -> Bool {
  verdict.write.slot < history.size
    and verdict.is_accepted == (history[verdict.write.slot] == verdict.write.entry)
}

pub spec fn is_same_write(a: Write, b: Write) -> Bool {
  a.slot == b.slot and a.entry.author == b.entry.author
}

// An order that a writer took, and the slot that was next for it then.
pub data Obeyed { writer: WriterId, order: Order, slot: Slot }

// A takeover needs an order to take over. A batch needs an order to its author with exactly its
// name and edits, for exactly its slot. An order has one slot, so it can't account for two batches.
pub spec fn is_ordered(entry: Entry, slot: Int, orders: [Obeyed]) -> Bool {
  match entry.content {
    :takeover => was_told_to_take_over(entry.author, orders)
    :batch(batch) => any obeyed in orders {
      obeyed.writer == entry.author
        and obeyed.slot == slot
        and obeyed.order is :append(given)
        and given == batch
    }
  }
}

pub spec fn was_told_to_take_over(id: WriterId, orders: [Obeyed]) -> Bool {
  any obeyed in orders { obeyed.writer == id and obeyed.order is :take_over }
}

pub spec fn follows_orders(node: Writer, orders: [Obeyed]) -> Bool {
  (node.role is :standby or was_told_to_take_over(node.id, orders))
    and if node.pending is some(write) { is_ordered(write.entry, write.slot, orders) }
}

// From any entry until a rival's takeover, every entry is by the same author.
pub proof fn only_a_takeover_changes_the_author(history: [Entry], from: Int, to: Int) {
  require is_fenced(history), 0 <= from <= to < history.size
  require every slot in from..=to {
    history[slot].content is not :takeover or history[slot].author == history[from].author
  }

  claim history[to].author == history[from].author

  if from < to { only_a_takeover_changes_the_author(history, from, to - 1) }
}
