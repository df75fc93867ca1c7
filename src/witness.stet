// The store, with a record of what has really happened in it. No writer can see this record. It's
// what their beliefs are judged against.
must only panic explicitly

import ./safety { is_fenced, is_fresh, is_harmless, may_be_stored, share_a_name }
import ./store { Entry, Reply, Request, Slot, Store, entry_by }

pub type Witness {
  pub readonly store: Store,
  // The first entry that was ever created in each slot. This is the accepted history.
  pub readonly history: List<Entry> = [],
  // The size of the newest checkpoint that was ever published.
  pub readonly covered: ProofOnly<Size> = proof_only(0),
}
  // No batch of a replaced leader comes after its successor's takeover.
  claim is_fenced(@history)
  // No two batches in the history have the same name.
  claim every slot, entry in @history {
    every earlier in 0..slot { not share_a_name(entry, @history[earlier]) }
  }
  // The store alone has the whole history: a checkpoint of its beginning, and each entry after
  // that.
  claim @covered <= @history.size
  claim @covered == 0 or @store.objects.has(:checkpoint(@covered))
  claim every slot: Slot {
    if @covered <= slot < @history.size { @store.objects.has(:entry(slot)) }
  }
  claim every name, object in @store.objects { may_be_stored(name, object, @history, @covered) }

pub fn Witness.new() -> Witness { Witness { store: Store.new() } }

pub fn Witness.serve(edit self, request: Request) -> Reply {
  proved require is_harmless(request, @history, @covered)
  claim (old @history).is_prefix_of(@history) and old @covered <= @covered
  claim is_fresh(request, result, @history, @covered)

  // Only a slot's first create adds to the history. One that recreates a name never does.
  claim if request is :create(:entry(slot), :entry(entry)) and slot == old @history.size {
    result is :created and @history == old @history + [entry]
  } else {
    @history == old @history
  }

  reply = @store.serve(request)
  if reply is :created and request is :create(:entry(slot), :entry(entry)) {
    if slot == @history.size { @history.push(entry) }
  }

  if reply is :created and request is :create(:checkpoint(size), _) {
    @covered = proof_only(max(@covered, size))
  }

  reply
}

// Whether serving this request now would create an entry under a name that has been cleared.
pub fn Witness.would_recreate(self, request: Request) -> Bool {
  request is :create(:entry(slot), _)
    and slot < @history.size
    and not @store.objects.has(:entry(slot))
}

test "a recreated entry isn't part of the history" {
  first = entry_by(0, :takeover)
  again = Request.create(:entry(0), :entry(entry_by(1, :takeover)))
  var witness = Witness.new()
  expect not witness.would_recreate(again)
  _ = witness.serve(:create(:entry(0), :entry(first)))
  expect not witness.would_recreate(again)
  _ = witness.serve(:delete(:entry(0)))
  expect witness.would_recreate(again)
  expect witness.serve(again) == :created
  expect witness.history == [first]
}
