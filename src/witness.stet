// The store, with a record of what has really happened in it. No writer can see this record. It's
// what their beliefs are judged against.
import ./store { Entry, Reply, Request, Store }

pub type Witness {
  pub readonly store: Store,
  // The first entry that was ever created in each slot. This is the accepted history.
  pub readonly history: List<Entry> = [],
}

pub fn Witness.new() -> Witness { Witness { store: Store.new() } }

pub fn Witness.serve(edit self, request: Request) -> Reply {
  reply = @store.serve(request)
  if reply is :created and request is :create(:entry(slot), :entry(entry)) {
    if slot == @history.size { @history.push(entry) }
  }

  reply
}

// Whether serving this request now would create an entry under a name that has been cleared.
pub fn Witness.would_recreate(self, request: Request) -> Bool {
  request is :create(:entry(slot), _)
    and slot < @history.size
    and not @store.objects.has(:entry(slot))
}

test "a recreated entry isn't part of the history" {
  first = Entry { author: 0, content: :takeover }
  again = Request.create(:entry(0), :entry(Entry { author: 1, content: :takeover }))
  var witness = Witness.new()
  expect not witness.would_recreate(again)
  _ = witness.serve(:create(:entry(0), :entry(first)))
  expect not witness.would_recreate(again)
  _ = witness.serve(:delete(:entry(0)))
  expect witness.would_recreate(again)
  expect witness.serve(again) == :created
  expect witness.history == [first]
}
