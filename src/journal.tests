fn Journal.oldest_packet(self) -> PacketId {
  @cluster.packets.keys().min() else panic("the network is empty")
}

fn Journal.drain(edit self) {
  while not @cluster.packets.is_empty() { @deliver(@oldest_packet()) }
}

fn Journal.start_leader(edit self, name: Str) -> WriterId {
  id = @start(name)
  expect @order(id, :take_over)
  @drain()
  id
}

test "a write that meets no fault isn't uncertain, even if it loses" {
  var journal = Journal.new(8)
  ann = journal.start_leader("ann")
  _ = journal.start_leader("bob")
  expect journal.order(ann, :append(["logo"]))
  journal.drain()
  expect journal.stories[(1, ann)].notes == [:read_rival, :rejected]
  expect journal.stories.all((_, story) => not story.is_uncertain())
}

test "a write's story has each loss, and what its writer did about it" {
  var journal = Journal.new(8)
  ann = journal.start_leader("ann")
  expect journal.order(ann, :append(["logo"]))
  journal.lose(journal.oldest_packet())
  journal.time_out(ann)
  while journal.cluster.writers[ann].task is not :creating(_) {
    journal.deliver(journal.oldest_packet())
  }

  journal.deliver(journal.oldest_packet())
  journal.lose(journal.oldest_packet())
  journal.time_out(ann)
  journal.drain()
  expect journal.stories[(1, ann)].notes
    == [:request_lost, :read_nothing, :sent_again, :reply_lost, :read_own, :acknowledged]
}

test "a write under a cleared name is uncertain" {
  var journal = Journal.new(2)
  ann = journal.start_leader("ann")
  _ = journal.start_leader("bob")
  expect journal.order(ann, :append(["stale"]))
  journal.drain()
  expect journal.stories[(1, ann)].notes == [:recreated, :used_checkpoint, :rejected]
}

test "a write whose writer crashes is uncertain" {
  var journal = Journal.new(8)
  ann = journal.start_leader("ann")
  expect journal.order(ann, :append(["logo"]))
  journal.remove(ann)
  journal.drain()
  expect journal.stories[(1, ann)].notes == [:crashed]
}

test "a copy of a create makes its write uncertain only if it recreates the name" {
  var journal = Journal.new(2)
  ann = journal.start_leader("ann")
  expect journal.order(ann, :append(["logo"]))
  request = journal.oldest_packet()
  for _ in 0..2 { journal.duplicate(request) }
  [_, early_copy, late_copy] =
    journal.cluster.packets.keys().sorted() else panic("a copy is missing")

  // The reply to the copy, which says that the name exists, overtakes the one to the original.
  journal.deliver(request)
  journal.deliver(early_copy)
  while journal.cluster.packets.keys().max() is some(newest) and newest != late_copy {
    journal.deliver(newest)
  }

  expect journal.stories[(1, ann)].notes == [:read_own, :acknowledged]
  expect not journal.stories[(1, ann)].is_uncertain()
  journal.drain()
  expect journal.stories[(1, ann)].notes == [:read_own, :acknowledged, :recreated]
  expect journal.stories[(1, ann)].is_uncertain()
}

test "a request isn't called lost if only a copy of it was" {
  var journal = Journal.new(8)
  ann = journal.start_leader("ann")
  expect journal.order(ann, :append(["logo"]))
  journal.duplicate(journal.oldest_packet())
  journal.lose(journal.oldest_packet())
  journal.time_out(ann)
  journal.drain()
  expect journal.stories[(1, ann)].notes == [:timed_out, :read_own, :acknowledged]
}

type Mishap = lose | duplicate | serve

test "the cause that's given for a missing reply is true, whatever became of the copies" (
  mishaps: List<(Mishap, u8)>,
) {
  var journal = Journal.new(8)
  ann = journal.start_leader("ann")
  expect journal.order(ann, :append(["logo"]))
  for (mishap, choice) in mishaps {
    ids = journal.cluster.packets.keys()
    if ids.is_empty() { break }
    id = ids[Int(choice) % ids.size]
    match mishap {
      :lose => journal.lose(id)
      :duplicate => journal.duplicate(id)
      :serve => if journal.cluster.packets[id].message is :request(_) { journal.deliver(id) }
    }
  }

  // What's lost never arrives, so the network and the store show what the cause has to be.
  cause: Note = if not journal.cluster.packets.is_empty() {
    :timed_out
  } else if journal.cluster.witness.store.objects.has(:entry(1)) {
    :reply_lost
  } else {
    :request_lost
  }

  journal.time_out(ann)
  expect journal.stories[(1, ann)].notes == [cause]
}
