import ./writer { Order }

fn carry_out(edit record: Journal, id: Size, order: Order) {
  expect record.order(id, order)
  while record.cluster.packets.keys().min() is some(packet) { record.deliver(packet) }
}

test "a run in which nothing happened" {
  expect render(Journal.new(4)) == """
    Accepted history
      none
    Uncertain writes
      none
    At the end
      batches: 0 acknowledged, 0 rejected
      writers: none
      store: nothing

    """
}

test "each fate that an uncertain write can have" {
  var record = Journal.new(3)
  ann = record.start("ann")
  bob = record.start("bob")
  carry_out(edit record, ann, :take_over)
  carry_out(edit record, bob, :take_over)
  expect record.order(bob, :append(["logo", "menu"]))
  record.time_out(bob)
  while record.cluster.packets.keys().min() is some(packet) { record.deliver(packet) }
  carry_out(edit record, ann, :append(["stale"]))
  expect record.order(bob, :append(["font"]))
  record.lose(record.cluster.packets.keys()[0])
  record.remove(bob)

  expect render(record) == """
    Accepted history
      log/0  ann's takeover
      log/1  bob's takeover
      log/2  bob's batch [logo menu]
    Uncertain writes
      log/1  ann's batch [stale]: lost to bob's takeover
        recreated a cleared name; judged by a checkpoint; rejected
      log/2  bob's batch [logo menu]: in the history
        no reply in time; read its own entry; acknowledged
      log/3  bob's batch [font]: never stored
        writer crashed
    At the end
      batches: 1 acknowledged, 1 rejected
      writers: ann (stopped)
      store: checkpoint/3 log/1

    """
}

test "a leader that has been replaced isn't shown as a second leader" {
  var record = Journal.new(8)
  for name in ["ann", "bob"] {
    id = record.start(name)
    carry_out(edit record, id, :take_over)
  }

  expect render(record).contains("writers: ann (replaced, and unaware), bob (leader)\n")
}
