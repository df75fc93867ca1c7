// Several writers act at once, in any order, while a model of the rules watches the network. The
// model is written from the spec, and uses neither the witness nor the writers' own helpers.
import random { Rng }
import ./store { Batch, Slot, named, unnamed }
import ./writer { Role }

type Model {
  first_created: Map<Slot, Entry> = Map(),
  // The slot that each writer last asked the store for.
  latest_slot: Map<WriterId, Slot> = Map(),
  // The writers that have been handed a rival's takeover from that slot or a later one, each with
  // the role that it had then.
  deposed: Map<WriterId, Role> = Map(),
  // Each batch that a writer has been told to write, in order.
  ordered: Map<WriterId, List<Frozen<Batch>>> = Map(),
  // The slot of each writer's latest order, if that was to clear.
  clearing: Map<WriterId, Slot> = Map(),
  cleared_on_demand: Size = 0,
  recreated: Size = 0,
  refused_names: Size = 0,
}

fn Model.history(self) -> List<Entry> {
  List.filled_by(@first_created.size, slot => copy @first_created[slot])
}

// Looks at a packet that's about to be delivered.
fn Model.watch(edit self, cluster: Cluster, packet: Packet) {
  objects = cluster.witness.store.objects
  match packet.message {
    :request(:create(:entry(slot), :entry(entry))) if not objects.has(:entry(slot)) => {
      if @first_created.has(slot) { @recreated += 1 } else { @first_created[slot] = entry }
    }
    :request(:delete(:entry(number) | :checkpoint(number))) => {
      expect objects.any((name, _) => name is :checkpoint(size) and size > number)
    }
    :reply(:found(object)) => {
      receiver = cluster.writers.get(packet.writer) else return
      if receiver.ticket != packet.ticket or @deposed.has(packet.writer) { return }
      latest_slot = @latest_slot.get(packet.writer) else return
      found: List<(Slot, Entry)> = match (receiver.request(), object) {
        (some(:read(:entry(slot))), :entry(entry)) => [(slot, entry)]
        (_, :checkpoint(entries)) =>
          List.filled_by(entries.value.size, at => (at, entries.value[at]))
        else => panic("the reply doesn't answer the request")
      }

      is_newer = found.any(((slot, entry)) => {
        slot >= latest_slot and entry.content is :takeover and entry.author != packet.writer
      })

      if is_newer { @deposed[packet.writer] = receiver.role }
    }
    else => {}
  }
}

// Looks at what a writer is asking of the store, after each step that could change that.
fn Model.watch_request(edit self, cluster: Cluster, id: WriterId) {
  request = cluster.writers.get(id)?.request()
  if request is some(:create(:entry(slot), _)) { @latest_slot[id] = slot }
  if @deposed.has(id) { expect request is not some(:create(_, _) | :delete(_)) }
  if @clearing.get(id) is some(end) {
    match request {
      some(:delete(:entry(number) | :checkpoint(number))) => {
        expect number < end
        @cleared_on_demand += 1
      }
      else => expect request is none | some(:list | :create(:checkpoint(_), _))
    }
  }
}

fn batch_by(id: WriterId, entry: Entry) -> Frozen<Batch>? {
  if entry.author == id and entry.content is :batch(batch) { batch } else { none }
}

fn Model.check(self, cluster: Cluster) {
  history = @history()
  expect cluster.recover() == history
  expect cluster.witness.history == history

  var leader: WriterId? = none
  for entry in history {
    if entry.content is :takeover { leader = entry.author }
    expect leader == entry.author
  }

  names =
    history.filter_map(entry => if entry.content is :batch(batch) { batch.name } else { none })
  expect Set.of(names).size == names.size

  for verdict in cluster.verdicts {
    expect verdict.is_accepted == (history[verdict.write.slot] == verdict.write.entry)
  }

  // A writer's batches are the ones that it was told to write. Only its last can be missing.
  for id, entries in history.group_by(entry => entry.author) {
    expect entries[0].content is :takeover
    ordered = @ordered.get(id) else []
    expect entries.size - 1 <= ordered.size <= entries.size
    for at, entry in entries[1..] { expect entry.content == :batch(ordered[at]) }
  }

  for id, each_writer in cluster.writers {
    expect each_writer.log == history[..each_writer.log.size]

    // Each batch gets one verdict, in order, before its writer is idle again.
    ordered = @ordered.get(id) else []
    judged = cluster.verdicts.filter_map(verdict => batch_by(id, verdict.write.entry))
    expect judged == ordered
      or (each_writer.task is not :idle and judged == ordered[..ordered.size - 1])

    // Nothing else stops a writer, and a deposed one stops as soon as it has nothing left to learn.
    expect (each_writer.role is :stopped) == (@deposed.has(id) and each_writer.task is :idle)
  }

  // The true leader never gives up its place.
  if leader is some(id) { expect not @deposed.has(id) }
}

// Takes one step at random. Only `awake` writers act, but now and then anyone's packet arrives.
fn take_any_step(edit cluster: Cluster, edit model: Model, edit rng: Rng, awake: [WriterId]) {
  id = rng.choice(awake) else panic("nobody is awake")
  if rng.below(12) == 0 {
    // Only the last few entries are still in the store. A slot past them has to be refused.
    replayed = cluster.writers[id].log.size
    end = rng.between(max(replayed - 2, 0), replayed + 1)
    _ = cluster.order_watched(id, :clear(end), edit model)
  }

  roll = rng.below(100)
  if roll < 25 {
    // Batches repeat their edits, so nothing can depend on telling them apart by those. Some have
    // a name, which is often one that was tried a little earlier.
    name = "r{model.first_created.size / 4 + roll % 3}"
    order: Order = match roll {
      0..=1 => :take_over
      2..=3 => :follow
      4..=14 => :append(unnamed(["a"]))
      else => :append(named(name, [if roll < 22 { "a" } else { "b" }]))
    }

    _ = cluster.order_watched(id, order, edit model)
  } else if roll < 28 {
    _ = cluster.time_out(id)
    model.watch_request(cluster, id)
  } else {
    movable = cluster.packets.filter((_, packet) => roll == 99 or awake.has(packet.writer))
    packet_id = rng.choice(movable.keys()) else return
    if roll == 28 {
      cluster.lose(packet_id)
    } else {
      if roll < 32 { cluster.duplicate(packet_id) }
      cluster.deliver_watched(packet_id, edit model)
    }
  }
}

fn Cluster.order_watched(edit self, id: WriterId, order: Order, edit model: Model) -> Bool {
  was_ready = @writers[id].role is :leader and @writers[id].task is :idle
  var is_obeyed = true
  _ = @order(id, order) catch _ { is_obeyed = false }
  if was_ready and order is :append(batch) {
    is_used = batch.name is not none and @writers[id].log.any(entry => {
      entry.content is :batch(earlier) and earlier.name == batch.name
    })

    expect is_obeyed == not is_used
    if is_used { model.refused_names += 1 }
  }

  if order is :clear(end) {
    expect is_obeyed == (was_ready and end <= @writers[id].log.size)
    if is_obeyed { model.clearing[id] = end }
  } else if is_obeyed {
    model.clearing.swap_remove(id)
  }

  if is_obeyed and order is :append(batch) { model.ordered.get_or_insert(id, []).push(batch) }
  model.watch_request(self, id)
  is_obeyed
}

fn Cluster.deliver_watched(edit self, id: PacketId, edit model: Model) {
  packet = @packets[id]
  model.watch(self, packet)
  _ = @deliver(id)
  model.watch_request(self, packet.writer)
}

fn Cluster.drain(edit self, edit model: Model) {
  while @packets.keys().min() is some(id) { @deliver_watched(id, edit model) }
}

// Runs rounds of random steps, with other writers awake in each, and then lets the faults end.
fn run_at_random(seed: u64, interval: Interval, rounds: Size) -> Model {
  var rng = random.new(seed), cluster = Cluster.new(interval), model = Model {}
  for _ in 0..rounds {
    for id in cluster.writers.keys() {
      if cluster.writers[id].role is :stopped or rng.below(20) == 0 { cluster.remove(id) }
    }

    while cluster.writers.size < 4 { _ = cluster.start() }
    awake = rng.sample(cluster.writers.keys(), 1 + rng.below(2))
    for _ in 0..rng.below(200) {
      take_any_step(edit cluster, edit model, edit rng, awake)
      model.check(cluster)
    }
  }

  for id in cluster.writers.keys() { _ = cluster.time_out(id) }
  cluster.drain(edit model)
  expect cluster.writers.all((_, each_writer) => each_writer.pending is none)

  last = cluster.start()
  for order in [Order.take_over, :append(unnamed(["last"]))] {
    expect cluster.order_watched(last, order, edit model)
    cluster.drain(edit model)
  }

  model.check(cluster)
  expect model.history().last() == store.entry_by(last, :batch(unnamed(["last"])))
  model
}

type SmallInterval = Int where 1 <= it <= 4

test "the rules hold in any order, and a new leader can always write afterward" (
  seed: u64,
  interval: SmallInterval,
) {
  _ = run_at_random(seed, interval, 12)
}

test "a long random run does clear, recreate and repeat names, and depose leaders and candidates" {
  model = run_at_random(1, 2, 200)
  expect model.recreated >= 3 and model.refused_names >= 3 and model.cleared_on_demand >= 3
  for role in [Role.leader, :candidate] { expect model.deposed.values().count(r => r == role) >= 3 }
}

test "a request still arrives after its writer has gone" {
  var cluster = Cluster.new(4), model = Model {}
  ann = cluster.start()
  expect cluster.order(ann, :take_over) succeeds
  cluster.drain(edit model)
  expect cluster.order(ann, :append(unnamed(["logo"]))) succeeds
  cluster.remove(ann)
  cluster.drain(edit model)
  expect cluster.recover().last() == store.entry_by(ann, :batch(unnamed(["logo"])))
  expect cluster.verdicts.size == 1
}
