import ./report
import ./stories { Note }

fn batch_count(run: Run) -> Int {
  run.record.cluster.recover().count(entry => entry.content is :batch(_))
}

type Few = Int where 1 <= it <= 5

test "whatever the faults, what the writers say agrees with what the store holds" (
  seed: u64,
  servers: Few,
  checkpoint_every: Few,
  loss: Percent,
  late: Percent,
  pauses: PerThousand,
  crashes: PerThousand,
) {
  // Most rates are so high that nothing gets done, so each is also tried at a twentieth.
  for scale in [1, 20] {
    record = simulate(Settings {
      seed,
      servers,
      checkpoint_every,
      loss: loss / scale,
      late: late / scale,
      pauses: pauses / scale,
      crashes: crashes / scale,
    }).record

    history = record.cluster.recover()
    expect history == record.cluster.witness.history
    for _, story in record.stories.by_write {
      is_in_history = history.get(story.write.slot) == story.write.entry
      told = story.notes.filter(note => note is :acknowledged | :rejected | :crashed)
      expect told == [:crashed] or told == [if is_in_history { :acknowledged } else { :rejected }]

      // If a write reached the store, then one of its sendings wasn't lost on the way there.
      if is_in_history or story.notes.has(:recreated) {
        sendings = 1 + story.notes.count(note => note is :sent_again)
        expect story.notes.count(note => note is :request_lost) < sendings
      }
    }

    // No entry is left out of the journal.
    for slot, entry in history { expect record.stories.by_write.has((slot, entry.author)) }
  }
}

test "a seed repeats its run, and another seed doesn't" {
  first = report.render(simulate(Settings { seed: 7 }))
  expect report.render(simulate(Settings { seed: 7 })) == first
  expect report.render(simulate(Settings { seed: 8 })) != first
}

test "without faults, one leader keeps its place and the store stays small" {
  record =
    simulate(Settings { seed: u64(each(0..10)), loss: 0, late: 0, pauses: 0, crashes: 0 }).record
  batches = record.cluster.recover().filter(entry => entry.content is :batch(_))
  expect batches.size >= 50
  expect batches.all(entry => entry.author == batches[0].author)
  expect record.cluster.witness.store.objects.size <= 2 * default_interval + 2
  expect record.stories.by_write.all((_, story) => not story.is_uncertain())
}

test "a long run fails over, keeps writing, and meets every kind of doubt" {
  run = simulate(Settings { ticks: 20_000 })
  record = run.record
  expect batch_count(run) >= 500
  expect record.cluster.recover().count(entry => entry.content is :takeover) >= 20
  for note in Note.all {
    expect record.stories.by_write.any((_, story) => story.notes.has(note))
  }
}

test "runs in which nothing can happen still end" {
  expect batch_count(simulate(Settings { ticks: 0 })) == 0
  expect batch_count(simulate(Settings { loss: 100 })) == 0
  expect batch_count(simulate(Settings { pauses: 1000 })) == 0
  expect batch_count(simulate(Settings { crashes: 1000 })) == 0
}

const calm = Settings { loss: 0, late: 0, pauses: 0, crashes: 0 }

// Whether a count of random events is within a fifth of what their rate should give.
fn is_near(count: Int, expected: Int) -> Bool { 5 * (count - expected).abs() <= expected }

test "messages are lost, held and copied at the rates that were asked for" {
  var simulation = Simulation.new(Settings { ..calm, servers: 2000, loss: 20, late: 40 })
  simulation.tick()  // Each server sends one request.
  packets = simulation.record.cluster.packets
  arrivals = simulation.arrivals
  expect is_near(2000 - arrivals.size, 400)
  expect is_near(arrivals.count((_, time) => time >= 20), 640)
  expect arrivals.all((_, time) => time is 1..=2 | 20..=300)

  // A copy hasn't been launched yet, and its twin is the late one.
  copies = packets.filter((id, _) => not arrivals.has(id))
  expect is_near(copies.size, 320)
  for _, packet in copies {
    expect arrivals.any((id, time) => time >= 20 and packets[id] == packet)
  }
}

test "a spare copy arrives of a batch that was sent once, and acknowledged" {
  record = simulate(Settings { ..calm, servers: 1, late: 10, ticks: 3000 }).record
  expect record.stories.by_write.any((_, story) => story.notes == [:acknowledged, :spare_copy])
}

test "servers pause and crash at the rates that were asked for" {
  var simulation = Simulation.new(Settings { ..calm, servers: 2000, pauses: 250, crashes: 200 })
  simulation.tick()
  expect is_near(simulation.servers.count(server => server.life == 2), 400)
  expect is_near(simulation.wakes_at.count(time => time is not none), 400)
  expect simulation.wakes_at.all(time => time is none | some(20..=300))
}

test "a packet arrives on time, unless it's waiting for a paused server, which does nothing" {
  var simulation = Simulation.new(Settings { seed: u64(each(0..3)), pauses: 10, late: 10 })
  var held = 0
  for now in 0..1000 {
    before = copy simulation
    simulation.tick()
    sleepers =
      before.servers.filter(server => before.wakes_at[server.id] is some(time) and time >= now)
    for server in sleepers {
      expect simulation.record.cluster.writers[server.id]
        == before.record.cluster.writers[server.id]
    }

    for id, time in before.arrivals {
      is_held = sleepers.any(server => server.id == before.record.cluster.packets[id].writer)
      expect simulation.record.cluster.packets.has(id) == (time > now or is_held)
      if is_held and time <= now { held += 1 }
    }

    // One that stops starts again at once.
    for server in simulation.servers {
      expect simulation.record.cluster.writers[server.id].role is not :stopped
    }
  }

  expect held > 0
}

fn Simulation.role_of(self, index: Size) -> writer.Role {
  @record.cluster.writers[@servers[index].id].role
}

fn Simulation.pause(edit self, index: Size, wakes_at: Int) {
  @wakes_at[@servers[index].id] = wakes_at
}

test "the first server takes over at once, and a standby does when the log has gone quiet" {
  var simulation = Simulation.new(Settings { ..calm, seed: u64(each(0..20)), servers: 2 })
  expect simulation.role_of(0) == :candidate
  for _ in 0..200 { simulation.tick() }
  expect simulation.role_of(0) == :leader and simulation.role_of(1) == :standby

  simulation.pause(0, 1000)
  var quiet_ticks = 0
  while simulation.role_of(1) is :standby and simulation.now < 1000 {
    size = simulation.record.cluster.writers[1].log.size
    simulation.tick()
    quiet_ticks = if simulation.record.cluster.writers[1].log.size > size {
      0
    } else {
      quiet_ticks + 1
    }
  }

  // It finds that out when it next looks, which it does every 10 ticks. A look takes up to 8.
  expect 50 <= quiet_ticks <= 60 + 10 + 8
}

test "standbys wait for anything from 50 to 60 ticks" {
  servers = Simulation.new(Settings { servers: 200 }).servers
  expect Set.of(servers.map(server => server.patience)) == Set.of(List.filled_by(11, at => 50 + at))
}

test "a standby doesn't take its own pause for a quiet log" {
  var simulation = Simulation.new(Settings { ..calm, servers: 2 })
  for _ in 0..100 { simulation.tick() }
  while simulation.now < 2000 and simulation.record.cluster.writers[1].task is not :idle {
    simulation.tick()
  }

  expect simulation.role_of(1) == :standby and simulation.record.cluster.writers[1].task is :idle
  simulation.pause(1, simulation.now + 200)
  for _ in 0..300 { simulation.tick() }
  expect simulation.role_of(1) == :standby
}

test "a request that's still on its way arrives when the run ends, though its writer has crashed" {
  var simulation = Simulation.new(Settings { ..calm, servers: 1 })
  while simulation.record.cluster.writers[0].task is not :creating(_) { simulation.tick() }
  for id in simulation.arrivals.keys() { simulation.arrivals[id] = 1000 }
  simulation.settings.crashes = 1000
  simulation.tick()
  expect simulation.record.cluster.recover() == []

  simulation.finish()
  expect report.render(Run { record: simulation.record, driver: simulation.driver() })
    .contains("log/0  ann's takeover: in the history\n    writer crashed\n")
}

test "a run lasts as many ticks as it was asked to, and names each life of a server" {
  expect simulate(Settings { ..calm, servers: 1, crashes: 1000, ticks: 2 }).record.names
    == ["ann", "ann#2", "ann#3"]
}

test "a leader publishes checkpoints as often as it was asked to" {
  for interval in [7, 30] {
    record = simulate(Settings { ..calm, servers: 1, checkpoint_every: interval }).record
    size = record.cluster.recover().size
    expect record.cluster.witness.store.objects.has(:checkpoint(size - size % interval))
  }
}

// Checks what must hold of requests, from the store's history and the clients' tries alone. Returns
// how many requests each client made.
fn check_requests(record: Journal, client_count: Int) -> List<Int> {
  history = record.cluster.recover()
  var counts = List.filled(client_count, 0), slots = Map<Text, Int>()
  for slot, entry in history {
    :batch(batch) = entry.content else continue
    name = batch.name else panic("a leader wrote edits of its own")
    client = List.filled_by(client_count, at => "c{at + 1}-{counts[at] + 1}").find(name.value)
    counts[client else panic("{name.value} is repeated, or out of order")] += 1
    slots[name.value] = slot
  }

  var heard = Set<Text>()
  for made in record.tries.made {
    name = made.submission.name().value
    expect history[slots[name]].content == :batch(made.submission.batch)
    expect made.answer is not some(:conflicts(_))
    if made.answer is some(:acknowledged(slot) | :already(slot)) {
      expect slot == slots[name]
      heard.add(name)
    }
  }

  expect heard.size == slots.size
  counts
}

test "whatever the faults, each request lands once, in its client's order, and its client hears" (
  seed: u64,
  servers: Few,
  clients: Few,
  checkpoint_every: Few,
  loss: Percent,
  late: Percent,
  pauses: PerThousand,
  crashes: PerThousand,
) {
  for scale in [1, 20] {
    record = simulate(Settings {
      seed,
      servers,
      clients,
      checkpoint_every,
      loss: loss / scale,
      late: late / scale,
      pauses: pauses / scale,
      crashes: crashes / scale,
    }).record

    expect check_requests(record, clients).all(count => count >= 1)
  }
}

test "in a long run, clients get every answer but a conflict, and keep going through failovers" {
  run = simulate(Settings { clients: 5, ticks: 20_000 })
  expect check_requests(run.record, 5).all(count => count >= 150)
  text = report.render(run)
  for answer in ["no answer", "not the leader", "already at", "acknowledged at", "rejected"] {
    expect text.contains(": {answer}")
  }
}

test "a busy leader starves none of a hundred clients" {
  run = simulate(Settings { ..calm, seed: u64(each(0..3)), clients: 100, ticks: 5000 })
  expect check_requests(run.record, 100).all(count => count >= 5)
  expect run.driver is :clients(900..=1200)

  // Between two of a client's batches, each other client gets one turn at most.
  var latest = Map<Text, Int>()
  for slot, entry in run.record.cluster.recover() {
    name = store.name_of(entry) else continue
    client = name.value.cut('-').0
    expect slot - (latest.get(client) else slot) <= 100
    latest[client] = slot
  }
}

test "requests that got nowhere land once the ticks are up, and no new one starts" {
  hopeless = each(
    Settings { loss: 100 },
    Settings { late: 100 },
    Settings { pauses: 1000 },
    Settings { crashes: 1000 },
  )
  run = simulate(Settings { ..hopeless, clients: 3 })
  expect check_requests(run.record, 3) == [1, 1, 1]
  expect run.driver is :clients(600..=800)
}

test "the longest wait is from a request's first try until its client hears that it landed" {
  var simulation = Simulation.new(Settings { seed: u64(each(0..10)), clients: 3 })
  var started = Map<Text, Int>(), waits = Map<Text, Int>()
  for now in 0..600 {
    simulation.tick()
    for made in simulation.record.tries.made {
      name = made.submission.name().value
      first = started.get_or_insert(name, now)
      has_landed = made.answer is some(:acknowledged(_) | :already(_))
      if has_landed and not waits.has(name) { waits[name] = now - first }
    }
  }

  expect simulation.clients.map(each_client => each_client.longest_wait).max()
    == (waits.values().max() else 0)
}

test "tries and answers are lost, held and copied like any other message" {
  var simulation = Simulation.new(Settings { ..calm, servers: 1, clients: 100, loss: 20, late: 40 })
  var sent = 0, on_time = 0, late = 0
  is_answers = each(false, true)
  for _ in 0..3000 {
    simulation.mail.clear()
    before = if is_answers {
      simulation.record.tries.responses.size
    } else {
      simulation.record.tries.made.size
    }

    if is_answers and simulation.now > 0 { simulation.servers[0].inbox.push_back(0) }
    simulation.tick()
    after = if is_answers {
      simulation.record.tries.responses.size
    } else {
      simulation.record.tries.made.size
    }

    sent += after - before
    for (time, letter) in simulation.mail {
      if (letter is :response(_)) != is_answers { continue }
      if time < simulation.now + 2 { on_time += 1 } else { late += 1 }
    }
  }

  // 16% of messages get a copy and are then launched again, so 100 of them make 119 launches.
  expect sent >= 1000
  expect is_near(on_time, sent * 119 * 48 / 10_000) and is_near(late, sent * 119 * 32 / 10_000)
}

test "a paused server keeps tries waiting, and a crash drops them" {
  var simulation = Simulation.new(Settings { ..calm, servers: 1, clients: 3 })
  simulation.pause(0, 10)
  for _ in 0..10 { simulation.tick() }
  expect simulation.servers[0].inbox.size == 3

  has_crashed = each(false, true)
  if has_crashed { simulation.restart(0) }
  for _ in 0..5 { simulation.tick() }
  expect simulation.record.tries.responses.size == if has_crashed { 0 } else { 3 }
}

test "in a large cluster, the leader stays long enough for a client to find it" {
  run = simulate(Settings { ..calm, seed: u64(each(0..5)), servers: 100, clients: 1 })
  expect run.record.cluster.recover().count(entry => entry.content is :takeover) == 1
  expect run.driver is :clients(0..=450)
}
