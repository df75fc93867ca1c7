import ./journal { Note }
import ./report

fn batch_count(record: Journal) -> Int {
  record.cluster.recover().count(entry => entry.content is :batch(_))
}

type Few = Int where 1 <= it <= 5

test "whatever the faults, what the writers say agrees with what the store holds" (
  seed: u64,
  servers: Few,
  checkpoint_every: Few,
  loss: Percent,
  late: Percent,
  pauses: PerThousand,
  crashes: PerThousand,
) {
  // Most rates are so high that nothing gets done, so each is also tried at a twentieth.
  for scale in [1, 20] {
    record = simulate(Settings {
      seed,
      servers,
      checkpoint_every,
      loss: loss / scale,
      late: late / scale,
      pauses: pauses / scale,
      crashes: crashes / scale,
    })

    history = record.cluster.recover()
    expect history == record.cluster.witness.history
    for _, story in record.stories {
      is_in_history = history.get(story.write.slot) == story.write.entry
      told = story.notes.filter(note => note is :acknowledged | :rejected | :crashed)
      expect told == [:crashed] or told == [if is_in_history { :acknowledged } else { :rejected }]

      // If a write reached the store, then one of its tries wasn't lost on the way there.
      if is_in_history or story.notes.has(:recreated) {
        tries = 1 + story.notes.count(note => note is :sent_again)
        expect story.notes.count(note => note is :request_lost) < tries
      }
    }

    // No entry is left out of the journal.
    for slot, entry in history { expect record.stories.has((slot, entry.author)) }
  }
}

test "a seed repeats its run, and another seed doesn't" {
  first = report.render(simulate(Settings { seed: 7 }))
  expect report.render(simulate(Settings { seed: 7 })) == first
  expect report.render(simulate(Settings { seed: 8 })) != first
}

test "without faults, one leader keeps its place and the store stays small" {
  record = simulate(Settings { seed: u64(each(0..10)), loss: 0, late: 0, pauses: 0, crashes: 0 })
  batches = record.cluster.recover().filter(entry => entry.content is :batch(_))
  expect batches.size >= 50
  expect batches.all(entry => entry.author == batches[0].author)
  expect record.cluster.witness.store.objects.size <= 2 * default_interval + 2
  expect record.stories.all((_, story) => not story.is_uncertain())
}

test "a long run fails over, keeps writing, and meets every kind of doubt" {
  record = simulate(Settings { ticks: 20_000 })
  expect batch_count(record) >= 500
  expect record.cluster.recover().count(entry => entry.content is :takeover) >= 20
  for note in Note.all {
    expect record.stories.any((_, story) => story.notes.has(note))
  }
}

test "runs in which nothing can happen still end" {
  expect batch_count(simulate(Settings { ticks: 0 })) == 0
  expect batch_count(simulate(Settings { loss: 100 })) == 0
  expect batch_count(simulate(Settings { pauses: 1000 })) == 0
  expect batch_count(simulate(Settings { crashes: 1000 })) == 0
}

const calm = Settings { loss: 0, late: 0, pauses: 0, crashes: 0 }

// Whether a count of random events is within a fifth of what their rate should give.
fn is_near(count: Int, expected: Int) -> Bool { 5 * (count - expected).abs() <= expected }

test "messages are lost, held and copied at the rates that were asked for" {
  var simulation = Simulation.new(Settings { ..calm, servers: 2000, loss: 20, late: 40 })
  simulation.tick()  // Each server sends one request.
  packets = simulation.record.cluster.packets
  arrivals = simulation.arrivals
  expect is_near(2000 - arrivals.size, 400)
  expect is_near(arrivals.count((_, time) => time >= 20), 640)
  expect arrivals.all((_, time) => time is 1..=2 | 20..=300)

  // A copy hasn't been launched yet, and its twin is the late one.
  copies = packets.filter((id, _) => not arrivals.has(id))
  expect is_near(copies.size, 320)
  for _, packet in copies {
    expect arrivals.any((id, time) => time >= 20 and packets[id] == packet)
  }
}

test "a spare copy arrives of a batch that was sent once, and acknowledged" {
  record = simulate(Settings { ..calm, servers: 1, late: 10, ticks: 3000 })
  expect record.stories.any((_, story) => story.notes == [:acknowledged, :spare_copy])
}

test "servers pause and crash at the rates that were asked for" {
  var simulation = Simulation.new(Settings { ..calm, servers: 2000, pauses: 250, crashes: 200 })
  simulation.tick()
  expect is_near(simulation.servers.count(server => server.life == 2), 400)
  expect is_near(simulation.paused.size, 400)
  expect simulation.servers.all(server => server.wakes_at is none | some(20..=300))
}

test "a packet arrives on time, unless it's waiting for a paused server, which does nothing" {
  var simulation = Simulation.new(Settings { seed: u64(each(0..3)), pauses: 10, late: 10 })
  var held = 0
  for now in 0..1000 {
    before = copy simulation
    simulation.tick()
    sleepers = before.servers.filter(server => server.wakes_at is some(time) and time >= now)
    for server in sleepers {
      expect simulation.record.cluster.writers[server.id]
        == before.record.cluster.writers[server.id]
    }

    for id, time in before.arrivals {
      is_held = sleepers.any(server => server.id == before.record.cluster.packets[id].writer)
      expect simulation.record.cluster.packets.has(id) == (time > now or is_held)
      if is_held and time <= now { held += 1 }
    }

    // One that stops starts again at once.
    for server in simulation.servers {
      expect simulation.record.cluster.writers[server.id].role is not :stopped
    }
  }

  expect held > 0
}

fn Simulation.role_of(self, index: Size) -> writer.Role {
  @record.cluster.writers[@servers[index].id].role
}

fn Simulation.pause(edit self, index: Size, wakes_at: Int) {
  @servers[index].wakes_at = wakes_at
  @paused.add(@servers[index].id)
}

test "the first server takes over at once, and a standby does when the log has gone quiet" {
  var simulation = Simulation.new(Settings { ..calm, seed: u64(each(0..20)), servers: 2 })
  expect simulation.role_of(0) == :candidate
  for _ in 0..200 { simulation.tick() }
  expect simulation.role_of(0) == :leader and simulation.role_of(1) == :standby

  simulation.pause(0, 1000)
  var quiet_ticks = 0
  while simulation.role_of(1) is :standby and simulation.now < 1000 {
    size = simulation.record.cluster.writers[1].log.size
    simulation.tick()
    quiet_ticks = if simulation.record.cluster.writers[1].log.size > size {
      0
    } else {
      quiet_ticks + 1
    }
  }

  // It finds that out when it next looks, which it does every 10 ticks. A look takes up to 8.
  expect 50 <= quiet_ticks <= 60 + 10 + 8
}

test "standbys wait for anything from 50 to 60 ticks" {
  servers = Simulation.new(Settings { servers: 200 }).servers
  expect Set.of(servers.map(server => server.patience)) == Set.of(List.filled_by(11, at => 50 + at))
}

test "a standby doesn't take its own pause for a quiet log" {
  var simulation = Simulation.new(Settings { ..calm, servers: 2 })
  for _ in 0..100 { simulation.tick() }
  while simulation.now < 2000 and simulation.record.cluster.writers[1].task is not :idle {
    simulation.tick()
  }

  expect simulation.record.cluster.writers[1].is_idle_as(:standby)
  simulation.pause(1, simulation.now + 200)
  for _ in 0..300 { simulation.tick() }
  expect simulation.role_of(1) == :standby
}

test "a request that's still on its way arrives when the run ends, though its writer has crashed" {
  var simulation = Simulation.new(Settings { ..calm, servers: 1 })
  while simulation.record.cluster.writers[0].task is not :creating(_) { simulation.tick() }
  for id in simulation.arrivals.keys() { simulation.arrivals[id] = 1000 }
  simulation.settings.crashes = 1000
  simulation.tick()
  expect simulation.record.cluster.recover() == []

  simulation.finish()
  expect report.render(simulation.record)
    .contains("log/0  ann's takeover: in the history\n    writer crashed\n")
}

test "a run lasts as many ticks as it was asked to, and names each life of a server" {
  expect simulate(Settings { ..calm, servers: 1, crashes: 1000, ticks: 2 }).names
    == ["ann", "ann#2", "ann#3"]
}

test "a leader publishes checkpoints as often as it was asked to" {
  for interval in [7, 30] {
    record = simulate(Settings { ..calm, servers: 1, checkpoint_every: interval })
    size = record.cluster.recover().size
    expect record.cluster.witness.store.objects.has(:checkpoint(size - size % interval))
  }
}
