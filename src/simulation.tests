import ./journal { Note }
import ./report

fn batch_count(record: Journal) -> Int {
  record.cluster.recover().count(entry => entry.content is :batch(_))
}

type Few = Int where 1 <= it <= 5

test "whatever the faults, what the writers say agrees with what the store holds" (
  seed: u64,
  servers: Few,
  checkpoint_every: Few,
  loss: Percent,
  late: Percent,
  pauses: PerThousand,
  crashes: PerThousand,
) {
  // Most rates are so high that nothing gets done, so each is also tried at a twentieth.
  for scale in [1, 20] {
    record = simulate(Settings {
      seed,
      servers,
      checkpoint_every,
      loss: loss / scale,
      late: late / scale,
      pauses: pauses / scale,
      crashes: crashes / scale,
    })

    history = record.cluster.recover()
    expect history == record.cluster.witness.history
    for _, story in record.stories {
      is_in_history = history.get(story.write.slot) == story.write.entry
      told = story.notes.filter(note => note is :acknowledged | :rejected | :crashed)
      expect told == [:crashed] or told == [if is_in_history { :acknowledged } else { :rejected }]
    }

    // No entry is left out of the journal.
    for slot, entry in history { expect record.stories.has((slot, entry.author)) }
  }
}

test "a seed repeats its run, and another seed doesn't" {
  first = report.render(simulate(Settings { seed: 7 }))
  expect report.render(simulate(Settings { seed: 7 })) == first
  expect report.render(simulate(Settings { seed: 8 })) != first
}

test "without faults, one leader keeps its place and the store stays small" {
  record = simulate(Settings { seed: u64(each(0..10)), loss: 0, late: 0, pauses: 0, crashes: 0 })
  batches = record.cluster.recover().filter(entry => entry.content is :batch(_))
  expect batches.size >= 50
  expect batches.all(entry => entry.author == batches[0].author)
  expect record.cluster.witness.store.objects.size <= 2 * default_interval + 2
  expect record.stories.all((_, story) => not story.is_uncertain())
}

test "a long run fails over, keeps writing, and meets every kind of doubt" {
  record = simulate(Settings { ticks: 20_000 })
  expect batch_count(record) >= 500
  expect record.cluster.recover().count(entry => entry.content is :takeover) >= 20
  for note in Note.all {
    expect record.stories.any((_, story) => story.notes.has(note))
  }
}

test "runs in which nothing can happen still end" {
  expect batch_count(simulate(Settings { ticks: 0 })) == 0
  expect batch_count(simulate(Settings { loss: 100 })) == 0
  expect batch_count(simulate(Settings { pauses: 1000 })) == 0
  expect batch_count(simulate(Settings { crashes: 1000 })) == 0
}
