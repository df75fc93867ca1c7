import random
import ./store { Entry, Slot, unnamed }
import ./stories { Note }
import ./writer

fn Journal.oldest_packet(self) -> PacketId {
  @cluster.packets.keys().min() else panic("the network is empty")
}

// Delivers every packet, oldest first, until the network is empty.
pub fn drain(edit journal: Journal) {
  while not journal.cluster.packets.is_empty() { _ = journal.deliver(journal.oldest_packet()) }
}

pub fn start_leader(edit journal: Journal, name: Str) -> WriterId {
  id = journal.start(name)
  expect journal.order(id, :take_over) succeeds
  drain(edit journal)
  id
}

pub fn notes_on(journal: Journal, slot: Slot, id: WriterId) -> List<Note> {
  journal.stories.by_write[(slot, id)].notes
}

test "a write that meets no fault isn't uncertain, even if it loses" {
  var journal = Journal.new(8)
  ann = start_leader(edit journal, "ann")
  _ = start_leader(edit journal, "bob")
  expect journal.order(ann, :append(unnamed(["logo"]))) succeeds
  drain(edit journal)
  expect notes_on(journal, 1, ann) == [:read_rival, :rejected]
  expect journal.stories.by_write.all((_, story) => not story.is_uncertain())
}

test "a write's story has each loss, and what its writer did about it" {
  var journal = Journal.new(8)
  ann = start_leader(edit journal, "ann")
  expect journal.order(ann, :append(unnamed(["logo"]))) succeeds
  journal.lose(journal.oldest_packet())
  _ = journal.time_out(ann)
  while journal.cluster.writers[ann].task is not :creating(_) {
    _ = journal.deliver(journal.oldest_packet())
  }

  _ = journal.deliver(journal.oldest_packet())
  journal.lose(journal.oldest_packet())
  _ = journal.time_out(ann)
  drain(edit journal)
  expect notes_on(journal, 1, ann)
    == [:request_lost, :read_nothing, :sent_again, :reply_lost, :read_own, :acknowledged]
}

test "a held repeat is told as sent again when the network does anything with it, and only once" {
  var journal = Journal.new(8)
  ann = start_leader(edit journal, "ann")
  journal.lose(journal.order(ann, :append(unnamed(["logo"]))))
  _ = journal.time_out(ann)
  while journal.cluster.writers[ann].task is not :creating(_) {
    _ = journal.deliver(journal.oldest_packet(), departure: :held)
  }

  expect notes_on(journal, 1, ann) == [:request_lost, :read_nothing]
  repeat = journal.oldest_packet()
  match each(stories.Event.all) {
    :delayed => journal.delay(repeat)
    :lost => journal.lose(repeat)
    :copied => journal.duplicate(repeat)
    :arrived => _ = journal.deliver(repeat)
  }

  expect notes_on(journal, 1, ann) == [:request_lost, :read_nothing, :sent_again]
  drain(edit journal)
  expect notes_on(journal, 1, ann).count(note => note is :sent_again) == 1
}

test "a write under a cleared name is uncertain" {
  var journal = Journal.new(2)
  ann = start_leader(edit journal, "ann")
  _ = start_leader(edit journal, "bob")
  expect journal.order(ann, :append(unnamed(["stale"]))) succeeds
  drain(edit journal)
  expect notes_on(journal, 1, ann) == [:recreated, :used_checkpoint, :rejected]
}

test "a write whose writer crashes is uncertain" {
  var journal = Journal.new(8)
  ann = start_leader(edit journal, "ann")
  expect journal.order(ann, :append(unnamed(["logo"]))) succeeds
  journal.remove(ann)
  drain(edit journal)
  expect notes_on(journal, 1, ann) == [:crashed]
}

test "a copy of a create makes its write uncertain only if it recreates the name" {
  var journal = Journal.new(2)
  ann = start_leader(edit journal, "ann")
  expect journal.order(ann, :append(unnamed(["logo"]))) succeeds
  request = journal.oldest_packet()
  for _ in 0..2 { journal.duplicate(request) }
  [_, early_copy, late_copy] =
    journal.cluster.packets.keys().sorted() else panic("a copy is missing")

  // The reply to the copy, which says that the name exists, overtakes the one to the original.
  _ = journal.deliver(request)
  _ = journal.deliver(early_copy)
  while journal.cluster.packets.keys().max() is some(newest) and newest != late_copy {
    _ = journal.deliver(newest)
  }

  expect notes_on(journal, 1, ann) == [:read_own, :acknowledged]
  expect not journal.stories.by_write[(1, ann)].is_uncertain()
  drain(edit journal)
  expect notes_on(journal, 1, ann) == [:read_own, :acknowledged, :spare_copy]
  expect journal.stories.by_write[(1, ann)].is_uncertain()
}

test "a request isn't called lost if only a copy of it was" {
  var journal = Journal.new(8)
  ann = start_leader(edit journal, "ann")
  expect journal.order(ann, :append(unnamed(["logo"]))) succeeds
  journal.duplicate(journal.oldest_packet())
  journal.lose(journal.oldest_packet())
  _ = journal.time_out(ann)
  drain(edit journal)
  expect notes_on(journal, 1, ann) == [:timed_out, :read_own, :acknowledged]
}

type Mishap = lose | duplicate | serve

test "the cause that's given for a missing reply is true, whatever became of the copies" (
  mishaps: List<(Mishap, u8)>,
) {
  var journal = Journal.new(8)
  ann = start_leader(edit journal, "ann")
  expect journal.order(ann, :append(unnamed(["logo"]))) succeeds
  for (mishap, choice) in mishaps {
    ids = journal.cluster.packets.keys()
    if ids.is_empty() { break }
    id = ids[Int(choice) % ids.size]
    match mishap {
      :lose => journal.lose(id)
      :duplicate => journal.duplicate(id)
      :serve => if journal.cluster.packets[id].message is :request(_) { _ = journal.deliver(id) }
    }
  }

  // What's lost never arrives, so the network and the store show what the cause has to be.
  cause: Note = if not journal.cluster.packets.is_empty() {
    :timed_out
  } else if journal.cluster.witness.store.objects.has(:entry(1)) {
    :reply_lost
  } else {
    :request_lost
  }

  _ = journal.time_out(ann)
  expect notes_on(journal, 1, ann) == [cause]
}

const spare_copy_text = "a spare copy arrived after clearing"
const recreated_text = "recreated a cleared name"

// What has to be told of each write, worked out from the store alone.
type Recreations {
  first_created: Map<Slot, Entry> = Map(),
  told: Map<(Slot, WriterId), List<Text>> = Map(),
}

fn Journal.deliver_watched(edit self, id: PacketId, edit model: Recreations) {
  if @cluster.packets[id].message is :request(:create(:entry(slot), :entry(entry)))
      and not @cluster.witness.store.objects.has(:entry(slot)) {
    if model.first_created.get(slot) is some(first) {
      text = if first == entry { spare_copy_text } else { recreated_text }
      model.told.get_or_insert((slot, entry.author), []).push(text)
    } else {
      model.first_created[slot] = entry
    }
  }

  _ = @deliver(id)
}

// Three writers race, with many timeouts and late copies.
fn race_with_copies(seed: u64) -> (Journal, Recreations) {
  var rng = random.new(seed), journal = Journal.new(2), model = Recreations {}
  var ids = ["ann", "bob", "cy"].map(name => journal.start(name))
  for _ in 0..2000 {
    edit id = ids[rng.below(ids.size)]
    if journal.cluster.writers[id].role is :stopped {
      journal.remove(id)
      id = journal.start("again")
    }

    roll = rng.below(100)
    if roll < 20 {
      _ = journal.order(id, if roll < 2 { :take_over } else { :append(unnamed(["a"])) }) catch _ {}
    } else if roll < 25 {
      _ = journal.time_out(id)
    } else {
      movable = journal.cluster.packets.filter(
        (_, packet) => roll < 40 or journal.cluster.is_awaited(packet)
      )
      chosen = rng.choice(movable.keys()) else continue
      if journal.cluster.packets[chosen].message is :request(:create(_, _)) and rng.below(3) > 0 {
        journal.duplicate(chosen)
      }

      journal.deliver_watched(chosen, edit model)
    }
  }

  (journal, model)
}

test "each time that a cleared name is created again, the note says whether by its winner" (
  seed: u64,
) {
  (journal, model) = race_with_copies(seed)
  expect model.told.all((key, _) => journal.stories.by_write[key].is_uncertain())
  for key, story in journal.stories.by_write {
    told = story.notes.filter(note => [spare_copy_text, recreated_text].has(note.text))
    expect told.map(note => "{note.text}") == (model.told.get(key) else [])
  }
}

test "in such races, batches and takeovers do that more than once, both winners and losers" {
  var seen = Set<(Bool, Text)>()
  for seed in 0..20 {
    (journal, model) = race_with_copies(u64(seed))
    for key, told in model.told {
      is_takeover = journal.stories.by_write[key].write.entry.content is :takeover
      if told.size >= 2 { seen.add((is_takeover, told[0])) }
    }
  }

  expect seen.size == 4
}

fn Journal.answers(self) -> List<writer.Answer> {
  @tries.responses.map(response => response.answer)
}

test "a try is answered when its write is decided, and another waits until then" {
  var journal = Journal.new(8)
  ann = start_leader(edit journal, "ann")
  first = journal.add_try(Submission("r1", ["logo"]), ann)
  second = journal.add_try(Submission("r1", ["logo"]), ann)
  expect journal.submit(first, ann) succeeds
  expect journal.submit(second, ann) fails :busy
  expect journal.answers() == []

  drain(edit journal)
  expect journal.submit(second, ann) succeeds
  expect journal.answers() == [:acknowledged(1), :already(1)]
  expect journal.tries.responses.map(response => response.try_id) == [first, second]
  expect journal.cluster.packets.is_empty()
}

test "a try keeps the first answer that reaches its client, and the writer that gave it" {
  var journal = Journal.new(8)
  ann = journal.start("ann")
  bob = start_leader(edit journal, "bob")
  copied = journal.add_try(Submission("r1", ["logo"]), ann)
  for id in [ann, bob] { expect journal.submit(copied, id) succeeds }
  drain(edit journal)
  expect journal.answers() == [:not_leader, :acknowledged(1)]
  expect journal.tries.made[copied].answer is none

  expect journal.hear(1) and not journal.hear(0)
  expect journal.tries.made[copied].answer == :acknowledged(1)
    and journal.tries.made[copied].writer == bob
}

test "a try whose writer crashes gets no answer, though its batch lands" {
  var journal = Journal.new(8)
  ann = start_leader(edit journal, "ann")
  expect journal.submit(journal.add_try(Submission("r1", ["logo"]), ann), ann) succeeds
  journal.remove(ann)
  drain(edit journal)
  expect journal.answers() == [] and store.name_of(journal.cluster.recover()[1])?.value == "r1"
}
