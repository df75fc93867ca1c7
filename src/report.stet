// What the simulator prints when a run is over.
import ./run { Run }
import ./store { Entry, Name, RequestName, Slot }
import ./stories { Story }
import ./tries { Try }
import ./writer { Answer, Writer }

// Call this once the network is empty, since until then a write's fate can change.
pub fn render(run: Run) -> Text {
  require run.record.cluster.packets.is_empty()

  record = run.record

  // The history that's printed comes from the store alone, as it would after a real failover.
  history = record.cluster.recover()
  uncertain = record.stories.by_write
    .filter((_, story) => story.is_uncertain())
    .values()
    .sorted_by(story => (story.write.slot, story.write.entry.author))

  requests = record.tries.made.group_by(made => made.submission.name())
  has_requests = not requests.is_empty() or run.driver is :clients(_)

  var lines = List<Text>()
  for slot, entry in history { lines.push("log/{slot}  {describe(entry, record.names)}") }
  var text = section("Accepted history", lines)
    + section("Uncertain writes", uncertain.flat_map(story => tell(story, history, record.names)))
  if has_requests {
    text.add(section("Requests", tell_requests(requests, run, history)))
  }

  text + section("At the end", summary(run, history, requests.size))
}

fn section(title: Str, lines: [Text]) -> Text {
  var text = "{title}\n"
  for line in lines { text.add("  {line}\n") }
  if lines.is_empty() { text.add("  none\n") }
  text
}

fn describe(entry: Entry, names: [Text]) -> Text {
  match entry.content {
    :takeover => "{names[entry.author]}'s takeover"
    :batch(batch) => {
      label = if batch.name is some(name) { "{name.value} " } else { "" }
      "{names[entry.author]}'s batch {label}[{batch.edits.join(" ")}]"
    }
  }
}

fn object_name(name: Name) -> Text {
  match name {
    :entry(slot) => "log/{slot}"
    :checkpoint(size) => "checkpoint/{size}"
  }
}

// Lists the checkpoints and then the entries, each in order.
fn object_names(names: [Name]) -> Text {
  if names.is_empty() { return "nothing" }
  in_order = names.sorted_by(name => match name {
    :checkpoint(size) => (0, size)
    :entry(slot) => (1, slot)
  })

  in_order.map(object_name).join(" ")
}

fn tell(story: Story, history: [Entry], names: [Text]) -> List<Text> {
  write = story.write
  fate = match history.get(write.slot) {
    none => "never stored"
    some(winner) if winner == write.entry => "in the history"
    some(winner) => "lost to {describe(winner, names)}"
  }

  [
    "log/{write.slot}  {describe(write.entry, names)}: {fate}",
    "  {story.notes.map(note => note.text).join("; ")}",
  ]
}

// Where a request is comes from the history, and not from what its tries were told.
fn tell_requests(requests: Map<RequestName, List<Try>>, run: Run, history: [Entry]) -> List<Text> {
  var slots = Map<RequestName, Slot>(), lines = List<Text>()
  writer.add_names(edit slots, history, 0)
  for name, tries in requests {
    was_smooth = tries is [only] and only.answer is some(:acknowledged(_))
    if was_smooth and run.driver is :clients(_) { continue }
    place = if slots.get(name) is some(slot) { "at log/{slot}" } else { "not in the history" }
    answers = tries.map(made => "{run.record.names[made.writer]}: {answer_text(made.answer)}")
    lines.push("{name.value}: {place}")
    lines.push("  {answers.join("; ")}")
  }

  lines
}

fn answer_text(answer: Answer?) -> Text {
  match answer {
    none => "no answer"
    some(:not_leader) => "not the leader"
    some(:already(slot)) => "already at log/{slot}"
    some(:conflicts(slot)) => "conflicts with log/{slot}"
    some(:acknowledged(slot)) => "acknowledged at log/{slot}"
    some(:rejected) => "rejected"
  }
}

fn summary(run: Run, history: [Entry], request_count: Size) -> List<Text> {
  record = run.record
  writers = record.cluster.writers
  roles = writers.keys().sorted().map(id => "{record.names[id]} ({standing(writers[id], history)})")
  batches = record.cluster.verdicts.filter(verdict => verdict.write.entry.content is :batch(_))
  acknowledged = batches.count(verdict => verdict.is_accepted)
  var lines: List<Text> = [
    "batches: {acknowledged} acknowledged, {batches.size - acknowledged} rejected",
    "writers: {if roles.is_empty() { "none" } else { roles.join(", ") }}",
    "store: {object_names(record.cluster.witness.store.objects.keys())}",
  ]

  match run.driver {
    :clients(ticks) => lines.push("requests: {request_count}, longest wait {ticks} ticks")
    :script(numbers) => if not numbers.is_empty() {
      lines.push("never struck: {numbers.map(number => "line {number}").join(", ")}")
    }
    :busy_leaders => {}
  }

  lines
}

// A leader learns that it has been replaced only when it next writes.
fn standing(node: Writer, history: [Entry]) -> Str {
  is_replaced = node.role is :leader and history.last()?.author != node.id
  if is_replaced { "replaced, and unaware" } else { node.role.name }
}
