import ./journal { Note }
import ./report

fn notes_on(slot: Size, id: WriterId, text: Str) -> List<Note> {
  play(script.parse(text)).stories[(slot, id)].notes
}

test "each fault strikes one create, in order" {
  expect notes_on(1, 0, "take-over a\nlose-request a\nlose-reply a\nwrite a x")
    == [:request_lost, :read_nothing, :sent_again, :reply_lost, :read_own, :acknowledged]
}

test "a late copy of an acknowledged batch recreates its name, and isn't acknowledged again" {
  expect notes_on(1, 0, "checkpoint-every 2\ntake-over a\ndelay-request a\nwrite a x\nrelease a")
    == [:timed_out, :read_nothing, :sent_again, :acknowledged, :recreated]
}

test "a crash takes an unsent request with it, but not one that was served" {
  for (pause, size) in [("pause-before", 1), ("pause-after", 2)] {
    record = play(script.parse("take-over a\n{pause} a create\nwrite a x\ncrash a"))
    expect record.cluster.recover().size == size
    expect record.names == ["a", "a#2"]
  }
}

test "whoever is still paused at the end is woken" {
  expect notes_on(0, 0, "pause-before a create\ntake-over a\ntake-over b")
    == [:read_rival, :rejected]
}

fn reason_for(text: Str) -> Reason? {
  steps = script.parse(text)
  _ = play(steps) catch refusal { return refusal.reason }
  none
}

test reason_for {
  "write a x"                                      => :not_leader
  "take-over a\nfollow a"                          => :leader
  "take-over a\ntake-over b\nwrite a x\nwrite a y" => :stopped
  "pause a\ntake-over a"                           => :paused
  "wake a"                                         => :awake
  "release a"                                      => :nothing_to_release
}

type Name = a | b | c

test "any script that's accepted leaves no write pending" (moves: List<(Name, Action)>) {
  var story = script.parse("checkpoint-every 2\ntake-over a")
  for (name, action) in moves {
    story.steps.push(script.Step { line_number: 0, server: name.name, action })
    record = play(story) catch _ {
      _ = story.steps.pop()
      continue
    }

    expect record.cluster.writers.all((_, each_writer) => each_writer.pending is none)
    expect record.cluster.recover() == record.cluster.witness.history
    expect report.render(record).starts_with("Accepted history\n  log/0  a's takeover\n")
  }
}
