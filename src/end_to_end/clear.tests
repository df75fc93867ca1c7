// The `clear` step.
import server/scenarios { run_command }
import ../main { expect_report, failure, with_tool }

// The steps in which ann writes the batches e`from` to e`to`, and their lines in the history.
fn writes(from: Int, to: Int) -> Text {
  List.filled_by(to - from + 1, at => "write ann e{from + at}").join("\n")
}

fn written(from: Int, to: Int) -> Text {
  List.filled_by(to - from + 1, at => "log/{from + at}  ann's batch [e{from + at}]").join("\n  ")
}

// Plays these steps once checkpoint/12 is published, and log/8 to log/11 are left in the store.
fn expect_cleared(steps: Str, writers: Str, left: Str) {
  expect_report(
    "checkpoint-every 12\ntake-over ann\n{writes(1, 11)}\n{steps}\n",
    """
      Accepted history
        log/0  ann's takeover
        {written(1, 11)}
      Uncertain writes
        none
      At the end
        batches: 11 acknowledged, 0 rejected
        writers: {writers}
        store: checkpoint/12 {left}

      """,
  )
}

test "clear deletes the entries before a slot, and it's no mistake if there are none"
    with scenarios {
  expect_cleared("clear ann 0\nclear ann 10\nclear ann 10", "ann (leader)", "log/10 log/11")
}

test "a crash in the middle of a clear leaves the rest" with scenarios {
  steps = "pause-after ann delete\nclear ann 12\ncrash ann"
  expect_cleared(steps, "ann#2 (standby)", "log/9 log/10 log/11")
}

test "a paused clear goes on when its server wakes" with scenarios {
  steps = "pause-before ann delete\nclear ann 11\nfollow bob\nwake ann"
  expect_cleared(steps, "ann (leader), bob (standby)", "log/11")
}

test "clear has no limit of 8, and a cleared request's name stays used" with scenarios {
  expect_report(
    """
      checkpoint-every 20
      take-over ann
      submit ann r1 move-logo
      {writes(2, 19)}
      clear ann 20
      crash ann
      take-over bob
      submit bob r1 move-logo
      """,
    """
      Accepted history
        log/0  ann's takeover
        log/1  ann's batch r1 [move-logo]
        {written(2, 19)}
        log/20  bob's takeover
      Uncertain writes
        none
      Requests
        r1: at log/1
          ann: acknowledged at log/1; bob: already at log/1
      At the end
        batches: 19 acknowledged, 0 rejected
        writers: ann#2 (standby), bob (leader)
        store: checkpoint/20 log/20

      """,
  )
}

test "clear deletes an entry that was recreated" with scenarios {
  expect_report(
    """
      checkpoint-every 4
      take-over ann
      write ann draw-logo
      pause-before ann create
      write ann delete-logo
      take-over bob
      write bob add-title
      wake ann
      clear bob 3
      """,
    """
      Accepted history
        log/0  ann's takeover
        log/1  ann's batch [draw-logo]
        log/2  bob's takeover
        log/3  bob's batch [add-title]
      Uncertain writes
        log/2  ann's batch [delete-logo]: lost to bob's takeover
          recreated a cleared name; judged by a checkpoint; rejected
      At the end
        batches: 2 acknowledged, 1 rejected
        writers: ann (stopped), bob (leader)
        store: checkpoint/4

      """,
  )
}

test "clear loses no batch that's past the newest checkpoint" with scenarios {
  expect_report(
    "take-over ann\n{writes(1, 2)}\nclear ann 2\ncrash ann\ntake-over bob",
    """
      Accepted history
        log/0  ann's takeover
        {written(1, 2)}
        log/3  bob's takeover
      Uncertain writes
        none
      At the end
        batches: 2 acknowledged, 0 rejected
        writers: ann#2 (standby), bob (leader)
        store: checkpoint/3 log/3

      """,
  )
}

test "clear doesn't leave an older checkpoint beside its own" with scenarios {
  expect_report(
    "take-over ann\n{writes(1, 8)}\nclear ann 9\n",
    """
      Accepted history
        log/0  ann's takeover
        {written(1, 8)}
      Uncertain writes
        none
      At the end
        batches: 8 acknowledged, 0 rejected
        writers: ann (leader)
        store: checkpoint/9

      """,
  )
}

test "clear deletes the entries before any checkpoint" with scenarios {
  steps = "pause-after ann delete\nclear ann 6\npause-after ann delete\nwake ann\ncrash ann"
  expect_report(
    "checkpoint-every 4\ntake-over ann\n{writes(1, 6)}\n{steps}\n",
    """
      Accepted history
        log/0  ann's takeover
        {written(1, 6)}
      Uncertain writes
        none
      At the end
        batches: 6 acknowledged, 0 rejected
        writers: ann#2 (standby)
        store: checkpoint/4 checkpoint/7 log/6

      """,
  )
}

test "the batch after a clear clears all that its checkpoint covers" with scenarios {
  script = """
    take-over ann
    write ann a
    write ann b
    write ann c
    clear ann 1
    write ann d
    """
  expect_report(script, """
    Accepted history
      log/0  ann's takeover
      log/1  ann's batch [a]
      log/2  ann's batch [b]
      log/3  ann's batch [c]
      log/4  ann's batch [d]
    Uncertain writes
      none
    At the end
      batches: 4 acknowledged, 0 rejected
      writers: ann (leader)
      store: checkpoint/4 log/4

    """)
}

test "a replaced leader clears, and finds out only when it next writes" with scenarios {
  script = """
    take-over ann
    write ann a
    take-over bob
    lose-request ann
    clear ann 2
    submit ann r1 b
    submit ann r1 b
    submit bob r1 b
    """
  expect_report(script, """
    Accepted history
      log/0  ann's takeover
      log/1  ann's batch [a]
      log/2  bob's takeover
      log/3  bob's batch r1 [b]
    Uncertain writes
      none
    Requests
      r1: at log/3
        ann: rejected; ann: not the leader; bob: acknowledged at log/3
    At the end
      batches: 2 acknowledged, 1 rejected
      writers: ann (stopped), bob (leader)
      store: checkpoint/2 log/2 log/3

    """)
}

test "a clear that's a mistake is reported with its line" with scenarios {
  with_tool(() => {
    for (steps, message) in [
      ("follow bob\nclear bob 0", "line 3: bob isn't a leader"),
      ("clear bob 9", "line 2: bob isn't a leader"),
      ("pause ann\nclear ann 9", "line 3: ann is paused"),
      ("write ann draw-logo\nclear ann 3", "line 3: ann hasn't replayed that many entries"),
      ("take-over bob\nclear ann 2", "line 3: ann hasn't replayed that many entries"),
      (
        "take-over bob\nwrite ann x\nclear ann 0",
        "line 4: ann has stopped, and can only crash and start again",
      ),
      (
        "take-over bob\nwrite ann a\nclear ann 9",
        "line 4: ann has stopped, and can only crash and start again",
      ),
      (
        "clear ann -1",
        "line 2: clear needs a whole number, from 0 up to the number of entries replayed",
      ),
    ] {
      expect run_command("play -", input: "take-over ann\n{steps}\n") == failure(1, message)
    }
  })
}
