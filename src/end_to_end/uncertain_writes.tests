// What the report tells of a write whose fate was in doubt.
import server/scenarios
import ../main { expect_report, long_pause, lost_replies, won_after_all }

test "after a lost reply, the object says whose write won" with scenarios {
  expect_report(lost_replies, """
    Accepted history
      log/0  ann's takeover
      log/1  ann's batch [draw-logo]
      log/2  bob's takeover
      log/3  bob's batch [add-title]
    Uncertain writes
      log/1  ann's batch [draw-logo]: in the history
        reply lost; read its own entry; acknowledged
      log/2  ann's batch [move-logo]: lost to bob's takeover
        reply lost; read a rival's entry; rejected
    At the end
      batches: 2 acknowledged, 1 rejected
      writers: ann (stopped), bob (leader)
      store: log/0 log/1 log/2 log/3

    """)
}

test "a candidate that loses to a batch after a lost reply goes on to the next slot"
    with scenarios {
  script = """
    take-over ann
    pause-before bob create
    take-over bob
    write ann a
    lose-reply bob
    wake bob
    write bob b
    """
  expect_report(script, """
    Accepted history
      log/0  ann's takeover
      log/1  ann's batch [a]
      log/2  bob's takeover
      log/3  bob's batch [b]
    Uncertain writes
      log/1  bob's takeover: lost to ann's batch [a]
        reply lost; read a rival's entry; rejected
    At the end
      batches: 2 acknowledged, 0 rejected
      writers: ann (replaced, and unaware), bob (leader)
      store: log/0 log/1 log/2 log/3

    """)
}

test "a batch under a cleared name is neither acknowledged nor replayed" with scenarios {
  expect_report(long_pause, """
    Accepted history
      log/0  ann's takeover
      log/1  ann's batch [draw-logo]
      log/2  bob's takeover
      log/3  bob's batch [add-title]
    Uncertain writes
      log/2  ann's batch [delete-logo]: lost to bob's takeover
        recreated a cleared name; judged by a checkpoint; rejected
    At the end
      batches: 2 acknowledged, 1 rejected
      writers: ann (stopped), cy (standby), bob (leader)
      store: checkpoint/4 log/2

    """)
}

test "a batch that won is acknowledged after its name is recreated" with scenarios {
  expect_report(won_after_all, """
    Accepted history
      log/0  ann's takeover
      log/1  ann's batch [draw-logo]
      log/2  bob's takeover
      log/3  bob's batch [add-title]
    Uncertain writes
      log/1  ann's batch [draw-logo]: in the history
        reply lost; read a rival's entry; judged by a checkpoint; acknowledged
      log/1  cy's takeover: lost to ann's batch [draw-logo]
        recreated a cleared name; judged by a checkpoint; rejected
    At the end
      batches: 2 acknowledged, 0 rejected
      writers: ann (stopped), cy (stopped), bob (leader)
      store: checkpoint/4 log/1

    """)
}

test "a late copy of a batch that won is told as a spare copy" with scenarios {
  script =
    "checkpoint-every 2\ntake-over ann\ndelay-request ann\n" + "write ann draw-logo\nrelease ann\n"
  expect_report(script, """
    Accepted history
      log/0  ann's takeover
      log/1  ann's batch [draw-logo]
    Uncertain writes
      log/1  ann's batch [draw-logo]: in the history
        no reply in time; read nothing there; sent again; acknowledged; a spare copy arrived after clearing
    At the end
      batches: 1 acknowledged, 0 rejected
      writers: ann (leader)
      store: checkpoint/2 log/1

    """)
}

test "a batch that won is told as a spare copy when it's sent again" with scenarios {
  script = "checkpoint-every 3\ntake-over ann\ndelay-request ann\npause-after ann list\n"
    + "write ann draw-logo\nrelease ann\ntake-over bob\nwake ann\n"
  expect_report(script, """
    Accepted history
      log/0  ann's takeover
      log/1  ann's batch [draw-logo]
      log/2  bob's takeover
    Uncertain writes
      log/1  ann's batch [draw-logo]: in the history
        no reply in time; read nothing there; sent again; a spare copy arrived after clearing; judged by a checkpoint; acknowledged
    At the end
      batches: 1 acknowledged, 0 rejected
      writers: ann (stopped), bob (leader)
      store: checkpoint/3 log/1

    """)
}

test "a takeover that won has a spare copy, and a batch that lost recreates a name" with scenarios {
  script = "checkpoint-every 2\ndelay-request ann\ntake-over ann\ndelay-request ann\n"
    + "pause-after ann create\nwrite ann draw-logo\ntake-over bob\nrelease ann\nwake ann\n"
  expect_report(script, """
    Accepted history
      log/0  ann's takeover
      log/1  bob's takeover
    Uncertain writes
      log/0  ann's takeover: in the history
        no reply in time; read nothing there; sent again; acknowledged; a spare copy arrived after clearing
      log/1  ann's batch [draw-logo]: lost to bob's takeover
        recreated a cleared name; judged by a checkpoint; rejected
    At the end
      batches: 0 acknowledged, 1 rejected
      writers: ann (stopped), bob (leader)
      store: checkpoint/2 log/0 log/1

    """)
}

test "a write whose writer crashed before sending it again isn't told as sent again"
    with scenarios {
  script = "take-over ann\nlose-request ann\npause-after ann list\nwrite ann a\n"
    + "pause-before ann create\nwake ann\ncrash ann\n"
  expect_report(script, """
    Accepted history
      log/0  ann's takeover
    Uncertain writes
      log/1  ann's batch [a]: never stored
        request lost; read nothing there; writer crashed
    At the end
      batches: 0 acknowledged, 0 rejected
      writers: ann#2 (standby)
      store: log/0

    """)
}

test "sent again comes after what happened while the writer was paused" with scenarios {
  script = "checkpoint-every 2\ntake-over ann\ndelay-request ann\npause-after ann list\n"
    + "write ann a\npause-before ann create\nwake ann\ntake-over bob\nrelease ann\nwake ann\n"
  expect_report(script, """
    Accepted history
      log/0  ann's takeover
      log/1  bob's takeover
    Uncertain writes
      log/1  ann's batch [a]: lost to bob's takeover
        no reply in time; read nothing there; recreated a cleared name; sent again; read its own entry; judged by a checkpoint; rejected
    At the end
      batches: 0 acknowledged, 1 rejected
      writers: ann (stopped), bob (leader)
      store: checkpoint/2 log/1

    """)
}
