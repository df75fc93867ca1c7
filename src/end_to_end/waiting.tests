// What becomes of the faults and pauses that are still waiting at a crash or at a script's end.
import server/scenarios
import ../main { expect_report }

test "a fault for a misspelled server is listed as never struck" with scenarios {
  expect_report(
    "take-over ann\nlose-reply Ann\nwrite ann a\n",
    """
      Accepted history
        log/0  ann's takeover
        log/1  ann's batch [a]
      Uncertain writes
        none
      At the end
        batches: 1 acknowledged, 0 rejected
        writers: ann (leader), Ann (standby)
        store: log/0 log/1
        never struck: line 2

      """,
  )
}

test "what's waiting at a crash or at the end is listed, in the script's order" with scenarios {
  script = """
    # lines 4 and 5 give one pause, which strikes
    take-over ann
    lose-reply ann
    pause-before ann create
    pause-before ann create
    write ann a
    wake ann
    pause-after bob read
    delay-request ann
    crash ann
    pause-after bob read
    take-over ann
    pause-before ann create
    write ann b
    lose-request ann
    """
  expect_report(script, """
    Accepted history
      log/0  ann's takeover
      log/1  ann's batch [a]
      log/2  ann#2's takeover
      log/3  ann#2's batch [b]
    Uncertain writes
      log/1  ann's batch [a]: in the history
        reply lost; read its own entry; acknowledged
    At the end
      batches: 2 acknowledged, 0 rejected
      writers: bob (standby), ann#2 (leader)
      store: log/0 log/1 log/2 log/3
      never struck: line 8, line 9, line 11, line 15

    """)
}

test "when a script ends, servers wake in the order that they were first named" with scenarios {
  script = """
    pause-before bob create
    pause-before ann create
    take-over ann
    take-over bob
    """
  expect_report(script, """
    Accepted history
      log/0  bob's takeover
    Uncertain writes
      none
    At the end
      batches: 0 acknowledged, 0 rejected
      writers: bob (leader), ann (stopped)
      store: log/0

    """)
}
