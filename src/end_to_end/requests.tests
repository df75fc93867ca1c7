// Named requests, and the answers that their tries get.
import server/scenarios { run_command }
import ../main { expect_report, retry, with_tool }

test "the sample of a retry has the answers that the README shows" with scenarios {
  with_tool(() => {
    scenarios.write_file("script", retry)
    expect run_command("play script").stdout.contains(
      "  r1: at log/1\n    ann: no answer; ann#2: not the leader; bob: already at log/1\n"
    )
  })
}

test "a request whose writer crashed lands once, though it's tried again after a failover"
    with scenarios {
  script = """
    take-over ann
    pause-after ann create
    submit ann r1 move-logo
    crash ann
    submit ann r1 move-logo
    take-over bob
    submit bob r1 move-logo
    submit bob r2 move-logo
    write bob move-logo
    """
  expect_report(script, """
    Accepted history
      log/0  ann's takeover
      log/1  ann's batch r1 [move-logo]
      log/2  bob's takeover
      log/3  bob's batch r2 [move-logo]
      log/4  bob's batch [move-logo]
    Uncertain writes
      log/1  ann's batch r1 [move-logo]: in the history
        writer crashed
    Requests
      r1: at log/1
        ann: no answer; ann#2: not the leader; bob: already at log/1
      r2: at log/3
        bob: acknowledged at log/3
    At the end
      batches: 2 acknowledged, 0 rejected
      writers: ann#2 (standby), bob (leader)
      store: log/0 log/1 log/2 log/3 log/4

    """)
}

test "a rejected request leaves its name free, even for other edits" with scenarios {
  script = """
    take-over ann
    submit ann logo draw #f00
    take-over bob
    submit ann logo draw #f00
    submit ann title add
    submit ann menu hide
    submit cy title add
    submit bob title add bold
    """
  expect_report(script, """
    Accepted history
      log/0  ann's takeover
      log/1  ann's batch logo [draw #f00]
      log/2  bob's takeover
      log/3  bob's batch title [add bold]
    Uncertain writes
      none
    Requests
      logo: at log/1
        ann: acknowledged at log/1; ann: already at log/1
      title: at log/3
        ann: rejected; cy: not the leader; bob: acknowledged at log/3
      menu: not in the history
        ann: not the leader
    At the end
      batches: 2 acknowledged, 1 rejected
      writers: ann (stopped), bob (leader), cy (standby)
      store: log/0 log/1 log/2 log/3

    """)
}

test "a name stays used through a checkpoint and a crash, and other edits conflict with it"
    with scenarios {
  script = """
    checkpoint-every 2
    take-over ann
    submit ann r1 zoom crop
    submit ann r2 tint
    write ann blur
    crash ann
    take-over ann
    submit ann r1 zoom crop
    submit ann r1 crop zoom
    submit ann r2 tint tint
    submit ann R1 zoom crop
    """
  expect_report(script, """
    Accepted history
      log/0  ann's takeover
      log/1  ann's batch r1 [zoom crop]
      log/2  ann's batch r2 [tint]
      log/3  ann's batch [blur]
      log/4  ann#2's takeover
      log/5  ann#2's batch R1 [zoom crop]
    Uncertain writes
      none
    Requests
      r1: at log/1
        ann: acknowledged at log/1; ann#2: already at log/1; ann#2: conflicts with log/1
      r2: at log/2
        ann: acknowledged at log/2; ann#2: conflicts with log/2
      R1: at log/5
        ann#2: acknowledged at log/5
    At the end
      batches: 4 acknowledged, 0 rejected
      writers: ann#2 (leader)
      store: checkpoint/6

    """)
}

test "a request that recreated a cleared name can still land" with scenarios {
  script = """
    checkpoint-every 3
    take-over ann
    pause-before ann create
    submit ann r1 delete-logo
    take-over bob
    submit bob r2 add-title
    pause-after ann create
    wake ann
    crash ann
    take-over cy
    submit cy r1 delete-logo
    """
  expect_report(script, """
    Accepted history
      log/0  ann's takeover
      log/1  bob's takeover
      log/2  bob's batch r2 [add-title]
      log/3  cy's takeover
      log/4  cy's batch r1 [delete-logo]
    Uncertain writes
      log/1  ann's batch r1 [delete-logo]: lost to bob's takeover
        recreated a cleared name; writer crashed
    Requests
      r1: at log/4
        ann: no answer; cy: acknowledged at log/4
      r2: at log/2
        bob: acknowledged at log/2
    At the end
      batches: 2 acknowledged, 0 rejected
      writers: bob (replaced, and unaware), ann#2 (standby), cy (leader)
      store: checkpoint/3 log/3 log/4

    """)
}

test "a request lands once, whatever is lost or delayed" with scenarios {
  script = """
    take-over ann
    delay-request ann
    pause-after ann create
    submit ann r1 draw-logo
    crash ann
    take-over bob
    lose-reply bob
    submit bob r1 draw-logo
    release ann
    lose-request bob
    submit bob r1 draw-logo
    submit bob r2 add-title
    """
  expect_report(script, """
    Accepted history
      log/0  ann's takeover
      log/1  bob's takeover
      log/2  bob's batch r1 [draw-logo]
      log/3  bob's batch r2 [add-title]
    Uncertain writes
      log/1  ann's batch r1 [draw-logo]: lost to bob's takeover
        writer crashed
      log/2  bob's batch r1 [draw-logo]: in the history
        reply lost; read its own entry; acknowledged
      log/3  bob's batch r2 [add-title]: in the history
        request lost; read nothing there; sent again; acknowledged
    Requests
      r1: at log/2
        ann: no answer; bob: acknowledged at log/2; bob: already at log/2
      r2: at log/3
        bob: acknowledged at log/3
    At the end
      batches: 2 acknowledged, 0 rejected
      writers: ann#2 (standby), bob (leader)
      store: log/0 log/1 log/2 log/3

    """)
}
