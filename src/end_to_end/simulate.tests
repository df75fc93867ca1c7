// The `simulate` command.
import server/scenarios { CommandResult, run_command }
import ../main { with_tool }
import ../report
import ../simulation

test "simulate runs with the settings that it's given" with scenarios {
  settings = simulation.Settings { seed: 5, servers: 9, ticks: 200, checkpoint_every: 2, loss: 9 }
  with_tool(() => {
    expect run_command("simulate --seed 5 --servers 9 --ticks 200 --checkpoint-every 2 --loss 9")
      == CommandResult { stdout: report.render(simulation.simulate(settings)) }
    for option in ["--servers 0", "--checkpoint-every 0", "--loss 101", "--ticks -1"] {
      expect run_command("simulate {option}").exit_code == 2
    }
  })
}

test "a seed without clients always prints the same report" with scenarios {
  with_tool(() => {
    stdout = """
      Accepted history
        log/0  ann's takeover
        log/1  ann's batch [add-title]
        log/2  ann's batch [hide-menu]
        log/3  ann's batch [move-menu]
        log/4  ann's batch [resize-logo]
        log/5  ann's batch [move-logo]
        log/6  ann's batch [hide-button hide-menu]
        log/7  ann's batch [resize-button hide-button]
        log/8  ann's batch [color-logo]
        log/9  ann's batch [resize-title resize-logo]
        log/10  cy's takeover
        log/11  cy's batch [color-menu]
        log/12  bob's takeover
        log/13  bob's batch [hide-menu]
        log/14  bob's batch [move-logo]
        log/15  bob's batch [add-button hide-menu]
        log/16  bob's batch [color-title add-photo]
        log/17  bob's batch [color-menu color-title]
        log/18  bob's batch [color-photo]
      Uncertain writes
        log/9  ann's batch [resize-title resize-logo]: in the history
          request lost; read nothing there; sent again; acknowledged
        log/10  ann's batch [add-photo]: lost to cy's takeover
          recreated a cleared name; judged by a checkpoint; rejected
      At the end
        batches: 16 acknowledged, 1 rejected
        writers: ann (stopped), bob (leader), cy (replaced, and unaware)
        store: checkpoint/16 log/10 log/16 log/17 log/18

      """
    expect run_command("simulate --seed 23 --checkpoint-every 4 --ticks 400 --clients 0")
      == CommandResult { stdout }
  })
}

test "a seed with clients always prints the same report" with scenarios {
  with_tool(() => {
    stdout = """
      Accepted history
        log/0  ann's takeover
        log/1  ann's batch c1-1 [resize-photo color-title]
        log/2  ann's batch c1-2 [resize-button resize-button]
        log/3  bob#2's takeover
        log/4  bob#2's batch c2-1 [add-menu]
        log/5  bob#2's batch c1-3 [resize-menu add-title]
        log/6  bob#2's batch c2-2 [move-logo]
        log/7  bob#2's batch c1-4 [hide-logo move-title]
      Uncertain writes
        log/0  ann's takeover: in the history
          request lost; read nothing there; sent again; acknowledged
        log/2  ann's batch c1-2 [resize-button resize-button]: in the history
          no reply in time; read its own entry; acknowledged
        log/3  ann's batch c2-1 [add-menu]: lost to bob#2's takeover
          recreated a cleared name; judged by a checkpoint; rejected
      Requests
        c1-1: at log/1
          cy: not the leader; ann: not the leader; bob: not the leader; cy: not the leader; ann: acknowledged at log/1
        c2-1: at log/4
          ann: not the leader; bob: no answer; cy: no answer; ann: rejected; bob#2: acknowledged at log/4
        c1-2: at log/2
          ann: no answer; bob#2: not the leader; cy#2: not the leader; ann: already at log/2; bob#2: already at log/2
      At the end
        batches: 6 acknowledged, 1 rejected
        writers: bob#2 (leader), cy#2 (standby), ann#2 (standby)
        store: checkpoint/8
        requests: 6, longest wait 189 ticks

      """
    options = "--seed 4 --clients 2 --ticks 200 --checkpoint-every 4 --pauses 10 --crashes 5"
    expect run_command("simulate {options}") == CommandResult { stdout }
  })
}

test "simulate takes up to 100 clients, and tells of their requests even if there were none"
    with scenarios {
  with_tool(() => {
    idle = run_command("simulate --clients 100 --ticks 0").stdout
    expect idle.contains("Requests\n  none\nAt the end\n")
    expect idle.ends_with("\n  requests: 0, longest wait 0 ticks\n")
    expect run_command("simulate --clients 100 --ticks 1").stdout.contains("\n  requests: 100, ")

    refused = run_command("simulate --clients 101")
    expect refused.exit_code == 2 and refused.stdout == "" and refused.stderr.contains("100")
  })
}

test "simulate tells of a spare copy too" with scenarios {
  with_tool(() => {
    expect run_command("simulate --seed 2").stdout
      .contains(": in the history\n    acknowledged; a spare copy arrived after clearing\n")
  })
}
