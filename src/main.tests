// These tests run the real main on a simulated machine.
import server/scenarios { CommandResult, run_command, start_command }

pub const lost_replies: [u8] = embed "../scripts/lost-replies.txt"
pub const long_pause: [u8] = embed "../scripts/long-pause.txt"
pub const retry: [u8] = embed "../scripts/retry.txt"
pub const won_after_all: [u8] = embed "../scripts/won-after-all.txt"

pub fn with_tool(scene: fn()) { scenarios.run(main, autostart: false, scene) }

pub fn expect_report(script: [u8], expected: Str) {
  with_tool(() => {
    scenarios.write_file("script", script)
    expect run_command("play script") == CommandResult { stdout: expected }
  })
}

test "simulate tells of a spare copy too" with scenarios {
  with_tool(() => {
    expect run_command("simulate --seed 2").stdout
      .contains(": in the history\n    acknowledged; a spare copy arrived after clearing\n")
  })
}

test "a # that's part of a word stays in its edit" with scenarios {
  script = "take-over ann\nwrite ann color-#ff0000 logo\nwrite ann fill #00ff00 font-c#\n"
  expect_report(script, """
    Accepted history
      log/0  ann's takeover
      log/1  ann's batch [color-#ff0000 logo]
      log/2  ann's batch [fill #00ff00 font-c#]
    Uncertain writes
      none
    At the end
      batches: 2 acknowledged, 0 rejected
      writers: ann (leader)
      store: log/0 log/1 log/2

    """)
}

test "a comment starts at a # that begins its line, or is a word by itself" with scenarios {
  script = "#no space\n  ## indented\ntake-over ann\t# she leads\n"
    + "write ann #1 logo # then #2 title\nwrite ann title #\n"
  expect_report(script, """
    Accepted history
      log/0  ann's takeover
      log/1  ann's batch [#1 logo]
      log/2  ann's batch [title]
    Uncertain writes
      none
    At the end
      batches: 2 acknowledged, 0 rejected
      writers: ann (leader)
      store: log/0 log/1 log/2

    """)
}

test "a bare CR ends a line, also in a comment and among other endings" with scenarios {
  script = "# an old file\rtake-over ann\rwrite ann a # a note\rwrite ann b\r\n"
    + "write ann c\rwrite ann d\n"
  expect_report(script, """
    Accepted history
      log/0  ann's takeover
      log/1  ann's batch [a]
      log/2  ann's batch [b]
      log/3  ann's batch [c]
      log/4  ann's batch [d]
    Uncertain writes
      none
    At the end
      batches: 4 acknowledged, 0 rejected
      writers: ann (leader)
      store: log/0 log/1 log/2 log/3 log/4

    """)
}

pub fn failure(exit_code: u8, message: Str) -> CommandResult {
  CommandResult { exit_code, stderr: "plainlog: {message}\n" }
}

test "a script that can't be read, parsed or played" with scenarios {
  with_tool(() => {
    expect run_command("play x") == failure(2, "\"x\": no such file or folder")
    scenarios.write_file("binary", [u8(0xff)])
    expect run_command("play binary") == failure(1, "the script isn't UTF-8")
    expect run_command("play -", input: "\ndance ann")
      == failure(1, "line 2: this isn't a step that a script can have")
    expect run_command("play -", input: "write ann logo")
      == failure(1, "line 1: ann isn't a leader")
  })
}

test "a line that can't be read is reported before an earlier step that can't be taken"
    with scenarios {
  with_tool(() => {
    expect run_command("play -", input: "write ann a\ndance ann\n")
      == failure(1, "line 2: this isn't a step that a script can have")
  })
}

test "an edit can't have a direction mark" with scenarios {
  with_tool(() => {
    expect run_command("play -", input: "take-over ann\nwrite ann a\u{200f}b\n")
      == failure(1, "line 2: an edit can't have a control character")
  })
}

test "a bare CR counts in a mistake's line number" with scenarios {
  with_tool(() => {
    expect run_command("play -", input: "take-over ann\r\n\rwrite bob a\n")
      == failure(1, "line 3: bob isn't a leader")
  })
}

test "a script gives the same report or mistake, whichever line ending it's saved with"
    with scenarios {
  saved = each(lost_replies, long_pause, retry, won_after_all).utf8() else panic("it isn't UTF-8")
  script = "{saved}{each("", "\nwake ann\n", "\n\ndance")}"
  with_tool(() => {
    expected = run_command("play -", input: script)
    for ending in ["\r\n", "\r"] {
      expect run_command("play -", input: script.replace("\n", ending)) == expected
    }
  })
}

test "a script can't name a later life of a server" with scenarios {
  with_tool(() => {
    expect run_command("play -", input: "take-over ann\ncrash ann\ntake-over ann#2\n")
      == failure(1, "line 3: a server's name can have only letters, digits, - and _")
  })
}

test "a request's name is spelled like a server's" with scenarios {
  with_tool(() => {
    expect run_command("play -", input: "take-over ann\nsubmit ann r#1 draw-logo\n")
      == failure(1, "line 2: a request's name can have only letters, digits, - and _")
  })
}

test "a step that a server can't take is reported with its line, and nothing else is"
    with scenarios {
  with_tool(() => {
    for (last_step, message) in [
      ("write a y", "a has stopped, and can only crash and start again"),
      ("follow b", "b is a leader"),
      ("wake b", "b isn't paused"),
      ("follow c", "c is paused"),
      ("release a", "a has no delayed request"),
    ] {
      expect run_command(
        "play -",
        input: "take-over a\ntake-over b\nwrite a x\npause c\n{last_step}",
      ) == failure(1, "line 5: {message}")
    }
  })
}

test "simulate runs with the settings that it's given" with scenarios {
  settings = simulation.Settings { seed: 5, servers: 9, ticks: 200, checkpoint_every: 2, loss: 9 }
  with_tool(() => {
    expect run_command("simulate --seed 5 --servers 9 --ticks 200 --checkpoint-every 2 --loss 9")
      == CommandResult { stdout: report.render(simulation.simulate(settings)) }
    for option in ["--servers 0", "--checkpoint-every 0", "--loss 101", "--ticks -1"] {
      expect run_command("simulate {option}").exit_code == 2
    }
  })
}

test "a seed without clients prints what it did before there were any" with scenarios {
  with_tool(() => {
    stdout = """
      Accepted history
        log/0  ann's takeover
        log/1  ann's batch [add-title]
        log/2  ann's batch [hide-menu]
        log/3  ann's batch [move-menu]
        log/4  ann's batch [resize-logo]
        log/5  ann's batch [move-logo]
        log/6  ann's batch [hide-button hide-menu]
        log/7  ann's batch [resize-button hide-button]
        log/8  ann's batch [color-logo]
        log/9  ann's batch [resize-title resize-logo]
        log/10  cy's takeover
        log/11  cy's batch [color-menu]
        log/12  bob's takeover
        log/13  bob's batch [hide-menu]
        log/14  bob's batch [move-logo]
        log/15  bob's batch [add-button hide-menu]
        log/16  bob's batch [color-title add-photo]
        log/17  bob's batch [color-menu color-title]
        log/18  bob's batch [color-photo]
      Uncertain writes
        log/9  ann's batch [resize-title resize-logo]: in the history
          request lost; read nothing there; sent again; acknowledged
        log/10  ann's batch [add-photo]: lost to cy's takeover
          recreated a cleared name; judged by a checkpoint; rejected
      At the end
        batches: 16 acknowledged, 1 rejected
        writers: ann (stopped), bob (leader), cy (replaced, and unaware)
        store: checkpoint/16 log/10 log/16 log/17 log/18

      """
    expect run_command("simulate --seed 23 --checkpoint-every 4 --ticks 400 --clients 0")
      == CommandResult { stdout }
  })
}

test "a seed with clients always prints the same report" with scenarios {
  with_tool(() => {
    stdout = """
      Accepted history
        log/0  ann's takeover
        log/1  ann's batch c1-1 [resize-photo color-title]
        log/2  ann's batch c1-2 [resize-button resize-button]
        log/3  bob#2's takeover
        log/4  bob#2's batch c2-1 [add-menu]
        log/5  bob#2's batch c1-3 [resize-menu add-title]
        log/6  bob#2's batch c2-2 [move-logo]
        log/7  bob#2's batch c1-4 [hide-logo move-title]
      Uncertain writes
        log/0  ann's takeover: in the history
          request lost; read nothing there; sent again; acknowledged
        log/2  ann's batch c1-2 [resize-button resize-button]: in the history
          no reply in time; read its own entry; acknowledged
        log/3  ann's batch c2-1 [add-menu]: lost to bob#2's takeover
          recreated a cleared name; judged by a checkpoint; rejected
      Requests
        c1-1: at log/1
          cy: not the leader; ann: not the leader; bob: not the leader; cy: not the leader; ann: acknowledged at log/1
        c2-1: at log/4
          ann: not the leader; bob: no answer; cy: no answer; ann: rejected; bob#2: acknowledged at log/4
        c1-2: at log/2
          ann: no answer; bob#2: not the leader; cy#2: not the leader; ann: already at log/2; bob#2: already at log/2
      At the end
        batches: 6 acknowledged, 1 rejected
        writers: bob#2 (leader), cy#2 (standby), ann#2 (standby)
        store: checkpoint/8
        requests: 6, longest wait 189 ticks

      """
    options = "--seed 4 --clients 2 --ticks 200 --checkpoint-every 4 --pauses 10 --crashes 5"
    expect run_command("simulate {options}") == CommandResult { stdout }
  })
}

test "simulate takes up to 100 clients, and tells of their requests even if there were none"
    with scenarios {
  with_tool(() => {
    idle = run_command("simulate --clients 100 --ticks 0").stdout
    expect idle.contains("Requests\n  none\nAt the end\n")
    expect idle.ends_with("\n  requests: 0, longest wait 0 ticks\n")
    expect run_command("simulate --clients 100 --ticks 1").stdout.contains("\n  requests: 100, ")

    refused = run_command("simulate --clients 101")
    expect refused.exit_code == 2 and refused.stdout == "" and refused.stderr.contains("100")
  })
}

test "a reader that goes away ends the tool with 141" with scenarios {
  with_tool(() => {
    scenarios.write_file("script", long_pause)
    process = start_command("play script")
    process.close_output()
    expect process.wait_for_exit(1m) == 141
  })
}
