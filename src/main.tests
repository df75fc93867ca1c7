// These tests run the real main on a simulated machine. Those here are about how the command fails.
// The rest are in end_to_end/, a file for each subject, and share this file's helpers.
import server/scenarios { CommandResult, run_command, start_command }

pub const lost_replies: [u8] = embed "../scripts/lost-replies.txt"
pub const long_pause: [u8] = embed "../scripts/long-pause.txt"
pub const retry: [u8] = embed "../scripts/retry.txt"
pub const won_after_all: [u8] = embed "../scripts/won-after-all.txt"

pub fn with_tool(scene: fn()) { scenarios.run(main, autostart: false, scene) }

pub fn expect_report(script: [u8], expected: Str) {
  with_tool(() => {
    scenarios.write_file("script", script)
    expect run_command("play script") == CommandResult { stdout: expected }
  })
}

pub fn failure(exit_code: u8, message: Str) -> CommandResult {
  CommandResult { exit_code, stderr: "plainlog: {message}\n" }
}

test "a script that can't be read, parsed or played" with scenarios {
  with_tool(() => {
    expect run_command("play x") == failure(2, "\"x\": no such file or folder")
    scenarios.write_file("binary", [u8(0xff)])
    expect run_command("play binary") == failure(1, "the script isn't UTF-8")
    expect run_command("play -", input: "\ndance ann")
      == failure(1, "line 2: this isn't a step that a script can have")
    expect run_command("play -", input: "write ann logo")
      == failure(1, "line 1: ann isn't a leader")
  })
}

test "a line that can't be read is reported before an earlier step that can't be taken"
    with scenarios {
  with_tool(() => {
    expect run_command("play -", input: "write ann a\ndance ann\n")
      == failure(1, "line 2: this isn't a step that a script can have")
  })
}

test "a step that a server can't take is reported with its line, and nothing else is"
    with scenarios {
  with_tool(() => {
    for (last_step, message) in [
      ("write a y", "a has stopped, and can only crash and start again"),
      ("follow b", "b is a leader"),
      ("wake b", "b isn't paused"),
      ("follow c", "c is paused"),
      ("release a", "a has no delayed request"),
    ] {
      expect run_command(
        "play -",
        input: "take-over a\ntake-over b\nwrite a x\npause c\n{last_step}",
      ) == failure(1, "line 5: {message}")
    }
  })
}

test "a reader that goes away ends the tool with 141" with scenarios {
  with_tool(() => {
    scenarios.write_file("script", long_pause)
    process = start_command("play script")
    process.close_output()
    expect process.wait_for_exit(1m) == 141
  })
}
