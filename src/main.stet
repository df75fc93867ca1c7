// The command line. Everything else in src/ is pure.
import cli
import io
import system
import ./play
import ./report
import ./script
import ./simulation

// Simulates servers that share a log through nothing but an object store.
data Options { command: Command }

type Command =
  | simulate(simulation.Settings)  // run with faults that a seed chooses
  | play(script: cli.FileOrDash)   // play a script of orders and faults

Options is cli.Cli { command as "COMMAND" }

data Failure { exit_code: u8, message: Text }

fn play_file(file: cli.FileOrDash) -> Text {
  bytes = io.reader_or_stdin(file.path()).read_all() catch e {
    fail Failure { exit_code: 2, message: "{e}" }
  }

  text = bytes.utf8() else fail Failure { exit_code: 1, message: "the script isn't UTF-8" }

  // The whole script is read before any of it is played.
  played = play.play(script.parse(text)) catch mistake {
    fail Failure { exit_code: 1, message: mistake.message() }
  }

  report.render(played)
}

fn run(options: Options) {
  output = match options.command {
    :simulate(settings) => report.render(simulation.simulate(settings))
    :play(file) => play_file(file)
  }

  io.with_stdout(print => print(output)) catch e {
    fail Failure { exit_code: 3, message: "the output is incomplete: {e}" }
  }
}

fn main() -> u8 {
  options = cli.read<Options>("plainlog") catch e { return cli.report(e) }
  run(options) catch failure {
    return io.report(failure.exit_code, "plainlog: {system.unquoted_line(failure.message)}")
  }

  0
}
