// The command line. This is the only module that reads files or prints.
import cli
import io
import system
import ./logs { Essay }

// Replays your typing history, to find the words that took the most effort.
type Command =
  | text(log: cli.File)  // print the final text that a log adds up to

Command is cli.Cli

type Failure { exit_code: u8, message: Text }

fn read_essay(file: cli.File) -> Essay {
  log = io.read_text(file.path()) catch e {
    fail Failure { exit_code: 2, message: "{e.unquoted()}" }
  }

  logs.parse(log) catch bad {
    fail Failure {
      exit_code: 1,
      message: "{file.path()}: line {bad.number}: {bad.problem.message()}",
    }
  }
}

fn run(command: Command) {
  output = match command {
    :text(log) => read_essay(log).text
  }

  io.with_stdout(print => print(output)) catch e {
    fail Failure { exit_code: 3, message: "the output is incomplete: {e.text()}" }
  }
}

fn main() -> u8 {
  command = cli.read<Command>("fought") catch e { return cli.report(e) }
  run(command) catch failure {
    return io.report(failure.exit_code, "fought: {system.unquoted_line(failure.message)}")
  }

  0
}
