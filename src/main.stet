// The command that drives the library. It's the only module that reads or prints anything.
// It imports the library by name, so it can do only what another project could.

// This covers the library's modules too, so every sum and index in them has to be proved safe.
must only panic explicitly

import cli
import io
import payouts { Tournament }
import system
import tasks

// Settles the tournament that a JSON file describes. Name - as the file to read standard input.
type Command =
  | summary(file: cli.FileOrDash)                            // print the pool, and where it goes
  | statements(file: cli.FileOrDash)                         // print everyone's statement
  | statement(file: cli.FileOrDash, team: Text, name: Text)  // print one person's statement
  | json(file: cli.FileOrDash)                               // print the whole settlement as JSON

Command is cli.Cli

data NoSuchMember { team: Text, name: Text }

NoSuchMember is Shown {
  fn text(self) -> Text { "there's nobody named {@name} in a team named {@team}" }
}

table Exit    | code: u8 {
  refused     | 1
  unreadable  | 2
  output_lost | 3
}

fn Exit.report(self, message: Str) -> u8 {
  io.report(@code, "payouts: {system.unquoted_line(message)}")
}

fn Command.read_input(self) -> List<u8> {
  match self {
    :summary(file) | :statements(file) | :statement(file, _, _) | :json(file) =>
      io.reader_or_stdin(file.path()).read_all()
  }
}

fn Command.output(self, input: [u8]) -> Text {
  settlement = Tournament.from_json(input).settle()
  match self {
    :summary(_) => payouts.summary(settlement)
    :statements(_) => payouts.all_statements(settlement)
    :statement(_, team, name) => payouts.statement_for(settlement, team, name)
      else fail NoSuchMember { team, name }
    :json(_) => payouts.as_json(settlement)
  }
}

// Returns the exit code.
fn Command.run(self) -> u8 {
  // A script that pays from the output can trust the exit code, and a refusal prints nothing.
  claim (result == 0) == (io.write_stdout returned _)
  claim (result == 1) == (Command.output failed _)
  claim (result == 2) == (Command.read_input failed _)
  claim (result == 3) == (io.write_stdout failed _)
  claim result <= 3
  claim before io.write_stdout(printed) {
    last Command.output returned text and printed == text.bytes
  }

  claim io.write_stdout.calls.size <= 1
  claim never uses Stdout except [io.write_stdout]

  input = @read_input() catch e { return Exit.unreadable.report("{e}") }
  output = @output(input) catch e { return Exit.refused.report("{e}") }
  print(output)
}

// Returns the exit code.
fn print(output: Str) -> u8 {
  // With `io.with_stdout`, a closed pipe would end the program before it could say so.
  io.write_stdout(output) catch e { return Exit.output_lost.report("output was lost: {e}") }

  0
}

fn main() -> u8 {
  // Whatever the command line, the exit code says whether the output was written or lost.
  claim (result == 0) == (io.write_stdout returned _)
  claim (result == 3) == (io.write_stdout failed _)
  claim after cli.read<Command>(_, _, _, _, _) failed cli.Error { reason: :help, .. } {
    io.write_stdout called
  }

  // Nothing prints or ends the program in another way, as `cli` would if the help were left to it.
  claim never uses Stdout except [io.write_stdout, Console.line]
  claim Console.line never called
  claim tasks.Exit.quit never called

  command = cli.read<Command>("payouts", prints_help: false) catch e {
    if e.reason is not :help { return cli.report(e) }
    return print(e.help.map(line => "{line}\n").join(""))
  }

  command.run()
}
