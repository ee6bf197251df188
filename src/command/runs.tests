// Runs each command inside `with_tool`, and reads what it prints.
import json { Json }
import payouts { Settlement, Totals }
import server/scenarios { CommandResult, run_command }
import ./inputs { example, example_with_awards }

pub fn run_summary(input: [u8]) -> CommandResult { run_command("summary -", input: input) }

pub fn run_statements(input: [u8]) -> CommandResult { run_command("statements -", input: input) }

// `person` is a team and a name, as on the command line.
pub fn run_statement(input: [u8], person: Str) -> CommandResult {
  run_command("statement - {person}", input: input)
}

pub fn run_json(input: [u8]) -> CommandResult { run_command("json -", input: input) }

// Runs `json` on the example, with one piece of its text replaced by another.
pub fn run_edited(from: Str, to: Str) -> CommandResult { run_json(example().replace(from, to)) }

pub fn run_with_awards(awards: [Text]) -> CommandResult {
  run_json(example_with_awards(100_000_000, awards))
}

// What a command printed, with one space between its words.
pub fn words(run: CommandResult) -> Text { run.stdout.words().list().join(" ") }

pub data PrintedJson { settlement: Settlement, totals: Totals }

PrintedJson is Json

pub fn printed_json(input: Str) -> PrintedJson {
  run = run_json(input)
  printed = json.decode<PrintedJson>(run.stdout)

  // Otherwise a field that was never printed could pass for one that's 0.
  expect run == CommandResult { stdout: json.pretty(json.encode(printed)) + "\n" }
  printed
}

pub fn refusal(message: Str) -> CommandResult {
  CommandResult { exit_code: 1, stderr: "payouts: {message}\n" }
}

pub fn table_refusal(residence: Str, message: Str) -> CommandResult {
  refusal("{message} (in the table for {residence})")
}
