// Helpers for the tests that run the real main on a simulated machine.
import json { Json }
import server/scenarios { CommandResult, write_file }
import ./conversion { Statement }
import ./example
import ./main

// The machine starts with the example's inputs, in files named map, policy, purchases and sales.
pub fn with_example(scene: fn()) {
  scenarios.run(main.main, autostart: false, files: example.inputs, scene)
}

// Purchases or sales, as a line of JSON each.
pub fn lines_of<Record: Json>(records: [Record]) -> Text {
  records.map(record => "{json.encode(record)}\n").join("")
}

pub fn write_records<Record: Json>(path: Str, records: [Record]) {
  write_file(path, lines_of(records))
}

// A statement that a test has spread over several lines, as the command prints it.
pub fn one_line(statement: Str) -> Text {
  "{statement.lines().map(line => line.trim()).join("")}\n"
}

pub fn printing(statement: Str) -> CommandResult { CommandResult { stdout: one_line(statement) } }

pub fn refusal(message: Str) -> CommandResult {
  CommandResult { exit_code: 1, stderr: "recut: {message}\n" }
}

// What a run printed, which has to have succeeded.
pub fn statements_in(result: CommandResult) -> List<Statement> {
  expect result.exit_code == 0
  result.stdout.lines().map(line => json.decode_strict<Statement>(line))
}
