// Helpers for the tests that run the real main on a simulated machine.
import json
import server/scenarios { CommandResult }
import ./conversion { Statement }
import ./example
import ./main

// The machine starts with the example's inputs, in files named map, policy, purchases and sales.
pub fn with_example(scene: fn()) {
  scenarios.run(
    main.main,
    autostart: false,
    files: [
      ("map", example.map_json),
      ("policy", example.policy_json),
      ("purchases", example.purchases_json),
      ("sales", example.sales_json),
    ],
    scene,
  )
}

pub fn refusal(message: Str) -> CommandResult {
  CommandResult { exit_code: 1, stderr: "recut: {message}\n" }
}

// What a run printed, which has to have succeeded.
pub fn statements_in(result: CommandResult) -> List<Statement> {
  expect result.exit_code == 0
  result.stdout.lines().map(line => json.decode_strict<Statement>(line))
}
