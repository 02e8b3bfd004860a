// The command's arguments, and those that it refuses.
import server/scenarios { CommandResult, run_command, write_file }
import ./command { printing, with_example, write_records }
import ./example
import ./sample { sale }

fn wrong_argument(message: Str) -> CommandResult {
  CommandResult { exit_code: 2, stderr: "recut: {message}\n" }
}

test "purchases come from a file or from standard input" with scenarios {
  with_example(() => {
    expected = CommandResult { stdout: example.statements_json }
    expect run_command("map policy purchases") == expected
    expect run_command("map policy", input: example.purchases_json) == expected
    expect run_command("map policy", input: "\n \r\n") == CommandResult {}
  })
}

test "one reader can be asked for, even one with no purchases" with scenarios {
  with_example(() => {
    expect run_command("map policy purchases --reader bo").stdout
      == "{example.statements_json.lines()[1]}\n"
    stranger = run_command("map policy purchases --reader cy").stdout
    expect stranger.lines().size == 1 and stranger.count(`"owned_words":0`) == 3
  })
}

test "a missing file or argument exits with 2" with scenarios {
  arguments = each(
    "x policy purchases",
    "map x purchases",
    "map policy x",
    "map policy purchases --sales x",
    "map policy x --brief",
  )

  with_example(() => {
    expect run_command(arguments) == wrong_argument(`"x": no such file or folder`)
    expect run_command("map").exit_code == 2
  })
}

test "--brief takes no value" with scenarios {
  with_example(() => {
    expect run_command("map policy purchases --brief=false")
      == wrong_argument("--brief doesn't take a value (see --help)")
  })
}

test "an option that's given twice is refused, and no statement is printed" with scenarios {
  (options, repeated) = each(
    ("--sales january --sales february", "--sales"),
    ("--sales january --sales january", "--sales"),
    ("--sales=january --brief --sales february", "--sales"),
    ("--reader ann --reader bo", "--reader"),
    ("--reader ann --reader=ann", "--reader"),
    ("--brief --brief", "--brief"),
  )

  with_example(() => {
    write_records("january", [sale("s1", "ann", "B", :owned)])
    write_records("february", [sale("s2", "cy", "B", :owned)])
    expect run_command("map policy purchases {options}")
      == wrong_argument("{repeated} was given twice (see --help)")
  })
}

test "a file or a reader that's named like an option doesn't repeat it" with scenarios {
  with_example(() => {
    write_file("--brief", example.purchases_json)
    expect run_command("--brief --reader=--brief -- map policy --brief")
      == printing(`{"reader":"--brief","episodes":[],"refunds":[]}`)
  })
}
