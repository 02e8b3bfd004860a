// Another program changes an input while it's being read, on a simulated machine.
import io
import json
import sim
import system { FakeDisk }
import server/scenarios { CommandResult, run_command, write_file }
import ./command { with_example }
import ./example
import ./input_files { Changed, Input, read_lines }
import ./purchases { PurchaseId, ReaderId }
import ./sample { purchase, sale }

// A purchase or a sale for each number. The lines are long and of one length, so that a few of them
// take several reads, and two exports line up.
fn export_of(input: Input, numbers: [Int]) -> Text {
  lines = numbers.map(number => {
    id = PurchaseId("{number}")
    reader = ReaderId("r{number}")
    if input is :sales {
      json.encode(sale(id, reader, "B", :owned, paid: 8, promotional: 4))
    } else {
      json.encode(purchase(id, "3", :owned, paid: 8, promotional: 4, reader))
    }
  })

  lines.map(line => "{line.pad_end(2047)}\n").join("")
}

// Two versions of an input, of one size, which differ near both of their ends.
fn versions_of(input: Input) -> (Text, Text) {
  map = example.map_json.replace(`"episodes"`, " ".repeat(9000) + `"episodes"`)
  policy = example.policy_json.replace(",", "," + " ".repeat(9000))
  match input {
    :map => (map, map.replace("600", "700").replace(`"added_words": 50`, `"added_words": 90`))
    :policy => (policy, policy.replace("02-01", "03-01").replace(": 90", ": 99"))
    :purchases | :sales =>
      (export_of(input, [0, 1, 2, 3, 4, 5, 6, 7]), export_of(input, [1, 2, 3, 4, 5, 6, 7, 8]))
  }
}

fn open(input: Input) -> io.File { io.open_to_write("./{input.name}") }

// Writes from the file's start, without emptying it first.
fn overwrite(input: Input, contents: Str) { open(input).write_at(0, contents) }

// How a run compares with those on the input as it was before a change, and as it was after it.
type Outcome = as_before | as_after | refused | other(CommandResult)

// Makes a change before each of the command's file operations in turn, each time to an input that
// holds `contents`. An outcome that's the same as the last isn't listed again.
fn outcomes_of(input: Input, contents: Str, change: concurrent fn()) -> List<Outcome> {
  command = "map policy purchases --sales sales --brief"
  refused = CommandResult {
    exit_code: 2,
    stderr: "recut: the {input.name} changed while being read\n",
  }

  write_file(input.name, contents)
  before = run_command(command)
  expect before.exit_code == 0
  change()
  after = run_command(command)

  var outcomes = List<Outcome>(), operation = 0
  loop {
    operation += 1
    write_file(input.name, contents)
    (result, changed) =
      sim.pause_at_file_operation(operation, 1m, () => run_command(command), _ => change())
    outcomes.push(
      if result == before {
        :as_before
      } else if result == after {
        :as_after
      } else if result == refused {
        :refused
      } else {
        :other(result)
      }
    )

    if changed is none { break }
  }

  outcomes.dedup()
  outcomes
}

// Eight of twelve records, in an order that the keys choose.
fn drawn_export(input: Input, keys: [u8; 12]) -> Text {
  export_of(input, List.filled_by(12, number => Int(number)).sorted_by(number => keys[number])[..8])
}

// Reads a long file, and calls `meanwhile` with it and the number of each line that's handled.
fn read_long_file(meanwhile: fn(io.File, Int) fails io.Error) {
  io.save("long", "{"a".repeat(999)}\n".repeat(1000))
  file = io.open_to_write("long")
  read_lines(:sales, "long", (number, _) => meanwhile(file, number) catch e { panic("{e}") })
}

test "whenever one export is written over another, the two are never mixed" (
  is_of_sales: Bool,
  first: [u8; 12],
  second: [u8; 12],
) with scenarios {
  input: Input = if is_of_sales { :sales } else { :purchases }
  with_example(() => {
    outcomes = outcomes_of(
      input,
      drawn_export(input, first),
      () => overwrite(input, drawn_export(input, second)),
    )
    expect outcomes.filter(outcome => outcome is :other(_)) == []
  })
}

test "any input that's overwritten or cut short while it's read is refused" with scenarios {
  input = each(Input.all)
  (first, second) = versions_of(input)
  with_example(() => {
    expect outcomes_of(input, first, () => overwrite(input, second))
      == [:as_after, :refused, :as_before]
    expect outcomes_of(input, first, () => open(input).resize(4096))
      == [:as_after, :refused, :as_before]
  })
}

test "a change that leaves an input's bytes alone gets the old file's statements" with scenarios {
  input = each(Input.all)
  (first, second) = versions_of(input)
  with_example(() => {
    expect outcomes_of(input, first, () => open(input).add(export_of(input, [99])))
      == [:as_after, :as_before]
    expect outcomes_of(input, first, () => io.save("./{input.name}", second))
      == [:as_after, :as_before]
    expect outcomes_of(input, first, () => io.remove("./{input.name}")) == [:as_after, :as_before]
    expect outcomes_of(input, first, () => overwrite(input, first)) == [:as_before]
  })
}

test "a line that's appended to a short or an empty file is left for the next run" with scenarios {
  (input, contents) =
    each((Input.purchases, example.purchases_json), (:purchases, ""), (:sales, ""))
  with_example(() => {
    expect outcomes_of(input, contents, () => open(input).add(export_of(input, [99])))
      == [:as_after, :as_before]
  })
}

// Reading on would stop at the old size, and so lose the last line.
test "a line that's put in further on is noticed"
    with Fs, Disk, FileInfo, FileControl = FakeDisk.new() {
  expect read_long_file((file, number) => if number == 1 {
    file.write_at(999_000, "{"b".repeat(999)}\n{"a".repeat(999)}\n")
  }) fails Changed { input: :sales }
}

test "a change that's read and then undone is noticed"
    with Fs, Disk, FileInfo, FileControl = FakeDisk.new() {
  expect read_long_file(
    (file, number) => file.write_at(999_000, if number < 1000 { "b" } else { "a" })
  ) fails Changed { input: :sales }
}
