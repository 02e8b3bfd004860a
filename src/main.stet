// recut MAP POLICY [PURCHASES] [--sales FILE] [--reader ID] [--brief]
//
// Reads all of the input, and then prints each reader's statement as a line of JSON. So a mistake
// anywhere in the input means that no statement is printed.
import cli
import io
import json
import system
import ./conversion { Conversion, PurchaseError, SaleError }
import ./editions { PassageMap, Recut }
import ./input_files { Changed, Input, read_lines, read_whole }
import ./policy { Policy }
import ./purchases { Purchase, ReaderId }
import ./sales { Sale }

must only panic explicitly

// Carries readers' purchases into a recut serial, and prints a statement for each reader.
data Options {
  map: cli.File,         // where each old passage went, as JSON
  policy: cli.File,      // the conversion policy, as JSON
  purchases: cli.File?,  // a JSON record on each line, or else standard input is read
  sales: cli.File?,      // sales of the new edition, with a JSON record on each line
  reader: Text?,         // print only this reader's statement
  brief: Bool,           // leave out the episodes that are locked and at the map's prices
}

Options is cli.Cli {
  map as "MAP",
  policy as "POLICY",
  purchases as "PURCHASES",
  sales as "--sales FILE",
  reader as "--reader ID",
  brief as "--brief"
}

// `reject_repeats` lets a flag repeat, so `--brief` is counted here. After `--`, it's a file's
// name.
fn read_options() -> Options {
  options = cli.read<Options>("recut", reject_repeats: true)
  args = Env.args()
  options_end = args.find_where(arg => arg == "--") else args.size
  if args[..options_end].count(arg => arg == "--brief") > 1 {
    fail cli.invalid("recut", "--brief was given twice")
  }

  options
}

// A mistake in what an input holds, and where it is.
data Mistake { place: Text, message: Text }

fn read_recut(file: cli.File) -> Recut {
  source = read_whole(:map, file.path())
  Recut(json.decode_strict<PassageMap>(source)) catch e {
    fail Mistake { place: "the map", message: "{e}" }
  }
}

fn read_policy(file: cli.File) -> Policy {
  source = read_whole(:policy, file.path())
  json.decode_strict<Policy>(source) catch e {
    fail Mistake { place: "the policy", message: "{e}" }
  }
}

fn record_each_line(
  input: Input,
  file: cli.File?,
  record: fn([u8]) fails json.Error | PurchaseError | SaleError,
) {
  read_lines(input, file?.path(), (line_number, line) => {
    if line.trim().is_empty() { return }
    record(line) catch e {
      message = match e {
        // The JSON reader sees one record at a time, so it takes each to be line 1.
        json.Error(unreadable) => "{unreadable}".replace("line 1: ", "")
        PurchaseError(refused) => "{refused}"
        SaleError(refused) => "{refused}"
      }

      fail Mistake { place: "line {line_number} of the {input.name}", message }
    }
  })
}

fn read_conversion(options: Options) -> Conversion {
  var conversion = Conversion(read_recut(options.map), read_policy(options.policy))
  record_each_line(
    :purchases,
    options.purchases,
    line => conversion.record(json.decode_strict<Purchase>(line)),
  )
  if options.sales is some(file) {
    record_each_line(:sales, file, line => conversion.record_sale(json.decode_strict<Sale>(line)))
  }

  conversion
}

fn print_statements(conversion: Conversion, readers: [ReaderId], is_brief: Bool) {
  // No statement is left out, or printed twice.
  claim if succeeds {
    io.printed()
      == if is_brief {
        readers.flat_map(reader => "{json.encode(conversion.brief_statement(reader))}\n".bytes)
      } else {
        readers.flat_map(reader => "{json.encode(conversion.statement(reader))}\n".bytes)
      }
  }

  io.with_stdout(
    add => for reader in readers {
      statement = if is_brief {
        conversion.brief_statement(reader)
      } else {
        conversion.statement(reader)
      }

      add(json.encode(statement))
      add("\n")
    }
  )
}

fn main() -> u8 {
  options = read_options() catch e { return cli.report(e) }
  conversion = read_conversion(options) catch e {
    return match e {
      Mistake(mistake) =>
        io.report(1, "recut: {system.unquoted_line("{mistake.place}: {mistake.message}")}")
      Changed(changed) => io.report(2, "recut: the {changed.input.name} changed while being read")
      io.Error(unreadable) => io.report(2, "recut: {unreadable}")
    }
  }

  readers = if options.reader is some(id) { [ReaderId(id)] } else { conversion.readers() }
  print_statements(conversion, readers, options.brief) catch e {
    return io.report(3, "recut: the output is incomplete: {e}")
  }

  0
}
