// recut MAP POLICY [PURCHASES] [--sales FILE] [--reader ID] [--brief]
//
// Reads all of the input, and then prints each reader's statement as a line of JSON. So a mistake
// anywhere in the input means that no statement is printed.
import cli
import io
import json
import streams
import system
import xxh { Xxh64 }
import ./conversion { Conversion, PurchaseError, SaleError }
import ./editions { PassageMap, Recut }
import ./policy { Policy }
import ./purchases { Purchase, ReaderId }
import ./sales { Sale }

must only panic explicitly

// Carries readers' purchases into a recut serial, and prints a statement for each reader.
data Options {
  map: cli.File,         // where each old passage went, as JSON
  policy: cli.File,      // the conversion policy, as JSON
  purchases: cli.File?,  // a JSON record on each line, or else standard input is read
  sales: cli.File?,      // sales of the new edition, with a JSON record on each line
  reader: Text?,         // print only this reader's statement
  brief: Bool,           // leave out the episodes that are locked and at the map's prices
}

Options is cli.Cli {
  map as "MAP",
  policy as "POLICY",
  purchases as "PURCHASES",
  sales as "--sales FILE",
  reader as "--reader ID",
  brief as "--brief"
}

// `reject_repeats` lets a flag repeat, so `--brief` is counted here. After `--`, it's a file's
// name.
fn read_options() -> Options {
  options = cli.read<Options>("recut", reject_repeats: true)
  args = Env.args()
  options_end = args.find_where(arg => arg == "--") else args.size
  if args[..options_end].count(arg => arg == "--brief") > 1 {
    fail cli.invalid("recut", "--brief was given twice")
  }

  options
}

// A mistake in what an input holds, and where it is.
data Mistake { place: Text, message: Text }

// An input whose file was overwritten or cut short while it was being read.
data Changed { input: Text }

// Has `consume` read an input to its end, by calling the function that it's given for each chunk.
//
// A file is checksummed before that, during it and after it, each time up to the size that it had
// when it was opened. Its size and modification time won't do, since an append changes those too.
// Without the first checksum, a longer export that only differed further on would be cut short.
fn read_unchanged(
  name: Str,
  path: Path?,
  consume: fn(fn() -> List<u8>? fails io.Error) fails io.Error | Mistake,
) {
  var input = io.reader_or_stdin(path)
  if input.size() is none { return consume(() => input.next()) }  // A pipe can't be read again.

  is_unchanged = {
    first = checksum(edit input)
    var consumed = Xxh64.new()
    consume(() => {
      chunk = try input.next()
      consumed.add(chunk)
      chunk
    }) catch Mistake(mistake) {
      // A mix of two exports may have a mistake that's in neither.
      if checksum(edit input) != first { fail Changed { input: name } }
      fail mistake
    }

    consumed.digest() == first and checksum(edit input) == first
  } catch io.Error { reason: :busy, .. } {
    false  // The file has become shorter.
  }

  if not is_unchanged { fail Changed { input: name } }
}

// Reads a whole file, and leaves it at its start.
fn checksum(edit input: io.Reader) -> u64 {
  var hash = Xxh64.new()
  _ = input.seek(0)
  while input.next() is some(chunk) { hash.add(chunk) }
  _ = input.seek(0)
  hash.digest()
}

fn read_whole(name: Str, file: cli.File) -> List<u8> {
  var contents = List<u8>()
  read_unchanged(
    name,
    file.path(),
    next_chunk => while next_chunk() is some(chunk) { contents.extend(chunk) },
  )
  contents
}

// A line comes without its ending, and the first without any byte-order mark.
fn read_lines(name: Str, path: Path?, handle: fn(Int, [u8]) fails Mistake) {
  var lines = streams.LineReader.new(system.no_limit)
  read_unchanged(name, path, next_chunk => {
    while lines.next(next_chunk) catch streams.LineTooLong(_) { panic("lines have no limit") } {
      line = lines.line()
      handle(
        lines.number,
        if lines.number == 1 { line.strip_prefix("\u{feff}") else line } else { line },
      )
    }
  })
}

fn read_recut(file: cli.File) -> Recut {
  source = read_whole("map", file)
  Recut(json.decode_strict<PassageMap>(source)) catch e {
    fail Mistake { place: "the map", message: "{e}" }
  }
}

fn read_policy(file: cli.File) -> Policy {
  source = read_whole("policy", file)
  json.decode_strict<Policy>(source) catch e {
    fail Mistake { place: "the policy", message: "{e}" }
  }
}

fn record_each_line(
  ledger: Str,
  file: cli.File?,
  record: fn([u8]) fails json.Error | PurchaseError | SaleError,
) {
  read_lines(ledger, file?.path(), (line_number, line) => {
    if line.trim().is_empty() { return }
    record(line) catch e {
      message = match e {
        // The JSON reader sees one record at a time, so it takes each to be line 1.
        json.Error(unreadable) => "{unreadable}".replace("line 1: ", "")
        PurchaseError(refused) => "{refused}"
        SaleError(refused) => "{refused}"
      }

      fail Mistake { place: "line {line_number} of the {ledger}", message }
    }
  })
}

fn read_conversion(options: Options) -> Conversion {
  var conversion = Conversion(read_recut(options.map), read_policy(options.policy))
  record_each_line(
    "purchases",
    options.purchases,
    line => conversion.record(json.decode_strict<Purchase>(line)),
  )
  if options.sales is some(file) {
    record_each_line("sales", file, line => conversion.record_sale(json.decode_strict<Sale>(line)))
  }

  conversion
}

fn print_statements(conversion: Conversion, readers: [ReaderId], is_brief: Bool) {
  // No statement is left out, or printed twice.
  claim if succeeds {
    io.printed()
      == if is_brief {
        readers.flat_map(reader => "{json.encode(conversion.brief_statement(reader))}\n".bytes)
      } else {
        readers.flat_map(reader => "{json.encode(conversion.statement(reader))}\n".bytes)
      }
  }

  io.with_stdout(
    add => for reader in readers {
      statement = if is_brief {
        conversion.brief_statement(reader)
      } else {
        conversion.statement(reader)
      }

      add(json.encode(statement))
      add("\n")
    }
  )
}

fn main() -> u8 {
  options = read_options() catch e { return cli.report(e) }
  conversion = read_conversion(options) catch e {
    return match e {
      Mistake(mistake) =>
        io.report(1, "recut: {system.unquoted_line("{mistake.place}: {mistake.message}")}")
      Changed(changed) => io.report(2, "recut: the {changed.input} changed while being read")
      io.Error(unreadable) => io.report(2, "recut: {unreadable}")
    }
  }

  readers = if options.reader is some(id) { [ReaderId(id)] } else { conversion.readers() }
  print_statements(conversion, readers, options.brief) catch e {
    return io.report(3, "recut: the output is incomplete: {e}")
  }

  0
}
