// recut MAP POLICY [PURCHASES] [--sales FILE] [--reader ID] [--brief]
//
// Reads all of the input, and then prints each reader's statement as a line of JSON. So a mistake
// anywhere in the input means that no statement is printed.
import cli
import io
import ./input_files { Changed }
import ./inputs { Mistake, read_conversion }
import ./options { read_options }
import ./output { print_statements }
import ./purchases { ReaderId }

must only panic explicitly

fn main() -> u8 {
  options = read_options() catch e { return cli.report(e) }
  conversion = read_conversion(options) catch e {
    return match e {
      Mistake(mistake) => io.report(1, "recut: {mistake}")
      Changed(changed) => io.report(2, "recut: {changed}")
      io.Error(unreadable) => io.report(2, "recut: {unreadable}")
    }
  }

  readers = if options.reader is some(id) { [ReaderId(id)] } else { conversion.readers() }
  print_statements(conversion, readers, options.brief) catch e {
    return io.report(3, "recut: the output is incomplete: {e}")
  }

  0
}
