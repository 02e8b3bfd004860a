// Decodes the command's inputs into a Conversion, and says where any mistake in them is.

import cli
import json
import system
import ./conversion { Conversion, PurchaseError, SaleError }
import ./editions { PassageMap, Recut }
import ./input_files { Input, read_lines, read_whole }
import ./options { Options }
import ./policy { Policy }
import ./purchases { Purchase }
import ./sales { Sale }

must only panic explicitly

// A mistake in what an input holds. Only a purchase or a sale has a line number.
pub data Mistake { input: Input, line_number: Int? = none, message: Text }

pub Mistake is Shown {
  fn text(self) -> LogLine {
    line = if @line_number is some(number) { "line {number} of " } else { "" }
    system.unquoted_line("{line}the {@input.name}: {@message}")
  }
}

pub fn read_conversion(options: Options) -> Conversion {
  var conversion = Conversion(read_recut(options.map), read_policy(options.policy))
  record_each_line(
    :purchases,
    options.purchases,
    line => conversion.record(json.decode_strict<Purchase>(line)),
  )
  if options.sales is some(file) {
    record_each_line(:sales, file, line => conversion.record_sale(json.decode_strict<Sale>(line)))
  }

  conversion
}

fn read_recut(file: cli.File) -> Recut {
  contents = read_whole(:map, file.path())
  Recut(json.decode_strict<PassageMap>(contents)) catch e {
    fail Mistake { input: :map, message: "{e}" }
  }
}

fn read_policy(file: cli.File) -> Policy {
  contents = read_whole(:policy, file.path())
  json.decode_strict<Policy>(contents) catch e { fail Mistake { input: :policy, message: "{e}" } }
}

fn record_each_line(
  input: Input,
  file: cli.File?,
  record: fn([u8]) fails json.Error | PurchaseError | SaleError,
) {
  read_lines(input, file?.path(), (line_number, line) => {
    if line.trim().is_empty() { return }
    record(line) catch e {
      message = match e {
        // The JSON reader sees one record at a time, so it takes each to be line 1.
        json.Error(unreadable) => "{unreadable}".replace("line 1: ", "")
        PurchaseError(refused) => "{refused}"
        SaleError(refused) => "{refused}"
      }

      fail Mistake { input, line_number, message }
    }
  })
}
