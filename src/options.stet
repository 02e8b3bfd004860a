// The command's arguments. The comments in Options are what --help prints.

import cli

must only panic explicitly

// Carries readers' purchases into a recut serial, and prints a statement for each reader.
pub data Options {
  map: cli.File,         // where each old passage went, as JSON
  policy: cli.File,      // the conversion policy, as JSON
  purchases: cli.File?,  // a JSON record on each line, or else standard input is read
  sales: cli.File?,      // sales of the new edition, with a JSON record on each line
  reader: Text?,         // print only this reader's statement
  brief: Bool,           // leave out the episodes that are locked and at the map's prices
}

Options is cli.Cli {
  map as "MAP",
  policy as "POLICY",
  purchases as "PURCHASES",
  sales as "--sales FILE",
  reader as "--reader ID",
  brief as "--brief"
}

// `reject_repeats` lets a flag repeat, so `--brief` is counted here. After `--`, it's a file's
// name.
pub fn read_options() -> Options {
  options = cli.read<Options>("recut", reject_repeats: true)
  args = Env.args()
  options_end = args.find_where(arg => arg == "--") else args.size
  if args[..options_end].count(arg => arg == "--brief") > 1 {
    fail cli.invalid("recut", "--brief was given twice")
  }

  options
}
