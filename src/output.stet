// What the command prints.

import io
import json
import ./conversion { Conversion }
import ./purchases { ReaderId }

must only panic explicitly

// Prints each of these readers' statements as a line of JSON.
pub fn print_statements(conversion: Conversion, readers: [ReaderId], is_brief: Bool) {
  // No statement is left out, or printed twice.
  claim if succeeds {
    io.printed()
      == if is_brief {
        readers.flat_map(reader => "{json.encode(conversion.brief_statement(reader))}\n".bytes)
      } else {
        readers.flat_map(reader => "{json.encode(conversion.statement(reader))}\n".bytes)
      }
  }

  io.with_stdout(
    add => for reader in readers {
      statement = if is_brief {
        conversion.brief_statement(reader)
      } else {
        conversion.statement(reader)
      }

      add(json.encode(statement))
      add("\n")
    }
  )
}
