// Reads the bytes of the command's inputs, and notices if a file changes meanwhile.

import io
import streams
import system
import xxh { Xxh64 }

must only panic explicitly

// Messages call an input by the name of its case.
pub type Input = map | policy | purchases | sales

// An input whose file was overwritten or cut short while it was being read.
pub data Changed { input: Input }

pub Changed is Shown {
  fn text(self) -> LogLine { "the {@input.name} changed while being read" }
}

pub fn read_whole(input: Input, path: Path) -> List<u8> {
  var source = Source.open(input, path), contents = List<u8>()
  while source.next_chunk() is some(chunk) { contents.extend(chunk) }
  source.finish()
  contents
}

// Gives `handle` each line's number, and the line without its ending or the file's byte-order mark.
// With no path, it reads standard input.
pub fn read_lines<E>(input: Input, path: Path?, handle: fn(Int, [u8]) fails E) {
  var source = Source.open(input, path), lines = streams.LineReader.new(system.no_limit)
  while source.next_line(edit lines) {
    line = lines.line()
    unmarked = if lines.number == 1 { line.strip_prefix("\u{feff}") else line } else { line }
    handle(lines.number, unmarked) catch mistake {
      // A mix of two exports may have a mistake that's in neither.
      source.check_file()
      fail mistake
    }
  }

  source.finish()
}

// An input that's being read. A file is checksummed before that, during it and after it, each time
// up to the size that it had when it was opened. Its size and modification time won't do, since an
// append changes those too. Without the first checksum, a longer export that only differed further
// on would be cut short.
unique type Source {
  input: Input,
  reader: io.Reader,
  first_checksum: u64?,  // none for a pipe, which can't be read again
  consumed: Xxh64,       // of the chunks that have been handed out
}

fn Source.open(input: Input, path: Path?) -> Source {
  reader = io.reader_or_stdin(path)
  var source = Source { input, reader, first_checksum: none, consumed: Xxh64.new() }
  if source.reader.size() is not none { source.first_checksum = source.checksum() }
  source
}

fn Source.next_chunk(edit self) -> List<u8>? {
  if @first_checksum is none { return @reader.next() }
  chunk = try @read_from_file()
  @consumed.add(chunk)
  chunk
}

fn Source.next_line(edit self, edit lines: streams.LineReader) -> Bool {
  lines.next(() => @next_chunk()) catch streams.LineTooLong(_) { panic("lines have no limit") }
}

// Call this after the last chunk. It fails unless the chunks were the file as it was, and still is.
fn Source.finish(edit self) {
  if @first_checksum is some(first) and @consumed.digest() != first {
    fail Changed { input: @input }
  }

  @check_file()
}

// Fails if the file no longer holds what it first did. Reading can't go on afterward.
fn Source.check_file(edit self) {
  if @first_checksum is some(first) and @checksum() != first { fail Changed { input: @input } }
}

// Reads the whole file, and leaves it at its start.
fn Source.checksum(edit self) -> u64 {
  var hash = Xxh64.new()
  _ = @reader.seek(0)
  while @read_from_file() is some(chunk) { hash.add(chunk) }
  _ = @reader.seek(0)
  hash.digest()
}

// A file's reader fails with `busy` once the file has become shorter.
fn Source.read_from_file(edit self) -> List<u8>? {
  @reader.next() catch io.Error { reason: :busy, .. } { fail Changed { input: @input } }
}
