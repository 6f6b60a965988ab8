// Where the text to search comes from.

import cli
import io
import printf
import ./prose

pub type Book = stdin | file(cli.File) | invented(letters: Int, seed: Int)

pub data Unreadable { reason: Text }

pub fn Book.label(self) -> Text {
  match self {
    :stdin => "-"
    :file(file) => printf.replace_control_chars(file.text())
    :invented(_, _) => "invented"
  }
}

// Passes on the book's bytes, a read at a time.
pub fn Book.read<E>(self, handle: fn([u8]) fails E) {
  match self {
    :stdin => read_file(none, handle)
    :file(file) => read_file(file.path(), handle)
    :invented(letters, seed) => prose.invent(letters, seed, handle)
  }
}

// Reads standard input if there's no path.
fn read_file<E>(path: Path?, handle: fn([u8]) fails E) {
  var reader = open(path) catch io.Error(e) { fail Unreadable { reason: "{e.reason}" } }
  loop {
    size = reader.fill(1) catch e { fail Unreadable { reason: "{e.reason}" } }
    if size == 0 { break }
    handle(reader.buffered())
    reader.skip(reader.buffered().size)
  }
}

// Returns a reader that's past any byte-order mark.
fn open(path: Path?) -> io.Reader {
  var reader = io.reader_or_stdin(path)
  _ = reader.fill(3)

  // UTF-16's zero bytes would make a word of every letter, and so give false finds.
  if reader.buffered() is [0xff, 0xfe, ..] | [0xfe, 0xff, ..] {
    fail Unreadable { reason: "it's in UTF-16, so save it as UTF-8" }
  }

  if reader.buffered() is [0xef, 0xbb, 0xbf, ..] { reader.skip(3) }
  reader
}
