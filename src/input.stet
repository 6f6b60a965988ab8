// Reads a file or standard input as plain text, whether it's a book or a list of answers.

import io
import printf
import system { FsError, Setting, Stdin }
import ./encoding { Encoding, max_growth }
import ./passage { read_bytes }

pub type Input = stdin | file(path: Path, name: Text)

pub type Unreadable = failed(FsError) | shrunk | not_text | utf16 | own_output

pub Unreadable is Shown {
  fn text(self) -> Text {
    match self {
      :failed(reason) => "{reason}"
      :shrunk => "it got shorter while it was being read"
      :not_text => "it isn't plain text, so save it as text in UTF-8"
      :utf16 => "it's in UTF-16, so save it as UTF-8"
      :own_output => "it's where the output is going"
    }
  }
}

// Takes a name from the command line. `-`, which std/cli may pass on as none, is standard input.
pub fn Input.named(name: Setting?) -> Input {
  if name is some(typed) and typed != "-" { :file("{typed}", copy Str(typed)) } else { :stdin }
}

pub fn Input.label(self) -> Text {
  match self {
    :stdin => "-"
    :file(_, name) => printf.replace_control_chars(name)
  }
}

pub fn Input.is_same_file(self, other: io.Stat) -> Bool {
  @stat() is some(stat) and stat.is_same_file(other)
}

// Any trouble is left for `read` to explain.
fn Input.stat(self) -> io.Stat? {
  match self {
    :stdin => if Stdin.stat_file() is :ok(stat) { stat } else { none }
    :file(path, _) => io.stat(path) catch _ { none }
  }
}

// Passes on the text, a read at a time. That's its bytes, unless they're converted. Returns its
// encoding, if that's known.
pub fn Input.read<E>(self, given_encoding: Encoding?, handle: fn([u8]) fails E) -> Encoding? {
  var reader = @open() catch io.Error(e) { fail Unreadable.failed(e.reason) }
  known = known_encoding(reader.position() > 0, given_encoding)
  var converted = List<u8>()
  loop {
    size = fill(edit reader, 1)
    if size == 0 { return known }
    check_is_text(reader.buffered(), reader.position())
    if known == :windows_1252 {
      converted.grow_to(max_growth * size, 0)
      filled = encoding.convert(reader.buffered(), edit converted)
      handle(converted[..filled])
    } else {
      handle(reader.buffered())
    }

    reader.skip(reader.buffered().size)
  }
}

// Returns a reader that's past any byte-order mark, and has the whole of any signature in hand.
fn Input.open(self) -> io.Reader {
  var reader = io.reader_or_stdin(if self is :file(path, _) { path } else { none })
  _ = fill(edit reader, signature_bytes)
  reader.skip(byte_order_mark_size(reader.buffered()))
  reader
}

fn fill(edit reader: io.Reader, size: Int) -> Int {
  reader.fill(size) catch e {
    // This is how a reader says that its file has shrunk. A pipe has no size.
    if e.reason is :busy and reader.size() is not none { fail Unreadable.shrunk }
    fail Unreadable.failed(e.reason)
  }
}

// Takes an input's first three bytes or more, unless it has fewer.
fn byte_order_mark_size(start: [u8]) -> Size {
  // UTF-16's zero bytes would make a word of every letter, and so give false finds.
  if start is [0xff, 0xfe, ..] | [0xfe, 0xff, ..] { fail Unreadable.utf16 }
  if start is [0xef, 0xbb, 0xbf, ..] { 3 } else { 0 }
}

// A byte-order mark outranks the encoding that the user gave.
fn known_encoding(has_byte_order_mark: Bool, given_encoding: Encoding?) -> Encoding? {
  if has_byte_order_mark { :utf8 } else { given_encoding }
}

// How much of an input's start has to look like text.
const checked_bytes = 4096

// A PDF or an RTF starts with one of these, and may have no zero byte.
const document_signatures: List<Text> = ["%PDF-", `{\rtf`]
const signature_bytes = 5

// Takes the bytes from the offset `at` on. Text has no zero bytes, whereas an e-book, an archive or
// UTF-16 without a byte-order mark soon has one. Searching those would miss finds and make up
// others.
fn check_is_text(bytes: [u8], at: Int) {
  is_document = at == 0 and document_signatures.any(signature => bytes.starts_with(signature))
  has_early_zero = at < checked_bytes and bytes.first_items(checked_bytes - at).has(0)
  if is_document or has_early_zero { fail Unreadable.not_text }
}

// An ordinary file, which can be read straight into the search's own buffer. As with an io.Reader,
// reading stops at the size that it had at first, and fails if it has shrunk.
pub type OrdinaryFile {
  file: io.File,
  size: Size,
  at: Size,
  pub readonly encoding: Encoding? = none,
  problem: Unreadable? = none,  // This waits until the text before it has been searched.
}

// Returns none for any other input, which is left for `read` to read or to explain. That includes a
// file that says it's empty, since one in /proc may not be.
pub fn Input.open_ordinary(self, given_encoding: Encoding?) -> OrdinaryFile? {
  :file(path, _) = self else return none

  // Look before opening, since to open a named pipe and close it again could end its writer.
  stat = try @stat()
  if stat.kind != :file or stat.size == 0 { return none }

  {
    file = io.open(path)
    size = file.size()
    var start = [u8(0); checked_bytes]
    filled = file.read_at(0, edit start)
    at = byte_order_mark_size(start[..filled])
    check_is_text(start[..filled], 0)
    OrdinaryFile { file, size, at, encoding: known_encoding(at > 0, given_encoding) }
  } catch io.Error(e) {
    fail Unreadable.failed(e.reason)
  }
}

pub fn OrdinaryFile.has_more(self) -> Bool { @at < @size }

// The most that's read at a time from a file that has to be converted.
const converted_bytes = 16 << 10

// Puts the file's next text at the start of the room, and returns how much of it that fills.
// Each read is the same size, so a file that fails has been read equally far whatever the room.
pub fn OrdinaryFile.read_text_into(edit self, edit room: [u8]) -> Size {
  require room.size >= read_bytes

  if @problem is some(problem) { fail problem }
  var filled: Size = 0
  while @has_more() and room.size - filled >= read_bytes {
    size = @read_text_once(edit room[filled..filled + read_bytes]) catch problem {
      @problem = problem
      break
    }

    filled += size
  }

  filled
}

fn OrdinaryFile.read_text_once(edit self, edit room: [u8]) -> Size {
  require room.size >= max_growth

  if @encoding != :windows_1252 { return @read_into(edit room) }

  var bytes = [u8(0); converted_bytes]
  size = @read_into(edit bytes[..min(converted_bytes, room.size / max_growth)])
  encoding.convert(bytes[..size], edit room)
}

// Fills as much of the room as it can with the file's bytes, and returns how much that is.
fn OrdinaryFile.read_into(edit self, edit room: [u8]) -> Size {
  claim never uses files except [files.read]
  claim every contents: List<u8> {
    if succeeds and io.holds(@file.name, contents) and old @at <= contents.size == old @size {
      result == min(room.size, contents.size - old @at)
        and @at == old @at + result
        and room[..result] == contents[old @at..@at]
        and @has_more() == (@at < contents.size)
    }
  }

  wanted = min(room.size, @size - @at)
  {
    size = @file.read_at(@at, edit room[..wanted])

    // A file in /sys ends sooner than it says, and hasn't shrunk.
    if size < wanted and @file.size() < @size { fail Unreadable.shrunk }
    @at = if size < wanted { @size } else { @at + size }
    size
  } catch io.Error(e) {
    fail Unreadable.failed(e.reason)
  }
}
