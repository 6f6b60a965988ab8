import system { FakeDisk }

// Gives one byte at each read, and then ends or fails.
shared type Trickle { bytes: List<u8>, fails_at_end: Bool }

Trickle is Stdin {
  fn read(edit self, _max_bytes: Int) -> Stdin.read {
    if @bytes.is_empty() {
      return if @fails_at_end { :failed(:denied) } else { :closed }
    }

    :ok([@bytes.remove(0)])
  }

  fn read_into(edit self, edit into: [u8]) -> Stdin.read_into {
    if @bytes.is_empty() {
      return if @fails_at_end { :failed(:denied) } else { :closed }
    }

    into[0] = @bytes.remove(0)
    :ok(1)
  }

  fn open_file(self) -> Stdin.open_file { :stream }
  fn stat_file(self) -> Stdin.stat_file { :stream }
}

fn read_stdin() -> List<u8> {
  var all = List<u8>()
  _ = Input.stdin.read(none, bytes => all.extend(bytes))
  all
}

test "a byte-order mark is dropped even if it comes in pieces"
    with Stdin = Trickle { bytes: "\u{feff}tea".bytes, fails_at_end: false } {
  expect read_stdin() == "tea".bytes
}

test "a zero byte is noticed even if it isn't in the first read"
    with Stdin = Trickle { bytes: "dirty\u{0}room".bytes, fails_at_end: false } {
  expect read_stdin() fails Unreadable.not_text
}

test "a read that fails partway isn't taken for the book's end"
    with Stdin = Trickle { bytes: "dirty room".bytes, fails_at_end: true } {
  expect read_stdin() fails Unreadable.failed(:denied)
}

// Reads a file that holds `later` after the first read.
fn read_changing(later: Str) -> Text {
  io.save("book", "dirty room")
  var file = OrdinaryFile { file: io.open("book"), size: 10, at: 0 }
  var room = [u8(0); 4], all = List<u8>()
  while file.has_more() {
    size = file.read_into(edit room)
    all.extend(room[..size])
    writer = io.open_to_write("book")
    writer.write_at(0, later)
    writer.resize(later.size)
  }

  all.utf8_lossy()
}

test "a file is read up to the size that it had, and one that shrinks isn't taken to have ended"
    with Fs, Disk, FileInfo, FileControl = FakeDisk.new() {
  expect read_changing("dirty room") == "dirty room"
  expect read_changing("dirty rooms") == "dirty room"
  expect read_changing("dirty") fails Unreadable.shrunk
}

test "a file that fails has been read equally far, whatever the room"
    with Fs, Disk, FileInfo, FileControl = FakeDisk.new() {
  io.save("book", "a".repeat(3 * read_bytes + 100))
  encoding = each(Encoding.utf8, Encoding.windows_1252)
  var file = OrdinaryFile { file: io.open("book"), size: 9 * read_bytes, at: 0, encoding }
  var room = List.filled(each(1, 2, 3, 5) * read_bytes + each(0, 50), u8(0)), total = 0
  problem: Unreadable? = {
    while file.has_more() { total += file.read_text_into(edit room) }
    none
  } catch e {
    e
  }

  expect problem == Unreadable.shrunk and total == 3 * read_bytes
}
