// Gives one byte at each read, and then ends or fails.
shared type Trickle { bytes: List<u8>, breaks: Bool }

Trickle is Stdin {
  fn read(edit self, _max_bytes: Int) -> Stdin.read {
    if @bytes.is_empty() {
      return if @breaks { :failed(:denied) } else { :closed }
    }

    :ok([@bytes.remove(0)])
  }

  fn read_into(edit self, edit into: [u8]) -> Stdin.read_into {
    if @bytes.is_empty() {
      return if @breaks { :failed(:denied) } else { :closed }
    }

    into[0] = @bytes.remove(0)
    :ok(1)
  }

  fn open_file(self) -> Stdin.open_file { :stream }
  fn stat_file(self) -> Stdin.stat_file { :stream }
}

fn read_stdin() -> List<u8> {
  var all = List<u8>()
  Book.stdin.read(bytes => all.extend(bytes))
  all
}

test "a byte-order mark is dropped even if it comes in pieces"
    with Stdin = Trickle { bytes: "\u{feff}tea".bytes, breaks: false } {
  expect read_stdin() == "tea".bytes
}

test "a read that fails partway isn't taken for the book's end"
    with Stdin = Trickle { bytes: "dirty room".bytes, breaks: true } {
  expect read_stdin() fails Unreadable { .. }
}
