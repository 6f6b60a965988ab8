// Books that are refused because they aren't plain text.

import codec
import server/scenarios { CommandResult, run_command, start_command, write_file }
import ../main { inn, not_text, with_books }

fn refused_as_not_text(book: Str) -> CommandResult {
  CommandResult {
    exit_code: 2,
    stderr: "ferret: {book}: {not_text}\n0 finds in 0 letters, but 1 book couldn't be read\n",
  }
}

// Gives the command its input a byte at a time, and returns its exit code.
fn run_slowly(command: Str, input: [u8]) -> Int? {
  process = start_command(command)
  for byte in input {
    if process.exit_code() is none { process.type_bytes([byte]) }
    _ = process.wait_for_exit(10ms)
  }

  if process.exit_code() is none { process.close_input() }
  process.wait_for_exit(1m)
}

test "a book that isn't plain text is reported, and not searched as if it were" with scenarios {
  with_books(() => {
    // This is "dirty room", as `gzip -n` packs it.
    packed = codec.from_hex("1f8b08000000000000034bc92c2aa95428cacfcf0500dc6423830a000000")
    write_file("packed", packed else panic("it's hex"))
    write_file("wide", "dirty room".bytes.flat_map(byte => [byte, 0].list()))

    for (answer, book) in [("dormitory", "packed"), ("rid", "wide")] {
      expect run_command("{answer} {book}") == refused_as_not_text(book)
    }
  })
}

test "a PDF or an RTF is reported, but a book may mention one" with scenarios {
  with_books(() => {
    for book in ["%PDF-1.4\n(dirty) Tj (room) Tj", `{\rtf1 dirty\par room}`] {
      write_file("book", book)
      for (name, option) in [("book", ""), ("-", "--encoding windows-1252")] {
        expect run_command("dormitory {name} {option}", input: book) == refused_as_not_text(name)
      }
    }

    write_file("mention", "See %PDF- in a dirty room.\n")
    run = run_command("dormitory book mention")
    expect run.exit_code == 2 and run.stdout == "mention:1:16: See %PDF- in a [dirty room].\n"
  })
}

test "just the books that start as a document does are refused, however they come" with scenarios {
  signature = each("%PDF-", `{\rtf`)
  before = each("", " ", "\u{feff}", "12345")
  with_books(() => {
    for start in [signature, signature[..4], signature.lower_ascii(), signature.upper_ascii()] {
      for after in ["", " tea"] {
        book = "{before}{start}{after}"
        exit_code = if book.starts_with(signature) { 2 } else if after == "" { 1 } else { 0 }
        write_file("book", book)
        for books in ["book", "book inn", "-"] {
          expect run_command("eat {books}", input: book).exit_code == exit_code
        }

        expect run_slowly("eat", book) == exit_code
      }
    }
  })
}

test "only a zero byte in the first 4,096 has a book refused, as a file or not" with scenarios {
  with_books(() => {
    for (offset, exit_code) in [(4095, u8(2)), (4096, u8(0))] {
      book = "{"\u{feff}tea".pad_end(offset - 2)}\u{0}"
      expect book.find(0) == offset
      write_file("book", book)
      expect run_command("eat book").exit_code == exit_code
      expect run_command("eat", input: book).exit_code == exit_code
    }
  })
}

test "a digest counts nothing of a book that isn't plain text, however it comes" with scenarios {
  with_books(() => {
    (start, rest) = ("tea {"z".repeat(30)}", "\u{0}")
    write_file("book", start + rest)
    from_file = run_command("--digest eat book")
    expect from_file.stdout == "EAT: 0 phrases, 0 giveaways\n"

    process = start_command("--digest eat")
    process.type_bytes(start)
    expect process.wait_for_exit(1s) is none
    process.type_bytes(rest)
    expect process.wait_for_exit(1m) == 2
    expect process.stdout() == from_file.stdout
    expect process.stderr() == from_file.stderr.replace("book: ", "-: ")
  })
}
