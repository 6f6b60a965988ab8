// The command: it reads the arguments and the books, and prints the finds.

import cli
import io
import printf
import system
import ./alphabet
import ./packing { Packing, Refusal }
import ./search { Find, Search }

// Searches books for runs of whole words that are anagrams of a crossword answer.
data Options {
  answer: Text,                 // the word or phrase to find anagrams of
  books: List<cli.FileOrDash>,  // text files to search, or else standard input
}

Options is cli.Cli { answer as "ANSWER", books as "BOOK" }

// These are grep's.
table Outcome | exit_code: u8 {
  found       | 0
  not_found   | 1
  trouble     | 2
}

type Tally { finds: Int = 0, letters: Int = 0, unread_books: Int = 0 }

fn Tally.outcome(self) -> Outcome {
  if @unread_books > 0 { :trouble } else if @finds > 0 { :found } else { :not_found }
}

fn Tally.summary(self) -> Text {
  found = "{@finds.with_noun("find", "finds")} in {@letters.with_noun("letter", "letters")}"
  if @unread_books == 0 { return found }
  "{found}, but {@unread_books.with_noun("book", "books")} couldn't be read"
}

type Unreadable { reason: Text }

fn main() -> u8 {
  options = cli.read<Options>("ferret") catch e { return cli.report(e) }
  packing = Packing.new(alphabet.letters_of(options.answer)) catch refusal {
    return complain(explain(refusal))
  }

  var tally = Tally {}
  io.with_stdout(print => {
    if options.books.is_empty() { search_book(none, "-", packing, edit tally, print) }
    for book in options.books {
      search_book(book.path(), book.text(), packing, edit tally, print)
    }
  }) catch e {
    return complain("the output is incomplete: {e}")
  }

  io.print_error(tally.summary())
  tally.outcome().exit_code
}

fn complain(message: Str) -> u8 {
  io.report(Outcome.trouble.exit_code, "ferret: {system.unquoted_line(message)}")
}

fn explain(refusal: Refusal) -> Text {
  match refusal {
    :no_letters => "the answer has no letters"
    :foreign_letter => "the answer has a digit, or a letter that can't be spelled in A to Z"
    :too_wide(bits) =>
      "the answer is too long: its counts take {bits} bits, and only {packing.available_bits} fit"
  }
}

// Reads standard input if there's no path. A book that can't be read is reported and counted, and
// doesn't stop the others from being searched.
fn search_book(
  path: Path?,
  name: Str,
  packing: Packing,
  edit tally: Tally,
  print: fn([u8]) fails io.Error,
) {
  safe_name = printf.replace_control_chars(name)
  var search = Search.new(packing)
  {
    read_book(
      path,
      bytes => search.add(bytes, find => print_find(safe_name, find, edit tally, print)),
    )
    search.finish(find => print_find(safe_name, find, edit tally, print))
  } catch Unreadable(problem) {
    _ = complain("{safe_name}: {problem.reason}")
    tally.unread_books += 1
  }

  tally.letters += search.letter_count()
}

fn read_book<E>(path: Path?, handle: fn([u8]) fails E) {
  var reader = open_book(path) catch io.Error(e) { fail Unreadable { reason: "{e.reason}" } }
  loop {
    size = reader.fill(1) catch e { fail Unreadable { reason: "{e.reason}" } }
    if size == 0 { break }
    handle(reader.buffered())
    reader.skip(reader.buffered().size)
  }
}

// Returns a reader that's past any byte-order mark.
fn open_book(path: Path?) -> io.Reader {
  var reader = io.reader_or_stdin(path)
  _ = reader.fill(3)
  match reader.buffered() {
    [0xef, 0xbb, 0xbf, ..] => reader.skip(3)

    // Its zero bytes would make a word of every letter, and so give false finds.
    [0xff, 0xfe, ..] | [0xfe, 0xff, ..] => fail Unreadable {
      reason: "it's in UTF-16, so save it as UTF-8",
    }
    else => {}
  }

  reader
}

fn print_find(book: Str, find: Find, edit tally: Tally, print: fn([u8]) fails io.Error) {
  print("{book}:{find.place}: {find.before}[{find.phrase}]{find.after}\n")
  tally.finds += 1
}
