// A plain search, which prints a line for each find.

import io
import ./book { Book }
import ./find { Find }
import ./hunt { Hunt, Query }
import ./shelf { Results, TooManyFinds }
import ./spares { Spares }
import ./tally { Summary, Tally }

// The most that's held for one book. At most four books for each core are held at a time.
const max_held_bytes = 256 << 10

type Listing { tally: Tally = Tally.new() }

// The lines for one book's finds. `line` is kept only for its room.
type Lines { bytes: List<u8> = [], line: List<u8> = [] }

locked port SpareLines = Spares<Lines> { take_one, put_back }

pub fn print_finds(books: [Book], query: Query) -> Tally {
  with SpareLines = Spares<Lines> {} { shelf.search_all(books, query, Listing {}).tally }
}

Listing is Results {
  Held = Lines

  fn start_holding(_query: Query) -> Lines {
    var lines = SpareLines.take_one() else Lines {}
    lines.bytes.clear()
    lines
  }

  fn hold(edit held: Lines, _query: Query, _answer: Size, found: Find) {
    found.describe(edit held.line)
    if held.bytes.size + held.line.size > max_held_bytes { fail TooManyFinds {} }

    // Room that isn't written takes no memory, unlike the smaller lists that growing leaves behind.
    if held.bytes.is_empty() { held.bytes.reserve(max_held_bytes) }
    held.bytes.extend(held.line)
  }

  fn discard(take held: Lines) { SpareLines.put_back(held) }

  fn add_held(edit self, take held: Lines, take summary: Summary) {
    if summary.finds > 0 { io.with_stdout(print => print(held.bytes)) }
    @tally.count_and_report(summary)
    SpareLines.put_back(held)
  }

  // Nothing is held, so there may be any number of finds.
  fn add_book(edit self, book: Book, _query: Query, edit hunt: Hunt) {
    var line = List<u8>()
    io.with_stdout(print => {
      summary = hunt.search_book(book, (_, found) => {
        found.describe(edit line)
        print(line)
      })

      @tally.count_and_report(summary)
    })
  }
}
