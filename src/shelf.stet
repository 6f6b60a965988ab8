// Searches many books on all cores, and prints just what searching them one by one would.
//
// An ordinary file is searched ahead of its turn, and its finds are held until then. Any other book
// waits for its turn, and so does a file that has too many finds, or is worth trying to read again.

import cores
import io
import ./book { Book }
import ./descriptors
import ./hunt { Hunt, Query }
import ./input { OrdinaryFile, Unreadable }
import ./search { Search }
import ./spares { Spares }
import ./tally { Ending, Summary, Tally }

// The most that's held for one book. At most four books for each core are held at a time.
const max_held_bytes = 256 << 10

// A core has two file descriptors to wait with, one for its book, and one to follow a link.
const descriptors_per_core = 4

type Turn = searched(lines: List<u8>, summary: Summary) | to_search(Book)
type TooManyFinds {}

locked port SpareHunts = Spares<Hunt> { take_one, put_back }
locked port SpareLines = Spares<List<u8>> { take_one, put_back }

pub fn search_all(books: [Book], query: Query) -> Tally {
  with SpareHunts = Spares<Hunt> {}, SpareLines = Spares<List<u8>> {} {
    if books is [only] {
      var tally = Tally.new()
      take_turn(:to_search(only), query, edit tally)
      return tally
    }

    limit_cores()
    cores.fold(
      books,
      :in_order,
      Tally.new(),
      book => search_ahead(book, query),
      (edit tally, take turn) => take_turn(turn, query, edit tally),
    )
  }
}

// The runtime would stop the whole program if a core couldn't get its descriptors.
pub fn limit_cores() { cores.at_most(cores_that_fit(descriptors.free())) }

// Half of the free descriptors are left over, since those in use can't always be counted.
fn cores_that_fit(free: Int) -> Int {
  claim result >= 1
  claim result == 1 or result * descriptors_per_core <= free / 2
  claim (result + 1) * descriptors_per_core > free / 2

  max(free / 2 / descriptors_per_core, 1)
}

// Every spare was made for this same query, since the spares last for only one call of search_all.
fn spare_hunt(query: Query) -> Hunt { SpareHunts.take_one() else Hunt.new(query) }

fn search_ahead(book: Book, query: Query) -> Turn {
  file = (book.open_ordinary() catch _ { none }) else return :to_search(book)
  var hunt = spare_hunt(query), lines = SpareLines.take_one() else List<u8>(), line = List<u8>()
  lines.clear()

  turn: Turn = {
    summary = hunt.search_file(book.label(), file, (_, found) => {
      found.describe(edit line)
      hold(line, edit lines)
    })

    // To try again would pass off what's left of the book as the whole of it.
    if summary.ending is :unreadable(problem) and not problem.has_shrunk { fail problem }
    :searched(lines, summary)
  } catch _ {
    SpareLines.put_back(lines)
    :to_search(book)
  }

  SpareHunts.put_back(hunt)
  turn
}

fn hold(line: [u8], edit lines: List<u8>) {
  if lines.size + line.size > max_held_bytes { fail TooManyFinds {} }

  // Room that isn't written takes no memory, unlike the smaller lists that growing leaves behind.
  if lines.is_empty() { lines.reserve(max_held_bytes) }
  lines.extend(line)
}

fn take_turn(take turn: Turn, query: Query, edit tally: Tally) {
  match take turn {
    :searched(lines, summary) => {
      if summary.finds > 0 { io.with_stdout(print => print(lines)) }
      tally.count_and_report(summary)
      SpareLines.put_back(lines)
    }
    :to_search(book) => io.with_stdout(print => {
      var hunt = spare_hunt(query), line = List<u8>()
      summary = hunt.search_book(book, (_, found) => {
        found.describe(edit line)
        print(line)
      })

      tally.count_and_report(summary)
      SpareHunts.put_back(hunt)
    })
  }
}
