// Searches many books on all cores, and prints just what searching them one by one would.
//
// An ordinary file is searched ahead of its turn, and its finds are held until then. Any other book
// waits for its turn, and so does a file that has too many finds, or is worth trying to read again.

import cores
import io
import ./book { Book }
import ./descriptors
import ./encoding { Encoding }
import ./find { Find }
import ./input { OrdinaryFile, Unreadable }
import ./packing { Packing }
import ./search { Search }
import ./spares { Spares }
import ./tally { Ending, Summary, Tally }

// The most that's held for one book. At most four books for each core are held at a time.
const max_held_bytes = 256 << 10

// A core has two file descriptors to wait with, one for its book, and one to follow a link.
const descriptors_per_core = 4

fn summary_of(search: Search, take ending: Ending) -> Summary {
  Summary { label: search.label, finds: search.find_count, letters: search.letter_count, ending }
}

type Turn = searched(lines: List<u8>, summary: Summary) | to_search(Book)
type TooManyFinds {}

locked port SpareSearches = Spares<Search> { take_one, put_back }
locked port SpareLines = Spares<List<u8>> { take_one, put_back }

pub fn search_all(books: [Book], packing: Packing, unbroken: Bool) -> Tally {
  with SpareSearches = Spares<Search> {}, SpareLines = Spares<List<u8>> {} {
    if books is [only] {
      var tally = Tally.new()
      take_turn(:to_search(only), packing, unbroken, edit tally)
      return tally
    }

    limit_cores()
    cores.fold(
      books,
      :in_order,
      Tally.new(),
      book => search_ahead(book, packing, unbroken),
      (edit tally, take turn) => take_turn(turn, packing, unbroken, edit tally),
    )
  }
}

// The runtime would stop the whole program if a core couldn't get its descriptors.
pub fn limit_cores() { cores.at_most(cores_that_fit(descriptors.free())) }

// Half of the free descriptors are left over, since those in use can't always be counted.
fn cores_that_fit(free: Int) -> Int {
  claim result >= 1
  claim result == 1 or result * descriptors_per_core <= free / 2
  claim (result + 1) * descriptors_per_core > free / 2

  max(free / 2 / descriptors_per_core, 1)
}

fn start_search(packing: Packing, unbroken: Bool, label: Str) -> Search {
  claim result.is_on_track()

  var search = SpareSearches.take_one() else Search.new(packing, "", unbroken)
  search.restart(label)
  search
}

fn search_ahead(book: Book, packing: Packing, unbroken: Bool) -> Turn {
  file = (book.open_ordinary() catch _ { none }) else return :to_search(book)
  var search = start_search(packing, unbroken, book.label())
  var lines = SpareLines.take_one() else List<u8>()
  lines.clear()

  turn: Turn = {
    ending = search_file(
      file,
      edit search,
      line => hold(line, edit lines),
    ) catch Unreadable(problem) {
      // To try again would pass off what's left of the book as the whole of it.
      if not problem.has_shrunk { fail problem }
      Ending.unreadable(problem)
    }

    :searched(lines, summary_of(search, ending))
  } catch _ {
    SpareLines.put_back(lines)
    :to_search(book)
  }

  SpareSearches.put_back(search)
  turn
}

fn hold(line: [u8], edit lines: List<u8>) {
  if lines.size + line.size > max_held_bytes { fail TooManyFinds {} }

  // Room that isn't written takes no memory, unlike the smaller lists that growing leaves behind.
  if lines.is_empty() { lines.reserve(max_held_bytes) }
  lines.extend(line)
}

fn take_turn(take turn: Turn, packing: Packing, unbroken: Bool, edit tally: Tally) {
  match take turn {
    :searched(lines, summary) => {
      if summary.finds > 0 { io.with_stdout(print => print(lines)) }
      tally.count_and_report(summary)
      SpareLines.put_back(lines)
    }
    :to_search(book) =>
      io.with_stdout(print => search_book(book, packing, unbroken, edit tally, print))
  }
}

fn search_book(
  book: Book,
  packing: Packing,
  unbroken: Bool,
  edit tally: Tally,
  print: fn([u8]) fails io.Error,
) {
  var search = start_search(packing, unbroken, book.label())
  ending: Ending = {
    if book.open_ordinary() is some(file) {
      search_file(file, edit search, print)
    } else {
      search_stream(book, edit search, print)
    }
  } catch Unreadable(problem) {
    :unreadable(problem)
  }

  tally.count_and_report(summary_of(search, ending))
  SpareSearches.put_back(search)
}

fn search_stream<E>(book: Book, edit search: Search, report: fn([u8]) fails E) -> Ending {
  proved require search.is_on_track()
  claim if succeeds { search.is_complete() }

  var line = List<u8>()
  known = book.read(bytes => {
    invariant search.is_on_track()

    search.add(bytes, found => report_line(found, edit line, report))
  })

  search.finish(found => report_line(found, edit line, report))
  ending_of(search, known)
}

fn search_file<E>(
  take file: OrdinaryFile,
  edit search: Search,
  report: fn([u8]) fails E,
) -> Ending {
  proved require search.is_on_track()
  claim if succeeds { search.is_complete() }

  var line = List<u8>()
  while file.has_more() {
    // Every find has been reported, but for those that are waiting for more of the book.
    invariant search.is_on_track()

    search.read_from(
      (edit room) => file.read_text_into(edit room),
      found => report_line(found, edit line, report),
    )
  }

  search.finish(found => report_line(found, edit line, report))
  ending_of(search, file.encoding)
}

// The line is kept only for its room.
fn report_line<E>(found: Find, edit line: List<u8>, report: fn([u8]) fails E) {
  found.describe(edit line)
  report(line)
}

pub fn ending_of(search: Search, known: Encoding?) -> Ending {
  if known is none and search.mixes_encodings() { :unclear } else { :clear }
}
