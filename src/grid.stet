// Searches many books for many answers, and gives each answer's digest.
//
// A book is read once, and each piece of it goes to a search for every answer. As in
// src/shelf.stet, an ordinary file is searched ahead of its turn, and its digests are held until
// then.

import cores
import ./answer { Answer }
import ./book { Book, OrdinaryFile, Unreadable }
import ./digest { Digest }
import ./encoding { Encoding }
import ./find { Find }
import ./search { Search }
import ./shelf { Ending, Spares, Summary, Tally }
import ./words

const read_bytes = 64 << 10

// The searches take turns at pieces of this size, so that more of them fit in the processor's
// cache.
const piece_bytes = 16 << 10

// There's a digest for each answer, in order. The tally leaves out the giveaways.
pub data Results { digests: List<Digest>, tally: Tally = Tally {} }

type Turn = searched(digests: List<Digest>, summary: Summary) | to_search(Book)

// A search for each answer, and room to read into.
type Kit { searches: List<Search>, room: List<u8> }

locked port SpareKits = Spares<Kit> { take_one, put_back }

pub fn search_all(books: [Book], chosen: Encoding?, answers: [Answer]) -> Results {
  require not answers.is_empty()

  with SpareKits = Spares<Kit> {} {
    var results = Results { digests: answers.map(_ => Digest.new()) }
    if books is [only] {
      take_turn(:to_search(only), chosen, answers, edit results)
      return results
    }

    shelf.limit_cores()
    cores.fold(
      books,
      :in_order,
      results,
      book => search_ahead(book, chosen, answers),
      (edit so_far, take turn) => take_turn(turn, chosen, answers, edit so_far),
    )
  }
}

fn search_ahead(book: Book, chosen: Encoding?, answers: [Answer]) -> Turn {
  file = (book.open_ordinary(chosen) catch _ { none }) else return :to_search(book)
  (digests, summary) = search_book(book, file, chosen, answers)

  // To try again would pass off what's left of a book that has shrunk as the whole of it.
  if summary.ending is :unreadable(problem) and not problem.has_shrunk { return :to_search(book) }
  :searched(digests, summary)
}

fn take_turn(take turn: Turn, chosen: Encoding?, answers: [Answer], edit results: Results) {
  (digests, summary) = match take turn {
    :searched(digests, summary) => (digests, summary)
    :to_search(book) =>
      search_book(book, book.open_ordinary(chosen) catch _ { none }, chosen, answers)
  }

  for i, digest in digests { results.digests[i].add(digest) }
  shelf.wrap_up(summary, edit results.tally)
}

// Reads the file, if the book has been opened as one. Otherwise it's left to `Book.read`.
fn search_book(
  book: Book,
  take file: OrdinaryFile?,
  chosen: Encoding?,
  answers: [Answer],
) -> (List<Digest>, Summary) {
  label = book.label()
  var kit = SpareKits.take_one() else Kit {
    searches: answers.map(answer => Search.new(answer.packing, "")),
    room: List.filled(read_bytes, 0),
  }

  for edit search in kit.searches { search.restart(label) }
  var counter = Counter { answers, digests: answers.map(_ => Digest.new()) }
  ending: Ending = {
    known = match take file {
      some(opened) => opened.read(edit kit.room, text => add(text, edit kit.searches, edit counter))
      none => book.read(chosen, text => add(text, edit kit.searches, edit counter))
    }

    for i, edit search in kit.searches { search.finish(found => counter.count(i, found)) }
    shelf.ending_of(kit.searches[0], known)
  } catch Unreadable(problem) {
    :unreadable(problem)
  }

  var digests = take counter.digests, letters = kit.searches[0].letter_count
  SpareKits.put_back(kit)

  // How much of a pipe is searched before it's refused depends on where the reads fall.
  if ending is :unreadable(problem) and problem.is_not_text {
    (digests, letters) = (answers.map(_ => Digest.new()), 0)
  }

  finds = digests.sum(digest => digest.listed_finds())
  (digests, Summary { label, finds, letters, ending })
}

fn add(text: [u8], edit searches: [Search], edit counter: Counter) {
  for piece in text.chunks(piece_bytes) {
    for i, edit search in searches { search.add(piece, found => counter.count(i, found)) }
  }
}

// One book's digests so far. `spelled` is kept only for its room.
type Counter { answers: [Answer], digests: List<Digest>, spelled: List<u8> = [] }

fn Counter.count(edit self, answer: Size, found: Find) {
  words.spell(found.passage, found.phrase, edit @spelled)
  @digests[answer].count(@answers[answer], @spelled, found)
}
