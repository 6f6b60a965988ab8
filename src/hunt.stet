// Searches one book at a time for all the answers of a run. The book is read once, and each piece
// of it goes to a search for every answer.

import ./answer { Answer }
import ./book { Book }
import ./encoding { Encoding }
import ./find { Find }
import ./input { OrdinaryFile, Unreadable }
import ./search { Search }
import ./tally { Ending, Summary }

// What a run looks for, in every book.
pub data Query { answers: List<Answer>, unbroken_only: Bool } where not answers.is_empty()

// There's a search for each of the query's answers, in order. Each book starts them afresh.
pub type Hunt { searches: List<Search> }

pub fn Hunt.new(query: Query) -> Hunt {
  Hunt {
    searches: query.answers.map(answer => Search.new(answer.packing, "", query.unbroken_only)),
  }
}

// Reports each find with its answer's position in the query.
pub fn Hunt.search_book<E>(edit self, book: Book, report: fn(Size, Find) fails E) -> Summary {
  @restart(book.label())
  ending: Ending = {
    if book.open_ordinary() is some(file) {
      @read_file(file, report)
    } else {
      @read_stream(book, report)
    }
  } catch Unreadable(problem) {
    :unreadable(problem)
  }

  @summary(ending)
}

// Does the same for a book that's open already.
pub fn Hunt.search_file<E>(
  edit self,
  label: Str,
  take file: OrdinaryFile,
  report: fn(Size, Find) fails E,
) -> Summary {
  @restart(label)
  ending: Ending = @read_file(file, report) catch Unreadable(problem) { :unreadable(problem) }
  @summary(ending)
}

spec fn Hunt.is_on_track(self) -> Bool {
  every search in @searches { search.is_on_track() }
}

spec fn Hunt.is_complete(self) -> Bool {
  every search in @searches { search.is_complete() }
}

fn Hunt.restart(edit self, label: Str) {
  claim @is_on_track()

  for edit search in @searches { search.restart(label) }
}

fn Hunt.read_stream<E>(edit self, book: Book, report: fn(Size, Find) fails E) -> Ending {
  proved require @is_on_track()
  claim if succeeds { @is_complete() }

  known_encoding = book.read(text => {
    invariant @is_on_track()

    @add(text, none, report)
  })

  @finish(known_encoding, report)
}

// The file is read straight into the buffer of the search that wants the most at a time, so one
// answer needs no copy of it. Any others are given a copy.
fn Hunt.read_file<E>(edit self, take file: OrdinaryFile, report: fn(Size, Find) fails E) -> Ending {
  proved require @is_on_track()
  claim if succeeds { @is_complete() }

  lead = @searches.find_max_by(search => piece_bytes(search)) else panic("there's always an answer")
  has_others = @searches.size > 1
  var text = List<u8>()
  while file.has_more() {
    // Each search has reported every find, but for those that are waiting for more of the book.
    invariant @is_on_track()

    text.clear()
    @searches[lead].read_from(
      (edit room) => {
        size = file.read_text_into(edit room)
        if has_others { text.extend(room[..size]) }
        size
      },
      found => report(lead, found),
    )

    if has_others { @add(text, lead, report) }
  }

  @finish(file.encoding, report)
}

// Gives the text to every search, except for one that has had it already.
fn Hunt.add<E>(edit self, text: [u8], except: Size?, report: fn(Size, Find) fails E) {
  proved require @is_on_track()
  claim if succeeds { @is_on_track() }

  is_alone = @searches.size == 1
  for i, edit search in @searches {
    if i == except { continue }
    size = if is_alone { max(text.size, 1) } else { piece_bytes(search) }
    for piece in text.chunks(size) { search.add(piece, found => report(i, found)) }
  }
}

// Each of several searches is given this much at a time, which keeps their buffers small. A very
// long answer gets more, since what it keeps is surveyed again with each piece.
fn piece_bytes(search: Search) -> Int { max(16 << 10, 256 * search.answer_size) }

fn Hunt.finish<E>(edit self, known_encoding: Encoding?, report: fn(Size, Find) fails E) -> Ending {
  proved require @is_on_track()
  claim if succeeds { @is_complete() }

  for i, edit search in @searches { search.finish(found => report(i, found)) }
  if known_encoding is none and @searches[0].mixes_encodings() { :unclear } else { :clear }
}

fn Hunt.summary(self, take ending: Ending) -> Summary {
  first = @searches[0]
  finds = @searches.sum(search => search.find_count)
  Summary { label: first.label, finds, letters: first.letter_count, ending }
}
