// Searches many books for many answers, and gives each answer's digest.
//
// A book is read once, and each piece of it goes to a search for every answer. As in
// src/shelf.stet, an ordinary file is searched ahead of its turn, and its digests are held until
// then.

import cores
import ./answer { Answer }
import ./book { Book }
import ./digest { Digest }
import ./encoding { Encoding }
import ./find { Find }
import ./input { OrdinaryFile, Unreadable }
import ./search { Search }
import ./shelf
import ./spares { Spares }
import ./tally { Ending, Summary, Tally }
import ./words

// There's a digest for each answer, in order. The tally leaves out the giveaways.
pub data Results { digests: List<Digest>, tally: Tally = Tally.new() }

type Turn = searched(digests: List<Digest>, summary: Summary) | to_search(Book)

// One answer's search of one book.
type Hunt { search: Search, counter: Counter }

// `spelled` is kept only for its room.
type Counter { answer: Answer, digest: Digest = Digest.new(), spelled: List<u8> = [] }

locked port SpareHunts = Spares<List<Hunt>> { take_one, put_back }

pub fn search_all(books: [Book], answers: [Answer], unbroken: Bool) -> Results {
  require not answers.is_empty()

  with SpareHunts = Spares<List<Hunt>> {} {
    var results = Results { digests: answers.map(_ => Digest.new()) }
    if books is [only] {
      take_turn(:to_search(only), answers, unbroken, edit results)
      return results
    }

    shelf.limit_cores()
    cores.fold(
      books,
      :in_order,
      results,
      book => search_ahead(book, answers, unbroken),
      (edit so_far, take turn) => take_turn(turn, answers, unbroken, edit so_far),
    )
  }
}

fn search_ahead(book: Book, answers: [Answer], unbroken: Bool) -> Turn {
  file = (book.open_ordinary() catch _ { none }) else return :to_search(book)
  var hunts = start_hunts(answers, unbroken, book.label())
  ending: Ending = search_file(file, edit hunts) catch problem { :unreadable(problem) }
  (digests, summary) = end_hunts(hunts, ending)

  // To try again would pass off what's left of a book that has shrunk as the whole of it.
  if summary.ending is :unreadable(problem) and not problem.has_shrunk { return :to_search(book) }
  :searched(digests, summary)
}

fn take_turn(take turn: Turn, answers: [Answer], unbroken: Bool, edit results: Results) {
  (digests, summary) = match take turn {
    :searched(digests, summary) => (digests, summary)
    :to_search(book) => search_book(book, answers, unbroken)
  }

  for i, digest in digests { results.digests[i].add(digest) }
  results.tally.count_and_report(summary)
}

fn search_book(book: Book, answers: [Answer], unbroken: Bool) -> (List<Digest>, Summary) {
  var hunts = start_hunts(answers, unbroken, book.label())
  ending: Ending = {
    if book.open_ordinary() is some(file) {
      search_file(file, edit hunts)
    } else {
      search_stream(book, edit hunts)
    }
  } catch Unreadable(problem) {
    :unreadable(problem)
  }

  end_hunts(hunts, ending)
}

spec fn are_on_track(hunts: [Hunt]) -> Bool {
  every hunt in hunts { hunt.search.is_on_track() }
}

spec fn are_complete(hunts: [Hunt]) -> Bool {
  every hunt in hunts { hunt.search.is_complete() }
}

fn start_hunts(answers: [Answer], unbroken: Bool, label: Str) -> List<Hunt> {
  claim are_on_track(result)

  var hunts = SpareHunts.take_one() else answers.map(answer => {
    Hunt { search: Search.new(answer.packing, "", unbroken), counter: Counter { answer } }
  })

  for edit hunt in hunts { hunt.search.restart(label) }
  hunts
}

fn end_hunts(take hunts: List<Hunt>, take ending: Ending) -> (List<Digest>, Summary) {
  var digests = List<Digest>(), letters = hunts[0].search.letter_count
  for edit hunt in hunts {
    digests.push(replace(edit hunt.counter.digest, Digest.new()))
  }

  // How much of a pipe is searched before it's refused depends on where the reads fall.
  if ending is :unreadable(problem) and problem.is_not_text {
    (digests, letters) = (hunts.map(_ => Digest.new()), 0)
  }

  finds = digests.sum(digest => digest.listed_finds())
  summary = Summary { label: hunts[0].search.label, finds, letters, ending }
  SpareHunts.put_back(hunts)
  (digests, summary)
}

fn search_stream(book: Book, edit hunts: [Hunt]) -> Ending {
  proved require are_on_track(hunts)
  claim if succeeds { are_complete(hunts) }

  known = book.read(text => add(text, edit hunts))
  finish(known, edit hunts)
}

// The file is read straight into the buffer of the search that wants the most at a time, so that
// one answer takes no longer than it does in a plain search. Any others are given a copy.
fn search_file(take file: OrdinaryFile, edit hunts: [Hunt]) -> Ending {
  proved require are_on_track(hunts)
  claim if succeeds { are_complete(hunts) }

  lead = hunts.find_max_by(hunt => hunt.piece_bytes()) else panic("there's always an answer")
  has_others = hunts.size > 1
  var text = List<u8>()
  while file.has_more() {
    // Each search has reported every find, but for those that are waiting for more of the book.
    invariant are_on_track(hunts)

    text.clear()
    edit leader = hunts[lead]
    leader.search.read_from(
      (edit room) => {
        size = file.read_text_into(edit room)
        if has_others { text.extend(room[..size]) }
        size
      },
      found => leader.counter.count(found),
    )

    add(text, edit hunts[..lead])
    add(text, edit hunts[lead + 1..])
  }

  finish(file.encoding, edit hunts)
}

fn add(text: [u8], edit hunts: [Hunt]) {
  proved require are_on_track(hunts)
  claim are_on_track(hunts)

  for edit hunt in hunts {
    for piece in text.chunks(hunt.piece_bytes()) {
      hunt.search.add(piece, found => hunt.counter.count(found))
    }
  }
}

// A search is given this much at a time, which keeps each answer's buffers small. A very long
// answer gets more, since what it keeps is surveyed again with each piece.
fn Hunt.piece_bytes(self) -> Int { max(16 << 10, 256 * @counter.answer.packing.answer.size) }

fn finish(known: Encoding?, edit hunts: [Hunt]) -> Ending {
  proved require are_on_track(hunts)
  claim are_complete(hunts)

  for edit hunt in hunts { hunt.search.finish(found => hunt.counter.count(found)) }
  shelf.ending_of(hunts[0].search, known)
}

fn Counter.count(edit self, found: Find) {
  words.spell(found.passage, found.phrase, edit @spelled)
  @digest.count(@answer, @spelled, found)
}
