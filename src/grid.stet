// Searches many books for many answers, and gives each answer's digest.
//
// As in src/shelf.stet, an ordinary file is searched ahead of its turn, and its digests are held
// until then.

import cores
import ./answer { Answer }
import ./book { Book }
import ./digest { Digest }
import ./find { Find }
import ./hunt { Hunt, Query }
import ./input { OrdinaryFile, Unreadable }
import ./search { Search }
import ./shelf
import ./spares { Spares }
import ./tally { Ending, Summary, Tally }
import ./words

// There's a digest for each answer, in order. The tally leaves out the giveaways.
pub data Results { digests: List<Digest>, tally: Tally = Tally.new() }

type Turn = searched(counts: Counts, summary: Summary) | to_search(Book)

// One book's digests. `spelled` is kept only for its room.
type Counts { digests: List<Digest>, spelled: List<u8> = [] }

locked port SpareHunts = Spares<Hunt> { take_one, put_back }

pub fn search_all(books: [Book], query: Query) -> Results {
  with SpareHunts = Spares<Hunt> {} {
    var results = Results { digests: query.answers.map(_ => Digest.new()) }
    if books is [only] {
      take_turn(:to_search(only), query, edit results)
      return results
    }

    shelf.limit_cores()
    cores.fold(
      books,
      :in_order,
      results,
      book => search_ahead(book, query),
      (edit so_far, take turn) => take_turn(turn, query, edit so_far),
    )
  }
}

fn search_ahead(book: Book, query: Query) -> Turn {
  file = (book.open_ordinary() catch _ { none }) else return :to_search(book)
  var hunt = SpareHunts.take_one() else Hunt.new(query), counts = Counts.new(query)
  summary = hunt.search_file(book.label(), file, (i, found) => counts.count(query, i, found))
  SpareHunts.put_back(hunt)

  // To try again would pass off what's left of a book that has shrunk as the whole of it.
  if summary.ending is :unreadable(problem) and not problem.has_shrunk { return :to_search(book) }
  :searched(counts, summary)
}

fn take_turn(take turn: Turn, query: Query, edit results: Results) {
  match take turn {
    :searched(counts, summary) => results.add(counts, summary)
    :to_search(book) => {
      var hunt = SpareHunts.take_one() else Hunt.new(query), counts = Counts.new(query)
      summary = hunt.search_book(book, (i, found) => counts.count(query, i, found))
      SpareHunts.put_back(hunt)
      results.add(counts, summary)
    }
  }
}

fn Results.add(edit self, counts: Counts, take summary: Summary) {
  // How much of a pipe is searched before it's refused depends on where the reads fall.
  if summary.ending is :unreadable(problem) and problem.is_not_text {
    @tally.count_and_report(Summary { ..summary, finds: 0, letters: 0 })
    return
  }

  for i, digest in counts.digests { @digests[i].add(digest) }
  finds = counts.digests.sum(digest => digest.listed_finds())
  @tally.count_and_report(Summary { ..summary, finds })
}

fn Counts.new(query: Query) -> Counts { Counts { digests: query.answers.map(_ => Digest.new()) } }

fn Counts.count(edit self, query: Query, answer: Size, found: Find) {
  words.spell(found.passage, found.phrase, edit @spelled)
  @digests[answer].count(query.answers[answer], @spelled, found)
}
