// A search that prints a digest for each answer, once all the books have been read.

import io
import ./book { Book }
import ./digest { Digest }
import ./find { Find }
import ./hunt { Hunt, Query }
import ./shelf { Results }
import ./tally { Summary, Tally }
import ./words

// There's a digest for each answer, in order. The tally leaves out the giveaways.
type Grid { digests: List<Digest>, tally: Tally = Tally.new() }

// The digests of one book. `spelled` is kept only for its room.
type Counts { digests: List<Digest>, spelled: List<u8> = [] }

pub fn print_digests(books: [Book], query: Query) -> Tally {
  grid = shelf.search_all(books, query, Grid { digests: empty_digests(query) })
  io.with_stdout(
    print => for i, digest in grid.digests {
      if i > 0 { print("\n") }
      digest.write(query.answers[i], print)
    }
  )

  grid.tally
}

Grid is Results {
  Held = Counts

  fn start_holding(query: Query) -> Counts { Counts { digests: empty_digests(query) } }

  fn hold(edit held: Counts, query: Query, answer: Size, found: Find) {
    held.count(query, answer, found)
  }

  fn discard(take _held: Counts) {}

  fn add_held(edit self, take held: Counts, take summary: Summary) { @add(held, summary) }

  fn add_book(edit self, book: Book, query: Query, edit hunt: Hunt) {
    var counts = Counts { digests: empty_digests(query) }
    summary = hunt.search_book(book, (answer, found) => counts.count(query, answer, found))
    @add(counts, summary)
  }
}

fn empty_digests(query: Query) -> List<Digest> { query.answers.map(_ => Digest.new()) }

inline fn Counts.count(edit self, query: Query, answer: Size, found: Find) {
  words.spell(found.passage, found.phrase, edit @spelled)
  @digests[answer].count(query.answers[answer], @spelled, found)
}

fn Grid.add(edit self, counts: Counts, take summary: Summary) {
  // How much of a pipe is searched before it's refused depends on where the reads fall.
  if summary.ending is :unreadable(:not_text) {
    @tally.count_and_report(Summary { ..summary, finds: 0, letters: 0 })
    return
  }

  for i, digest in counts.digests { @digests[i].add(digest) }
  finds = counts.digests.sum(digest => digest.listed_finds())
  @tally.count_and_report(Summary { ..summary, finds })
}
