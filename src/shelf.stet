// Searches many books on all cores, with just the results of searching them one by one.
//
// An ordinary file is searched ahead of its turn, and its finds are held until then. Any other book
// waits for its turn, and so does a file that has too many finds, or is worth trying to read again.

import cores
import io
import ./book { Book }
import ./descriptors
import ./find { Find }
import ./hunt { Hunt, Query }
import ./spares { Spares }
import ./tally { Ending, Summary }

// What becomes of a run's finds. src/listing.stet prints them, and src/grid.stet counts them.
pub trait Results: Owned {
  // One book's finds, while they wait for its turn.
  type Held: Copy + Owned

  // These are called ahead of a book's turn, on any core.
  start_holding(query: Query) -> Self.Held
  hold(edit held: Self.Held, query: Query, answer: Size, found: Find) fails TooManyFinds
  discard(take held: Self.Held)

  // One of these is called in each book's turn.
  add_held(edit self, take held: Self.Held, take summary: Summary) fails io.Error
  add_book(edit self, book: Book, query: Query, edit hunt: Hunt) fails io.Error
}

pub data TooManyFinds {}

type Turn<Held> = searched(held: Held, summary: Summary) | to_search(Book)

locked port SpareHunts = Spares<Hunt> { take_one, put_back }

// Adds each book to the results, in order.
pub fn search_all<R: Results>(books: [Book], query: Query, take results: R) -> R {
  with SpareHunts = Spares<Hunt> {} {
    if books is [only] {
      take_turn(:to_search(only), query, edit results)
      return results
    }

    // The runtime would stop the whole program if a core couldn't get its descriptors.
    cores.at_most(cores_that_fit(descriptors.free()))
    cores.fold(
      books,
      :in_order,
      results,
      book => search_ahead<R>(book, query),
      (edit so_far, take turn) => take_turn(turn, query, edit so_far),
    )
  }
}

fn search_ahead<R: Results>(book: Book, query: Query) -> Turn<R.Held> {
  file = (book.open_ordinary() catch _ { none }) else return :to_search(book)
  var hunt = spare_hunt(query), held = R.start_holding(query)
  summary: Summary? = {
    hunt.search_file(book.label(), file, (answer, found) => R.hold(edit held, query, answer, found))
  } catch TooManyFinds(_) {
    none
  }

  SpareHunts.put_back(hunt)
  if summary is some(whole) and not is_worth_retrying(whole.ending) {
    return :searched(held, whole)
  }

  R.discard(held)
  :to_search(book)
}

// To try a book that has shrunk again would pass off what's left of it as the whole.
fn is_worth_retrying(ending: Ending) -> Bool {
  ending is :unreadable(problem) and problem is not :shrunk
}

fn take_turn<R: Results>(take turn: Turn<R.Held>, query: Query, edit results: R) {
  match take turn {
    :searched(held, summary) => results.add_held(held, summary)
    :to_search(book) => {
      var hunt = spare_hunt(query)
      results.add_book(book, query, edit hunt)
      SpareHunts.put_back(hunt)
    }
  }
}

// A spare was made for this same query, since spares last for only one call of `search_all`.
fn spare_hunt(query: Query) -> Hunt { SpareHunts.take_one() else Hunt.new(query) }

// A core has two file descriptors to wait with, one for its book, and one to follow a link.
const descriptors_per_core = 4

// Half of the free descriptors are left over, since those in use can't always be counted.
fn cores_that_fit(free: Int) -> Int {
  claim result >= 1
  claim result == 1 or result * descriptors_per_core <= free / 2
  claim (result + 1) * descriptors_per_core > free / 2

  max(free / 2 / descriptors_per_core, 1)
}
