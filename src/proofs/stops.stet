// What "broken" comes to in a book's own bytes, as a check on the definition.

part of reading

spec fn is_stop_at(book: [u8], at: Int) -> Bool {
  char_starting(book, at) is some('.' | '!' | '?' | ';' | ':' | '…')
}

spec fn line_feeds_in(book: [u8], start: Int, end: Int) -> Int {
  decreases end - start
  claim result >= 0

  if end <= start {
    0
  } else {
    line_feeds_in(book, start, end - 1) + if book.get(end - 1) == '\n' { 1 } else { 0 }
  }
}

// Stands alone, for README.md: a phrase with no stop and at most one line feed is never lost,
// whatever is around it.
pub proof fn good_phrase_is_kept(book: [u8], start: Int, end: Int) {
  require starts_letter(book, start), start < end <= book.size
  require line_feeds_in(book, start, end) <= 1, every at in start..end { not is_stop_at(book, at) }
  claim not is_broken(letters_of(book), rank(book, start), rank(book, end))

  stays_unbroken(book, start, end)
  rank_grows(book, end, book.size)
}

proof fn stays_unbroken(book: [u8], start: Int, end: Int) {
  require starts_letter(book, start), start < end <= book.size
  require line_feeds_in(book, start, end) <= 1, every at in start..end { not is_stop_at(book, at) }
  decreases end - start

  spec so_far = reading_to(book, end)
  claim not so_far.gap.has_stop, so_far.gap.line_feeds <= line_feeds_in(book, start, end)
  claim every i in rank(book, start) + 1..rank(book, end) { not so_far.letters[i].follows_break }

  if start < end - 1 { stays_unbroken(book, start, end - 1) }
  line_feeds(book, end - 1)
}

// Stands alone, for README.md: a phrase with a stop or two line feeds in a row is broken, however
// far those are from a letter.
pub proof fn stop_breaks_phrase(book: [u8], start: Int, at: Int, last: Int) {
  require starts_letter(book, start), starts_letter(book, last), start < at < last
  require is_stop_at(book, at) or book[at - 1] == '\n' and book[at] == '\n'
  claim is_broken(letters_of(book), rank(book, start), rank(book, last + 1))

  reads_on(book, at)
  reads_on(book, at - 1)
  line_feeds(book, at)
  break_is_remembered(book, at + 1, last + 1)
  reads_on(book, last)
  after_start_of_letter(book, at + 1, start)
  rank_grows(book, last + 1, book.size)
}

// The next letter follows the break, if there has been one by `end`.
proof fn break_is_remembered(book: [u8], at: Int, end: Int) {
  require 0 <= at <= end <= book.size, reading_to(book, at).gap.is_break()
  decreases end - at

  spec so_far = reading_to(book, end)
  claim rank(book, at) <= rank(book, end)
  claim if rank(book, at) == rank(book, end) {
    so_far.gap.is_break()
  } else {
    so_far.letters[rank(book, at)].follows_break
  }

  if at < end { break_is_remembered(book, at, end - 1) }
}
