// Why every find is reported once and in order, wherever the reads fall.
//
// Letters are numbered from the start of the book, and a find goes by the number of its first.

part of search

// Whether the search is ready for the book's next bytes.
pub spec fn Search.is_on_track(self) -> Bool { @passage.is_open() and @is_caught_up() }

// Every find that ends by `done` has been reported, and any later one starts within the passage.
spec fn Search.is_caught_up(self) -> Bool {
  text = @passage.bytes()
  is_between_chars(text, @done)
    and has_letters_waiting(text, @done)
    and (@passage.forgotten() == 0 or rank(text, @done) >= @answer_size)
    and @has_reported_before(@first_ending_after(@done))
}

spec fn has_letters_waiting(text: [u8], at: Int) -> Bool {
  rank(text, at) == 0 or rank(text, at) + context_letters + 1 <= rank(text, text.size)
}

spec fn Search.finds_before(self, end: Int) -> [Spot] {
  finds_before(@passage.book_letters(), @answer(), @unbroken_only(), end)
}

spec fn Search.has_reported_before(self, end: Int) -> Bool { @has_reported(@finds_before(end)) }

// The number of the letter at this offset in the passage.
spec fn Search.number(self, offset: Int) -> Int {
  @passage.forgotten() + rank(@passage.bytes(), offset)
}

spec fn Search.first_ending_after(self, offset: Int) -> Int { @number(offset) - @answer_size + 1 }

// The first letter that's still to be tried, after so many of the sieve's spans.
spec fn Search.first_after(self, spans: [Span], count: Int) -> Int {
  if 0 < count <= spans.size {
    @number(spans[count - 1].start) + 1
  } else {
    @first_ending_after(@done)
  }
}

// Whether it's at the same point of the same search.
spec fn Search.is_like(self, was: Search) -> Bool {
  @passage.is_like(was.passage)
    and @passage.is_traced()
    and @label == was.label
    and @answer() == was.answer()
    and @done == was.done
}

spec fn Search.has_one_more_than(self, was: Search, spot: Spot) -> Bool {
  @find_count == was.find_count + 1
    and @reported.last() is some((label, place))
    and @reported == was.reported + [(label, place)]
    and label == @label
    and spot_of(place) == spot
}

spec fn Search.can_search_up_to(self, limit: Int) -> Bool {
  @passage.is_traced()
    and @passage.is_surveyed()
    and @is_caught_up()
    and is_between_chars(@passage.bytes(), limit)
    and rank(@passage.bytes(), @done) <= rank(@passage.bytes(), limit)
}

proof fn starts_on_track(search: Search) {
  require search.passage.is_at_start(),
    search.done == 0,
    search.find_count == 0,
    search.reported.size == 0
  claim search.is_on_track()
}

// A find is certain once there's a letter after it.
proof fn finds_stay(
  letters: [BookLetter],
  more: [BookLetter],
  answer: [Letter],
  unbroken_only: Bool,
  end: Int,
) {
  require letters.is_prefix_of(more), end <= 0 or end + answer.size <= letters.size
  decreases end
  claim finds_before(letters, answer, unbroken_only, end)
    == finds_before(more, answer, unbroken_only, end)

  if end > 0 { finds_stay(letters, more, answer, unbroken_only, end - 1) }
}

proof fn no_more_finds(
  letters: [BookLetter],
  answer: [Letter],
  unbroken_only: Bool,
  start: Int,
  end: Int,
) {
  require start <= end, every first in start..end { not is_find(letters, answer, first) }
  decreases end - start
  claim finds_before(letters, answer, unbroken_only, start)
    == finds_before(letters, answer, unbroken_only, end)

  if start < end {
    no_more_finds(letters, answer, unbroken_only, start, end - 1)
  }
}

proof fn stays_caught_up(was: Search, now: Search) {
  require was.is_on_track(), now.passage.has_grown_from(was.passage)
  require now == Search { ..was, passage: now.passage }, now.unbroken_only() == was.unbroken_only()
  claim now.is_caught_up()

  passage.has_the_last_letters(was.passage)
  reading.ranks_are_ordered(now.passage.bytes(), was.passage.size, now.passage.size)
  finds_stay(
    was.passage.book_letters(),
    now.passage.book_letters(),
    was.answer(),
    was.unbroken_only(),
    was.first_ending_after(was.done),
  )
}

proof fn limit_moves_on(search: Search, limit: Size, waiting: Int) {
  spec text = search.passage.bytes()

  require search.is_on_track(), search.passage.is_surveyed()
  require passage.has_gone_back(text, text.size, context_letters + 1, limit, waiting)

  claim search.can_search_up_to(limit)

  reading.ranks_are_ordered(text, search.done, limit)
  if limit < text.size { reading.ranks_are_ordered(text, limit + 1, search.done) }
}

proof fn keeps_enough(was: Search, now: Search, first: Size, limit: Size) {
  spec text = was.passage.bytes()

  require was.passage.is_traced(), was.has_reported_before(was.first_ending_after(limit))
  require first <= limit <= text.size, has_letters_waiting(text, limit)
  require was.passage.forgotten() == 0 or rank(text, limit) >= was.answer_size
  require rank(text, first) == 0 or rank(text, limit) - rank(text, first) >= was.answer_size
  require now.passage.has_kept(was.passage, first, limit, now.done)
  require now.answer() == was.answer(), now.label == was.label
  require now.unbroken_only() == was.unbroken_only()
  require now.reported == was.reported, now.find_count == was.find_count

  claim now.is_on_track()

  passage.has_the_last_letters(was.passage)
  passage.has_the_last_letters(now.passage)
}

proof fn reaches_the_end(search: Search) {
  require search.passage.is_traced(),
    search.passage.book_letters() == reading.letters_of(search.book())
  require search.has_reported_before(search.first_ending_after(search.passage.size))
  claim search.is_complete()

  spec letters = search.passage.book_letters()
  passage.has_the_last_letters(search.passage)
  no_more_finds(
    letters,
    search.answer(),
    search.unbroken_only(),
    letters.size - search.answer_size + 1,
    letters.size,
  )
}

// A find in the passage's text is one in the book, unless it starts with the passage's first
// letter.
proof fn is_find_in_book(current: Passage, answer: [Letter], first: Int) {
  spec letters = reading.letters_of(current.bytes())
  spec forgotten = current.forgotten()

  require current.is_traced(), first > 0 or forgotten == 0

  claim is_find(current.book_letters(), answer, forgotten + first)
    == is_find(letters, answer, first)

  spec book = current.book_letters()
  spec end = first + answer.size
  passage.has_the_last_letters(current)
  if 0 <= first < end <= letters.size {
    passage.has_book_letter(current, first)
    if end < letters.size { passage.has_book_letter(current, end) }
    prove every i in first..end { book[forgotten + i].letter == letters[i].letter } by {
      passage.has_book_letter(current, i)
    }

    same_letters(book[forgotten + first..forgotten + end], letters[first..end])
  }
}

proof fn same_letters(a: [BookLetter], b: [BookLetter]) {
  require a.size == b.size, every i in 0..a.size { a[i].letter == b[i].letter }
  claim a.map(each => each.letter) == b.map(each => each.letter)
}

spec fn Search.has_sifted(self, spans: [Span], limit: Int) -> Bool {
  @can_search_up_to(limit)
    and sieve.are_anagrams(spans, @passage.bytes(), @answer(), @done, limit)
    and sieve.has_every_lone_anagram(spans, @passage.bytes(), @answer(), @done, limit)
}

proof fn spans_are_in_order(search: Search, spans: [Span], limit: Int) {
  require search.has_sifted(spans, limit)

  spec text = search.passage.bytes()
  claim every span in spans {
    search.first_ending_after(search.done)
      <= search.number(span.start)
      < search.first_ending_after(limit)
  } by {
    reading.before_end_of_letter(text, search.done, span.end)
  }

  claim every j in 0..spans.size {
    every i in 0..j {
      search.number(spans[i].start) < search.number(spans[j].start)
    }
  } by {
    reading.after_start_of_letter(text, spans[j].start, spans[i].start)
  }
}

proof fn find_has_span(search: Search, spans: [Span], limit: Int, number: Int) {
  require search.has_sifted(spans, limit),
    is_find(search.passage.book_letters(), search.answer(), number)
  require search.first_ending_after(search.done) <= number < search.first_ending_after(limit)
  claim any span in spans { search.number(span.start) == number }

  spec text = search.passage.bytes()
  spec first = number - search.passage.forgotten()
  is_find_in_book(search.passage, search.answer(), first)
  reading.find_is_lone(text, search.answer(), first)
  spec end = reading.end_of(text, first + search.answer_size - 1)
  reading.before_end_of_letter(text, search.done, end)
  reading.before_end_of_letter(text, limit, end)
}

// No find comes between one of the sieve's spans and the next, or after the last.
proof fn skips_to(search: Search, spans: [Span], i: Int, limit: Int) {
  require search.has_sifted(spans, limit), 0 <= i <= spans.size

  spec from = search.first_after(spans, i)
  spec to = if i < spans.size {
    search.number(spans[i].start)
  } else {
    search.first_ending_after(limit)
  }

  claim search.finds_before(from) == search.finds_before(to)

  spans_are_in_order(search, spans, limit)
  prove search.first_ending_after(search.done) <= from <= to <= search.first_ending_after(limit)
  prove every span in spans { not (from <= search.number(span.start) < to) }
  prove every number in from..to {
    not is_find(search.passage.book_letters(), search.answer(), number)
  } by {
    find_has_span(search, spans, limit, number)
  }

  no_more_finds(search.passage.book_letters(), search.answer(), search.unbroken_only(), from, to)
}

// A span is a find just when it has a word's edge at each end.
proof fn decides(search: Search, spans: [Span], i: Int, limit: Int, next: Int) {
  require search.has_sifted(spans, limit), 0 <= i < spans.size

  spec text = search.passage.bytes()
  spec span = spans[i]

  require passage.is_next_letter(text, span.end, next)

  spec number = search.number(span.start)
  spec is_whole =
    reading.is_parted(text, span.start) and (next == text.size or reading.is_parted(text, next))
  spec is_left_out = search.unbroken_only()
    and reading.is_broken(search.passage.book_letters(), number, search.number(span.end))
  claim search.finds_before(number + 1)
    == if is_whole and not is_left_out {
      search.finds_before(number) + [search.passage.spot_at(span.start)]
    } else {
      search.finds_before(number)
    }

  claim is_between_chars(text, next), reading.starts_letter(text, span.start)

  reading.before_end_of_letter(text, search.done, span.end)
  is_find_in_book(search.passage, search.answer(), rank(text, span.start))
  reading.anagram_is_find(text, search.answer(), span.start, span.end, next)
  reading.first_letter(text, span.start)
  passage.has_book_letter(search.passage, rank(text, span.start))
}

proof fn reports_one_more(was: Search, now: Search, finds: [Spot], spot: Spot) {
  require was.has_reported(finds), now.has_one_more_than(was, spot), now.label == was.label
  claim now.has_reported(finds + [spot])
}
