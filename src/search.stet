// Searches one book for runs of whole words that are anagrams of the answer, a read at a time.

part proofs/search

import ./find { Find }
import ./packing { Letter, Packing }
import ./passage { Passage }
import ./place { Place }
import ./quote { context_letters }
import ./reading { BookLetter, Spot, finds_before, is_between_chars, is_find, rank, spot_of }
import ./sieve { Sieve, Span }
import ./survey { Interest }

pub type Search {
  pub readonly label: Text,
  pub readonly answer_size: Size,
  passage: Passage,
  sieve: Sieve,
  done: Size = 0,  // Every find that ends by this offset in the passage has been reported.
  pub readonly find_count: Int = 0,
  pub readonly letter_count: Int = 0,
  kept_letters: Int = 0,  // How many of those the passage kept from earlier reads.

  // The label and place of each find that `report` has been given.
  reported: ProofOnly<List<(Text, Place)>> = proof_only([]),
}
  claim @answer_size == @sieve.packing.answer.size
  claim @passage.interest.suits(@sieve.packing.answer)
  claim every pub method { @unbroken_only() == (old self).unbroken_only() }
  claim every pub method except [restart] {
    @label == old @label and @answer() == (old self).answer()
  }

pub spec fn Search.answer(self) -> [Letter] { @sieve.packing.answer }

pub spec fn Search.unbroken_only(self) -> Bool { @passage.unbroken_only }

// All the bytes that the search has been given since it started on this book.
pub spec fn Search.book(self) -> [u8] { @passage.book() }

// Whether it has reported each of the wanted finds once, in order, and nothing else.
pub spec fn Search.is_complete(self) -> Bool {
  @has_reported(reading.finds_in(@book(), @answer(), @unbroken_only()))
}

spec fn Search.has_reported(self, finds: [Spot]) -> Bool {
  @find_count == finds.size and are_reports_of(@reported, @label, finds)
}

spec fn are_reports_of(reports: [(Text, Place)], label: Str, finds: [Spot]) -> Bool {
  opaque
  reports.size == finds.size
    and every i, spot in finds { reports[i].0 == label and spot_of(reports[i].1) == spot }
}

// The label names the book in each find. With `unbroken_only`, broken finds are left out.
pub fn Search.new(packing: Packing, label: Str, unbroken_only: Bool = false) -> Search {
  claim result.is_on_track(), result.book().size == 0
  claim result.answer() == packing.answer,
    result.label == label,
    result.unbroken_only() == unbroken_only

  search = Search {
    label,
    answer_size: packing.answer.size,
    passage: Passage.new(Interest.new(packing.answer), unbroken_only),
    sieve: Sieve.new(packing),
  }

  proof starts_on_track(search)
  search
}

// Starts on another book, with the same answer.
pub fn Search.restart(edit self, label: Str) {
  claim @is_on_track(), @book().size == 0, @answer() == (old self).answer(), @label == label

  @label = label
  @passage.clear()
  (@done, @find_count, @letter_count, @kept_letters) = (0, 0, 0, 0)
  @reported = proof_only([])
  proof starts_on_track(self)
}

// Takes the book's next bytes, which may end anywhere. It reports finds in the book's order.
pub fn Search.add<E>(edit self, bytes: [u8], report: fn(Find) fails E) {
  proved require @is_on_track()
  claim if succeeds { @is_on_track() and @book() == (old self).book() + bytes }

  @passage.add(bytes)
  proof stays_caught_up(old self, self)
  @search_new_text(report)
}

// Does the same with no copy. `read` fills the start of some room, and returns how much it filled.
pub fn Search.read_from<E>(
  edit self,
  read: fn(edit [u8]) -> Size fails E,
  report: fn(Find) fails E,
) {
  proved require @is_on_track()
  claim if succeeds {
    @is_on_track() and passage.has_read((old self).book(), @book())
  }

  @passage.read_from(read)
  proof stays_caught_up(old self, self)
  @search_new_text(report)
}

fn Search.search_new_text<E>(edit self, report: fn(Find) fails E) {
  proved require @is_on_track(), @passage.is_surveyed()
  claim if succeeds { @is_on_track() and @book() == (old self).book() }

  // The last letters have to wait. Their word may go on, and a find needs its context.
  (limit, waiting) = @passage.back(@passage.size, context_letters + 1)
  proof limit_moves_on(self, limit, waiting)
  @search_up_to(limit, report)

  // A find that ends with the first of those needs its other letters, the context before it, and a
  // letter before that to tell whether the context starts a word.
  (first, earlier) = @passage.back(limit, @answer_size + context_letters)
  spec searched = self
  proof if first < limit {
    reading.after_start_of_letter(@passage.bytes(), limit, first)
  }

  @done = @passage.keep_from(first, limit)
  @kept_letters = earlier + waiting
  proof keeps_enough(searched, self, first, limit)
}

// Reports the finds that were waiting for more of the book.
pub fn Search.finish<E>(edit self, report: fn(Find) fails E) {
  proved require @is_on_track()
  claim if succeeds { @is_complete() and @book() == (old self).book() }

  @passage.finish()
  proof stays_caught_up(old self, self)
  proof reading.text_ends_between_chars(@passage.bytes())
  @search_up_to(@passage.size, report)
  proof reaches_the_end(self)
}

pub fn Search.mixes_encodings(self) -> Bool { @passage.mixes_encodings() }

// Counts the passage's new letters, and reports its new finds that end by the offset `limit`.
fn Search.search_up_to<E>(edit self, limit: Size, report: fn(Find) fails E) {
  spec was = old self
  proved require was.can_search_up_to(limit)
  claim if succeeds {
    @is_like(was) and @has_reported_before(was.first_ending_after(limit))
  }

  @letter_count += @passage.survey.letter_count - @kept_letters
  spans = @sieve.anagrams(@passage.text(), @passage.survey, @done, limit)
  for i, span in spans {
    invariant @is_like(was) and @has_reported_before(was.first_after(spans, i))

    next = @passage.next_letter(span.end)
    proof skips_to(was, spans, i, limit)
    proof decides(was, spans, i, limit, next)
    spec earlier = self
    is_whole = @passage.is_boundary(span.start) and @passage.is_boundary(next)
    if is_whole and not (@passage.unbroken_only and @passage.is_broken(span.start, span.end)) {
      @report_find(span, report)
      proof reports_one_more(
        earlier,
        self,
        was.finds_before(was.first_after(spans, i)),
        was.passage.spot_at(span.start),
      )
    }
  }

  proof skips_to(was, spans, spans.size, limit)
}

// This is the one place that reports a find.
fn Search.report_find<E>(edit self, phrase: Span, report: fn(Find) fails E) {
  spec was = old self
  proved require @passage.is_traced(), @passage.is_surveyed(), phrase.start <= @passage.size
  claim if succeeds {
    @is_like(was) and @has_one_more_than(was, was.passage.spot_at(phrase.start))
  }

  place = @passage.place(phrase.start)
  found = Find { label: @label, place, passage: @passage, phrase }
  report(found)
  @reported = proof_only(@reported + [(found.label, found.place)])
  @find_count += 1
}
