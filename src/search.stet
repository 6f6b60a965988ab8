// Searches one book for runs of whole words that are anagrams of the answer, a read at a time.

import ./packing { Packing }
import ./passage { Passage }
import ./quote { context_letters }
import ./sieve { Sieve, Span }
import ./survey { Interest }

pub type Search {
  label: Text,
  answer_size: Size,
  passage: Passage,
  sieve: Sieve,
  done: Size = 0,  // Every find that ends by this offset in the passage has been reported.
  pub readonly find_count: Int = 0,
  pub readonly letter_count: Int = 0,
  kept_letters: Int = 0,  // How many of those the passage kept from earlier reads.
  line: List<u8> = [],    // This is kept only for its room.
}

// The label names the book in each find.
pub fn Search.new(packing: Packing, label: Str) -> Search {
  Search {
    label,
    answer_size: packing.answer.size,
    passage: Passage.new(Interest.new(packing.answer)),
    sieve: Sieve.new(packing),
  }
}

// Starts on another book, with the same answer.
pub fn Search.restart(edit self, label: Str) {
  @label = label
  @passage.clear()
  (@done, @find_count, @letter_count, @kept_letters) = (0, 0, 0, 0)
}

// Takes the book's next bytes, which may end anywhere. It reports finds in the book's order, each
// as the line to print.
pub fn Search.add<E>(edit self, bytes: [u8], report: fn([u8]) fails E) {
  @passage.add(bytes)
  @search_new_text(report)
}

// Does the same with no copy. `read` fills the start of some room, and returns how much it filled.
pub fn Search.read_from<E>(
  edit self,
  read: fn(edit [u8]) -> Size fails E,
  report: fn([u8]) fails E,
) {
  @passage.read_from(read)
  @search_new_text(report)
}

fn Search.search_new_text<E>(edit self, report: fn([u8]) fails E) {
  // The last letters have to wait. Their word may go on, and a find needs its context.
  (limit, waiting) = @passage.back(@passage.size, context_letters + 1)
  @search_up_to(limit, report)

  // A find that ends with the first of those needs its other letters, the context before it, and a
  // letter before that to tell whether the context starts a word.
  (first, earlier) = @passage.back(limit, @answer_size + context_letters)
  @done = @passage.keep_from(first, limit)
  @kept_letters = earlier + waiting
}

// Reports the finds that were waiting for more of the book.
pub fn Search.finish<E>(edit self, report: fn([u8]) fails E) {
  @passage.finish()
  @search_up_to(@passage.size, report)
}

// Counts the passage's new letters, and reports its new finds that end by the offset `limit`.
fn Search.search_up_to<E>(edit self, limit: Size, report: fn([u8]) fails E) {
  @letter_count += @passage.survey.letter_count - @kept_letters
  for span in @sieve.anagrams(@passage.text(), @passage.survey, @done, limit) {
    if @passage.is_boundary(span.start) and @passage.is_boundary(@passage.next_letter(span.end)) {
      @describe(span)
      report(@line)
      @find_count += 1
    }
  }
}

fn Search.describe(edit self, phrase: Span) {
  place = @passage.place(phrase.start)
  @line.clear()
  @line.extend(@label)
  @line.push(':')
  @line.extend_number(place.line, 10)
  @line.push(':')
  @line.extend_number(place.column, 10)
  @line.extend(": ")
  quote.add_quote(@passage, phrase, edit @line)
  @line.push('\n')
}
