// Searches one book for runs of whole words that are anagrams of the answer, a read at a time.
//
// This is the plain version, which slides the window along every letter. The program has to print
// just what it finds, so the two keep their code apart.

import unicode
import ../alphabet
import ../packing { Packing }
import ./passage { Passage }
import ../place { Place }

// A find is quoted with as many whole words on each side as fit in this many letters.
const context_letters = 24

// The three texts follow one another in the book. The place is that of the phrase's first letter.
pub data Find { place: Place, before: Text, phrase: Text, after: Text, is_broken: Bool }

pub type Search {
  packing: Packing,
  passage: Passage,
  next_start: Size = 0,      // The first letter of the passage that no window has started at.
  undecoded: List<u8> = [],  // The start of a character that the last read cut in two.
  forgotten: Int = 0,        // How many of the book's letters came before the passage.

  // For each of the book's letters, whether there's a stop or a paragraph break just before it.
  follows_break: List<Bool> = [],
  gap: Text = "",  // All that the book has had since its last letter.
}

pub fn Search.new(packing: Packing) -> Search { Search { packing, passage: Passage.new() } }

// Takes the book's next bytes, which may end anywhere, and reports finds in the book's order.
pub fn Search.add<E>(edit self, bytes: [u8], report: fn(Find) fails E) {
  @undecoded.extend(bytes)
  @decode(@undecoded.trim_partial_char().size)

  // The last letters have to wait. Their word may go on, and a find needs its context.
  @search_up_to(@passage.letters.size - context_letters - 1, report)

  first_kept = max(@next_start - context_letters, 0)
  @passage.keep_from(first_kept)
  @next_start -= first_kept
  @forgotten += first_kept
}

// Reports the finds that were waiting for more of the book.
pub fn Search.finish<E>(edit self, report: fn(Find) fails E) {
  @decode(@undecoded.size)
  @search_up_to(@passage.letters.size, report)
}

pub fn Search.letter_count(self) -> Int { @forgotten + @passage.letters.size }

fn Search.decode(edit self, size: Size) {
  var text = ""
  alphabet.decode(@undecoded[..size], edit text)
  @undecoded.remove_range(0, size)
  @passage.add(text)

  for char in text.chars {
    if alphabet.role(char) is not :letter(_) | :ligature(_) { @gap.push_char(char) }
    for _ in alphabet.letters_of("{char}") {
      @follows_break.push(has_break(@gap))
      @gap.clear()
    }
  }
}

fn has_break(gap: Str) -> Bool {
  [".", "!", "?", ";", ":", "\u{2026}"].any(stop => gap.contains(stop)) or gap.count("\n") >= 2
}

// Tries each window that hasn't been tried, and that ends by the letter `limit`.
fn Search.search_up_to<E>(edit self, limit: Int, report: fn(Find) fails E) {
  size = @packing.answer.size
  if limit - @next_start < size { return }

  for offset in @packing.anagram_starts(@passage.letters[@next_start..limit]) {
    start = @next_start + offset
    if @passage.is_boundary(start) and @passage.is_boundary(start + size) {
      report(@find_at(start, start + size))
    }
  }

  @next_start = limit - size + 1
}

fn Search.find_at(edit self, start: Size, end: Size) -> Find {
  var first = max(start - context_letters, 0)
  var last = min(end + context_letters, @passage.letters.size)
  while not @passage.is_boundary(first) { first += 1 }
  while not @passage.is_boundary(last) { last -= 1 }

  with_gap = @passage.quote(start, end)
  (phrase, gap) = cut_after_last_word(with_gap)
  following = "{gap}{@passage.quote(end, last)}"

  // Punctuation after a space, such as an opening quote, belongs to a word that isn't shown.
  (words, last_gap) = cut_after_last_word(following)
  (closing, _) = last_gap.cut(' ')
  place = @passage.place(start)
  is_broken = @follows_break[@forgotten + start + 1..@forgotten + end].has(true)
  Find { place, before: @passage.quote(first, start), phrase, after: "{words}{closing}", is_broken }
}

// Returns the text up to its last letter and any accents on that, and then the rest.
fn cut_after_last_word(text: Str) -> (Str, Str) {
  (_, tail) =
    unicode.split_suffix_where(text, char => alphabet.role(char) is not :letter(_) | :ligature(_))
  (_, gap) = unicode.split_prefix_where(tail, char => alphabet.role(char) is :invisible)
  (text[..text.size - gap.size], gap)
}
