// Quotes a phrase in its context, as `before[phrase]after`.

import unicode
import ./alphabet
import ./passage { Passage }
import ./sieve { Span }

// A find is quoted with as many whole words on each side as fit in this many letters.
pub const context_letters = 24

pub fn add_quote(passage: Passage, phrase: Span, edit line: List<u8>) {
  next = passage.next_letter(phrase.end)
  with_gap = passage.quote(phrase.start, next)
  (shown, gap) = cut_after_last_word(with_gap)
  following = "{gap}{passage.quote(next, context_end(passage, next))}"

  // Punctuation after a space, such as an opening quote, belongs to a word that isn't shown.
  (words, last_gap) = cut_after_last_word(following)
  (closing, _) = last_gap.cut(' ')
  before = passage.quote(context_start(passage, phrase.start), phrase.start)
  line.extend("{before}[{shown}]{words}{closing}")
}

// The first letter that's shown before the word at this offset.
fn context_start(passage: Passage, word: Size) -> Size {
  var start = word, at = word, passed = 0
  while passage.letter_before(at) is some(letter) {
    (at, passed) = (letter, passed + passage.letters_in(letter))
    if passed > context_letters { break }
    if passage.is_boundary(at) { start = at }
  }

  start
}

// The first letter that isn't shown, if the context begins with the word at this offset.
fn context_end(passage: Passage, word: Size) -> Size {
  var end = word, at = word, passed = 0
  while at < passage.size {
    (at, passed) = (passage.letter_after(at), passed + passage.letters_in(at))
    if passed > context_letters { break }
    if passage.is_boundary(at) { end = at }
  }

  end
}

// Returns the text up to its last letter and any accents on that, and then the rest.
fn cut_after_last_word(text: Str) -> (Str, Str) {
  (_, tail) =
    unicode.split_suffix_where(text, char => alphabet.role(char) is not :letter(_) | :ligature(_))
  (_, gap) = unicode.split_prefix_where(tail, char => alphabet.role(char) is :invisible)
  (text[..text.size - gap.size], gap)
}
