// Quotes a phrase in its context, as `before[phrase]after`.

import masks
import unicode
import ./alphabet
import ./bits
import ./passage { Passage, max_piece_chars }
import ./sieve { Span }

// A find is quoted with as many whole words on each side as fit in this many letters.
pub const context_letters = 24

pub fn add_quote(passage: Passage, phrase: Span, edit line: List<u8>) {
  claim (old line).is_prefix_of(line)

  if not add_ordinary_quote(passage, phrase, edit line) {
    add_any_quote(passage, phrase, edit line)
  }
}

// Quotes a find that has no odd characters and no long gaps nearby. A letter is then one byte, and
// only spaces need tidying. Returns false, and adds nothing, if it isn't sure of that.
simd fn add_ordinary_quote(passage: Passage, phrase: Span, edit line: List<u8>) -> Bool {
  claim (old line).is_prefix_of(line)

  survey = passage.survey
  text = passage.text()
  (start, end) = (phrase.start, phrase.end)

  // Find the farthest letter that could be shown before, and the nearest that couldn't after.
  back = bits.top_bits_holding(survey.letters.before(start), context_letters)
  var later = survey.letters.from(end)
  for _ in 0..context_letters { later = masks.clear_first_set_bit(later) }
  ahead = masks.first_set_bit(later)
  if max(back, ahead) - context_letters >= max_piece_chars { return false }
  if end - start >= row_bytes or end + ahead + row_bytes > text.size { return false }
  if end - start - survey.letters.count(start, end) >= max_piece_chars { return false }
  if survey.odd.next_set(start - back, end + ahead) < end + ahead { return false }

  // Draw in to whole words. A run of letters that follows an apostrophe may not start one.
  var first = start - back
  var starts = run_starts(passage, first)
  while not passage.is_boundary(first + masks.first_set_bit(starts)) {
    starts = masks.clear_first_set_bit(starts)
  }

  first += masks.first_set_bit(starts)
  var hidden = end + bits.lowest(run_starts(passage, end), ahead + 1).bit_width() - 1
  while not passage.is_boundary(hidden) {
    hidden = end + bits.lowest(run_starts(passage, end), hidden - end).bit_width() - 1
  }

  // The last word keeps its punctuation, up to a space.
  words_end = survey.letters.after_last_set(end, hidden)
  last = min(words_end + masks.first_set_bit(spaces_at(text, words_end)), hidden)

  add_tidied(text, first, start, edit line)
  line.push('[')
  add_tidied(text, start, end, edit line)
  line.push(']')
  add_tidied(text, end, last, edit line)
  true
}

// Bytes are tested and copied this many at a time.
const row_bytes = 64

// A bit for each of the next 64 bytes, which is set if that one begins a run of letters.
inline fn run_starts(passage: Passage, at: Size) -> u64 {
  letters = passage.survey.letters.from(at)
  letters & ~((letters <<% 1) | (passage.survey.letters.before(at) >> 63))
}

inline fn is_ascii_space(byte: u8) -> Bool { (byte <= ' ') | (byte == 0x7f) }

inline fn spaces_at(text: [u8], at: Size) -> u64 {
  row = text[at..at + row_bytes]
  masks.bitmask_x64(k => is_ascii_space(row[k]))
}

// Adds `start..end`, which is shorter than a row, with one space for each run of them.
inline fn add_tidied(text: [u8], start: Size, end: Size, edit line: List<u8>) {
  claim (old line).is_prefix_of(line)

  var at = start
  while at < end {
    source = text[at..at + row_bytes]
    var row = [u8(0); row_bytes]
    for k in 0..row_bytes {
      row[k] = if is_ascii_space(source[k]) { ' ' } else { source[k] }
    }

    spaces = masks.bitmask_x64(k => row[k] == ' ')
    size = min(masks.first_set_bit(spaces & (spaces <<% 1)), end - at)
    kept = line.size + size
    line.extend(row)
    line.truncate(kept)
    at += size + masks.first_set_bit(~(spaces >> size))
  }
}

fn add_any_quote(passage: Passage, phrase: Span, edit line: List<u8>) {
  claim (old line).is_prefix_of(line)

  next = passage.next_letter(phrase.end)
  with_gap = passage.quote(phrase.start, next)
  (shown, gap) = cut_after_last_word(with_gap)
  following = "{gap}{passage.quote(next, context_end(passage, next))}"

  // Punctuation after a space, such as an opening quote, belongs to a word that isn't shown.
  (words, last_gap) = cut_after_last_word(following)
  (closing, _) = last_gap.cut(' ')
  before = passage.quote(context_start(passage, phrase.start), phrase.start)
  line.extend("{before}[{shown}]{words}{closing}")
}

// The first letter that's shown before the word at this offset.
fn context_start(passage: Passage, word: Size) -> Size {
  var start = word, at = word, passed = 0
  while passage.letter_before(at) is some(letter) {
    (at, passed) = (letter, passed + passage.letters_in(letter))
    if passed > context_letters { break }
    if passage.is_boundary(at) { start = at }
  }

  start
}

// The first letter that isn't shown, if the context begins with the word at this offset.
fn context_end(passage: Passage, word: Size) -> Size {
  var end = word, at = word, passed = 0
  while at < passage.size {
    (at, passed) = (passage.letter_after(at), passed + passage.letters_in(at))
    if passed > context_letters { break }
    if passage.is_boundary(at) { end = at }
  }

  end
}

// Returns the text up to its last letter and any accents on that, and then the rest.
fn cut_after_last_word(text: Str) -> (Str, Str) {
  (_, tail) =
    unicode.split_suffix_where(text, char => alphabet.role(char) is not :letter(_) | :ligature(_))
  (_, gap) = unicode.split_prefix_where(tail, char => alphabet.role(char) is :invisible)
  (text[..text.size - gap.size], gap)
}
