// How a text's bytes, characters and letters line up.

part of reading

// Whether no character lies across this offset.
pub spec fn is_between_chars(text: [u8], at: Int) -> Bool {
  0 <= at <= text.size and char_start(text, at) == at
}

// The letters of the character that has this byte.
pub spec fn spelling_around(text: [u8], at: Int) -> [Letter] {
  if 0 <= at < text.size { spelling(char_from(text, char_start(text, at))) } else { [] }
}

// Whether this is any of a letter's bytes.
pub spec fn is_letter(text: [u8], at: Int) -> Bool {
  opaque

  claim if result { 0 <= at < text.size }

  spelling_around(text, at).size > 0
}

pub spec fn starts_letter(text: [u8], at: Int) -> Bool {
  is_letter(text, at) and char_start(text, at) == at
}

pub spec fn ends_letter(text: [u8], end: Int) -> Bool {
  is_letter(text, end - 1) and char_start(text, end) == end
}

// Stands alone, as a check on the definition: the characters tile the text.
pub proof fn chars_follow_on(text: [u8], at: Int) {
  require 0 <= at < text.size

  spec start = char_start(text, at)
  spec end = start + char_size(text, start)
  claim 0 <= start <= at < end <= text.size
  claim every byte in start..end { char_start(text, byte) == start }
  claim char_start(text, end) == end
}

pub proof fn text_ends_between_chars(text: [u8]) {
  claim is_between_chars(text, 0), is_between_chars(text, text.size)
}

// All of a character's bytes are a letter's, or none are.
pub proof fn whole_char(text: [u8], at: Int) {
  require 0 <= at < text.size

  spec start = char_start(text, at)
  spec end = start + char_size(text, start)
  claim 0 <= start <= at < end <= text.size, char_start(text, end) == end
  claim is_letter(text, at) == (spelling(char_from(text, start)).size > 0)
  claim every byte in start..end {
    char_start(text, byte) == start and is_letter(text, byte) == is_letter(text, at)
  }
}

// A run of letters' bytes can only start or end between two characters.
pub proof fn edge_of_letters(text: [u8], at: Int) {
  require is_letter(text, at - 1) != is_letter(text, at)
  claim is_between_chars(text, at)
}

pub proof fn decodes(text: [u8], at: Size) {
  require at < text.size
  claim alphabet.char_at(text, at).0 == char_from(text, at)
  claim alphabet.char_at(text, at).1 == char_size(text, at)
}

pub proof fn ascii_stands_alone(text: [u8], at: Int) {
  require 0 <= at < text.size, text[at] < 0x80
  claim char_start(text, at) == at, char_size(text, at) == 1, char_start(text, at + 1) == at + 1
  claim char_from(text, at) == Char(text[at])
}

pub spec fn is_ascii_letter(byte: u8) -> Bool { byte is 'a'..='z' | 'A'..='Z' | '0'..='9' }

pub spec fn ascii_letter(byte: u8) -> Letter {
  if byte is 'a'..='z' {
    byte - 'a'
  } else if byte is 'A'..='Z' {
    byte - 'A'
  } else {
    packing.foreign
  }
}

// Stands alone, for README.md: which ASCII characters are letters, and what they spell.
pub proof fn ascii_spelling(byte: u8) {
  require byte < 0x80
  claim spelling(Char(byte)).size == if is_ascii_letter(byte) { 1 } else { 0 }
  claim if is_ascii_letter(byte) { spelling(Char(byte))[0] == ascii_letter(byte) }
}

pub proof fn ascii_byte(text: [u8], at: Int) {
  require 0 <= at < text.size, text[at] < 0x80
  claim char_start(text, at) == at, char_size(text, at) == 1, char_start(text, at + 1) == at + 1
  claim is_letter(text, at) == is_ascii_letter(text[at])
  claim if is_letter(text, at) { spelling(char_from(text, at)) == [ascii_letter(text[at])] }

  ascii_stands_alone(text, at)
}

pub proof fn line_feeds(text: [u8], at: Int) {
  require 0 <= at < text.size
  claim (char_starting(text, at) == '\n') == (text[at] == '\n')
}

// How things stand after the characters that start before this offset.
pub spec fn reading_to(text: [u8], end: Int) -> Reading {
  opaque
  Reading {}.after(chars_of(text)[..end.clamp(0, text.size)])
}

// How many letters those characters spell.
pub spec fn rank(text: [u8], end: Int) -> Int { reading_to(text, end).letters.size }

pub spec fn spelled(text: [u8]) -> [Letter] {
  opaque

  claim result.size == letters_of(text).size
  claim every i in 0..result.size { result[i] == letters_of(text)[i].letter }

  letters_of(text).map(each => each.letter)
}

pub proof fn reading_ends(text: [u8]) {
  claim reading_to(text, 0) == Reading {}, reading_to(text, text.size) == reading_of(text)
}

pub proof fn reads_on(text: [u8], at: Int) {
  require 0 <= at < text.size
  claim reading_to(text, at + 1) == reading_to(text, at).step(char_starting(text, at))
}

pub proof fn rank_steps(text: [u8], at: Int) {
  require 0 <= at < text.size
  claim rank(text, at + 1)
    == rank(text, at) + if starts_letter(text, at) { spelling(char_from(text, at)).size } else { 0 }
  claim if starts_letter(text, at) { rank(text, at + 1) > rank(text, at) }
}

pub proof fn rank_grows(text: [u8], start: Int, end: Int) {
  require 0 <= start <= end <= text.size
  decreases end - start
  claim rank(text, start) <= rank(text, end)
  claim every i in 0..rank(text, start) {
    reading_to(text, start).letters[i] == reading_to(text, end).letters[i]
  }

  if start < end { rank_grows(text, start, end - 1) }
}

pub proof fn ranks_are_ordered(text: [u8], a: Int, b: Int) {
  require 0 <= a <= text.size, 0 <= b <= text.size
  claim if a <= b { rank(text, a) <= rank(text, b) } else { rank(text, b) <= rank(text, a) }
  claim rank(text, a) <= letters_of(text).size, rank(text, b) <= letters_of(text).size

  rank_grows(text, min(a, b), max(a, b))
  rank_grows(text, max(a, b), text.size)
}

pub proof fn no_letter_starts(text: [u8], start: Int, end: Int) {
  require 0 <= start <= end <= text.size, every at in start..end { not starts_letter(text, at) }
  decreases end - start
  claim rank(text, start) == rank(text, end)

  if start < end { no_letter_starts(text, start, end - 1) }
}

// The letters that the character at this offset adds to the text's.
pub proof fn letter_at(text: [u8], at: Int) {
  require starts_letter(text, at)

  spec before = reading_to(text, at)
  spec char = char_from(text, at)
  spec end = at + char_size(text, at)
  claim ends_letter(text, end), end <= text.size, char_start(text, end - 1) == at
  claim rank(text, at) < rank(text, end) <= letters_of(text).size
  claim rank(text, end) == rank(text, at + 1),
    rank(text, end) == rank(text, at) + spelling(char).size
  claim every i in rank(text, at)..rank(text, end) {
    letters_of(text)[i]
      == book_letters(char, before.joint, before.gap, before.spot)[i - rank(text, at)]
  }

  reads_on(text, at)
  no_letter_starts(text, at + 1, end)
  rank_grows(text, at + 1, text.size)
}

// Where the character that spells the text's letter `i` starts.
pub spec fn offset_of(text: [u8], i: Int) -> Int {
  opaque
  last_with_rank(text, i, text.size)
}

spec fn last_with_rank(text: [u8], i: Int, at: Int) -> Int {
  claim if at >= 0 { 0 <= result <= at }
  claim result == at or rank(text, result + 1) > i
  claim result <= 0 or rank(text, result) <= i

  if at <= 0 or rank(text, at) <= i { at } else { last_with_rank(text, i, at - 1) }
}

pub proof fn letter_has_offset(text: [u8], i: Int) {
  require 0 <= i < letters_of(text).size

  spec at = offset_of(text, i)
  claim starts_letter(text, at), rank(text, at) <= i < rank(text, at + 1)

  prove 0 <= at < text.size and rank(text, at) <= i < rank(text, at + 1)
}

pub proof fn offset_is(text: [u8], i: Int, at: Int) {
  require 0 <= at < text.size, rank(text, at) <= i < rank(text, at + 1)
  claim offset_of(text, i) == at, i < letters_of(text).size

  ranks_are_ordered(text, at + 1, offset_of(text, i))
}

// Whether the bytes `start..end` run from a letter through a letter, and spell an anagram.
pub spec fn is_anagram(text: [u8], answer: [Letter], start: Int, end: Int) -> Bool {
  opaque

  claim if result {
    0 <= start < end <= text.size and starts_letter(text, start) and ends_letter(text, end)
  }

  claim if result {
    rank(text, end) == rank(text, start) + answer.size <= spelled(text).size
  }

  starts_letter(text, start)
    and ends_letter(text, end)
    and start < end
    and rank(text, end) == rank(text, start) + answer.size <= spelled(text).size
    and is_permutation(spelled(text)[rank(text, start)..rank(text, end)], answer)
}

// Whether they have no letter right next to them either, as is true of any run of whole words.
pub spec fn is_lone_anagram(text: [u8], answer: [Letter], start: Int, end: Int) -> Bool {
  is_anagram(text, answer, start, end)
    and not is_letter(text, start - 1)
    and not is_letter(text, end)
}

// Whether the text's letter `i` is the first of its character's, or is just past the last letter.
pub spec fn starts_char(text: [u8], i: Int) -> Bool {
  opaque
  i == letters_of(text).size
    or 0 <= i < letters_of(text).size and rank(text, offset_of(text, i)) == i
}

pub proof fn rank_starts_char(text: [u8], at: Int) {
  require 0 <= at <= text.size
  claim starts_char(text, rank(text, at))

  ranks_are_ordered(text, at, at)
  if rank(text, at) < letters_of(text).size {
    spec offset = offset_of(text, rank(text, at))
    ranks_are_ordered(text, at, offset)
    ranks_are_ordered(text, at, offset + 1)
  }
}

pub proof fn neighbours(text: [u8], i: Int) {
  require 0 < i < letters_of(text).size
  claim starts_char(text, i) == (offset_of(text, i - 1) != offset_of(text, i))

  if rank(text, offset_of(text, i)) < i { offset_is(text, i - 1, offset_of(text, i)) }
}

// Where the character that spells the letter `i` ends.
pub spec fn end_of(text: [u8], i: Int) -> Int {
  offset_of(text, i) + char_size(text, offset_of(text, i))
}

pub proof fn first_letter(text: [u8], start: Int) {
  require starts_letter(text, start)
  claim offset_of(text, rank(text, start)) == start, rank(text, start) < letters_of(text).size

  offset_is(text, rank(text, start), start)
}

pub proof fn last_letter(text: [u8], end: Int) {
  require ends_letter(text, end)
  claim 0 < rank(text, end) <= letters_of(text).size, end_of(text, rank(text, end) - 1) == end

  spec start = char_start(text, end - 1)
  letter_at(text, start)
  offset_is(text, rank(text, end) - 1, start)
}

// The letters `first..end` are whole characters, and so have a span of bytes.
pub proof fn letters_have_span(text: [u8], answer: [Letter], first: Int, end: Int) {
  require 0 <= first < end <= letters_of(text).size, end == first + answer.size
  require starts_char(text, first), starts_char(text, end)
  require is_permutation(spelled(text)[first..end], answer)
  claim is_anagram(text, answer, offset_of(text, first), end_of(text, end - 1))
  claim rank(text, offset_of(text, first)) == first

  spec last = offset_of(text, end - 1)
  letter_has_offset(text, first)
  letter_at(text, last)
  if rank(text, last + 1) > end { offset_is(text, end, last) }
  ranks_are_ordered(text, offset_of(text, first), end_of(text, end - 1))
}

// Between characters, an offset is before a letter's end just when its rank is.
pub proof fn before_end_of_letter(text: [u8], at: Int, end: Int) {
  require is_between_chars(text, at), ends_letter(text, end)
  claim (at < end) == (rank(text, at) < rank(text, end))

  spec start = char_start(text, end - 1)
  letter_at(text, start)
  ranks_are_ordered(text, at, start)
  ranks_are_ordered(text, at, end)
}

pub proof fn after_start_of_letter(text: [u8], at: Int, start: Int) {
  require 0 <= at <= text.size, starts_letter(text, start)
  claim (start < at) == (rank(text, start) < rank(text, at))

  ranks_are_ordered(text, at, start)
  ranks_are_ordered(text, at, start + 1)
}

pub proof fn anagram_has_only_the_answer(
  text: [u8],
  answer: [Letter],
  start: Int,
  end: Int,
  at: Int,
) {
  require is_anagram(text, answer, start, end), start <= at < end
  claim every letter in spelling_around(text, at) { answer.has(letter) }

  spec char = char_start(text, at)
  if is_letter(text, at) {
    letter_at(text, char)
    ranks_are_ordered(text, start, char)
    ranks_are_ordered(text, char + 1, end)
    prove every k, letter in spelling_around(text, at) { answer.has(letter) } by {
      prove spelled(text)[rank(text, char) + k] == letter
    }
  }
}

pub proof fn anagram_has_all_the_answer(
  text: [u8],
  answer: [Letter],
  start: Int,
  end: Int,
  letter: Letter,
) {
  require is_anagram(text, answer, start, end), answer.has(letter)
  claim any at in start..end { spelling_around(text, at).has(letter) }

  spec window = spelled(text)[rank(text, start)..rank(text, end)]
  prove is_permutation(window, answer)
  prove window.has(letter)
  if window.find(letter) is some(k) {
    spec i = rank(text, start) + k
    spec at = offset_of(text, i)
    letter_has_offset(text, i)
    letter_at(text, at)
    ranks_are_ordered(text, start, at + 1)
    ranks_are_ordered(text, end, at)
    prove spelled(text)[i] == letter
    prove spelling_around(text, at)[i - rank(text, at)] == letter
    prove start <= at < end and spelling_around(text, at).has(letter)
  }
}

// Whether a letter at this offset would start a word.
pub spec fn is_parted(text: [u8], at: Int) -> Bool { reading_to(text, at).joint is :nothing }

proof fn later_bytes_add_nothing(text: [u8], start: Int, end: Int) {
  require 0 <= start <= end <= text.size, every at in start..end { char_start(text, at) != at }
  decreases end - start
  claim reading_to(text, start) == reading_to(text, end)

  if start < end { later_bytes_add_nothing(text, start, end - 1) }
}

pub proof fn reads_char_before(text: [u8], end: Int) {
  require is_between_chars(text, end), end > 0

  spec start = char_start(text, end - 1)
  claim is_between_chars(text, start), start + char_size(text, start) == end
  claim reading_to(text, end) == reading_to(text, start).step(char_from(text, start))
  claim is_letter(text, end - 1) == is_letter(text, start)
  claim is_letter(text, start) == (reading_to(text, end).letters.size > rank(text, start))
  claim if is_letter(text, start) { reading_to(text, end).joint is :letter }

  later_bytes_add_nothing(text, start + 1, end)
}

// A find has no letter right next to it.
pub proof fn find_is_lone(text: [u8], answer: [Letter], first: Int) {
  require is_find(letters_of(text), answer, first)

  spec start = offset_of(text, first)
  spec end = end_of(text, first + answer.size - 1)
  claim is_lone_anagram(text, answer, start, end), rank(text, start) == first

  spec after = first + answer.size
  if after < letters_of(text).size { word_start(text, after) }
  spelled_part(text, first, after)
  letters_have_span(text, answer, first, after)
  if start > 0 { reads_char_before(text, start) }
  if is_letter(text, end) {
    first_letter(text, end)
    reads_char_before(text, end)
  }
}

proof fn word_start(text: [u8], i: Int) {
  require 0 <= i < letters_of(text).size, letters_of(text)[i].starts_word
  claim starts_char(text, i), is_parted(text, offset_of(text, i))

  letter_has_offset(text, i)
  letter_at(text, offset_of(text, i))
}

proof fn spelled_part(text: [u8], first: Int, end: Int) {
  require 0 <= first <= end <= letters_of(text).size
  claim letters_of(text)[first..end].map(each => each.letter) == spelled(text)[first..end]
}

// An anagram is a find just when a word starts with it, and another with the `next` letter.
pub proof fn anagram_is_find(text: [u8], answer: [Letter], start: Int, end: Int, next: Int) {
  require is_anagram(text, answer, start, end), rank(text, next) == rank(text, end)
  require next == text.size or starts_letter(text, next)
  claim is_find(letters_of(text), answer, rank(text, start))
    == (is_parted(text, start) and (next == text.size or is_parted(text, next)))

  letter_at(text, start)
  ranks_are_ordered(text, start + 1, end)
  if next < text.size { letter_at(text, next) }

  spelled_part(text, rank(text, start), rank(text, end))
}
