// What a book says, and what a find is. The claims about the search are stated in these terms.
//
// None of this is built into the program. It reads a whole book from its first byte to its last, a
// character at a time, and shares nothing with the search but src/alphabet.stet.

part proofs/reading, proofs/cuts, proofs/stops, proofs/apostrophes

import ./alphabet { Role }
import ./packing { Letter }
import ./place { Place }

// The place of every find in the book, in order. With `unbroken_only`, that's less the broken ones.
pub spec fn finds_in(book: [u8], answer: [Letter], unbroken_only: Bool) -> [Spot] {
  finds_before(letters_of(book), answer, unbroken_only, letters_of(book).size)
}

// The same, for those that start before the letter `end`.
pub spec fn finds_before(
  letters: [BookLetter],
  answer: [Letter],
  unbroken_only: Bool,
  end: Int,
) -> [Spot] {
  opaque
  if end <= 0 { return [] }
  first = end - 1
  earlier = finds_before(letters, answer, unbroken_only, first)
  is_left_out = unbroken_only and is_broken(letters, first, first + answer.size)
  if is_find(letters, answer, first) and not is_left_out {
    earlier + [letters[first].spot]
  } else {
    earlier
  }
}

// Whether the answer's letters, in some order, are a run of whole words from the letter `first` on.
pub spec fn is_find(letters: [BookLetter], answer: [Letter], first: Int) -> Bool {
  opaque

  claim if result { 0 <= first < first + answer.size <= letters.size }

  end = first + answer.size
  0 <= first < end <= letters.size
    and letters[first].starts_word
    and (end == letters.size or letters[end].starts_word)
    and is_permutation(letters[first..end].map(each => each.letter), answer)
}

// Whether there's a stop or a paragraph break between any two of the letters `first..end`.
pub spec fn is_broken(letters: [BookLetter], first: Int, end: Int) -> Bool {
  opaque
  any i in max(first + 1, 0)..min(end, letters.size) { letters[i].follows_break }
}

pub spec data BookLetter { letter: Letter, starts_word: Bool, follows_break: Bool, spot: Spot }

// What there has been since the last letter.
pub spec data Gap { has_stop: Bool = false, line_feeds: Int = 0 } where line_feeds >= 0

pub spec fn Gap.after(self, char: Char) -> Gap {
  Gap {
    has_stop: @has_stop or char is '.' | '!' | '?' | ';' | ':' | '\u{2026}',
    line_feeds: @line_feeds + if char == '\n' { 1 } else { 0 },
  }
}

pub spec fn Gap.is_break(self) -> Bool { @has_stop or @line_feeds >= 2 }

// A place, in a book of any size.
pub spec data Spot { line: Int = 1, column: Int = 1 }

pub spec fn spot_of(place: Place) -> Spot { Spot { line: place.line, column: place.column } }

pub spec fn Spot.after(self, char: Char) -> Spot {
  if char == '\n' { Spot { line: @line + 1 } } else { Spot { line: @line, column: @column + 1 } }
}

// What the next letter would be joined to. It starts a word if that's nothing.
pub spec type Joint = nothing | letter | apostrophe

pub spec fn Joint.after(self, char: Char) -> Joint {
  match role_of(char) {
    :letter(_) | :ligature(_) => :letter
    :apostrophe => if self is :letter { :apostrophe } else { :nothing }
    :invisible => self
    :space | :punctuation => :nothing
  }
}

// The letters so far, and how things stand after the last character.
pub spec data Reading {
  letters: List<BookLetter> = [],
  joint: Joint = :nothing,
  gap: Gap = Gap {},
  spot: Spot = Spot {},
}

pub spec fn letters_of(text: [u8]) -> [BookLetter] { reading_of(text).letters }

pub spec fn reading_of(text: [u8]) -> Reading {
  opaque
  Reading {}.after(chars_of(text))
}

pub spec fn Reading.after(self, chars: [Char?]) -> Reading {
  opaque
  if chars.size == 0 { self } else { @after(chars[..chars.size - 1]).step(chars[chars.size - 1]) }
}

pub spec fn Reading.step(self, next: Char?) -> Reading {
  char = next else return self
  Reading {
    letters: @letters + book_letters(char, @joint, @gap, @spot),
    joint: @joint.after(char),
    gap: if spelling(char).size > 0 { Gap {} } else { @gap.after(char) },
    spot: @spot.after(char),
  }
}

// A ligature's letters all have its place, and only the first can start a word or follow a break.
pub spec fn book_letters(char: Char, joint: Joint, gap: Gap, spot: Spot) -> [BookLetter] {
  opaque

  claim result.size == spelling(char).size
  claim every k in 0..result.size {
    result[k] == BookLetter {
      letter: spelling(char)[k],
      starts_word: k == 0 and joint is :nothing,
      follows_break: k == 0 and gap.is_break(),
      spot,
    }
  }

  range_list(0, spelling(char).size).map(k => {
    BookLetter {
      letter: spelling(char)[k],
      starts_word: k == 0 and joint is :nothing,
      follows_break: k == 0 and gap.is_break(),
      spot,
    }
  })
}

pub spec fn spelling(char: Char) -> [Letter] {
  match role_of(char) {
    :letter(letter) => [letter]
    :ligature(letters) => letters
    :apostrophe | :invisible | :space | :punctuation => []
  }
}

pub spec fn role_of(char: Char) -> Role {
  opaque
  alphabet.role(char)
}

// For each byte, the character that starts there, or none if it's a later byte of one.
pub spec fn chars_of(text: [u8]) -> [Char?] {
  opaque

  claim result.size == text.size

  range_list(0, text.size).map(at => char_starting(text, at))
}

pub spec fn char_starting(text: [u8], at: Int) -> Char? {
  if char_start(text, at) == at { char_from(text, at) } else { none }
}

// Where the character that has this byte starts. `chars_follow_on` shows that they tile the text.
pub spec fn char_start(text: [u8], at: Int) -> Int {
  opaque

  claim at - 3 <= result <= at, result >= 0 or result == at

  if char_size(text, at - 1) > 1 { return at - 1 }
  if char_size(text, at - 2) > 2 { return at - 2 }
  if char_size(text, at - 3) > 3 { at - 3 } else { at }
}

// A byte that doesn't start a whole character of UTF-8 is a character by itself.
pub spec fn char_size(text: [u8], at: Int) -> Int {
  opaque

  claim 1 <= result <= 4, result == 1 or 0 <= at <= text.size - result

  if 0 <= at < text.size and utf8_whole(text, at) { utf8_width(text[at]) } else { 1 }
}

pub spec fn char_from(text: [u8], at: Int) -> Char {
  opaque
  if 0 <= at < text.size { alphabet.char_at(text[at..at + char_size(text, at)], 0).0 } else { ' ' }
}
