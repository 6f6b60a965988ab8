// What an apostrophe does in a book's own bytes, as a check on src/alphabet.stet.

part of reading

spec fn is_apostrophe(char: Char) -> Bool {
  char is '\u{27}' | '\u{60}' | '\u{b4}' | '\u{2bc}' | '\u{2018}' | '\u{2019}'
}

// Stands alone, for README.md: no find starts or ends at an apostrophe that has a letter on each
// side.
pub proof fn apostrophe_keeps_word_whole(book: [u8], at: Int, answer: [Letter]) {
  require is_apostrophe(char_from(book, at))
  require ends_letter(book, at), starts_letter(book, at + char_size(book, at))
  claim not is_find(letters_of(book), answer, rank(book, at))
  claim not is_find(letters_of(book), answer, rank(book, at) - answer.size)

  spec next = at + char_size(book, at)
  has_apostrophe_role(char_from(book, at))
  reads_char_before(book, at)
  reads_char_before(book, next)
  letter_at(book, next)
}

// Stands alone, for README.md: swapping one kind for another changes no find, and no find's place.
pub proof fn apostrophes_are_alike(
  front: [u8],
  one: Char,
  other: Char,
  rest: [u8],
  answer: [Letter],
  unbroken_only: Bool,
) {
  require is_apostrophe(one), is_apostrophe(other)
  claim finds_in(front + utf8_of(Int(one)) + rest, answer, unbroken_only)
    == finds_in(front + utf8_of(Int(other)) + rest, answer, unbroken_only)

  reads_around(front, one, rest)
  reads_around(front, other, rest)
  has_apostrophe_role(one)
  has_apostrophe_role(other)
}

proof fn has_apostrophe_role(char: Char) {
  require is_apostrophe(char)
  claim role_of(char) is :apostrophe
}

proof fn reads_around(front: [u8], char: Char, rest: [u8]) {
  spec bytes = utf8_of(Int(char))
  claim reading_of(front + bytes + rest) == reading_of(front).step(char).after(chars_of(rest))

  // No bytes run into a whole character or on from it, so the three parts can be read apart.
  whole_char_is_firm(front, char, rest)
  whole_char_is_firm(front, char, [])  // The same goes with nothing after it.
  spec longer = front + bytes
  reads_joined(longer, rest)
  firm_is_between(longer, front.size)
  reads_char(reading_of(front), char, bytes.size)
}

proof fn reads_char(reading: Reading, char: Char, end: Int) {
  spec bytes = utf8_of(Int(char))

  require 0 < end <= bytes.size
  decreases end

  claim reading.after(chars_of(bytes)[..end]) == reading.step(char)

  prove char_size(bytes, 0) == bytes.size and char_start(bytes, 0) == 0
  prove char_from(bytes, 0) == char
  reads_one_more(reading, bytes, end - 1)
  if end > 1 { reads_char(reading, char, end - 1) }
}
