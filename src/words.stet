// Spells a phrase as a digest compares it: its words in capitals A to Z, one space apart.

import ./alphabet
import ./packing { Letter }
import ./passage { Passage }
import ./sieve { Span }

// Replaces `words` with the phrase's. They're read from the passage, since a quote may cut a gap
// short before the character that parts two words.
pub fn spell(passage: Passage, phrase: Span, edit words: List<u8>) {
  words.clear()
  var at = phrase.start
  while at < phrase.end {
    (char, size) = alphabet.char_at(passage.text(), at)
    match alphabet.role(char) {
      :letter(letter) => words.push(capital(letter))
      :ligature(letters) => for letter in letters { words.push(capital(letter)) }
      :apostrophe | :invisible | :space | :punctuation => panic("the survey found a letter here")
    }

    if at + size == phrase.end { return }  // This saves looking for a letter after the phrase.
    next = passage.next_letter(at + size)
    if at + size < next < phrase.end and passage.is_boundary(next) { words.push(' ') }
    at = next
  }
}

inline fn capital(letter: Letter) -> u8 { 'A' + letter }
