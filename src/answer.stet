// An answer, as its letters to search for and as its words, or why it's refused.

import ./alphabet
import ./packing { Packing, Unpackable, available_bits }
import ./passage { Passage }
import ./sieve { Span }
import ./survey { Interest }
import ./words

pub type Answer { pub readonly packing: Packing, pub readonly words: List<u8> }

pub type Refusal = unpackable(Unpackable) | ampersand

pub Refusal is Shown {
  fn text(self) -> Text {
    match self {
      :unpackable(:no_letters) => "the answer has no letters"
      :unpackable(:foreign_letter) =>
        "the answer has a digit, or a letter that can't be spelled in A to Z"
      :unpackable(:too_wide(bits)) =>
        "the answer is too long: its counts take {bits} bits, and only {available_bits} fit"
      :ampersand => "the answer has an &, so spell it out"
    }
  }
}

// The answer is read as a book is, or an accented letter that isn't in UTF-8 would be left out.
pub fn Answer.new(typed: [u8]) -> Answer fails Refusal {
  // It's accepted just when its letters can be packed, and no & stands for more of them.
  claim succeeds == (Packing.new returned _ and not typed.has('&'))

  // Anything that's wrong with its letters is given as the reason first.
  claim if fails :ampersand { Packing.new returned _ }

  var text = ""
  alphabet.decode(typed, edit text)
  packing = Packing.new(alphabet.letters_of(text)) catch why { fail :unpackable(why) }
  if typed.has('&') { fail :ampersand }

  var passage = Passage.new(Interest.new(packing.answer)), spelled = List<u8>()
  passage.add(text)
  passage.finish()
  words.spell(passage, Span { start: passage.next_letter(0), end: passage.size }, edit spelled)
  Answer { packing, words: spelled }
}

// Takes a find's words. They give the answer away if they have its letters in its own order, or are
// its words in any order.
pub fn Answer.is_given_away_by(self, found: [u8]) -> Bool {
  have_same_letters(found, @words) or have_same_words(found, @words)
}

fn have_same_letters(a: [u8], b: [u8]) -> Bool {
  a.filter(byte => byte != ' ') == b.filter(byte => byte != ' ')
}

fn have_same_words(a: [u8], b: [u8]) -> Bool {
  a.size == b.size and a.split(' ').list().sorted() == b.split(' ').list().sorted()
}
