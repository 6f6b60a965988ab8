// Finds the anagrams of an answer in a row of letters, by sliding a window along them.
//
// The window's letter counts lie side by side in one 64-bit integer. Each letter of the answer has
// a field just wide enough for the answer's own count of it, and no other letter has a field. For
// BANANA, that's:
//
//     N  B  A
//     10 1  11
//
// A window with four As overflows into the field for B, and that's harmless. A carry trades two or
// more letters for one, so any other way to reach the answer's total takes more letters than the
// answer has, and the window has no more. A carry out of the top bit trades them for none.

// A to Z are 0 to 25.
pub type Letter = u8 where it <= foreign

// Stands for anything else that can be part of a word, such as a digit or a Greek letter.
pub const foreign: u8 = 26

pub const available_bits = 64

pub type Refusal = no_letters | foreign_letter | too_wide(bits: Int)

pub type Packing {
  pub readonly answer: List<Letter>,
  weights: [u64; foreign + 1],  // The lowest bit of each letter's field, or 0 if it has no field.
}

pub fn Packing.new(answer: [Letter]) -> Packing fails Refusal {
  if answer.is_empty() { fail :no_letters }
  if answer.has(foreign) { fail :foreign_letter }

  var weights = [u64(0); foreign + 1], bits = 0
  for letter in 0..foreign {
    width = u64(answer.count(each => each == letter)).bit_width()
    if width > 0 and bits < available_bits { weights[letter] = u64(1) << bits }
    bits += width
  }

  if bits > available_bits { fail :too_wide(bits) }
  Packing { answer, weights }
}

// Returns where each anagram of the answer starts, in order.
pub fn Packing.anagram_starts(self, letters: [Letter]) -> List<Size> {
  var starts = List<Size>()
  size = @answer.size
  if letters.size < size { return starts }

  target = @pack(@answer)
  var counts = @pack(letters[..size])
  if counts == target { starts.push(0) }
  for at in 0..letters.size - size {
    counts = counts +% @weights[letters[at + size]] -% @weights[letters[at]]
    if counts == target { starts.push(at + 1) }
  }

  starts
}

fn Packing.pack(self, letters: [Letter]) -> u64 {
  var counts = u64(0)
  for letter in letters { counts = counts +% @weights[letter] }
  counts
}
