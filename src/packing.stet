// Finds the anagrams of an answer in a row of letters, by sliding a window along them.
//
// The window's letter counts lie side by side in one 64-bit integer. Each letter of the answer has
// a field just wide enough for the answer's own count of it, and no other letter has a field. For
// BANANA, that's:
//
//     N  B  A
//     10 1  11
//
// A window with four As overflows into the field for B, and that's harmless. A carry trades two or
// more letters for one, so any other way to reach the answer's total takes more letters than the
// answer has, and the window has no more. A carry out of the top bit trades them for none.

part proofs/packing

must not panic

// A to Z are 0 to 25.
pub type Letter = u8 where it <= foreign

// Stands for anything else that can be part of a word, such as a digit or a Greek letter.
pub const foreign: u8 = 26

pub const available_bits = 64

// Why a row of letters can't be packed.
pub type Unpackable = no_letters | foreign_letter | too_wide(bits: Int)

pub type Packing {
  pub readonly answer: List<Letter>,
  weights: [u64; foreign + 1],  // The lowest bit of each letter's field, or 0 if it has no field.
}
  claim can_hold(@answer)
  claim every letter in 0..=foreign { @weights[letter] == weight(@answer, letter) }

pub fn Packing.new(answer: [Letter]) -> Packing fails Unpackable {
  // An answer is refused exactly when it can't be held, and is otherwise kept whole.
  claim succeeds == can_hold(answer)
  claim if succeeds { result.answer == answer }

  // No crossword's answer is refused for its length.
  claim if 1 <= answer.size <= 77 and not answer.has(foreign) { succeeds }

  proof fields_are_narrow(answer, foreign)
  if answer.is_empty() { fail :no_letters }
  if answer.has(foreign) { fail :foreign_letter }

  var weights = [u64(0); foreign + 1], bits = 0
  for letter in 0..foreign {
    invariant bits == field_start(answer, letter)
    invariant if bits <= available_bits {
      every done in 0..letter { weights[done] == weight(answer, done) }
    }

    width = u64(answer.count(each => each == letter)).bit_width()
    if width > 0 and bits < available_bits { weights[letter] = u64(1) << bits }
    bits += width
  }

  if bits > available_bits { fail :too_wide(bits) }
  Packing { answer, weights }
}

// Returns where each anagram of the answer starts, in order.
pub fn Packing.anagram_starts(self, letters: [Letter]) -> List<Size> {
  // These are exactly the windows that sorting would find, each once.
  claim every at in result { at + @answer.size <= letters.size }
  claim every at in 0..=letters.size - @answer.size {
    result.has(at) == is_permutation(letters[at..at + @answer.size], @answer)
  }

  claim every i in 1..result.size { result[i - 1] < result[i] }

  var starts = List<Size>()
  size = @answer.size
  if letters.size < size { return starts }

  target = @pack(@answer)
  var counts = @pack(letters[..size])
  proof overflow_is_harmless(@answer, letters[..size])
  if counts == target { starts.push(0) }
  for at in 0..letters.size - size {
    // `counts` is always what packing the window afresh would give.
    invariant counts == packed(@answer, letters[at..at + size])
    invariant every start in starts { start <= at }
    invariant every start in 0..=at {
      starts.has(start) == is_permutation(letters[start..start + size], @answer)
    }

    proof one_step(
      @answer,
      letters,
      at,
      counts,
      @weights[letters[at + size]],
      @weights[letters[at]],
    )
    counts = counts +% @weights[letters[at + size]] -% @weights[letters[at]]
    if counts == target { starts.push(at + 1) }
  }

  starts
}

fn Packing.pack(self, letters: [Letter]) -> u64 {
  claim result == packed(@answer, letters)

  var counts = u64(0)
  for letter in letters { counts = counts +% @weights[letter] }
  counts
}

spec fn can_hold(answer: [Letter]) -> Bool {
  answer.size > 0 and not answer.has(foreign) and field_start(answer, foreign) <= available_bits
}

spec fn count(letters: [Letter], letter: Int) -> Int { letters.count(each => each == letter) }

// How many bits it takes to write n.
spec fn bits_for(n: Int) -> Int {
  claim result >= 0, (result == 0) == (n <= 0)
  claim n < 1 << result
  claim if n > 0 { 1 << (result - 1) <= n }

  if n <= 0 { 0 } else { 1 + bits_for(n / 2) }
}

// How many bits the fields of the earlier letters take.
spec fn field_start(answer: [Letter], letter: Int) -> Int {
  claim result >= 0

  if letter <= 0 {
    0
  } else {
    field_start(answer, letter - 1) + bits_for(count(answer, letter - 1))
  }
}

spec fn weight(answer: [Letter], letter: Int) -> Int {
  if count(answer, letter) == 0 { 0 } else { 1 << field_start(answer, letter) }
}

// The letters' counts in the answer's fields, with every carry, and without those that left the
// top.
spec fn packed(answer: [Letter], letters: [Letter]) -> Int {
  letters.sum(letter => weight(answer, letter)) % (1 << available_bits)
}
