// Why a count that overflows can't create or hide a match.

part of packing

proof fn overflow_is_harmless(answer: [Letter], window: [Letter]) {
  require can_hold(answer), window.size == answer.size
  claim (packed(answer, window) == packed(answer, answer)) == is_permutation(window, answer)

  if is_permutation(window, answer) {
    // No match is hidden, since a sum doesn't depend on its order.
    permutation_sum(window, answer, letter => weight(answer, letter))
  } else if packed(answer, window) == packed(answer, answer) {
    equal_totals_have_equal_counts(answer, window)
    equal_counts_are_anagrams(answer, window)
  }
}

proof fn equal_totals_have_equal_counts(answer: [Letter], window: [Letter]) {
  require can_hold(answer), window.size == answer.size
  require packed(answer, window) == packed(answer, answer)
  claim every letter in 0..foreign { extra(answer, window, letter) == 0 }

  extras_are_the_difference(answer, window, 0)
  prove total_from(answer, window, 0) == window.sum(letter => weight(answer, letter))
  prove total_from(answer, answer, 0) == answer.sum(letter => weight(answer, letter))
  extras_add_up(answer, window, 0)
  prove held_from(answer, answer, 0) == answer.size
  carries_cost_letters(
    answer,
    window,
    0,
    0,
    packed_extras(answer, window, 0) / (1 << available_bits),
  )
}

proof fn equal_counts_are_anagrams(answer: [Letter], window: [Letter]) {
  require can_hold(answer), window.size == answer.size
  require every letter in 0..foreign { extra(answer, window, letter) == 0 }
  claim is_permutation(window, answer)

  extras_add_up(answer, window, 0)
  prove held_from(answer, answer, 0) == answer.size
  prove every letter in window + answer { window.count_of(letter) == answer.count_of(letter) } by {
    count_is_count_of(window, letter)
  }
}

// One addition and one subtraction move the window on, even if either wraps.
proof fn one_step(
  answer: [Letter],
  letters: [Letter],
  at: Int,
  counts: u64,
  entering: u64,
  leaving: u64,
) {
  require 0 <= at, at + answer.size < letters.size
  require counts == packed(answer, letters[at..at + answer.size])
  require entering == weight(answer, letters[at + answer.size]),
    leaving == weight(answer, letters[at])
  claim counts +% entering -% leaving == packed(answer, letters[at + 1..at + 1 + answer.size])

  // The two windows share all but the letter that leaves and the one that enters.
  sum_slides(letters, at, at + answer.size, letter => weight(answer, letter))
}

// The heart of it. Suppose that the fields from `letter` up look right, given a carry from below
// and some `wraps` out of the top. Then they hold at least as many letters as the answer's do, and
// more unless every count really is right.
proof fn carries_cost_letters(
  answer: [Letter],
  window: [Letter],
  letter: Int,
  carry: Int,
  wraps: Int,
) {
  require 0 <= letter <= foreign, carry >= 0
  require field_start(answer, letter) <= available_bits,
    field_start(answer, foreign) <= available_bits
  require carry + packed_extras(answer, window, letter)
    == wraps * (1 << (available_bits - field_start(answer, letter)))
  decreases foreign - letter
  claim carry + extra_letters(answer, window, letter) >= 0
  claim if carry == 0 and extra_letters(answer, window, letter) == 0 {
    every later in letter..foreign { extra(answer, window, later) == 0 }
  }

  if letter < foreign {
    width = bits_for(count(answer, letter))
    bits_above = available_bits - field_start(answer, letter + 1)
    carry_out = wraps * (1 << bits_above) - packed_extras(answer, window, letter + 1)

    // The field looks right, so whatever it has too much of was carried out of it.
    prove carry + extra(answer, window, letter) == (1 << width) * carry_out

    // That carry cost letters, and the fields above can't win them back.
    one_field(1 << width, carry + extra(answer, window, letter), carry_out)
    carries_cost_letters(answer, window, letter + 1, carry_out, wraps)
  }
}

// A field never borrows, and each carry out of one that has any bits takes more than one letter.
proof fn one_field(radix: Int, extra_count: Int, carry_out: Int) {
  require radix >= 1, extra_count > -radix, extra_count == radix * carry_out
  claim 0 <= carry_out <= extra_count
  claim if radix > 1 and carry_out > 0 { carry_out < extra_count }
}

// How many more of a letter the window has than the answer. It's 0 for a letter with no field.
spec fn extra(answer: [Letter], window: [Letter], letter: Int) -> Int {
  if count(answer, letter) == 0 { 0 } else { count(window, letter) - count(answer, letter) }
}

// The extras from `letter` up, added together.
spec fn extra_letters(answer: [Letter], window: [Letter], letter: Int) -> Int {
  decreases foreign - letter

  if letter >= foreign { return 0 }
  extra(answer, window, letter) + extra_letters(answer, window, letter + 1)
}

// The same extras, each in its field, with `letter`'s field at the bottom.
spec fn packed_extras(answer: [Letter], window: [Letter], letter: Int) -> Int {
  decreases foreign - letter

  if letter >= foreign { return 0 }
  radix = 1 << bits_for(count(answer, letter))
  extra(answer, window, letter) + radix * packed_extras(answer, window, letter + 1)
}

// The weight of those letters that are `from` or later in the alphabet.
spec fn total_from(answer: [Letter], letters: [Letter], from: Int) -> Int {
  letters.sum(letter => if letter >= from { weight(answer, letter) } else { 0 })
}

// How many of them have a field.
spec fn held_from(answer: [Letter], letters: [Letter], from: Int) -> Int {
  letters.count(letter => letter >= from and count(answer, letter) > 0)
}

proof fn extras_are_the_difference(answer: [Letter], window: [Letter], from: Int) {
  require can_hold(answer), 0 <= from <= foreign
  decreases foreign - from
  claim total_from(answer, window, from) - total_from(answer, answer, from)
    == (1 << field_start(answer, from)) * packed_extras(answer, window, from)

  if from < foreign {
    extras_are_the_difference(answer, window, from + 1)
    split_off_total(answer, window, from)
    shift_of_sum(field_start(answer, from), bits_for(count(answer, from)))
  }
}

proof fn extras_add_up(answer: [Letter], window: [Letter], from: Int) {
  require can_hold(answer), 0 <= from <= foreign
  decreases foreign - from
  claim held_from(answer, window, from) - held_from(answer, answer, from)
    == extra_letters(answer, window, from)

  if from < foreign {
    extras_add_up(answer, window, from + 1)
    split_off_held(answer, window, from)
  }
}

proof fn split_off_total(answer: [Letter], letters: [Letter], from: Int) {
  claim total_from(answer, letters, from)
    == count(letters, from) * weight(answer, from) + total_from(answer, letters, from + 1)
}

proof fn split_off_held(answer: [Letter], letters: [Letter], from: Int) {
  claim held_from(answer, letters, from) - held_from(answer, letters, from + 1)
    == if count(answer, from) > 0 { count(letters, from) } else { 0 }
}

// A field has at most one bit, and one more for every two letters that it counts.
proof fn fields_are_narrow(answer: [Letter], letter: Int) {
  require letter >= 0
  decreases letter
  claim 2 * field_start(answer, letter)
    <= 2 * letter + answer.size - held_from(answer, answer, letter)

  if letter > 0 {
    fields_are_narrow(answer, letter - 1)
    split_off_held(answer, answer, letter - 1)
    bits_grow_slowly(count(answer, letter - 1))
  }
}

proof fn bits_grow_slowly(n: Int) {
  require n >= 0
  claim 2 * bits_for(n) <= n + 2
}

proof fn count_is_count_of(letters: [Letter], letter: Letter) {
  claim count(letters, letter) == letters.count_of(letter)
}
