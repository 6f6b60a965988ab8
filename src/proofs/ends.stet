// Why the sieve picks the end of every anagram that could be a find.

part of sieve

spec fn reach(shifts: [Shift; 5]) -> Int {
  shifts[0] + shifts[1] + shifts[2] + shifts[3] + shifts[4]
}

// Whether the first so many blocks have a bit wherever a phrase of this many letters could end.
spec fn keeps_ends(ends: Bits, survey: Survey, size: Int, blocks: Int) -> Bool {
  blocks < ends.words.size
    and every i in 1..blocks + 1 { word_keeps_ends(ends.words[i], survey, size, i - 1) }
}

spec fn word_keeps_ends(word: u64, survey: Survey, size: Int, block: Int) -> Bool {
  opaque
  every end in 64 * block..64 * block + 64 {
    every start in 0..end {
      if survey.could_be_phrase(size, start, end) { has_bit(word, end - 64 * block) }
    }
  }
}

// The heart of it. Suppose that a phrase takes the bits `start..end`, where a start of 0 stands for
// any that's earlier too. Then nothing spoils it, and it has had time to bring every rare letter.
proof fn phrase_ends(
  letters: u64,
  unwanted: u64,
  rare: [u64; 3],
  shifts: [Shift; 5],
  start: Int,
  end: Int,
) {
  require 0 <= start < end < 64, has_bit(letters, end - 1), not has_bit(letters, end)
  require every k in 0..64 {
    if start <= k < end { not (has_bit(unwanted, k) and has_bit(letters, k)) }
  }

  require start == 0 or not has_bit(letters, start - 1) and reach(shifts) <= end - start
  require start == 0 or every i in 0..3 { has_bit_in(rare[i] & letters, start, end) }
  claim has_bit(ends_in(letters, unwanted, rare, shifts), end)

  spec spoiled = ((letters +% (unwanted & letters)) ^ letters) | (unwanted & letters)
  phrase_is_unspoiled(letters, unwanted, start, end)
  spec first = spoiled | (spoiled <<% shifts[0])
  spec second = first | (first <<% shifts[1])
  spec third = second | (second <<% shifts[2])
  spec fourth = third | (third <<% shifts[3])
  spec fifth = fourth | (fourth <<% shifts[4])
  spec lost = if start == 0 { 0 } else { 1 }
  spreads(spoiled, shifts[0], start, end)
  spreads(first, shifts[1], start + lost * shifts[0], end)
  spreads(second, shifts[2], start + lost * (shifts[0] + shifts[1]), end)
  spreads(third, shifts[3], start + lost * (shifts[0] + shifts[1] + shifts[2]), end)
  spreads(fourth, shifts[4], start + lost * (reach(shifts) - shifts[4]), end)

  // Each rare letter's bit is carried along the phrase, as far as its end.
  prove every i in 0..3 { has_bit(after_rare(spoiled, rare[i] & letters), end) } by {
    rare_letter_carries(spoiled, rare[i] & letters, start, end)
  }

  all_agree(
    letters,
    fifth,
    after_rare(spoiled, rare[0] & letters),
    after_rare(spoiled, rare[1] & letters),
    after_rare(spoiled, rare[2] & letters),
    end,
  )
}

proof fn all_agree(letters: u64, too_soon: u64, a: u64, b: u64, c: u64, end: Int) {
  require 0 < end < 64,
    has_bit(letters, end - 1),
    not has_bit(letters, end),
    not has_bit(too_soon, end)
  require has_bit(a, end), has_bit(b, end), has_bit(c, end)
  claim has_bit((letters <<% 1) & ~letters & ~too_soon & a & b & c, end) by bits
}

spec fn has_bit_in(word: u64, start: Int, end: Int) -> Bool {
  any k in 0..64 { start <= k < end and has_bit(word, k) }
}

spec fn is_clear_through(word: u64, start: Int, end: Int) -> Bool {
  every k in 0..64 {
    if start <= k <= end { not has_bit(word, k) }
  }
}

spec fn after_rare(spoiled: u64, rare: u64) -> u64 { ~(~spoiled +% ((rare | 1) & ~spoiled)) }

proof fn phrase_is_unspoiled(letters: u64, unwanted: u64, start: Int, end: Int) {
  require 0 <= start < end < 64, not has_bit(letters, end), not has_bit(letters, start - 1)
  require every k in 0..64 {
    if start <= k < end { not (has_bit(unwanted, k) and has_bit(letters, k)) }
  }

  spec spoiled = ((letters +% (unwanted & letters)) ^ letters) | (unwanted & letters)
  claim is_clear_through(spoiled, start, end) by bits
}

proof fn spreads(word: u64, shift: Shift, start: Int, end: Int) {
  require 0 <= start <= 200, 0 <= end < 64, is_clear_through(word, start, end)
  claim is_clear_through(
    word | (word <<% shift),
    if start == 0 { 0 } else { start + shift },
    end,
  ) by bits
}

proof fn rare_letter_carries(spoiled: u64, rare: u64, start: Int, end: Int) {
  require 0 <= start < end < 64, is_clear_through(spoiled, start, end), not has_bit(rare, end)
  require start == 0 or has_bit_in(rare, start, end)
  claim has_bit(after_rare(spoiled, rare), end)

  prove every k in start..end {
    if k == 0 or has_bit(rare, k) { has_bit(after_rare(spoiled, rare), end) }
  } by {
    carries(~spoiled, (rare | 1) & ~spoiled, k, end)
  }
}

// A bit that's added to a run of ones is carried all along it.
proof fn carries(run: u64, added: u64, start: Int, end: Int) {
  require 0 <= start < end < 64, has_bit(added, start), every k in start..end { has_bit(run, k) }
  decreases end - start
  claim has_carry(run, added, end)

  if start < end - 1 { carries(run, added, start, end - 1) }
  adds_one_bit(run, added, end - 1)
}

spec fn has_carry(a: u64, b: u64, k: Int) -> Bool {
  opaque
  has_bit((a +% b) ^ a ^ b, k)
}

proof fn adds_one_bit(a: u64, b: u64, k: Int) {
  require 0 <= k < 64, has_bit(a, k)
  claim if k < 63 and (has_bit(b, k) or has_carry(a, b, k)) { has_carry(a, b, k + 1) }

  claim if has_carry(a, b, k) and not has_bit(b, k) { has_bit(~(a +% b), k) }
}

// Whether the word has the 64 bits from `base` on.
spec fn is_view(word: u64, bits: Bits, base: Int) -> Bool {
  every k in 0..64 { has_bit(word, k) == bits.bit(base + k) }
}

proof fn view_keeps_end(
  survey: Survey,
  size: Int,
  shifts: [Shift; 5],
  letters: u64,
  unwanted: u64,
  rare: [u64; 3],
  base: Int,
  start: Int,
  end: Int,
) {
  require covers_too_few(survey, size, shifts), survey.could_be_phrase(size, start, end)
  require base < end < base + 64
  require is_view(letters, survey.letters, base), is_view(unwanted, survey.unwanted, base)
  require is_view(rare[0], survey.rare.0, base), is_view(rare[1], survey.rare.1, base)
  require is_view(rare[2], survey.rare.2, base)
  claim has_bit(ends_in(letters, unwanted, rare, shifts), end - base)

  if start > base {
    view_has_rare(survey, survey.rare.0, letters, rare[0], base, start, end)
    view_has_rare(survey, survey.rare.1, letters, rare[1], base, start, end)
    view_has_rare(survey, survey.rare.2, letters, rare[2], base, start, end)
  }

  phrase_ends(letters, unwanted, rare, shifts, max(start - base, 0), end - base)
}

proof fn view_has_rare(
  survey: Survey,
  bits: Bits,
  letters: u64,
  rare: u64,
  base: Int,
  start: Int,
  end: Int,
) {
  require is_view(letters, survey.letters, base), is_view(rare, bits, base)
  require base < start < end < base + 64, survey.has_rare(bits, start, end)
  claim has_bit_in(rare & letters, start - base, end - base)
}

// Whether the shifts reach no further than the fewest bytes that a phrase could take.
spec fn covers_too_few(survey: Survey, size: Int, shifts: [Shift; 5]) -> Bool {
  not survey.has_room(size, reach(shifts) - 1)
}

spec fn early_word(bits: Bits, block: Int) -> u64 {
  require 0 <= block < bits.words.size - 1

  (bits.words[block] >> 32) | (bits.words[block + 1] <<% 32)
}

proof fn views(found: Bits, block: Int) {
  require 0 <= block < found.words.size - 1
  claim is_view(found.words[block + 1], found, 64 * block)
  claim is_view(early_word(found, block), found, 64 * block - 32)
}

proof fn halves_keep_ends(
  survey: Survey,
  size: Int,
  shifts: [Shift; 5],
  block: Int,
  early: u64,
  late: u64,
) {
  require covers_too_few(survey, size, shifts), block >= 0
  require block + 1 < survey.letters.words.size, block + 1 < survey.unwanted.words.size
  require block + 1 < survey.rare.0.words.size, block + 1 < survey.rare.1.words.size
  require block + 1 < survey.rare.2.words.size

  spec early_letters = early_word(survey.letters, block)
  spec early_unwanted = early_word(survey.unwanted, block)
  spec early_rare = [
    early_word(survey.rare.0, block),
    early_word(survey.rare.1, block),
    early_word(survey.rare.2, block),
  ]
  spec letters = survey.letters.words[block + 1]
  spec unwanted = survey.unwanted.words[block + 1]
  spec rare = [
    survey.rare.0.words[block + 1],
    survey.rare.1.words[block + 1],
    survey.rare.2.words[block + 1],
  ]

  require early == ends_in(early_letters, early_unwanted, early_rare, shifts)
  require late == ends_in(letters, unwanted, rare, shifts)

  spec word = (early >> 32) | (late & 0xffff_ffff_0000_0000)
  claim word_keeps_ends(word, survey, size, block)

  views(survey.letters, block)
  views(survey.unwanted, block)
  views(survey.rare.0, block)
  views(survey.rare.1, block)
  views(survey.rare.2, block)
  prove every end in 64 * block..64 * block + 64 {
    every start in 0..end {
      if survey.could_be_phrase(size, start, end) { has_bit(word, end - 64 * block) }
    }
  } by {
    if end < 64 * block + 32 {
      view_keeps_end(
        survey,
        size,
        shifts,
        early_letters,
        early_unwanted,
        early_rare,
        64 * block - 32,
        start,
        end,
      )
    } else {
      view_keeps_end(survey, size, shifts, letters, unwanted, rare, 64 * block, start, end)
    }
  }
}

spec fn has_every_end(ends: Bits, text: [u8], answer: [Letter]) -> Bool {
  opaque

  claim if result { ends.blocks == text.size / 64 + 1 }

  ends.blocks == text.size / 64 + 1
    and every end in 0..text.size + 1 { ends.bit(end) or is_no_end(text, answer, end) }
}

spec fn is_no_end(text: [u8], answer: [Letter], end: Int) -> Bool {
  every start in 0..end { not is_lone_anagram(text, answer, start, end) }
}

proof fn picks_every_end(ends: Bits, survey: Survey, text: [u8], answer: [Letter]) {
  require survey.is_of(text), survey.is_for(answer), text.size <= 1 << 48
  require ends.blocks == survey.letters.blocks, keeps_ends(ends, survey, answer.size, ends.blocks)
  claim has_every_end(ends, text, answer)

  prove every end in 0..text.size + 1 {
    every start in 0..end {
      if is_lone_anagram(text, answer, start, end) { ends.bit(end) }
    }
  } by {
    anagram_shows(survey, text, answer, start, end)
    prove word_keeps_ends(ends.words[end / 64 + 1], survey, answer.size, end / 64)
  }
}
