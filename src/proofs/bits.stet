// What a word says about the bits that it was taken from, as they're counted or visited.

part of bits

// The word has the first `size` bits from `start` on, and no others.
pub proof fn word_counts(bits: Bits, start: Int, size: Int, word: u64) {
  require 0 <= size <= 64
  require every k in 0..64 { has_bit(word, k) == (k < size and bits.bit(start + k)) }
  claim word.count_ones() == bits.bits_in(start, start + size)

  counts_every_bit(word)
  ones_are_bits(bits, start, word, 0, size)
  prove ones_in(word, size, 64) == 0
}

proof fn counts_every_bit(word: u64) { claim word.count_ones() == ones_in(word, 0, 64) }

pub proof fn ones_are_bits(bits: Bits, start: Int, word: u64, from: Int, to: Int) {
  require from <= to, every k in from..to { has_bit(word, k) == bits.bit(start + k) }
  decreases to - from
  claim ones_in(word, from, to) == bits.bits_in(start + from, start + to)

  if from < to { ones_are_bits(bits, start, word, from, to - 1) }
}

proof fn block_counts(bits: Bits, block: Int) {
  require 0 <= block < bits.words.size - 1
  claim bits.words[block + 1].count_ones() == bits.bits_in(64 * block, 64 * block + 64)

  word_counts(bits, 64 * block, 64, bits.words[block + 1])
}

proof fn start_of_block_counts(bits: Bits, end: Size) {
  require end / 64 + 1 < bits.words.size
  claim lowest(bits.words[end / 64 + 1], end % 64).count_ones() == bits.bits_in(end / 64 * 64, end)

  word_counts(bits, end / 64 * 64, end % 64, lowest(bits.words[end / 64 + 1], end % 64))
}

pub proof fn counts_add_up(bits: Bits, start: Int, middle: Int, end: Int) {
  require start <= middle <= end
  claim bits.bits_in(start, end) == bits.bits_in(start, middle) + bits.bits_in(middle, end)
}

// `rest` is the word's bits in reverse, without the first `passed`. Its lowest is the next one.
proof fn next_from_top(word: u64, rest: u64, passed: Int) {
  require 0 <= passed <= 64, ones_in(word, 64 - passed, 64) < word.count_ones()
  require every k in 0..64 { has_bit(rest, k) == (k >= passed and has_bit(word, 63 - k)) }

  spec next = masks.first_set_bit(rest)
  claim passed <= next < 64 and has_bit(word, 63 - next)
  claim ones_in(word, 63 - next, 64) == ones_in(word, 64 - passed, 64) + 1

  counts_every_bit(word)
  prove passed <= next
  prove every k in 64 - next..64 - passed { not has_bit(word, k) }

  prove ones_in(word, 64 - next, 64 - passed) == 0
  prove ones_in(word, 64 - next, 64) == ones_in(word, 64 - passed, 64)
}

pub spec fn Bits.is_clear(self, start: Int, end: Int) -> Bool {
  every at in start..end { not @bit(at) }
}

// Whether the word starts at the offset `base`, and has just the bits of `from..end`.
pub spec fn Bits.are_left(self, word: u64, base: Int, from: Int, end: Int) -> Bool {
  base <= from <= end <= base + 64 and every k in 0..64 {
    has_bit(word, k) == (from <= base + k < end and @bit(base + k))
  }
}

// No bit is set between the busy block `i` and the one before it.
pub proof fn clear_between_busy(bits: Bits, busy: [Size], i: Int) {
  require bits.are_busy(busy, bits.blocks), 0 <= i <= busy.size

  spec start = if i == 0 { 0 } else { 64 * busy[i - 1] + 64 }
  spec end = 64 * if i == busy.size { bits.blocks } else { min(busy[i], bits.blocks) }
  claim bits.is_clear(start, end)
}
