// A bit for each byte of a text, so that the bytes can be asked about 64 at a time.

import masks

// A block is the 64 bytes that one word covers.
pub const block_bytes = 64

// So many clear words follow the last block's, so that vector loops can run past it.
pub const spare_words = 64

// Block `i` has word `i + 1`. The first word is clear, so that every block has one before it.
pub data Bits { words: List<u64> = [], blocks: Size = 0 }

// Makes room for this many blocks, whose words the caller has to fill.
pub fn Bits.resize(edit self, blocks: Size) {
  @blocks = blocks
  @words.grow_to(1 + blocks + spare_words, 0)
  @words[1 + blocks..1 + blocks + spare_words].fill(0)
}

pub inline fn Bits.has(self, at: Size) -> Bool { (@words[at / 64 + 1] >> (at % 64)) & 1 != 0 }

// Sets or clears the bits `start..end`, which are a character's or fewer.
pub inline fn Bits.put(edit self, start: Size, end: Size, is_set: Bool) {
  require 0 <= end - start <= 4

  run = lowest(u64.max_value(), end - start)
  put_in(edit @words[start / 64 + 1], run <<% (start % 64), is_set)
  if start % 64 > 60 {
    put_in(edit @words[start / 64 + 2], run >> (64 - start % 64), is_set)
  }
}

inline fn put_in(edit word: u64, run: u64, is_set: Bool) {
  word = (word & ~run) | (if is_set { run } else { 0 })
}

// The 64 bits that end just before `end`. Those before the text's start are clear.
pub inline fn Bits.before(self, end: Size) -> u64 {
  (@words[end / 64] >> (end % 64)) | ((@words[end / 64 + 1] <<% 1) <<% (63 - end % 64))
}

// The 64 bits that begin at `start`.
pub inline fn Bits.from(self, start: Size) -> u64 { @before(start + 64) }

// The first bit that's set in `start..end`, or else `end`.
pub inline fn Bits.next_set(self, start: Size, end: Size) -> Size {
  for at in start..end by 64 {
    found = @from(at)
    if found != 0 { return min(at + found.trailing_zeros(), end) }
  }

  end
}

// The first bit from `start` on that's clear.
pub inline fn Bits.next_clear(self, start: Size) -> Size {
  var at = start
  while @from(at) == u64.max_value() { at += 64 }
  at + (~@from(at)).trailing_zeros()
}

// Where the clear bits at the end of `start..end` begin, which is just after its last set bit.
pub inline fn Bits.after_last_set(self, start: Size, end: Size) -> Size {
  var at: Int = end
  while at > start {
    found = @before(at)
    if found != 0 { return max(at - found.leading_zeros(), start) }
    at -= 64
  }

  start
}

// How many bits are set in `start..end`.
pub inline fn Bits.count(self, start: Size, end: Size) -> Int {
  if end - start > 2 * 63 { return @count_many(start, end) }

  // This covers a line of prose without a branch.
  middle = min(start + 63, end)
  lowest(@from(start), middle - start).count_ones()
    + lowest(@from(middle), end - middle).count_ones()
}

simd fn Bits.count_many(self, start: Size, end: Size) -> Int {
  (first, last) = (start / 64 + 1, end / 64 + 1)
  var count = 0
  for word in @words[first..last] { count += word.count_ones() }
  count
    + lowest(@words[last], end % 64).count_ones()
    - lowest(@words[first], start % 64).count_ones()
}

// Replaces `found` with the blocks that have any bit set, in order. It's quick if few have.
pub simd fn Bits.list_busy_blocks(self, edit found: List<Size>) {
  found.clear()
  for first in 0..@blocks by 64 {
    words = @words[first + 1..first + 65]
    var busy = u64(0)
    for row in 0..8 {
      var in_row = u8(0)
      for k in 0..8 {
        in_row |= if words[8 * row + k] != 0 { u8(1) << k } else { 0 }
      }

      busy |= u64(in_row) << (8 * row)
    }

    while busy != 0 {
      found.push(first + masks.first_set_bit(busy))
      busy = masks.clear_first_set_bit(busy)
    }
  }
}

// Keeps only the lowest `count` bits.
pub inline fn lowest(word: u64, count: Int) -> u64 {
  require 0 <= count < 64

  word & ((u64(1) << count) - 1)
}

// How many of the word's top bits it takes to hold `n` that are set. It's 65 if there are too few.
pub inline fn top_bits_holding(word: u64, n: Int) -> Int {
  require n >= 1

  var rest = word.reverse_bits()
  for _ in 1..n { rest = masks.clear_first_set_bit(rest) }
  masks.first_set_bit(rest) + 1
}
