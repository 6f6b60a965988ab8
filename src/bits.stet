// A bit for each byte of a text, so that the bytes can be asked about 64 at a time.

part proofs/bits

import masks

// A block is the 64 bytes that one word covers.
pub const block_bytes = 64

// So many clear words follow the last block's, so that vector loops can run past it.
pub const spare_words = 64

// Block `i` has word `i + 1`. The first word is clear, so that every block has one before it.
pub data Bits { words: List<u64> = [], blocks: Size = 0 }

// The bit for any offset at all. It's clear if there's no word for it.
pub spec fn Bits.bit(self, at: Int) -> Bool {
  opaque
  -64 <= at < 64 * (@words.size - 1) and has_bit(@words[(at + 64) / 64], (at + 64) % 64)
}

// Whether it has so many blocks, with nothing but clear words around them.
pub spec fn Bits.has_blocks(self, blocks: Int) -> Bool {
  @blocks == blocks
    and @words.size == 1 + blocks + spare_words
    and @words[0] == 0
    and every i in 1 + blocks..@words.size { @words[i] == 0 }
}

// Makes room for this many blocks, whose words the caller has to fill.
pub fn Bits.resize(edit self, blocks: Size) {
  claim @has_blocks(blocks)

  @blocks = blocks
  @words.grow_to(1 + blocks + spare_words, 0)
  @words.truncate(1 + blocks + spare_words)
  @words[0] = 0
  @words[1 + blocks..].fill(0)
}

pub inline fn Bits.has(self, at: Size) -> Bool {
  claim result == @bit(at)

  (@words[at / 64 + 1] >> (at % 64)) & 1 != 0
}

// Sets or clears the bits `start..end`, which are a character's or fewer.
pub inline fn Bits.put(edit self, start: Size, end: Size, is_set: Bool) {
  require 0 <= end - start <= 4
  claim @has_put(old self, start, end, is_set)

  run = lowest(u64.max_value(), end - start)
  put_in(edit @words[start / 64 + 1], run <<% (start % 64), is_set)
  if start % 64 > 60 {
    put_in(edit @words[start / 64 + 2], run >> (64 - start % 64), is_set)
  }
}

pub spec fn Bits.has_put(self, was: Bits, start: Int, end: Int, is_set: Bool) -> Bool {
  @blocks == was.blocks and @words.size == was.words.size and every at: Int {
    @bit(at) == if start <= at < end { is_set } else { was.bit(at) }
  }
}

inline fn put_in(edit word: u64, run: u64, is_set: Bool) {
  claim every k in 0..64 {
    has_bit(word, k) == if has_bit(run, k) { is_set } else { has_bit(old word, k) }
  }

  word = (word & ~run) | (if is_set { run } else { 0 })
}

// The 64 bits that end just before `end`. Those before the text's start are clear.
pub inline fn Bits.before(self, end: Size) -> u64 {
  claim every k in 0..64 { has_bit(result, k) == @bit(end - 64 + k) }

  (@words[end / 64] >> (end % 64)) | ((@words[end / 64 + 1] <<% 1) <<% (63 - end % 64))
}

// The 64 bits that begin at `start`.
pub inline fn Bits.from(self, start: Size) -> u64 {
  claim every k in 0..64 { has_bit(result, k) == @bit(start + k) }

  @before(start + 64)
}

// The first bit that's set in `start..end`, or else `end`.
pub inline fn Bits.next_set(self, start: Size, end: Size) -> Size {
  claim min(start, end) <= result <= end
  claim every at in start..result { not @bit(at) }
  claim result == end or @bit(result)

  for at in start..end by 64 {
    found = @from(at)
    if found != 0 { return min(at + found.trailing_zeros(), end) }
  }

  end
}

// The first bit from `start` on that's clear.
pub inline fn Bits.next_clear(self, start: Size) -> Size {
  claim start <= result and not @bit(result)
  claim every at in start..result { @bit(at) }

  var at = start
  while @from(at) == u64.max_value() { at += 64 }
  at + (~@from(at)).trailing_zeros()
}

// Where the clear bits at the end of `start..end` begin, which is just after its last set bit.
pub inline fn Bits.after_last_set(self, start: Size, end: Size) -> Size {
  claim start <= result <= max(start, end)
  claim every at in result..end { not @bit(at) }
  claim result == start or @bit(result - 1)

  var at: Int = end
  while at > start {
    found = @before(at)
    if found != 0 { return max(at - found.leading_zeros(), start) }
    at -= 64
  }

  start
}

pub spec fn Bits.bits_in(self, start: Int, end: Int) -> Int {
  range_list(start, end).count(at => @bit(at))
}

// How many bits are set in `start..end`.
pub inline fn Bits.count(self, start: Size, end: Size) -> Int {
  require start <= end
  claim result == @bits_in(start, end)

  if end - start > 2 * 63 { return @count_many(start, end) }

  // This covers a line of prose without a branch.
  middle = min(start + 63, end)
  proof {
    word_counts(self, start, middle - start, lowest(@from(start), middle - start))
    word_counts(self, middle, end - middle, lowest(@from(middle), end - middle))
  }

  lowest(@from(start), middle - start).count_ones()
    + lowest(@from(middle), end - middle).count_ones()
}

simd fn Bits.count_many(self, start: Size, end: Size) -> Int {
  require start <= end
  claim result == @bits_in(start, end)

  (first, last) = (start / 64 + 1, end / 64 + 1)
  var count = 0
  for i, word in @words[first..last] {
    invariant count == @bits_in(64 * (first - 1), 64 * (first - 1 + i))

    proof block_counts(self, first - 1 + i)
    count += word.count_ones()
  }

  proof if last < @words.size {
    start_of_block_counts(self, start)
    start_of_block_counts(self, end)
    counts_add_up(self, start / 64 * 64, end / 64 * 64, end)
    counts_add_up(self, start / 64 * 64, start, end)
  }

  count
    + lowest(@words[last], end % 64).count_ones()
    - lowest(@words[first], start % 64).count_ones()
}

// Replaces `found` with the blocks that have any bit set, in order. It's quick if few have.
pub simd fn Bits.list_busy_blocks(self, edit found: List<Size>) {
  claim @are_busy(found, @blocks)

  found.clear()
  for first in 0..@blocks by 64 {
    words = @words[first + 1..first + 65]
    var busy = busy_words(words)
    spec var from = 0
    while busy != 0 {
      invariant 0 <= from <= 64
      invariant every k in 0..64 { has_bit(busy, k) == (k >= from and words[k] != 0) }
      invariant @are_busy(found, first + from) and every block in found { block < first + from }

      spec next = masks.first_set_bit(busy)

      spec from = next + 1
      found.push(first + masks.first_set_bit(busy))
      busy = masks.clear_first_set_bit(busy)
    }
  }
}

// The list is in order, and has every block before `end` that has a bit set.
pub spec fn Bits.are_busy(self, found: [Size], end: Int) -> Bool {
  (every j in 0..found.size {
    every i in 0..j { found[i] < found[j] }
  }) and every block in 0..min(end, @words.size - 1) { @words[block + 1] == 0 or found.has(block) }
}

// A bit for each of 64 words, which is set unless that word is clear.
inline fn busy_words(words: [u64]) -> u64 {
  require words.size == 64
  claim every k in 0..64 { has_bit(result, k) == (words[k] != 0) }

  var busy = u64(0)
  for row in 0..8 {
    var in_row = u8(0)
    for k in 0..8 {
      in_row |= if words[8 * row + k] != 0 { u8(1) << k } else { 0 }
    }

    busy |= u64(in_row) << (8 * row)
  }

  busy
}

// Keeps only the lowest `count` bits.
pub inline fn lowest(word: u64, count: Int) -> u64 {
  require 0 <= count < 64
  claim every k in 0..64 { has_bit(result, k) == (k < count and has_bit(word, k)) }

  word & ((u64(1) << count) - 1)
}

// How many of the word's top bits it takes to hold `n` that are set. It's 65 if there are too few.
pub inline fn top_bits_holding(word: u64, n: Int) -> Int {
  require n >= 1
  claim if word.count_ones() >= n {
    1 <= result <= 64 and has_bit(word, 64 - result) and ones_in(word, 64 - result, 64) == n
  }

  var rest = word.reverse_bits()
  spec var passed = 0
  for done in 1..n {
    invariant if word.count_ones() >= n {
      0 <= passed <= 64
        and ones_in(word, 64 - passed, 64) == done - 1
        and every k in 0..64 { has_bit(rest, k) == (k >= passed and has_bit(word, 63 - k)) }
    }

    proof if word.count_ones() >= n { next_from_top(word, rest, passed) }
    spec passed = masks.first_set_bit(rest) + 1
    rest = masks.clear_first_set_bit(rest)
  }

  proof if word.count_ones() >= n { next_from_top(word, rest, passed) }
  masks.first_set_bit(rest) + 1
}

pub spec fn ones_in(word: u64, from: Int, to: Int) -> Int {
  range_list(from, to).count(k => has_bit(word, k))
}
