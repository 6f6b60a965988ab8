// Says what every byte of a text is to the search, as a few sets of bits.
//
// Vectors sort out ASCII and the commonest punctuation beyond it, 64 bytes at a time. What's left
// is called odd, and is looked up a character at a time.

part proofs/survey

import masks
import ./alphabet
import ./bits { Bits, block_bytes }
import ./packing { Letter, foreign }
import ./reading {
  ascii_letter, char_size, char_start, is_ascii_letter, is_letter, spelling_around,
}

// What the answer makes of each letter. An ASCII letter's low five bits are its place in `flags`.
pub type Interest { flags: [u8; 32] }

const unwanted_flag: u8 = 0x80
const rare_flags: [u8; 3] = [0x40, 0x20, 0x10]
const rarest_first = "zqjxkvbpygfwmucldrhsnioate"

pub fn Interest.new(answer: [Letter]) -> Interest {
  require not answer.is_empty(), not answer.has(foreign)
  claim result.suits(answer)

  var flags = [unwanted_flag; 32]
  for done, letter in answer {
    invariant every i in 0..32 {
      flags[i] == if 1 <= i <= 26 and answer[..done].has(u8(i - 1)) { 0 } else { unwanted_flag }
    }

    flags[letter + 1] = 0
  }

  // An answer with too few different letters uses one again.
  held = rarest_first.bytes.filter(byte => flags[byte & 31] == 0)
  proof every_letter_is_ranked(answer[0])
  prove held.size > 0 and every byte in held { answer.has((byte & 31) - 1) }
  spec var rare: List<Letter> = []
  for rank, flag in rare_flags {
    invariant every letter in answer { flags[letter + 1] & unwanted_flag == 0 }
    invariant rare.size == rank and every done, letter in rare {
      answer.has(letter) and flags[letter + 1] & rare_flags[done] != 0
    }

    spec rare = rare + [(held[rank % held.size] & 31) - 1]
    flags[held[rank % held.size] & 31] |= flag
  }

  Interest { flags }
}

// None of the answer's letters is unwanted, and each kind of rare letter is one that it has.
pub spec fn Interest.suits(self, answer: [Letter]) -> Bool {
  opaque
  not answer.has(foreign)
    and (every letter in answer { not @flags_letter(letter, unwanted_flag) })
    and every rank in 0..3 {
      any letter in answer { @flags_letter(letter, rare_flags[rank]) }
    }
}

spec fn Interest.flags_letter(self, letter: Letter, flag: u8) -> Bool {
  @flags[letter + 1] & flag != 0
}

// A letter has its bits set for all of its bytes. `unwanted` and `rare` mean nothing for a byte
// that isn't a letter's, and may take a digit for the letter that has the same low bits.
pub type Survey {
  pub readonly letter_count: Int = 0,

  // Whether a character spells more letters than it has bytes. Only Windows-1252's ligatures do,
  // with two in one.
  pub readonly has_crowded_bytes: Bool = false,

  // The offset just after the last byte that isn't UTF-8, or else 0.
  pub readonly strays_end: Size = 0,

  pub readonly letters: Bits = Bits {},
  pub readonly unwanted: Bits = Bits {},                                // It isn't in the answer.
  pub readonly rare: (Bits, Bits, Bits) = (Bits {}, Bits {}, Bits {}),  // The answer's rarest.
  pub readonly line_feeds: Bits = Bits {},
  pub readonly trailing: Bits = Bits {},  // A character's bytes after its first.
  pub readonly odd: Bits = Bits {},
  odd_blocks: List<Size> = [],
  // What it was made for.
  pub readonly interest: ProofOnly<Interest> = proof_only(Interest { flags: [0; 32] }),
}

// Whether every bit is right for this text, as src/reading.stet reads it.
pub spec fn Survey.is_of(self, text: [u8]) -> Bool { @describes(text, @interest) }

pub spec fn Survey.is_for(self, answer: [Letter]) -> Bool { @interest.suits(answer) }

spec fn Survey.describes(self, text: [u8], interest: Interest) -> Bool {
  opaque
  @letters.blocks == text.size / block_bytes + 1 and every at: Int {
    @is_right_at(text, interest, at)
      and @odd.bit(at) == is_odd(text, at)
      and @line_feeds.bit(at) == (text.get(at) == '\n')
  }
}

spec fn Survey.is_right_at(self, text: [u8], interest: Interest, at: Int) -> Bool {
  opaque
  spelled = spelling_around(text, at)
  most_letters = char_size(text, char_start(text, at)) * if @has_crowded_bytes { 2 } else { 1 }
  @letters.bit(at) == is_letter(text, at)
    and @trailing.bit(at) == (char_start(text, at) != at)
    and spelled.size <= most_letters
    and if is_letter(text, at) and not spelled.has(foreign) {
      @unwanted.bit(at) == interest.flags_any(spelled, unwanted_flag)
        and @rare.0.bit(at) == interest.flags_any(spelled, rare_flags[0])
        and @rare.1.bit(at) == interest.flags_any(spelled, rare_flags[1])
        and @rare.2.bit(at) == interest.flags_any(spelled, rare_flags[2])
    } else {
      true
    }
}

spec fn Interest.flags_any(self, letters: [Letter], flag: u8) -> Bool {
  any letter in letters { @flags_letter(letter, flag) }
}

pub fn Survey.new() -> Survey { Survey {} }

// Surveys the text, in place of the last one. The offset just past its end has bits too, all clear.
pub fn Survey.redo(edit self, text: [u8], interest: Interest) {
  claim @is_of(text), @interest == interest

  @interest = proof_only(interest)
  blocks = text.size / block_bytes + 1
  @letters.resize(blocks)
  @unwanted.resize(blocks)
  @rare.0.resize(blocks)
  @rare.1.resize(blocks)
  @rare.2.resize(blocks)
  @line_feeds.resize(blocks)
  @trailing.resize(blocks)
  @odd.resize(blocks)

  // The last bytes are copied, so that the vectors have zeros to run on into.
  whole = max(text.size - lookahead, 0) / block_bytes
  rest = text[whole * block_bytes..]
  var padded = [u8(0); 2 * block_bytes + lookahead]
  padded[..rest.size].copy_from(rest)
  last_typographic = @classify(text, 0, whole, interest, 0, proof_only(text))
  _ = @classify(padded, whole, blocks - whole, interest, last_typographic, proof_only(text))

  @letter_count = @letters.count(0, text.size)
  @has_crowded_bytes = false
  @strays_end = 0
  proof words_give_bits(self, text, interest)
  @look_up_odd(text, interest)
}

// The offset just after the last unwanted letter in `start..end`, or else `start`.
pub inline fn Survey.after_last_unwanted(self, start: Size, end: Size) -> Size {
  claim start <= result <= max(start, end)
  claim result == start or (@unwanted.bit(result - 1) and @letters.bit(result - 1))

  var at: Int = end
  while at > start {
    found = @unwanted.before(at) & @letters.before(at)
    proof if found != 0 { top_bit_of_both(@unwanted.before(at), @letters.before(at)) }
    if found != 0 { return max(at - found.leading_zeros(), start) }
    at -= 64
  }

  start
}

// A typographic character is one of U+2010 to U+2027, which are curly quotes, dashes and the like.
// Its first byte is known by the two after it.
const lookahead = 2

// A byte is an ASCII letter or digit if, read as signed, it's above the floor for its low six bits.
const floors: [i8; 64] = work_out_floors()

fn work_out_floors() -> [i8; 64] {
  var lowest = [i8(127); 64]
  for code in reverse 0..0x80 {
    if alphabet.role(Char(u8(code))) is :letter(_) { lowest[code % 64] = i8(code - 1) }
  }

  lowest
}

// Fills in `count` blocks from the block `first` on, which is where `text` starts. A typographic
// character may run on into the next block, so this takes where the block before has those, and
// returns that for its last.
simd fn Survey.classify(
  edit self,
  text: [u8],
  first: Size,
  count: Size,
  interest: Interest,
  earlier_typographic: u64,
  whole_text: ProofOnly<[u8]>,
) -> u64 {
  require count == 0 or text.size >= count * block_bytes + lookahead
  proved require count == 0 or is_part_of(text, count, whole_text, first)
  proved require @has_blocks(whole_text.size / 64 + 1), first + count <= whole_text.size / 64 + 1
  proved require @is_classified(whole_text, interest, first)
  proved require shows(earlier_typographic, whole_text, interest, :typographic, first - 1)
  claim @has_blocks(whole_text.size / 64 + 1), @is_classified(whole_text, interest, first + count)
  claim shows(result, whole_text, interest, :typographic, first + count - 1)

  (start, end) = (first + 1, first + 1 + count)
  edit letters = @letters.words[start..end]
  edit unwanted = @unwanted.words[start..end]
  edit rare0 = @rare.0.words[start..end]
  edit rare1 = @rare.1.words[start..end]
  edit rare2 = @rare.2.words[start..end]
  edit line_feeds = @line_feeds.words[start..end]
  edit odd = @odd.words[start..end]
  edit trailing = @trailing.words[start..end]
  flags_of = interest.flags
  var earlier = earlier_typographic
  for block in 0..count {
    at = block * block_bytes
    var row = [u8(0); 64], floor = [i8(0); 64], flags = [u8(0); 64], misfit = [u8(0); 64]
    for k in 0..64 { row[k] = text[at + k] }
    for k in 0..64 { floor[k] = floors[Int(row[k] & 63)] }
    for k in 0..64 { flags[k] = flags_of[Int(row[k] & 31)] }
    for k in 0..64 { misfit[k] = (row[k] ^ 0xe2) | (text[at + k + 1] ^ 0x80) }

    letters[block] = masks.bitmask_x64(k => i8.wrap(row[k]) > floor[k])
    unwanted[block] = masks.bitmask_x64(k => i8.wrap(flags[k]) < 0)
    rare0[block] = masks.bitmask_x64(k => flags[k] & rare_flags[0] != 0)
    rare1[block] = masks.bitmask_x64(k => flags[k] & rare_flags[1] != 0)
    rare2[block] = masks.bitmask_x64(k => flags[k] & rare_flags[2] != 0)
    line_feeds[block] = masks.bitmask_x64(k => row[k] == '\n')

    typographic = masks.bitmask_x64(k => (misfit[k] == 0) & (text[at + k + 2] -% 0x90 < 0x18))
    rest_of_typographic = (typographic *% 0b110) | ((earlier >> 62) | (earlier >> 63))
    unknown = masks.bitmask_x64(k => i8.wrap(row[k]) < 0) & ~(typographic | rest_of_typographic)
    proof {
      b = first + block
      prove every k in 0..64 { row[k] == byte_at(whole_text, 64 * b + k) }
      floors_are_right()
      prove shows(letters[block], whole_text, interest, :letter, b)
      prove shows(unwanted[block], whole_text, interest, :flag(unwanted_flag), b)
      prove shows(rare0[block], whole_text, interest, :flag(rare_flags[0]), b)
      prove shows(rare1[block], whole_text, interest, :flag(rare_flags[1]), b)
      prove shows(rare2[block], whole_text, interest, :flag(rare_flags[2]), b)
      prove shows(line_feeds[block], whole_text, interest, :line_feed, b)
      prove every k in 0..64 {
        has_bit(typographic, k) == is_typographic(whole_text, 64 * b + k)
      } by {
        spots_typographic(row[k], text[at + k + 1], text[at + k + 2])
      }

      typographic_runs_on(typographic, earlier, whole_text, interest, b)
      prove shows(unknown, whole_text, interest, :odd, b)
    }

    (trailing[block], odd[block], earlier) = (rest_of_typographic, unknown, typographic)
  }

  earlier
}

fn Survey.look_up_odd(edit self, text: [u8], interest: Interest) {
  proved require @is_settled_to(text, interest, 0)
  claim @describes(text, interest)

  @odd.list_busy_blocks(edit @odd_blocks)
  var done: Size = 0
  spec busy = @odd_blocks
  spec odd_bits = @odd
  spec var from = 0
  proof reading.text_ends_between_chars(text)
  for i in 0..@odd_blocks.size {
    invariant @odd_blocks == busy and @odd == odd_bits and @is_settled_to(text, interest, done)
    invariant from == if i == 0 { 0 } else { 64 * busy[i - 1] + 64 }

    block = @odd_blocks[i]
    var odd = @odd.words[block + 1]
    spec from = 64 * block
    while odd != 0 {
      invariant reading.is_between_chars(text, done)
        and odd_bits.is_clear(done, min(from, text.size))
      invariant odd_bits.are_left(odd, 64 * block, from, 64 * block + 64)

      at = block * block_bytes + masks.first_set_bit(odd)
      odd = masks.clear_first_set_bit(odd)
      spec from = at + 1
      if at >= done { done = @look_up(text, interest, at, proof_only(done)) }
    }

    spec from = 64 * block + 64
  }

  proof bits.clear_between_busy(odd_bits, busy, busy.size)
}

// Records the odd character at this offset, which is the first since `done`, and returns its end.
inline fn Survey.look_up(
  edit self,
  text: [u8],
  interest: Interest,
  at: Size,
  done: ProofOnly<Int>,
) -> Size {
  proved require @is_settled_to(text, interest, done), reading.is_between_chars(text, done)
  proved require done <= at, @odd.is_clear(done, at), @odd.bit(at)
  claim @is_settled_to(text, interest, result), reading.is_between_chars(text, result), result > at
  claim @odd == old @odd, @odd_blocks == old @odd_blocks

  proof reading.decodes(text, at)
  proof reading.whole_char(text, at)
  (char, size) = alphabet.char_at(text, at)
  end = at + size
  @trailing.put(at + 1, end, true)
  if size == 1 { @strays_end = end }
  match alphabet.role(char) {
    :letter(letter) => @add_letters([letter], at, end, interest)
    :ligature(letters) => @add_letters(letters, at, end, interest)
    :apostrophe | :invisible | :space | :punctuation => {}
  }

  proof settles(old self, self, text, interest, done, at, end)
  end
}

// Records that the character at `start..end` spells these letters.
fn Survey.add_letters(edit self, letters: [Letter], start: Size, end: Size, interest: Interest) {
  require letters.size <= 2 * (end - start)
  claim @has_added(old self, letters, start, end, interest), @trailing == old @trailing
  claim @odd == old @odd, @line_feeds == old @line_feeds, @odd_blocks == old @odd_blocks

  var flags = u8(0)
  for done, letter in letters {
    invariant (flags & unwanted_flag != 0) == interest.flags_any(letters[..done], unwanted_flag)
    invariant every rank in 0..3 {
      (flags & rare_flags[rank] != 0) == interest.flags_any(letters[..done], rare_flags[rank])
    }

    flags |= interest.flags[letter + 1]
  }

  @letter_count += letters.size
  if letters.size > end - start { @has_crowded_bytes = true }
  @letters.put(start, end, true)
  @unwanted.put(start, end, flags & unwanted_flag != 0)
  @rare.0.put(start, end, flags & rare_flags[0] != 0)
  @rare.1.put(start, end, flags & rare_flags[1] != 0)
  @rare.2.put(start, end, flags & rare_flags[2] != 0)
}
