// Says what every byte of a text is to the search, as a few sets of bits.
//
// Vectors sort out ASCII and the commonest punctuation beyond it, 64 bytes at a time. What's left
// is called odd, and is looked up a character at a time.

import masks
import ./alphabet
import ./bits { Bits, block_bytes }
import ./packing { Letter, foreign }

// What the answer makes of each letter. An ASCII letter's low five bits are its place in `flags`.
pub type Interest { flags: [u8; 32] }

const unwanted_flag: u8 = 0x80
const rare_flags: [u8; 3] = [0x40, 0x20, 0x10]
const rarest_first = "zqjxkvbpygfwmucldrhsnioate"

pub fn Interest.new(answer: [Letter]) -> Interest {
  require not answer.is_empty(), not answer.has(foreign)

  var flags = [unwanted_flag; 32]
  for letter in answer { flags[letter + 1] = 0 }

  // An answer with too few different letters uses one again.
  held = rarest_first.bytes.filter(byte => flags[byte & 31] == 0)
  for rank, flag in rare_flags { flags[held[rank % held.size] & 31] |= flag }
  Interest { flags }
}

// A letter has its bits set for all of its bytes. `unwanted` and `rare` mean nothing for a byte
// that isn't a letter's, and may take a digit for the letter that has the same low bits.
pub type Survey {
  pub readonly letter_count: Int = 0,

  // Whether a character spells more letters than it has bytes. Only Windows-1252's ligatures do,
  // with two in one.
  pub readonly has_crowded_bytes: Bool = false,

  pub readonly letters: Bits = Bits {},
  pub readonly unwanted: Bits = Bits {},  // It isn't in the answer.
  pub readonly rare: (Bits, Bits, Bits) = (Bits {}, Bits {}, Bits {}),  // The answer's rarest.
  pub readonly breaks: Bits = Bits {},  // Line feeds.
  pub readonly trailing: Bits = Bits {},  // A character's bytes after its first.
  pub readonly odd: Bits = Bits {},
  odd_blocks: List<Size> = [],
}

pub fn Survey.new() -> Survey { Survey {} }

// Surveys the text, in place of the last one. The offset just past its end has bits too, all clear.
pub fn Survey.redo(edit self, text: [u8], interest: Interest) {
  blocks = text.size / block_bytes + 1
  @letters.resize(blocks)
  @unwanted.resize(blocks)
  @rare.0.resize(blocks)
  @rare.1.resize(blocks)
  @rare.2.resize(blocks)
  @breaks.resize(blocks)
  @trailing.resize(blocks)
  @odd.resize(blocks)

  // The last bytes are copied, so that the vectors have zeros to run on into.
  whole = max(text.size - lookahead, 0) / block_bytes
  rest = text[whole * block_bytes..]
  var padded = [u8(0); 2 * block_bytes + lookahead]
  padded[..rest.size].copy_from(rest)
  last_marks = @classify(text, 0, whole, interest, 0)
  _ = @classify(padded, whole, blocks - whole, interest, last_marks)

  @letter_count = @letters.count(0, text.size)
  @has_crowded_bytes = false
  @look_up_odd(text, interest)
}

// The offset just after the last unwanted letter in `start..end`, or else `start`.
pub inline fn Survey.after_last_unwanted(self, start: Size, end: Size) -> Size {
  var at: Int = end
  while at > start {
    found = @unwanted.before(at) & @letters.before(at)
    if found != 0 { return max(at - found.leading_zeros(), start) }
    at -= 64
  }

  start
}

// A mark is one of U+2010 to U+2027, which are curly quotes, dashes and the like. Its first byte is
// known by the two after it.
const lookahead = 2

// A byte is an ASCII letter or digit if, read as signed, it's above the floor for its low six bits.
const floors: [i8; 64] = work_out_floors()

fn work_out_floors() -> [i8; 64] {
  var lowest = [i8(127); 64]
  for code in reverse 0..0x80 {
    if alphabet.role(Char(u8(code))) is :letter(_) { lowest[code % 64] = i8(code - 1) }
  }

  lowest
}

// Fills in `count` blocks from the block `first` on, which is where `text` starts. A mark may run
// on into the next block, so this takes where the block before has marks, and returns that for its
// last.
simd fn Survey.classify(
  edit self,
  text: [u8],
  first: Size,
  count: Size,
  interest: Interest,
  earlier_marks: u64,
) -> u64 {
  require count == 0 or text.size >= count * block_bytes + lookahead

  (start, end) = (first + 1, first + 1 + count)
  edit letters = @letters.words[start..end]
  edit unwanted = @unwanted.words[start..end]
  edit rare0 = @rare.0.words[start..end]
  edit rare1 = @rare.1.words[start..end]
  edit rare2 = @rare.2.words[start..end]
  edit breaks = @breaks.words[start..end]
  edit odd = @odd.words[start..end]
  edit trailing = @trailing.words[start..end]
  flags_of = interest.flags
  var earlier = earlier_marks
  for block in 0..count {
    at = block * block_bytes
    var row = [u8(0); 64], floor = [i8(0); 64], flags = [u8(0); 64], misfit = [u8(0); 64]
    for k in 0..64 { row[k] = text[at + k] }
    for k in 0..64 { floor[k] = floors[Int(row[k] & 63)] }
    for k in 0..64 { flags[k] = flags_of[Int(row[k] & 31)] }
    for k in 0..64 { misfit[k] = (row[k] ^ 0xe2) | (text[at + k + 1] ^ 0x80) }

    letters[block] = masks.bitmask_x64(k => i8.wrap(row[k]) > floor[k])
    unwanted[block] = masks.bitmask_x64(k => i8.wrap(flags[k]) < 0)
    rare0[block] = masks.bitmask_x64(k => flags[k] & rare_flags[0] != 0)
    rare1[block] = masks.bitmask_x64(k => flags[k] & rare_flags[1] != 0)
    rare2[block] = masks.bitmask_x64(k => flags[k] & rare_flags[2] != 0)
    breaks[block] = masks.bitmask_x64(k => row[k] == '\n')

    marks = masks.bitmask_x64(k => (misfit[k] == 0) & (text[at + k + 2] -% 0x90 < 0x18))
    rest_of_marks = (marks *% 0b110) | ((earlier >> 62) | (earlier >> 63))
    unknown = masks.bitmask_x64(k => i8.wrap(row[k]) < 0) & ~(marks | rest_of_marks)
    (trailing[block], odd[block], earlier) = (rest_of_marks, unknown, marks)
  }

  earlier
}

fn Survey.look_up_odd(edit self, text: [u8], interest: Interest) {
  @odd.list_busy_blocks(edit @odd_blocks)
  var done: Size = 0
  for i in 0..@odd_blocks.size {
    block = @odd_blocks[i]
    var odd = @odd.words[block + 1]
    while odd != 0 {
      at = block * block_bytes + masks.first_set_bit(odd)
      odd = masks.clear_first_set_bit(odd)
      if at < done { continue }

      (char, size) = alphabet.char_at(text, at)
      done = at + size
      @trailing.put(at + 1, done, true)
      match alphabet.role(char) {
        :letter(letter) => @add_letters([letter], at, done, interest)
        :ligature(letters) => @add_letters(letters, at, done, interest)
        :apostrophe | :invisible | :space | :punctuation => {}
      }
    }
  }
}

// Records that the character at `start..end` spells these letters.
fn Survey.add_letters(edit self, letters: [Letter], start: Size, end: Size, interest: Interest) {
  var flags = u8(0)
  for letter in letters { flags |= interest.flags[letter + 1] }

  @letter_count += letters.size
  if letters.size > end - start { @has_crowded_bytes = true }
  @letters.put(start, end, true)
  @unwanted.put(start, end, flags & unwanted_flag != 0)
  @rare.0.put(start, end, flags & rare_flags[0] != 0)
  @rare.1.put(start, end, flags & rare_flags[1] != 0)
  @rare.2.put(start, end, flags & rare_flags[2] != 0)
}
