// Picks out the stretches of a text that could hold a phrase, and slides the window along those.
//
// A word with a letter that isn't in the answer can't be part of a find, and most words have one.
// So a phrase can only end where a word ends, after enough bytes with no such word, and only if the
// answer's rarest letters have all come since the last one. That rules out nearly all of a novel.
// It never decides that something is an anagram, which is left to the window.

part proofs/sieve

import masks
import ./alphabet
import ./bits { Bits, block_bytes }
import ./packing { Letter, Packing, foreign }
import ./survey { Survey }

// The bytes `start..end` of a text.
pub data Span { start: Size, end: Size }

type Shift = Int where 0 <= it <= 16

pub type Sieve {
  packing: Packing,

  // The rest is kept only for its room.
  ends: Bits = Bits {},
  busy_blocks: List<Size> = [],
  row: List<Letter> = [],   // The stretches' letters, with a foreign one before and after each.
  offsets: List<u32> = [],  // Where each of those letters' characters starts in the text.
}

// This is the offset of a letter in the row that only parts two stretches.
const nowhere = u32.max_value()

pub fn Sieve.new(packing: Packing) -> Sieve { Sieve { packing } }

// Together these spread a bit over the next `count`, or over 31 if that's fewer.
fn shifts_to_cover(count: Size) -> [Shift; 5] {
  claim reach(result) <= count

  var shifts: [Shift; 5] = [0; 5], covered = 1
  for edit shift in shifts {
    shift = min(covered, count + 1 - covered)
    covered += shift
  }

  shifts
}

// Returns anagrams of the answer in order, each from its first letter through its last. They
// include every one that's a run of whole words and ends after `done` and by `limit`, but may cut a
// word.
pub fn Sieve.anagrams(
  edit self,
  text: [u8],
  survey: Survey,
  done: Size,
  limit: Size,
) -> List<Span> {
  @mark_ends(survey)
  @gather(text, survey, done, limit)

  var spans = List<Span>()
  for first in @packing.anagram_starts(@row) {
    last = first + @packing.answer.size - 1
    cuts_ligature = @offsets[first - 1] == @offsets[first] or @offsets[last] == @offsets[last + 1]
    end = Int(@offsets[last]) + alphabet.char_at(text, @offsets[last]).1
    if end > done and not cuts_ligature { spans.push(Span { start: @offsets[first], end }) }
  }

  spans
}

// Sets a bit just after each word that a phrase could end with.
//
// No sum carries from one lane to the next. Each half of a block is judged along with the 32 bytes
// before it instead, and anything earlier is given the benefit of the doubt.
simd fn Sieve.mark_ends(edit self, survey: Survey) {
  claim @ends.blocks == survey.letters.blocks
  claim keeps_ends(@ends, survey, @packing.answer.size, @ends.blocks)

  @ends.resize(survey.letters.blocks)
  size = @packing.answer.size
  shifts = shifts_to_cover(if survey.has_crowded_bytes { size.ceil_div(2) } else { size })
  for first in 0..@ends.blocks by 8 {
    invariant keeps_ends(@ends, survey, size, first)

    letters = survey.letters.words[first..first + 9]
    unwanted = survey.unwanted.words[first..first + 9]
    rare0 = survey.rare.0.words[first..first + 9]
    rare1 = survey.rare.1.words[first..first + 9]
    rare2 = survey.rare.2.words[first..first + 9]
    var row = [u64(0); 8]
    for k in 0..8 {
      invariant every done in 0..k { word_keeps_ends(row[done], survey, size, first + done) }

      early = ends_in(
        straddle(letters, k),
        straddle(unwanted, k),
        [straddle(rare0, k), straddle(rare1, k), straddle(rare2, k)],
        shifts,
      )
      late =
        ends_in(letters[k + 1], unwanted[k + 1], [rare0[k + 1], rare1[k + 1], rare2[k + 1]], shifts)
      row[k] = (early >> 32) | (late & 0xffff_ffff_0000_0000)
      proof halves_keep_ends(survey, size, shifts, first + k, early, late)
    }

    edit ends = @ends.words[first + 1..first + 9]
    for k in 0..8 { ends[k] = row[k] }
  }
}

// The top half of one word, and then the bottom half of the next.
inline fn straddle(words: [u64], at: Size) -> u64 { (words[at] >> 32) | (words[at + 1] <<% 32) }

// Adding a bit to a run of ones carries it to the run's end, which does most of the work here.
inline fn ends_in(letters: u64, unwanted: u64, rare: [u64; 3], shifts: [Shift; 5]) -> u64 {
  // A word is spoiled from its first unwanted letter through the byte after its end.
  spoilers = unwanted & letters
  spoiled = ((letters +% spoilers) ^ letters) | spoilers

  // The shifts cover the fewest bytes that a phrase could take.
  var too_soon = spoiled
  for i in 0..5 { too_soon |= too_soon <<% shifts[i] }

  // The lowest bit stands for any rare letters that came before these bytes.
  var ends = (letters <<% 1) & ~letters & ~too_soon
  for i in 0..3 {
    ends &= ~(~spoiled +% (((rare[i] & letters) | 1) & ~spoiled))
  }

  ends
}

// Makes a row of the letters that lead up to each possible end.
fn Sieve.gather(edit self, text: [u8], survey: Survey, done: Size, limit: Size) {
  @row.clear()
  @offsets.clear()
  @add_parting()
  @ends.list_busy_blocks(edit @busy_blocks)

  var gathered: Size = 0
  for i in 0..@busy_blocks.size {
    block = @busy_blocks[i]
    var ends = @ends.words[block + 1]
    while ends != 0 {
      end = block * block_bytes + masks.first_set_bit(ends)
      ends = masks.clear_first_set_bit(ends)
      if end <= done or end > limit { continue }

      start = @earliest_start(survey, gathered, end) else continue
      if start > gathered { @add_parting() }
      @add_letters(text, survey, start, end)
      gathered = end
    }
  }

  @add_parting()
}

// Where a phrase that ends at `end` could start, though not before `floor`, or none if it can't.
inline fn Sieve.earliest_start(self, survey: Survey, floor: Size, end: Size) -> Size? {
  size = @packing.answer.size
  letters = survey.letters.before(end)
  if letters.count_ones() <= size or survey.odd.before(end) != 0 {
    return survey.after_last_unwanted(floor, end)
  }

  // Each bit is a letter, so count back to the first. It has to start a run of wanted ones.
  back = bits.top_bits_holding(letters, size)
  fits = ((letters >> (63 - back)) & 1 == 0)
    & ((letters & survey.unwanted.before(end)) >> (64 - back) == 0)
  if fits { max(end - back, floor) } else { none }
}

inline fn Sieve.add(edit self, letter: Letter, offset: u32) {
  @row.push(letter)
  @offsets.push(offset)
}

inline fn Sieve.add_parting(edit self) { @add(foreign, nowhere) }

const ascii_letters: List<Letter> = List.filled_by(0x80, code => {
  if alphabet.role(Char(u8(code))) is :letter(letter) { letter } else { foreign }
})

inline fn Sieve.add_letters(edit self, text: [u8], survey: Survey, start: Size, end: Size) {
  for from in start..end by 63 {
    size = min(end - from, 63)
    var letters = bits.lowest(survey.letters.from(from), size)
    if bits.lowest(survey.odd.from(from), size) == 0 {
      @add_ascii(text, from, letters)
      continue
    }

    while letters != 0 {
      at = from + masks.first_set_bit(letters)
      letters = masks.clear_first_set_bit(letters)
      if not survey.trailing.has(at) { @add_char(text, at) }
    }
  }
}

// `letters` has a bit for each byte to add, counting from the offset `from`.
inline fn Sieve.add_ascii(edit self, text: [u8], from: Size, letters: u64) {
  (size, count) = (@row.size, letters.count_ones())
  @row.grow_by(count, foreign)
  @offsets.grow_by(count, nowhere)
  edit row = @row[size..size + count]
  edit offsets = @offsets[size..size + count]
  var rest = letters
  for i in 0..count {
    at = from + masks.first_set_bit(rest)
    rest = masks.clear_first_set_bit(rest)
    (row[i], offsets[i]) = (ascii_letters[text[at]], u32(at))
  }
}

fn Sieve.add_char(edit self, text: [u8], at: Size) {
  match alphabet.role(alphabet.char_at(text, at).0) {
    :letter(letter) => @add(letter, u32(at))
    :ligature(letters) => for letter in letters { @add(letter, u32(at)) }
    :apostrophe | :invisible | :space | :punctuation => panic("the survey found a letter here")
  }
}
