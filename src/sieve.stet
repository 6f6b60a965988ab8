// Picks out the stretches of a text that could hold a phrase, and slides the window along those.
//
// A word with a letter that isn't in the answer can't be part of a find, and most words have one.
// So a phrase can only end where a word ends, after enough bytes with no such word, and only if the
// answer's rarest letters have all come since the last one. That rules out nearly all of a novel.
// It never decides that something is an anagram, which is left to the window.

part proofs/ends, proofs/row

import masks
import ./alphabet
import ./bits { Bits, block_bytes }
import ./packing { Letter, Packing, foreign }
import ./reading { is_anagram, is_between_chars, is_lone_anagram, rank }
import ./survey {
  Survey, anagram_shows, bits_at, counts_back, gap_has_no_letters, plain_letters_count,
}

// The bytes `start..end` of a text.
pub data Span { start: Size, end: Size }

type Shift = Int where 0 <= it <= 16

pub type Sieve {
  pub readonly packing: Packing,

  // The rest is kept only for its room.
  ends: Bits = Bits {},
  busy_blocks: List<Size> = [],
  row: List<Letter> = [],   // The stretches' letters, with a foreign one before and after each.
  offsets: List<u32> = [],  // Where each of those letters' characters starts in the text.
}

// This is the offset of a letter in the row that only parts two stretches.
const nowhere = u32.max_value()

pub fn Sieve.new(packing: Packing) -> Sieve { Sieve { packing } }

// Together these spread a bit over the next `count`, or over 31 if that's fewer.
fn shifts_to_cover(count: Size) -> [Shift; 5] {
  claim reach(result) <= count

  var shifts: [Shift; 5] = [0; 5], covered = 1
  for edit shift in shifts {
    shift = min(covered, count + 1 - covered)
    covered += shift
  }

  shifts
}

// Returns anagrams of the answer in order, each from its first letter through its last. They
// include every one that's a run of whole words and ends after `done` and by `limit`, but may cut a
// word.
pub fn Sieve.anagrams(
  edit self,
  text: [u8],
  survey: Survey,
  done: Size,
  limit: Size,
) -> List<Span> {
  require text.size < nowhere
  spec answer = old @packing.answer
  proved require survey.is_of(text), survey.is_for(answer)
  proved require is_between_chars(text, done), is_between_chars(text, limit)
  claim are_anagrams(result, text, answer, done, limit)
  claim has_every_lone_anagram(result, text, answer, done, limit)

  @pick_ends(survey)
  proof picks_every_end(@ends, survey, text, answer)
  row = @gather(text, survey, done, limit)

  var spans = List<Span>()
  firsts = @packing.anagram_starts(@row)
  for i, first in firsts {
    // Each window so far has its span, unless it cuts a ligature or ended by `done`.
    invariant has_spans_for(spans, text, answer, row.ranks, firsts, i, done, limit)

    last = first + @packing.answer.size - 1
    cuts_ligature = @offsets[first - 1] == @offsets[first] or @offsets[last] == @offsets[last + 1]
    end = Int(@offsets[last]) + alphabet.char_at(text, @offsets[last]).1
    spec earlier = spans
    if end > done and not cuts_ligature { spans.push(Span { start: @offsets[first], end }) }
    proof takes_window(self, text, row.ranks, firsts, i, earlier, spans, done, limit)
  }

  proof took_every_window(self, text, row.ranks, firsts, spans, done, limit)
  spans
}

// Each span is an anagram that ends after `done` and by `limit`, and starts after the one before.
pub spec fn are_anagrams(
  spans: [Span],
  text: [u8],
  answer: [Letter],
  done: Int,
  limit: Int,
) -> Bool {
  every j, span in spans {
    is_anagram(text, answer, span.start, span.end)
      and done < span.end <= limit
      and every i in 0..j { spans[i].start < span.start }
  }
}

pub spec fn has_every_lone_anagram(
  spans: [Span],
  text: [u8],
  answer: [Letter],
  done: Int,
  limit: Int,
) -> Bool {
  every end in done + 1..limit + 1 {
    every start in 0..end {
      if is_lone_anagram(text, answer, start, end) {
        any span in spans { span.start == start and span.end == end }
      }
    }
  }
}

// Sets a bit just after each word that a phrase could end with.
//
// No sum carries from one lane to the next. Each half of a block is judged along with the 32 bytes
// before it instead, and anything earlier is given the benefit of the doubt.
simd fn Sieve.pick_ends(edit self, survey: Survey) {
  claim @ends.blocks == survey.letters.blocks
  claim keeps_ends(@ends, survey, @packing.answer.size, @ends.blocks)

  @ends.resize(survey.letters.blocks)
  size = @packing.answer.size
  shifts = shifts_to_cover(if survey.has_crowded_bytes { size.ceil_div(2) } else { size })
  for first in 0..@ends.blocks by 8 {
    letters = survey.letters.words[first..first + 9]
    unwanted = survey.unwanted.words[first..first + 9]
    rare0 = survey.rare.0.words[first..first + 9]
    rare1 = survey.rare.1.words[first..first + 9]
    rare2 = survey.rare.2.words[first..first + 9]
    var row = [u64(0); 8]
    for k in 0..8 {
      invariant every done in 0..k { word_keeps_ends(row[done], survey, size, first + done) }

      early = ends_in(
        straddle(letters, k),
        straddle(unwanted, k),
        [straddle(rare0, k), straddle(rare1, k), straddle(rare2, k)],
        shifts,
      )
      late =
        ends_in(letters[k + 1], unwanted[k + 1], [rare0[k + 1], rare1[k + 1], rare2[k + 1]], shifts)
      row[k] = (early >> 32) | (late & 0xffff_ffff_0000_0000)
      proof halves_keep_ends(survey, size, shifts, first + k, early, late)
    }

    edit ends = @ends.words[first + 1..first + 9]
    for k in 0..8 { ends[k] = row[k] }
  }
}

// The top half of one word, and then the bottom half of the next.
inline fn straddle(words: [u64], at: Size) -> u64 { (words[at] >> 32) | (words[at + 1] <<% 32) }

// Adding a bit to a run of ones carries it to the run's end, which does most of the work here.
inline fn ends_in(letters: u64, unwanted: u64, rare: [u64; 3], shifts: [Shift; 5]) -> u64 {
  // A word is spoiled from its first unwanted letter through the byte after its end.
  spoilers = unwanted & letters
  spoiled = ((letters +% spoilers) ^ letters) | spoilers

  // The shifts cover the fewest bytes that a phrase could take.
  var too_soon = spoiled
  for i in 0..5 { too_soon |= too_soon <<% shifts[i] }

  // The lowest bit stands for any rare letters that came before these bytes.
  var ends = (letters <<% 1) & ~letters & ~too_soon
  for i in 0..3 {
    ends &= ~(~spoiled +% (((rare[i] & letters) | 1) & ~spoiled))
  }

  ends
}

// Makes a row of the letters that lead up to each possible end.
fn Sieve.gather(edit self, text: [u8], survey: Survey, done: Size, limit: Size) -> ProofOnly<Row> {
  spec answer = old @packing.answer
  spec picked = old @ends
  proved require survey.is_of(text), survey.is_for(answer), limit <= text.size
  proved require has_every_end(picked, text, answer)
  claim @is_finished_row(text, result.ranks, done, limit)

  @row.clear()
  @offsets.clear()
  @add_parting()
  @ends.list_busy_blocks(edit @busy_blocks)

  var gathered: Size = 0
  spec busy = @busy_blocks
  spec var row = Row {}
  spec var from = 0
  for i in 0..@busy_blocks.size {
    invariant row.is_on_track(text, answer, done, limit, from)
    invariant from == if i == 0 { 0 } else { 64 * busy[i - 1] + 64 }

    block = @busy_blocks[i]
    var ends = @ends.words[block + 1]
    proof { bits.clear_between_busy(picked, busy, i) }

    spec from = 64 * block
    while ends != 0 {
      invariant spells(@row, @offsets, text, row.ranks) and row.gathered == gathered
      invariant row.is_on_track(text, answer, done, limit, from)
      invariant picked.are_left(ends, 64 * block, from, 64 * block + 64)

      end = block * block_bytes + masks.first_set_bit(ends)
      ends = masks.clear_first_set_bit(ends)
      proof passes_clear(row, picked, text, answer, done, limit, from, end)
      proof passes_end(row, text, answer, done, limit, end)
      spec from = end + 1
      if end <= done or end > limit { continue }

      start = @earliest_start(survey, gathered, end, proof_only(text)) else continue
      if start > gathered { @add_parting() }
      @add_letters(text, survey, start, end)
      proof takes_stretch(row, text, answer, done, limit, start, end)
      spec row = row.with_stretch(text, start, end)
      gathered = end
    }

    spec from = 64 * block + 64
  }

  proof bits.clear_between_busy(picked, busy, busy.size)
  proof row_ends(row, text, answer, done, limit, max(from, 64 * picked.blocks))
  @add_parting()
  proof_only(Row { ..row, ranks: row.ranks + [parting] })
}

// Where a phrase that ends at `end` could start, though not before `floor`, or none if it can't.
inline fn Sieve.earliest_start(
  self,
  survey: Survey,
  floor: Size,
  end: Size,
  text: ProofOnly<[u8]>,
) -> Size? {
  proved require survey.is_of(text),
    survey.is_for(@packing.answer),
    floor <= end <= text.size <= 1 << 48
  claim if result is some(start) {
    floor <= start <= end and is_early_enough(text, @packing.answer, floor, start, end)
  } else {
    is_no_end(text, @packing.answer, end)
  }

  size = @packing.answer.size
  letters = survey.letters.before(end)
  if letters.count_ones() <= size or survey.odd.before(end) != 0 {
    start = survey.after_last_unwanted(floor, end)
    proof starts_after_unwanted(survey, text, @packing.answer, floor, start, end)
    return start
  }

  // Each bit is a letter, so count back to the first. It has to start a run of wanted ones.
  back = bits.top_bits_holding(letters, size)
  fits = ((letters >> (63 - back)) & 1 == 0)
    & ((letters & survey.unwanted.before(end)) >> (64 - back) == 0)
  proof {
    counts_back(survey, text, end, size)
    starts_by_counting(text, @packing.answer, floor, end - back, end)
    if not fits {
      misfits(survey, text, @packing.answer, letters, survey.unwanted.before(end), back, end)
    }
  }

  if fits { max(end - back, floor) } else { none }
}

inline fn Sieve.add(edit self, letter: Letter, offset: u32) {
  @row.push(letter)
  @offsets.push(offset)
}

inline fn Sieve.add_parting(edit self) { @add(foreign, nowhere) }

const ascii_letters: List<Letter> = List.filled_by(0x80, code => {
  if alphabet.role(Char(u8(code))) is :letter(letter) { letter } else { foreign }
})

inline fn Sieve.add_letters(edit self, text: [u8], survey: Survey, start: Size, end: Size) {
  proved require survey.is_of(text), start <= end <= text.size, @row.size == @offsets.size
  claim @has_added(old self, text, start, end)

  for from in start..end by 63 {
    size = min(end - from, 63)
    var letters = bits.lowest(survey.letters.from(from), size)
    if bits.lowest(survey.odd.from(from), size) == 0 {
      @add_ascii(text, from, letters, proof_only(survey), proof_only(from + size))
      continue
    }

    spec var next = from
    while letters != 0 {
      invariant survey.letters.are_left(letters, from, next, from + size)

      at = from + masks.first_set_bit(letters)
      letters = masks.clear_first_set_bit(letters)
      proof bits_at(survey, text, at)
      proof passes_gap(old self, self, survey, text, start, next, at)
      spec was = self
      if not survey.trailing.has(at) { @add_char(text, at) }
      proof if survey.trailing.bit(at) { adds_nothing(self, text, at) }
      proof adds_more(old self, was, self, text, start, at, at + 1)
      spec next = at + 1
    }

    proof passes_gap(old self, self, survey, text, start, next, from + size)
  }
}

// `letters` has a bit for each byte to add, counting from the offset `from`.
inline fn Sieve.add_ascii(
  edit self,
  text: [u8],
  from: Size,
  letters: u64,
  survey: ProofOnly<Survey>,
  end: ProofOnly<Size>,
) {
  proved require survey.is_of(text), end <= text.size, @row.size == @offsets.size
  proved require survey.letters.are_left(letters, from, from, end), survey.odd.is_clear(from, end)
  claim @has_added(old self, text, from, end)

  proof bits.word_counts(survey.letters, from, end - from, letters)
  proof plain_letters_count(survey, text, from, end)
  (size, count) = (@row.size, letters.count_ones())
  @row.grow_by(count, foreign)
  @offsets.grow_by(count, nowhere)
  edit row = @row[size..size + count]
  edit offsets = @offsets[size..size + count]
  var rest = letters
  spec var next = from
  for i in 0..count {
    invariant survey.letters.are_left(rest, from, next, end)
      and rank(text, next) == rank(text, from) + i

    proof next_ascii(survey, text, rest, from, next, end)
    at = from + masks.first_set_bit(rest)
    rest = masks.clear_first_set_bit(rest)
    spec next = at + 1
    (row[i], offsets[i]) = (ascii_letters[text[at]], u32(at))
  }
}

fn Sieve.add_char(edit self, text: [u8], at: Size) {
  proved require reading.starts_letter(text, at), @row.size == @offsets.size
  claim @has_added(old self, text, at, at + 1)

  proof reading.decodes(text, at)
  proof char_entries(text, at)
  match alphabet.role(alphabet.char_at(text, at).0) {
    :letter(letter) => @add(letter, u32(at))
    :ligature(letters) => for letter in letters {
      invariant every j in 0..@offsets.size { @offsets[j] == ((old @offsets).get(j) else u32(at)) }

      @add(letter, u32(at))
    }
    :apostrophe | :invisible | :space | :punctuation => panic("the survey found a letter here")
  }
}
