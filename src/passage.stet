// The part of a book that the search has in hand: its bytes, their survey, and their places.

part proofs/passage, proofs/history, proofs/breaks

import ./alphabet { Role }
import ./bits
import ./pause { Pause, pause_of }
import ./place { Place }
import ./reading {
  BookLetter, Reading, Spot, char_start, is_firm, spot_of, is_between_chars, is_gap, joint_in_gap,
  is_letter, is_parted, rank, starts_letter,
}
import ./survey { Interest, Survey, bits_at, counts_back, gap_has_no_letters }

// The most characters that are quoted from one letter up to the next.
pub const max_piece_chars = 24

// A gap of more bytes than this is squeezed when it's kept for the next read. Nothing else limits a
// gap, so this is what keeps the memory steady.
const max_gap_bytes = 128

// This makes few system calls, and leaves the text and its survey in the processor's cache.
pub const read_bytes = 1 << 16

pub type Passage {
  pub readonly interest: Interest,
  pub readonly unbroken_only: Bool,  // Only then can it be asked if a phrase is broken.
  pub readonly survey: Survey,
  buffer: List<u8> = [],
  pub readonly size: Size = 0,  // How much of the buffer is text.
  filled: Size = 0,             // That, and the start of a character that a read cut in two.

  // Whether the book has had a byte that isn't UTF-8, and a character of several bytes that is.
  has_stray_byte: Bool = false,
  has_multibyte_char: Bool = false,

  // Places and pauses are worked out from these. Text that may have been squeezed can't be trusted
  // for either, so each of its words has a checkpoint, and so does its end.
  checkpoints: List<Checkpoint> = [Checkpoint {}],
  last_asked: Checkpoint = Checkpoint {},
  history: ProofOnly<History> = proof_only(History {}),
}

// All the bytes that the passage has been given since the start of the book.
pub spec fn Passage.book(self) -> [u8] { @history.settled + @unsettled() }

// The letters of all but those bytes that are waiting for the rest of their character.
pub spec fn Passage.book_letters(self) -> [BookLetter] { reading.letters_of(@history.settled) }

// How many of those letters came before the passage's text.
pub spec fn Passage.forgotten(self) -> Int { @history.state(0).letters.size }

// Where in the book an offset in the text is.
pub spec fn Passage.spot_at(self, offset: Int) -> Spot { @history.state(offset).spot }

// An offset in the text, its place in the book, and with `unbroken_only` the book's pause there.
type Checkpoint { offset: Size = 0, place: Place = Place {}, pause: Pause = :slight }

pub fn Passage.new(interest: Interest, unbroken_only: Bool = false) -> Passage {
  claim result.is_at_start(), result.interest == interest, result.unbroken_only == unbroken_only

  passage = Passage { interest, unbroken_only, survey: Survey.new() }
  passage
}

// Goes back to the start of a book, and keeps only the room.
pub fn Passage.clear(edit self) {
  claim @is_at_start()

  (@size, @filled) = (0, 0)
  (@has_stray_byte, @has_multibyte_char) = (false, false)
  (@checkpoints, @last_asked) = ([Checkpoint {}], Checkpoint {})
  @history = proof_only(History {})
}

pub inline fn Passage.text(self) -> [u8] { @buffer[..@size] }

// The same, for claims.
pub spec fn Passage.bytes(self) -> [u8] { @buffer[..min(@size, @buffer.size)] }

// Whether the passage can be asked about its text.
pub spec fn Passage.is_surveyed(self) -> Bool {
  @size <= @buffer.size and @survey.is_of(@bytes()) and @survey.interest == @interest
}

// Takes the book's next bytes, which may end anywhere.
pub fn Passage.add(edit self, bytes: [u8]) {
  proved require @is_open()
  claim @is_open(), @has_grown_from(old self), @book() == (old self).book() + bytes

  @buffer.grow_to(@filled + bytes.size, 0)
  @buffer[@filled..@filled + bytes.size].copy_from(bytes)
  @take_more(bytes.size)
}

// Does the same with no copy. `read` fills the start of some room, and returns how much it filled.
pub fn Passage.read_from<E>(edit self, read: fn(edit [u8]) -> Size fails E) {
  proved require @is_open()
  claim if succeeds { @is_open() and @has_grown_from(old self) }
  claim if succeeds { has_read((old self).book(), @book()) }

  // What's kept is surveyed again each time, so the room grows with it.
  @buffer.grow_to(2 * @filled + read_bytes, 0)
  size = fill(edit @buffer[@filled..], read)
  @take_more(size)
}

// A claim can't ask about the calls of a parameter, but it can about this.
fn fill<E>(edit room: [u8], read: fn(edit [u8]) -> Size fails E) -> Size { read(edit room) }

// Whether the book has gained just what a read left in the room.
pub spec fn has_read(earlier: [u8], book: [u8]) -> Bool {
  fill.calls.size == 1
    and any fill(room, _) returned size { size <= room.size and book == earlier + room[..size] }
}

fn Passage.take_more(edit self, size: Size) {
  require @filled + size <= @buffer.size
  spec more = (old @buffer)[old @filled..old @filled + size]
  proved require @is_open()
  claim @is_open(), @has_grown_from(old self), @book() == (old self).book() + more

  @filled += size

  @take_in(whole_size(@buffer[..@filled]))
}

// How many of the bytes can be read yet. Any others start a character that more bytes could finish.
fn whole_size(bytes: [u8]) -> Size {
  claim reading.is_firm(bytes, result)
  claim every at in result + 1..bytes.size + 1 { not reading.is_firm(bytes, at) }

  match bytes {
    [.., 0xc2..=0xf4] => bytes.size - 1
    [.., lead, second] if lead >= 0xe0 and starts_utf8(lead, second) => bytes.size - 2
    [.., lead, second, 0x80..=0xbf] if lead >= 0xf0 and starts_utf8(lead, second) => bytes.size - 3
    else => bytes.size
  }
}

// Whether a character of three or four bytes can start with these two.
table starts_utf8(lead: u8, second: u8) -> Bool {
  0xe0                       | 0xa0..=0xbf => true
  0xe1..=0xec or 0xee..=0xef | 0x80..=0xbf => true
  0xed                       | 0x80..=0x9f => true
  0xf0                       | 0x90..=0xbf => true
  0xf1..=0xf3                | 0x80..=0xbf => true
  0xf4                       | 0x80..=0x8f => true
  _                          | _           => false
}

// Says that the book has ended, so that no character is waiting for the rest of its bytes.
pub fn Passage.finish(edit self) {
  proved require @is_open()
  claim @has_grown_from(old self), @book() == (old self).book()
  claim @book_letters() == reading.letters_of(@book())

  @take_in(@filled)
}

fn Passage.take_in(edit self, size: Size) {
  proved require @is_open(), @size <= size <= @filled
  claim @has_grown_from(old self),
    @book() == (old self).book(),
    @size == size,
    @filled == old @filled
  claim if is_firm((old self).taken(), size) { @is_open() }

  @history = proof_only(@history.with_bytes(@buffer[@size..size]))
  @survey.redo(@buffer[..size], @interest)

  // Only the new text counts, since a gap that was squeezed has been rewritten in UTF-8.
  @has_stray_byte = @has_stray_byte or @survey.strays_end > @size
  @has_multibyte_char = @has_multibyte_char or @survey.trailing.count(@size, size) > 0
  @size = size
  proof takes_in(old self, self)
}

// Whether the book so far has been read partly as UTF-8, and partly as Windows-1252.
pub fn Passage.mixes_encodings(self) -> Bool { @has_stray_byte and @has_multibyte_char }

// Where the character that ends at this offset starts.
pub inline fn Passage.char_before(self, end: Size) -> Size {
  claim if @is_surveyed() and 0 < end <= @size { result == char_start(@bytes(), end - 1) }

  var start = end - 1
  while @survey.trailing.has(start) {
    proof if @is_surveyed() and 0 < end <= @size { in_char(@survey, @bytes(), start, end - 1) }
    start -= 1
  }

  proof if @is_surveyed() and 0 < end <= @size { in_char(@survey, @bytes(), start, end - 1) }
  start
}

inline fn Passage.role_at(self, at: Size) -> Role { alphabet.role(alphabet.char_at(@text(), at).0) }

// The first letter from this offset on, or the end of the text.
pub inline fn Passage.next_letter(self, from: Size) -> Size {
  claim if @is_surveyed() and is_between_chars(@bytes(), from) {
    is_next_letter(@bytes(), from, result)
  }

  next = @survey.letters.next_set(from, @size)
  proof if @is_surveyed() and is_between_chars(@bytes(), from) {
    finds_next_letter(@survey, @bytes(), from, next)
  }

  next
}

pub spec fn is_next_letter(text: [u8], from: Int, next: Int) -> Bool {
  from <= next <= text.size
    and (next == text.size or starts_letter(text, next))
    and rank(text, next) == rank(text, from)
    and every at in from..next { not is_letter(text, at) }
}

// The letter after the one at this offset, or the end of the text.
pub fn Passage.letter_after(self, letter: Size) -> Size {
  @next_letter(letter + alphabet.char_at(@text(), letter).1)
}

pub inline fn Passage.letter_before(self, end: Size) -> Size? {
  claim if @is_surveyed() and is_between_chars(@bytes(), end) {
    if result is some(letter) {
      starts_letter(@bytes(), letter)
        and letter < end
        and rank(@bytes(), letter + 1) == rank(@bytes(), end)
    } else {
      rank(@bytes(), end) == 0
    }
  }

  after = @survey.letters.after_last_set(0, end)
  proof if @is_surveyed() and is_between_chars(@bytes(), end) {
    finds_last_letter(@survey, @bytes(), after, end)
  }

  if after == 0 { none } else { @char_before(after) }
}

// How many letters the letter or ligature at this offset spells.
pub inline fn Passage.letters_in(self, at: Size) -> Size {
  claim if @is_surveyed() and starts_letter(@bytes(), at) {
    result == rank(@bytes(), at + 1) - rank(@bytes(), at) > 0
  }

  proof if @is_surveyed() and starts_letter(@bytes(), at) { letters_of_char(@bytes(), at) }
  if @buffer[at] >= 0x80 and @role_at(at) is :ligature(letters) { letters.size } else { 1 }
}

// Goes back from `end` by at least `count` letters, or to the first. Returns where it stops, and
// how many letters it passed.
pub fn Passage.back(self, end: Size, count: Size) -> (Size, Size) {
  spec text = @bytes()
  proved require @is_surveyed(), is_between_chars(text, end), count > 0
  claim has_gone_back(text, end, count, result.0, result.1)
  claim result.1 >= count or rank(text, result.0) == 0

  var at = end, passed: Size = 0
  while passed < count and @letter_before(at) is some(letter) {
    invariant has_gone_back(text, end, count, at, passed)

    (at, passed) = (letter, passed + @letters_in(letter))

    // Where nothing is odd, each bit is a letter.
    letters = @survey.letters.before(at)
    if passed >= count or letters == 0 or @survey.odd.before(at) != 0 { continue }
    more = min(letters.count_ones(), count - passed)
    proof counts_back(@survey, text, at, more)
    (at, passed) = (at - bits.top_bits_holding(letters, more), passed + more)
  }

  (at, passed)
}

// Whether `at` is so many letters before `end`, and is a letter that it took to pass `count`.
pub spec fn has_gone_back(text: [u8], end: Int, count: Int, at: Int, passed: Int) -> Bool {
  passed == rank(text, end) - rank(text, at)
    and (at == end
      or at < end and starts_letter(text, at) and rank(text, end) - rank(text, at + 1) < count)
}

// Whether a word starts or ends just before the letter at this offset. The passage's two ends
// count, which is only right if they're the book's too.
pub inline fn Passage.is_boundary(self, letter: Size) -> Bool {
  claim if @is_surveyed() and is_between_chars(@bytes(), letter) {
    result == (letter == @size or is_parted(@bytes(), letter))
  }

  proof if @is_surveyed() and is_between_chars(@bytes(), letter) { parts_at_once(@bytes(), letter) }
  letter == 0 or letter == @size or is_parting[@buffer[letter - 1]] or @starts_word(letter)
}

// The bytes that part two words, whatever comes before them.
const is_parting: List<Bool> = List.filled_by(256, code => {
  code < 0x80 and alphabet.role(Char(u8(code))) is :space | :punctuation
})

fn Passage.starts_word(self, letter: Size) -> Bool {
  spec text = @bytes()
  spec is_fair = @is_surveyed() and is_between_chars(text, letter)
  claim if is_fair { result == is_parted(text, letter) }

  var at = letter, has_apostrophe = false
  proof reading.reading_ends(text)
  while at > 0 {
    invariant if is_fair {
      is_between_chars(text, at)
        and is_parted(text, letter)
          == if has_apostrophe {
            reading.reading_to(text, at).joint is not :letter
          } else {
            is_parted(text, at)
          }
    }

    proof if is_fair { reading.reads_char_before(text, at) }
    at = @char_before(at)
    proof if is_fair { reading.decodes(text, at) }
    match @role_at(at) {
      :letter(_) | :ligature(_) => return false
      :space | :punctuation => return true
      :apostrophe if has_apostrophe => return true
      :apostrophe => has_apostrophe = true
      :invisible => {}
    }
  }

  true
}

// The offset is a letter's, or the text's end. This counts on from the one that was last asked
// about, so it's quickest to ask in the book's order.
pub fn Passage.place(edit self, offset: Size) -> Place {
  proved require @is_traced(), @is_surveyed(), offset <= @size
  claim spot_of(result) == @spot_at(offset), @is_traced()
  claim @is_like(old self)

  checkpoint = @last_checkpoint_by(offset)
  from = if checkpoint.offset < @last_asked.offset <= offset { @last_asked } else { checkpoint }
  lines = @survey.line_feeds.count(from.offset, offset)
  (start, column) = if lines == 0 {
    (from.offset, from.place.column)
  } else {
    (@survey.line_feeds.after_last_set(from.offset, offset), 1)
  }

  proof counts_places(@history.states, @bytes(), @checkpoints, @survey, from.offset, start, offset)
  chars = offset - start - @survey.trailing.count(start, offset)
  @last_asked = Checkpoint {
    offset,
    place: Place { line: from.place.line + lines, column: column + chars },
  }

  @last_asked.place
}

inline fn Passage.last_checkpoint_by(self, offset: Size) -> Checkpoint {
  proved require @is_traced()
  claim @checkpoints.has(result), is_true(result, @history.states)
  claim result.offset <= offset, has_no_checkpoint(@checkpoints, result.offset, offset)

  last = @checkpoints[@checkpoints.size - 1]
  if last.offset <= offset { return last }
  @checkpoints[@checkpoints.partition_point(each => each.offset <= offset) - 1]
}

// Whether the book has a stop or a paragraph break in the phrase `start..end`, which runs from a
// letter through a letter.
pub fn Passage.is_broken(self, start: Size, end: Size) -> Bool {
  spec text = @bytes()
  proved require @unbroken_only, @is_traced(), @is_surveyed()
  proved require starts_letter(text, start), reading.ends_letter(text, end), start < end
  claim result == reading.is_broken(
    @book_letters(),
    @forgotten() + rank(text, start),
    @forgotten() + rank(text, end),
  )

  proof breaks_agree(self, start, end)
  var gap = @survey.letters.next_clear(start)
  proof word_has_no_break(self, start, gap)
  while gap < end {
    invariant start < gap and is_between_chars(text, gap) and not is_letter(text, gap)
    invariant every at in start + 1..gap { not @follows_break(at) }

    next = @next_letter(gap)
    if @pause_at(next) is :broken { return true }
    gap = @survey.letters.next_clear(next)
    proof word_has_no_break(self, next, gap)
  }

  false
}

// What the book has between this offset and the letter before it.
fn Passage.pause_at(self, offset: Size) -> Pause {
  proved require @unbroken_only, @is_traced(), @is_surveyed(), offset <= @size
  claim result == pause_of(@history.state(offset).gap)

  checkpoint = @last_checkpoint_by(offset)
  start = @survey.letters.after_last_set(checkpoint.offset, offset)
  var pause: Pause = if start == checkpoint.offset { checkpoint.pause } else { :slight }
  proof if start > checkpoint.offset {
    bits_at(@survey, @bytes(), start - 1)
    letter_ends_gap(@history.states, @bytes(), @checkpoints, start - 1)
  }

  for at in start..offset {
    // From the last checkpoint or letter on, the text is the book's own.
    invariant pause == pause_of(@history.state(at).gap)

    proof gap_goes_on(self, at)
    if not @survey.trailing.has(at) { pause = pause.after(alphabet.char_at(@text(), at).0) }
  }

  pause
}

// The checkpoint for the offset `at`, once the text there has been moved to `offset`.
fn Passage.moved_checkpoint(edit self, at: Size, offset: Size) -> Checkpoint {
  proved require @is_traced(), @is_surveyed(), at <= @size
  claim result.offset == offset, spot_of(result.place) == @spot_at(at)
  claim if @unbroken_only { result.pause == pause_of(@history.state(at).gap) }
  claim @is_traced(), @is_like(old self)

  Checkpoint {
    offset,
    place: @place(at),
    pause: if @unbroken_only { @pause_at(at) } else { :slight },
  }
}

// Forgets the text before the letter at `first`, and returns what becomes of the later letter's
// offset `held`. The passage can't be asked anything more until it's added to or finished.
pub fn Passage.keep_from(edit self, first: Size, held: Size) -> Size {
  proved require @is_open(), @is_surveyed(), can_keep(@bytes(), first, held)
  claim @has_kept(old self, first, held, result)

  if @size - first > max_gap_bytes or @checkpoints[@checkpoints.size - 1].offset > first {
    return @squeeze_from(first, held)
  }

  checkpoint = @moved_checkpoint(first, 0)
  @checkpoints.truncate(1)
  @checkpoints[0] = checkpoint
  @last_asked = Checkpoint {}
  @buffer.copy_items(first, 0, @filled - first)
  (@size, @filled) = (@size - first, @filled - first)
  @history = proof_only(History { ..@history, states: @history.states[first..] })
  proof keeps_suffix(old self, self, first, held)
  held - first
}

// Does that where a gap may be too long, or has been squeezed already.
fn Passage.squeeze_from(edit self, first: Size, held: Size) -> Size {
  spec was = old self
  proved require @is_open(), @is_surveyed(), can_keep(@bytes(), first, held)
  claim @has_kept(was, first, held, result)

  var kept = List<u8>(), checkpoints = List<Checkpoint>(), at = first, new_held: Size = 0
  spec var states: List<Reading> = [was.history.state(first)]
  proof squeeze_starts(was, first, held)
  while at < @size {
    invariant is_squeezed_to(was, first, at, states, kept, checkpoints)
    invariant held >= at or is_kept_as(was, held, states, kept, new_held)
    invariant if @unbroken_only { have_true_pauses(checkpoints, states) }
    invariant held < at or new_held == 0

    gap = @survey.letters.next_clear(at)
    proof finds_word(@survey, @bytes(), at, gap)
    next = @next_letter(gap)
    proof finds_gap(@bytes(), gap, next)
    spec (earlier, earlier_checkpoints, earlier_held) = (kept, checkpoints, new_held)
    checkpoints.push(@moved_checkpoint(at, kept.size))
    if at <= held < gap { new_held = kept.size + (held - at) }
    kept.extend(@buffer[at..gap])
    spec var piece = was.bytes()[gap..next]
    if next - gap > max_gap_bytes {
      short = squeezed(@buffer[gap..next])
      spec piece = short.bytes
      kept.extend(short)
    } else {
      kept.extend(@buffer[gap..next])
    }

    proof keeps_word(
      was,
      first,
      at,
      gap,
      next,
      piece,
      states,
      earlier,
      earlier_checkpoints,
      checkpoints[checkpoints.size - 1],
      held,
      earlier_held,
    )
    spec states =
      extended(extended(jumped(states, was.history.state(at)), was.bytes()[at..gap]), piece)
    at = next
  }

  spec earlier_checkpoints = checkpoints
  checkpoints.push(@moved_checkpoint(@size, kept.size))
  @checkpoints = checkpoints
  @last_asked = Checkpoint {}
  @history = proof_only(History { ..@history, states: jumped(states, was.history.state(@size)) })

  size = kept.size
  kept.extend(@buffer[@size..@filled])
  @buffer[..kept.size].copy_from(kept)
  (@size, @filled) = (size, kept.size)
  proof squeeze_ends(was, self, first, held, new_held, states, earlier_checkpoints)
  new_held
}

// Returns a short gap that's quoted as this one is, and parts words as it does, whatever follows.
// It's never empty, or two Windows-1252 letters could run together into one character of UTF-8.
fn squeezed(gap: [u8]) -> Text {
  proved require is_gap(gap), gap.size > 0
  claim is_gap(result.bytes), reading.is_sealed(result.bytes)
  claim joint_in_gap(result.bytes, result.size) == joint_in_gap(gap, gap.size)

  var kept = "", tidier = Tidier {}, apostrophes = 0, parts_words = false, at: Size = 0
  while at < gap.size and not (tidier.is_cut_short() and parts_words) {
    invariant if at == 0 {
      kept.size == 0 and not parts_words
    } else {
      reading.is_sealed(kept.bytes)
    }

    invariant joint_in_gap(kept.bytes, kept.size) == joint_in_gap(gap, at)
    invariant is_joint(joint_in_gap(gap, at), apostrophes, parts_words)
    invariant parts_words or not tidier.follows_space

    proof reading.decodes(gap, at)
    proof reading.joint_after_char(gap, at)
    (char, size) = alphabet.char_at(gap, at)
    role = alphabet.role(char)
    is_shown = not tidier.is_cut_short() and tidier.show(char, role) is not none
    proof reading.gap_grows(kept.bytes, char)
    prove role == reading.role_of(char)
    if at == 0 or is_shown or (not parts_words and role is not :invisible) { kept.push_char(char) }
    if role is :apostrophe { apostrophes += 1 }
    parts_words = parts_words or apostrophes > 1 or role is :space | :punctuation
    spec after = at + size
    at = tidier.skip_spaces(gap, at + size)
    proof if at > after { skips_spaces(gap, after, at) }
  }

  proof reading.joint_stays(gap, at, gap.size)
  kept
}

// Returns the letters in `start..end` as the book has them, each with the gap after it, on one
// line.
pub fn Passage.quote(self, start: Size, end: Size) -> Text {
  var quoted = "", at = start
  while at < end {
    next = @letter_after(at)
    var tidier = Tidier {}
    while at < next and not tidier.is_cut_short() {
      (char, size) = alphabet.char_at(@text(), at)
      if tidier.show(char, alphabet.role(char)) is some(shown) { quoted.push_char(shown) }
      at = tidier.skip_spaces(@text(), at + size)
    }

    at = next
  }

  quoted
}

// Makes a piece of text, from one letter up to the next, short and safe to print.
type Tidier { shown: Size = 0, follows_space: Bool = false }

// Returns what to show for the piece's next character, if anything.
inline fn Tidier.show(edit self, char: Char, role: Role) -> Char? {
  is_space = role is :space
  is_left_out = if is_space { @follows_space } else { char.is_unsafe_to_print() }
  if is_left_out { return none }

  @shown += 1
  @follows_space = is_space
  if @is_cut_short() { '…' } else if is_space { ' ' } else { char }
}

inline fn Tidier.is_cut_short(self) -> Bool { @shown > max_piece_chars }

const ascii_spaces = ascii_set(" \t\r\n")

// Passes quickly over spaces that would be left out.
inline fn Tidier.skip_spaces(self, text: [u8], at: Size) -> Size {
  if @follows_space { text.skip(at, ascii_spaces) } else { at }
}
