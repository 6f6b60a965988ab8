// Why the passage stays true to its book, as it takes reads, forgets its start and squeezes its
// gaps.
//
// Each offset in the text has a state, which is the reading of the whole book up to the place that
// the offset stands for. Each state follows from the one before it by the text's own character. The
// one exception is that the place, and what the gap has had, may jump at a checkpoint that follows
// a gap.

part of passage

spec data History { settled: List<u8> = [], states: List<Reading> = [Reading {}] }

spec fn History.state(self, offset: Int) -> Reading { @states.get(offset) else Reading {} }

spec fn History.with_bytes(self, bytes: [u8]) -> History {
  History { settled: @settled + bytes, states: extended(@states, bytes) }
}

spec fn Passage.taken(self) -> [u8] { @buffer[..min(@filled, @buffer.size)] }
spec fn Passage.unsettled(self) -> [u8] { @taken()[min(@size, @taken().size)..] }

// Whether the states fit the text, and end where the book's settled bytes do.
pub spec fn Passage.is_traced(self) -> Bool {
  @size <= @filled <= @buffer.size
    and is_trace(@history.states, @bytes(), @checkpoints)
    and @checkpoints.size > 0
    and @checkpoints[0].offset == 0
    and (not @unbroken_only or have_true_pauses(@checkpoints, @history.states))
    and (@last_asked.offset == 0 or is_true(@last_asked, @history.states))
    and @history.state(@size) == reading.reading_of(@history.settled)
}

// Whether it can also take more bytes.
pub spec fn Passage.is_open(self) -> Bool {
  @is_traced() and is_firm(@taken(), @size) and is_firm(@book(), @history.settled.size)
}

// Whether it has at most been asked about places since.
pub spec fn Passage.is_like(self, was: Passage) -> Bool {
  self == Passage { ..was, last_asked: @last_asked }
}

pub spec fn Passage.is_at_start(self) -> Bool {
  @is_open() and @book().size == 0 and @bytes().size == 0 and @forgotten() == 0
}

pub spec fn Passage.has_grown_from(self, was: Passage) -> Bool {
  @is_traced()
    and @is_surveyed()
    and @forgotten() == was.forgotten()
    and was.book_letters().is_prefix_of(@book_letters())
    and goes_on_from(@bytes(), was.bytes())
}

pub spec fn goes_on_from(text: [u8], start: [u8]) -> Bool {
  start.size <= text.size and every at in 0..start.size + 1 {
    rank(text, at) == rank(start, at)
      and (is_between_chars(text, at) or not is_between_chars(start, at))
  }
}

pub spec fn can_keep(text: [u8], first: Int, held: Int) -> Bool {
  first <= held
    and (first == held == text.size or starts_letter(text, first) and starts_letter(text, held))
}

pub spec fn Passage.has_kept(self, was: Passage, first: Int, held: Int, new_held: Int) -> Bool {
  @is_open()
    and @book() == was.book()
    and @book_letters() == was.book_letters()
    and @forgotten() == was.forgotten() + rank(was.bytes(), first)
    and is_between_chars(@bytes(), new_held)
    and rank(@bytes(), new_held) == rank(was.bytes(), held) - rank(was.bytes(), first)
}

spec fn is_trace(states: [Reading], text: [u8], checkpoints: [Checkpoint]) -> Bool {
  opaque

  claim if result { states.size == text.size + 1 }

  states.size == text.size + 1
    and (states[0].letters.size > 0 or states[0].joint is :nothing)
    and (every at in 0..text.size { follows(states[at], states[at + 1], text, checkpoints, at) })
    and every j, checkpoint in checkpoints {
      is_true(checkpoint, states) and every i in 0..j { checkpoints[i].offset < checkpoint.offset }
    }
}

spec fn follows(
  state: Reading,
  later: Reading,
  text: [u8],
  checkpoints: [Checkpoint],
  at: Int,
) -> Bool {
  opaque
  next = state.step(reading.char_starting(text, at))
  later.letters == next.letters
    and later.joint == next.joint
    and (later.spot == next.spot and later.gap == next.gap
      or not is_letter(text, at) and not has_no_checkpoint(checkpoints, at, at + 1))
}

spec fn is_true(checkpoint: Checkpoint, states: [Reading]) -> Bool {
  checkpoint.offset < states.size and states[checkpoint.offset].spot == spot_of(checkpoint.place)
}

spec fn have_true_pauses(checkpoints: [Checkpoint], states: [Reading]) -> Bool {
  every checkpoint in checkpoints {
    checkpoint.offset < states.size and checkpoint.pause == pause_of(states[checkpoint.offset].gap)
  }
}

// Whether no checkpoint is after `start` and by `end`.
spec fn has_no_checkpoint(checkpoints: [Checkpoint], start: Int, end: Int) -> Bool {
  every checkpoint in checkpoints { not (start < checkpoint.offset <= end) }
}

spec fn last_of(states: [Reading]) -> Reading { states.last() else Reading {} }

// The states, and one more for each of these bytes.
spec fn extended(states: [Reading], bytes: [u8]) -> [Reading] {
  opaque

  claim result.size == states.size + bytes.size
  claim every at in 0..result.size {
    result[at]
      == if at < states.size {
        states[at]
      } else {
        last_of(states).after(reading.chars_of(bytes)[..at + 1 - states.size])
      }
  }

  states
    + range_list(0, bytes.size).map(k => last_of(states).after(reading.chars_of(bytes)[..k + 1]))
}

spec fn jumped(states: [Reading], last: Reading) -> [Reading] {
  states[..max(states.size - 1, 0)] + [last]
}

proof fn steps(states: [Reading], text: [u8], checkpoints: [Checkpoint], at: Int) {
  require is_trace(states, text, checkpoints), 0 <= at < text.size

  spec next = states[at].step(reading.char_starting(text, at))
  claim states[at + 1].letters == next.letters, states[at + 1].joint == next.joint
  claim if is_letter(text, at) or has_no_checkpoint(checkpoints, at, at + 1) {
    states[at + 1] == next
  }

  claim follows(states[at], states[at + 1], text, checkpoints, at)

  prove follows(states[at], states[at + 1], text, checkpoints, at)
}

// The text by itself has the book's letters and words, though its first letter may not start one.
proof fn states_agree(states: [Reading], text: [u8], checkpoints: [Checkpoint], at: Int) {
  require is_trace(states, text, checkpoints), 0 <= at <= text.size
  decreases at
  claim states[at].letters.size == states[0].letters.size + rank(text, at)
  claim if rank(text, at) > 0 or states[0].letters.size == 0 {
    states[at].joint == reading.reading_to(text, at).joint
  }

  claim states[at].letters.size > 0 or states[at].joint is :nothing

  if at > 0 {
    states_agree(states, text, checkpoints, at - 1)
    steps(states, text, checkpoints, at - 1)
    reading.reads_on(text, at - 1)
  }
}

proof fn states_keep_letters(
  states: [Reading],
  text: [u8],
  checkpoints: [Checkpoint],
  start: Int,
  end: Int,
) {
  require is_trace(states, text, checkpoints), 0 <= start <= end <= text.size
  decreases end - start
  claim states[start].letters.size <= states[end].letters.size
  claim every i, letter in states[start].letters { states[end].letters[i] == letter }

  if start < end {
    states_keep_letters(states, text, checkpoints, start, end - 1)
  }
}

pub proof fn has_the_last_letters(passage: Passage) {
  require passage.is_traced()
  claim passage.book_letters().size
    == passage.forgotten() + reading.letters_of(passage.bytes()).size
  claim rank(passage.bytes(), passage.size) == reading.letters_of(passage.bytes()).size

  states_agree(passage.history.states, passage.bytes(), passage.checkpoints, passage.size)
}

pub proof fn has_book_letter(passage: Passage, i: Int) {
  spec text = passage.bytes()

  require passage.is_traced(), 0 <= i < reading.letters_of(text).size

  claim passage.book_letters().get(passage.forgotten() + i) is some(in_book)
    and in_book.letter == reading.letters_of(text)[i].letter
    and in_book.follows_break
      == (rank(text, reading.offset_of(text, i)) == i
        and passage.follows_break(reading.offset_of(text, i)))
    and in_book.spot == passage.spot_at(reading.offset_of(text, i))
    and (i == 0 < passage.forgotten()
      or in_book.starts_word == reading.letters_of(text)[i].starts_word)

  spec at = reading.offset_of(text, i)
  spec states = passage.history.states
  reading.letter_has_offset(text, i)
  reading.letter_at(text, at)
  states_agree(states, text, passage.checkpoints, at)
  steps(states, text, passage.checkpoints, at)
  states_keep_letters(states, text, passage.checkpoints, at + 1, text.size)
}

proof fn trace_extends(states: [Reading], text: [u8], checkpoints: [Checkpoint], bytes: [u8]) {
  require is_trace(states, text, checkpoints), is_between_chars(text + bytes, text.size)

  spec longer = extended(states, bytes)
  claim is_trace(longer, text + bytes, checkpoints)
  claim last_of(longer) == last_of(states).after(reading.chars_of(bytes))
  claim goes_on_from(text + bytes, text)

  reading.joined_reads_alike(text, bytes)
}

proof fn takes_in(was: Passage, now: Passage) {
  require was.is_open(), was.size <= now.size <= was.filled, now.is_surveyed()

  spec more = was.buffer[was.size..now.size]

  require now.history == was.history.with_bytes(more),
    now.buffer == was.buffer,
    now.filled == was.filled
  require now.checkpoints == was.checkpoints,
    now.last_asked == was.last_asked,
    now.unbroken_only == was.unbroken_only

  claim now.has_grown_from(was), now.book() == was.book()
  claim if is_firm(was.taken(), now.size) { now.is_open() }

  spec settled = was.history.settled
  prove was.taken() == was.bytes() + was.unsettled() and was.unsettled()[..more.size] == more
  prove now.bytes() == was.bytes() + more and was.unsettled() == more + now.unsettled()
  reading.cut_is_between(settled, was.unsettled(), more.size)
  trace_extends(was.history.states, was.bytes(), was.checkpoints, more)
  reading.reads_joined(settled, more)
  reading.letters_stay(reading.reading_of(settled), reading.chars_of(more))
  reading.firm_after(was.bytes(), was.unsettled(), more.size)
}

// With no checkpoint in between, a place is counted on by the line feeds and the characters' first
// bytes.
proof fn counts_on(
  states: [Reading],
  text: [u8],
  checkpoints: [Checkpoint],
  survey: Survey,
  start: Size,
  end: Size,
) {
  require is_trace(states, text, checkpoints), survey.is_of(text), start <= end <= text.size
  require has_no_checkpoint(checkpoints, start, end)
  decreases end - start

  spec lines = survey.line_feeds.bits_in(start, end)
  claim states[end].spot.line == states[start].spot.line + lines
  claim (lines == 0) == survey.line_feeds.is_clear(start, end), lines >= 0
  claim if lines == 0 {
    states[end].spot.column
      == states[start].spot.column + end - start - survey.trailing.bits_in(start, end)
  }

  claim if start < end and survey.line_feeds.bit(end - 1) { states[end].spot.column == 1 }

  if start < end {
    counts_on(states, text, checkpoints, survey, start, end - 1)
    steps(states, text, checkpoints, end - 1)
    bits_at(survey, text, end - 1)
    reading.line_feeds(text, end - 1)
  }
}

proof fn counts_places(
  states: [Reading],
  text: [u8],
  checkpoints: [Checkpoint],
  survey: Survey,
  from: Size,
  start: Size,
  end: Size,
) {
  require is_trace(states, text, checkpoints), survey.is_of(text), from <= start <= end <= text.size
  require has_no_checkpoint(checkpoints, from, end)

  spec lines = survey.line_feeds.bits_in(from, end)

  require if lines == 0 {
    start == from
  } else {
    survey.line_feeds.is_clear(start, end) and (start == from or survey.line_feeds.bit(start - 1))
  }

  claim states[end].spot.line == states[from].spot.line + lines
  claim states[end].spot.column
    == (if lines == 0 { states[from].spot.column } else { 1 })
      + end
      - start
      - survey.trailing.bits_in(start, end)

  counts_on(states, text, checkpoints, survey, from, start)
  counts_on(states, text, checkpoints, survey, start, end)
}

// What's left of the bytes from an offset between characters on reads, and ends, as it did.
proof fn rest_is_firm(passage: Passage, at: Int) {
  require passage.is_open(), is_between_chars(passage.bytes(), at)

  spec rest = passage.taken()[at..]
  claim is_firm(passage.taken(), at)
  claim every end in at..passage.size + 1 {
    if is_between_chars(passage.bytes(), end) { is_firm(rest, end - at) }
  }
}

proof fn keeps_suffix(was: Passage, now: Passage, first: Size, held: Size) {
  spec text = was.bytes()
  spec states = was.history.states

  require was.is_open(),
    can_keep(text, first, held),
    was.checkpoints[was.checkpoints.size - 1].offset <= first
  require now.history == History { ..was.history, states: states[first..] }
  require now.size == was.size - first,
    now.filled == was.filled - first,
    now.filled <= now.buffer.size
  require now.taken() == was.taken()[first..], now.last_asked.offset == 0
  require now.checkpoints.size == 1,
    now.checkpoints[0].offset == 0,
    spot_of(now.checkpoints[0].place) == was.spot_at(first)
  require not now.unbroken_only
    or now.checkpoints[0].pause == pause_of(was.history.state(first).gap)

  claim now.has_kept(was, first, held, held - first)

  spec later = now.history.states
  prove now.bytes() == now.taken()[..now.size] and now.bytes() == text[first..text.size]
  reading.part_reads_alike(text, first, text.size)
  states_agree(states, text, was.checkpoints, first)
  states_agree(states, text, was.checkpoints, held)
  prove every at in 0..now.size {
    follows(later[at], later[at + 1], now.bytes(), now.checkpoints, at)
  }

  states_agree(later, now.bytes(), now.checkpoints, held - first)
}

// Whether `kept` stands for the passage's text from `first` up to `at`, and only needs a checkpoint
// there.
spec fn is_squeezed_to(
  was: Passage,
  first: Int,
  at: Int,
  states: [Reading],
  kept: [u8],
  checkpoints: [Checkpoint],
) -> Bool {
  last = last_of(states)
  state = was.history.state(at)
  first <= at
    and (at == was.size or starts_letter(was.bytes(), at))
    and is_trace(states, kept, checkpoints)
    and states[0].letters == was.history.state(first).letters
    and (every checkpoint in checkpoints { checkpoint.offset < kept.size })
    and (if checkpoints.size == 0 { kept.size == 0 } else { checkpoints[0].offset == 0 })
    and (at > first or kept.size == 0)
    and last.letters == state.letters
    and last.joint == state.joint
    and (last.spot == state.spot and last.gap == state.gap or not is_letter(kept, kept.size - 1))
    and 0 <= at <= was.taken().size
    and is_firm(kept + was.taken()[at..], kept.size)
}

spec fn is_kept_as(was: Passage, held: Int, states: [Reading], kept: [u8], new_held: Int) -> Bool {
  is_between_chars(kept, new_held)
    and new_held < states.size
    and states[new_held].letters == was.history.state(held).letters
}

proof fn squeeze_starts(was: Passage, first: Size, held: Size) {
  require was.is_open(), can_keep(was.bytes(), first, held)
  claim is_squeezed_to(was, first, first, [was.history.state(first)], [], [])

  states_agree(was.history.states, was.bytes(), was.checkpoints, first)
}

spec fn is_word(text: [u8], start: Int, end: Int) -> Bool {
  start < end
    and is_between_chars(text, end)
    and not is_letter(text, end)
    and every at in start..end { is_letter(text, at) }
}

proof fn finds_word(survey: Survey, text: [u8], start: Size, end: Size) {
  require survey.is_of(text), starts_letter(text, start), start <= end
  require not survey.letters.bit(end), every at in start..end { survey.letters.bit(at) }
  claim is_word(text, start, end)

  bits_at(survey, text, end)
  prove every at in start..end { is_letter(text, at) }
  reading.edge_of_letters(text, end)
}

proof fn finds_gap(text: [u8], start: Int, end: Int) {
  require is_between_chars(text, start), is_next_letter(text, start, end)
  claim is_between_chars(text, end),
    reading.reads_like(text, start, text[start..end]),
    is_gap(text[start..end])

  reading.part_reads_alike(text, start, end)
}

proof fn trace_jumps(
  states: [Reading],
  text: [u8],
  checkpoints: [Checkpoint],
  last: Reading,
  checkpoint: Checkpoint,
) {
  require is_trace(states, text, checkpoints),
    every earlier in checkpoints { earlier.offset < text.size }
  require checkpoint.offset == text.size, spot_of(checkpoint.place) == last.spot
  require last_of(states).letters == last.letters, last_of(states).joint == last.joint
  require last_of(states).spot == last.spot and last_of(states).gap == last.gap
    or not is_letter(text, text.size - 1)

  spec later = jumped(states, last)
  claim is_trace(later, text, checkpoints + [checkpoint])

  prove every at in 0..text.size {
    follows(later[at], later[at + 1], text, checkpoints + [checkpoint], at)
  }
}

// Within a word, the states are those that reading it gives.
proof fn word_states(
  states: [Reading],
  text: [u8],
  checkpoints: [Checkpoint],
  start: Int,
  word: [u8],
  size: Int,
) {
  require is_trace(states, text, checkpoints),
    reading.reads_like(text, start, word),
    0 <= size <= word.size
  require every at in start..start + word.size { is_letter(text, at) }
  decreases size
  claim states[start + size] == states[start].after(reading.chars_of(word)[..size])

  if size > 0 {
    word_states(states, text, checkpoints, start, word, size - 1)
    steps(states, text, checkpoints, start + size - 1)
  }
}

proof fn gap_states(
  states: [Reading],
  text: [u8],
  checkpoints: [Checkpoint],
  start: Int,
  gap: [u8],
  size: Int,
) {
  require is_trace(states, text, checkpoints),
    reading.reads_like(text, start, gap),
    0 <= size <= gap.size
  require is_gap(gap), states[start].joint is :letter
  decreases size
  claim states[start + size].letters == states[start].letters
  claim states[start + size].joint == joint_in_gap(gap, size)

  if size > 0 {
    gap_states(states, text, checkpoints, start, gap, size - 1)
    steps(states, text, checkpoints, start + size - 1)
  }
}

// Whether the piece is the gap itself, or does for it.
spec fn stands_for(piece: [u8], gap: [u8]) -> Bool {
  piece == gap
    or reading.is_sealed(piece)
      and is_gap(piece)
      and joint_in_gap(piece, piece.size) == joint_in_gap(gap, gap.size)
}

proof fn joins_firmly(was: Passage, at: Int, gap: Int, next: Int, piece: [u8], kept: [u8]) {
  spec text = was.bytes()

  require was.is_open(), at <= gap <= next
  require is_between_chars(text, at), is_between_chars(text, gap), is_between_chars(text, next)
  require is_firm(kept + was.taken()[at..], kept.size), stands_for(piece, text[gap..next])

  spec word = text[at..gap]
  claim is_between_chars(kept + word, kept.size)
  claim is_between_chars(kept + word + piece, kept.size + word.size)
  claim is_firm(kept + word + piece + was.taken()[next..], kept.size + word.size + piece.size)

  spec rest = was.taken()[next..]
  reading.cut_is_between(kept, was.taken()[at..], word.size)
  if piece == text[gap..next] {
    rest_is_firm(was, at)
    prove is_firm(was.taken()[at..], word.size) and is_firm(piece + rest, piece.size)
  } else {
    reading.sealed_is_firm(kept + word, piece, rest)
  }

  reading.cut_is_between(kept + word, piece + rest, piece.size)
}

proof fn keeps_word(
  was: Passage,
  first: Int,
  at: Int,
  gap: Int,
  next: Int,
  piece: [u8],
  states: [Reading],
  kept: [u8],
  checkpoints: [Checkpoint],
  checkpoint: Checkpoint,
  held: Int,
  new_held: Int,
) {
  spec text = was.bytes()

  require was.is_open(), is_squeezed_to(was, first, at, states, kept, checkpoints), at < was.size
  require is_word(text, at, gap),
    is_next_letter(text, gap, next),
    stands_for(piece, text[gap..next])
  require checkpoint.offset == kept.size, spot_of(checkpoint.place) == was.spot_at(at)
  require starts_letter(text, held), held >= at or is_kept_as(was, held, states, kept, new_held)

  spec word = text[at..gap]
  spec before_word = jumped(states, was.history.state(at))
  spec after_word = extended(before_word, word)
  spec after_gap = extended(after_word, piece)
  spec longer = kept + word + piece
  claim is_squeezed_to(was, first, next, after_gap, longer, checkpoints + [checkpoint])
  claim held >= next
    or is_kept_as(
      was,
      held,
      after_gap,
      longer,
      if held >= at { kept.size + held - at } else { new_held },
    )

  spec old_states = was.history.states
  finds_gap(text, gap, next)
  joins_firmly(was, at, gap, next, piece, kept)
  trace_jumps(states, kept, checkpoints, old_states[at], checkpoint)
  trace_extends(before_word, kept, checkpoints + [checkpoint], word)
  trace_extends(after_word, kept + word, checkpoints + [checkpoint], piece)

  reading.part_reads_alike(text, at, gap)
  word_states(old_states, text, was.checkpoints, at, word, word.size)
  prove last_of(after_word) == old_states[gap]

  reading.reads_char_before(text, gap)
  states_agree(old_states, text, was.checkpoints, gap)
  gap_states(old_states, text, was.checkpoints, gap, text[gap..next], next - gap)
  reading.reads_gap(old_states[gap], piece, piece.size)
  prove reading.chars_of(piece)[..piece.size] == reading.chars_of(piece)

  reading.joined_reads_alike(kept + word, piece)

  prove after_gap[0].letters == states[0].letters
  if at <= held < next {
    reading.joined_reads_alike(kept, word)
    word_states(old_states, text, was.checkpoints, at, word, held - at)
  } else if held < at {}
}

proof fn squeeze_ends(
  was: Passage,
  now: Passage,
  first: Size,
  held: Size,
  new_held: Size,
  states: [Reading],
  checkpoints: [Checkpoint],
) {
  spec kept = now.bytes()

  require was.is_open(), can_keep(was.bytes(), first, held)
  require is_squeezed_to(was, first, was.size, states, kept, checkpoints)
  require if held < was.size {
    is_kept_as(was, held, states, kept, new_held)
  } else {
    new_held == 0
  }

  require now.history
    == History { ..was.history, states: jumped(states, was.history.state(was.size)) }
  require now.size <= now.filled <= now.buffer.size, now.taken() == kept + was.unsettled()
  require now.checkpoints.size > 0, now.last_asked.offset == 0

  spec checkpoint = now.checkpoints[now.checkpoints.size - 1]

  require now.checkpoints == checkpoints + [checkpoint],
    checkpoint.offset == kept.size,
    spot_of(checkpoint.place) == was.spot_at(was.size)
  require not now.unbroken_only or have_true_pauses(now.checkpoints, now.history.states)

  claim now.has_kept(was, first, held, new_held)

  trace_jumps(states, kept, checkpoints, was.history.state(was.size), checkpoint)
  states_agree(was.history.states, was.bytes(), was.checkpoints, first)
  states_agree(was.history.states, was.bytes(), was.checkpoints, held)
  states_agree(now.history.states, kept, now.checkpoints, new_held)
}
