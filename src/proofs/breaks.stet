// Why the passage calls a phrase broken just when src/reading.stet does.

part of passage

// Whether a letter starts at this offset, and the book has a stop or a paragraph break just before
// it.
pub spec fn Passage.follows_break(self, offset: Int) -> Bool {
  starts_letter(@bytes(), offset) and @history.state(offset).gap.is_break()
}

proof fn letter_ends_gap(states: [Reading], text: [u8], checkpoints: [Checkpoint], at: Int) {
  require is_trace(states, text, checkpoints), is_letter(text, at)
  decreases at
  claim states[at + 1].gap == reading.Gap {}

  if char_start(text, at) < at { letter_ends_gap(states, text, checkpoints, at - 1) }
}

proof fn gap_goes_on(passage: Passage, at: Size) {
  require passage.is_traced(), passage.is_surveyed(), at < passage.size
  require not passage.survey.letters.bit(at), has_no_checkpoint(passage.checkpoints, at, at + 1)

  spec gap = passage.history.state(at).gap
  claim passage.history.state(at + 1).gap
    == if passage.survey.trailing.bit(at) {
      gap
    } else {
      gap.after(alphabet.char_at(passage.bytes(), at).0)
    }

  steps(passage.history.states, passage.bytes(), passage.checkpoints, at)
  bits_at(passage.survey, passage.bytes(), at)
  reading.decodes(passage.bytes(), at)
}

proof fn word_has_no_break(passage: Passage, start: Size, end: Size) {
  require passage.is_traced(), passage.is_surveyed(), starts_letter(passage.bytes(), start)
  require start <= end,
    not passage.survey.letters.bit(end),
    every at in start..end { passage.survey.letters.bit(at) }
  claim is_word(passage.bytes(), start, end)
  claim every at in start + 1..end { not passage.follows_break(at) } by {
    finds_word(passage.survey, passage.bytes(), start, end)
    letter_ends_gap(passage.history.states, passage.bytes(), passage.checkpoints, at - 1)
  }
}

// The book's letters have a break among them just when the text's offsets do.
proof fn breaks_agree(passage: Passage, start: Int, end: Int) {
  spec text = passage.bytes()

  require passage.is_traced(),
    starts_letter(text, start),
    reading.ends_letter(text, end),
    start < end

  spec book = passage.book_letters()
  spec forgotten = passage.forgotten()
  spec (first, last) = (forgotten + rank(text, start), forgotten + rank(text, end))
  claim reading.is_broken(book, first, last)
    == any at in start + 1..end { passage.follows_break(at) }

  has_the_last_letters(passage)
  reading.ranks_are_ordered(text, start, end)
  prove every at in start + 1..end {
    if passage.follows_break(at) { reading.is_broken(book, first, last) }
  } by {
    if passage.follows_break(at) {
      reading.first_letter(text, at)
      has_book_letter(passage, rank(text, at))
      reading.after_start_of_letter(text, at, start)
    }
  }

  prove every i in first + 1..last {
    if book[i].follows_break {
      any at in start + 1..end { passage.follows_break(at) }
    }
  } by {
    has_book_letter(passage, i - forgotten)
  }
}
