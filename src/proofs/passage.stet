// Why the passage finds letters and the edges of words where src/reading.stet has them.

part of passage

proof fn in_char(survey: Survey, text: [u8], at: Size, last: Size) {
  require survey.is_of(text), char_start(text, last) <= at <= last < text.size
  claim survey.trailing.bit(at) == (at > char_start(text, last))

  bits_at(survey, text, at)
}

proof fn finds_next_letter(survey: Survey, text: [u8], from: Size, next: Size) {
  require survey.is_of(text), is_between_chars(text, from), from <= next <= text.size
  require survey.letters.is_clear(from, next), next == text.size or survey.letters.bit(next)
  claim is_next_letter(text, from, next)

  gap_has_no_letters(survey, text, from, next)
  bits_at(survey, text, next)
  if from < next < text.size { reading.edge_of_letters(text, next) }
}

proof fn finds_last_letter(survey: Survey, text: [u8], after: Size, end: Size) {
  require survey.is_of(text), is_between_chars(text, end), after <= end
  require survey.letters.is_clear(after, end), after == 0 or survey.letters.bit(after - 1)

  spec letter = char_start(text, after - 1)
  claim if after == 0 {
    rank(text, end) == 0
  } else {
    starts_letter(text, letter) and rank(text, letter + 1) == rank(text, end)
  }

  gap_has_no_letters(survey, text, after, end)
  if after > 0 {
    bits_at(survey, text, after - 1)
    reading.letter_at(text, letter)
  }
}

proof fn letters_of_char(text: [u8], at: Size) {
  require starts_letter(text, at)

  spec count = rank(text, at + 1) - rank(text, at)
  claim count > 0, count == reading.spelling(alphabet.char_at(text, at).0).size
  claim if text[at] < 0x80 { count == 1 }

  reading.rank_steps(text, at)
  if text[at] < 0x80 { reading.ascii_byte(text, at) }
}

proof fn parts_at_once(text: [u8], at: Size) {
  require is_between_chars(text, at)
  claim if at == 0 or is_parting[text[at - 1]] { is_parted(text, at) }

  if at > 0 and is_parting[text[at - 1]] { parting_bytes(text[at - 1]) }
}

proof fn parting_bytes(byte: u8) {
  require is_parting[byte]
  claim byte < 0x80, reading.role_of(Char(byte)) is :space | :punctuation
}

spec fn is_joint(joint: reading.Joint, apostrophes: Int, parts_words: Bool) -> Bool {
  match joint {
    :nothing => parts_words
    :letter => not parts_words and apostrophes == 0
    :apostrophe => not parts_words and apostrophes == 1
  }
}

proof fn skips_spaces(gap: [u8], start: Int, end: Int) {
  require is_gap(gap), 0 <= start < end <= gap.size, gap[end - 1] < 0x80
  require joint_in_gap(gap, start) is :nothing
  claim is_between_chars(gap, end), joint_in_gap(gap, end) is :nothing

  reading.joint_stays(gap, start, end)
}
