import random

fn expect_survey_of(text: [u8], answer: Str) {
  wanted = alphabet.letters_of(answer)
  interest = Interest.new(wanted)
  rare = rare_flags.map(flag => interest.flags.find_where(flags => flags & flag != 0) else 0)
  expect rare.all(place => wanted.has(u8(place - 1)))

  // Nothing may be left over from a longer text.
  var survey = Survey.new()
  survey.redo("é’a\n".repeat(text.size / 7 + 20), interest)
  survey.redo(text, interest)

  var start = 0, count = 0
  while start < text.size {
    (char, size) = alphabet.char_at(text, start)
    letters = alphabet.letters_of("{char}")
    is_typographic = size == 3 and char is '\u{2010}'..='\u{2027}'
    if is_typographic { expect alphabet.role(char) is :punctuation | :apostrophe }
    for at in start..start + size {
      expect survey.letters.has(at) == not letters.is_empty()
      expect survey.line_feeds.has(at) == (char == '\n')
      expect survey.trailing.has(at) == (at > start)
      expect survey.odd.has(at) == (text[at] >= 0x80 and not is_typographic)
      if letters.is_empty() or text[at].is_digit() { continue }
      expect survey.unwanted.has(at) == letters.any(letter => not wanted.has(letter))
      expect [survey.rare.0.has(at), survey.rare.1.has(at), survey.rare.2.has(at)]
        == rare.map(place => letters.has(u8(place - 1)))
    }

    (start, count) = (start + size, count + letters.size)
  }

  expect survey.letter_count == count
  for each in [survey.letters, survey.line_feeds, survey.trailing, survey.odd] {
    expect each.from(text.size) == 0
  }
}

test "every byte is surveyed as it's read, alone and in each place of a curly quote" {
  for code in 0..256 {
    byte = u8(code)
    expect_survey_of([byte, ' ', byte, 0x80, 0x99, 0xe2, byte, 0x99, 0xe2, 0x80, byte], "a quiz")
  }
}

test "a character may lie across two blocks, or end the text anywhere in one" {
  for padding in 56..132 {
    for char in ["’", "é", "ﬁ", "𐐀"] { expect_survey_of(" ".repeat(padding) + char, "fie") }
  }
}

test "any bytes are surveyed as they're read" (noise: List<u8>, seed: u32) {
  var rng = random.new(seed), text = List<u8>()
  pieces = ["a", "T", "x", "7", " ", "\n", "“", "’", "…", "\u{200b}", "é", "æ", "я", "\u{ad}"]
  for byte in noise {
    text.push(byte)
    for _ in 0..rng.below(12) { text.extend(pieces[rng.below(pieces.size)]) }
  }

  expect_survey_of(text, ["a", "tea", "waxiest"][rng.below(3)])
}
