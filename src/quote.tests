import random
import ./survey { Interest }

// Returns the quick quote of the phrase, if there is one, after checking it against the general
// one.
fn ordinary_quote(before: Str, phrase: Str, after: Str) -> Text? {
  var passage = Passage.new(Interest.new([0])), quick = List<u8>(), general = List<u8>()
  passage.add("{before}{phrase}{after}{" ".repeat(row_bytes)}")
  span = Span { start: before.size, end: before.size + phrase.size }
  if not add_ordinary_quote(passage, span, edit quick) {
    expect quick.is_empty()
    return none
  }

  add_any_quote(passage, span, edit general)
  expect quick.utf8_lossy() == general.utf8_lossy()
  quick.into_text()
}

const lead_in = "and so it went on, and on, and on again. "
const lead_out = " and so it went on, and on, and on again"

test "ordinary prose is quoted the quick way" {
  expect ordinary_quote(
    "He couldn’t see it, and said so.\r\n\r\n“What a ",
    "dirty\r\n  room",
    "!” she said—and then—“I really don’t care",
  ) == "see it, and said so. “What a [dirty room]!” she said—and then—“I really"
}

test "a gap is quoted the quick way only if it isn't cut short" {
  for size in 1..30 {
    gap = "-".repeat(size)
    expect (ordinary_quote(lead_in, "a{gap}b", lead_out) is none) == (size > 23)
    expect (ordinary_quote("{"z".repeat(24)}{gap}", "a", lead_out) is none) == (size > 23)
    expect (ordinary_quote(lead_in, "a", "{gap}{"z".repeat(25)}") is none) == (size > 23)
  }
}

test "every character of ASCII, and some others, are quoted alike both ways" {
  for code in (List.filled_by(0x80, i => i) + List.filled_by(0x40, i => 0x2000 + i)) {
    char = Char.of(u32(code)) else panic("it's a character")
    _ = ordinary_quote("{lead_in}x{char}y ", "a{char}{char}b", " c{char}{"d".repeat(30)}")
  }
}

fn any_words(edit rng: random.Rng, count: Int) -> Text {
  gaps = [" ", " ", " ", ", ", "'", "’", "''", "—", "\r\n", ".”\n\n“", "\t \u{7f}", "-", "        "]
  var text = ""
  for i in 0..count {
    if i > 0 {
      text.add(if rng.below(60) == 0 { "é" } else { gaps[rng.below(gaps.size)] })
    }

    text.add("a".repeat(rng.below(9) + 1))
  }

  text
}

test "any words are quoted alike both ways" (seed: u32) {
  var rng = random.new(seed)
  for _ in 0..20 {
    (count, gap) = (rng.below(9) + 1, [" ", "—", "\n ", ",” "][rng.below(4)])
    before = any_words(edit rng, 9) + gap
    phrase = any_words(edit rng, count)
    _ = ordinary_quote(before, phrase, gap + any_words(edit rng, 9))
  }
}
