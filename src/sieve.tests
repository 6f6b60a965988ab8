import random
import ./survey { Interest }

// Returns the anagrams that the sieve finds, and how many letters it slid the window along.
fn sifted(text: Str, answer: Str) -> (List<Span>, Size) {
  letters = alphabet.letters_of(answer)
  var survey = Survey.new(), sieve = Sieve.new(Packing.new(letters))
  survey.redo(text, Interest.new(letters))
  spans = sieve.anagrams(text, survey, 0, text.size)
  (spans, sieve.row.count(letter => letter != foreign))
}

fn anagrams_in(text: Str, answer: Str) -> Text {
  sifted(text, answer).0.map(span => "[{text[span.start..span.end]}]").join("")
}

test anagrams_in {
  "a dirty room", "dormitory" => "[dirty room]"
  "“Dirty—room”", "dormitory" => "[Dirty—room]"
  "dirty x room", "dormitory" => ""
  "dirty 4 room", "dormitory" => ""
  "no on no", "noon"          => "[no on][o on n][on no]"
  "ﬁé", "fie"                 => "[ﬁé]"
  "æ e", "ee"                 => ""
  "e æ", "ea"                 => "[æ]"
}

test "the window is spared what can't hold a phrase" {
  for text in ["dirty rooms", "a room, a dirty", "to trim it to rot it", "xdirty room"] {
    // The text starts with a spoiled word, since its very start has the benefit of the doubt.
    expect sifted("ask {text} ".repeat(9), "dormitory").1 == 0
  }
}

test "a phrase is found wherever it lies in a block, however long it is" {
  for gap in [" ", "-".repeat(29), "-".repeat(70)] {
    for answer in ["qi", "quiz", "quiz".repeat(8), "q" + "e".repeat(70)] {
      phrase = "{answer[..1]}{gap}{answer[1..]}"
      for padding in 0..66 {
        start = padding + 1
        expect sifted("{"x".repeat(padding)} {phrase}", answer).0
          == [Span { start, end: start + phrase.size }]
      }
    }
  }
}

test "any run of words is found as an anagram of itself" (seed: u32) {
  var rng = random.new(seed), text = "", words = List<Span>()
  for _ in 0..rng.below(80) + 1 {
    start = text.size
    for _ in 0..rng.below(4) + 1 { text.add(["a", "E", "t", "z", "é", "æ", "ß"][rng.below(7)]) }
    words.push(Span { start, end: text.size })
    text.add([" ", " ", ", ", "—", "\r\n", "\u{a0}"][rng.below(6)])
  }

  for first, word in words {
    end = words[min(first + rng.below(12), words.size - 1)].end
    expect sifted(text, text[word.start..end]).0.has(Span { start: word.start, end })
  }
}
