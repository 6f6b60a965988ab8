import ./plain/places

fn passage_of(text: Str) -> Passage {
  var passage = Passage.new(Interest.new([0]))
  passage.add(text)
  passage
}

test "a passage forgets its start, and stays small however long a gap grows" {
  for filler in ["* \n", " ", "\u{ad}"] {
    var passage = passage_of("one two")
    expect passage.keep_from(4, 5) == 1
    for _ in 0..100 {
      passage.add(filler.repeat(100))
      expect passage.keep_from(0, 1) == 1
      expect passage.filled <= "two".size + max_gap_bytes
    }

    passage.add("x")
    last = passage.size - 1
    expect passage.is_boundary(last) == (filler != "\u{ad}")
    expect passage.place(last) == places.after(Place {}, "one two{filler.repeat(10_000)}")
  }
}

test "a squeezed gap still parts words, even if what parts them is past the cut" {
  hyphens = "\u{ad}".repeat(100)
  expect squeezed("{hyphens}'{hyphens}") == "{"\u{ad}".repeat(25)}'"
  expect squeezed("{hyphens}'{hyphens}'{hyphens}, ") == "{"\u{ad}".repeat(25)}''"
  expect squeezed(" \n\t*".repeat(100)) == "{" *".repeat(12)} "
}

test "a read's last bytes are held back just where std would trim them" {
  edges: List<u8> = [
    'a', 0x80, 0x8f, 0x90, 0x9f, 0xa0, 0xbf, 0xc1, 0xc2, 0xe0, 0xe2, 0xed, 0xf0, 0xf4, 0xf5,
  ]
  for a in edges {
    for b in edges {
      for c in edges {
        for start in 0..=3 {
          bytes = [a, b, c]
          expect whole_size(bytes[start..]) == bytes[start..].trim_partial_char().size
        }
      }
    }
  }
}

// Whether the gap breaks a phrase of two letters. That can't depend on where the reads fall.
fn is_break(gap: [u8]) -> Bool {
  book = concat([".\n\nx", gap, "y.\n\n"])
  verdicts = [1, 7, 150, book.size].map(size => {
    var passage = Passage.new(Interest.new([0]), unbroken_only: true)
    for piece in book.chunks(size) {
      passage.add(piece)
      first = passage.next_letter(0)
      _ = passage.keep_from(first, first)
    }

    passage.finish()
    passage.is_broken(0, passage.survey.letters.after_last_set(0, passage.size))
  })

  expect verdicts.all(verdict => verdict == verdicts[0])
  verdicts[0]
}

test "only the six stops break a phrase by themselves" {
  for char in ".!?;:…".chars { expect is_break("{char}") }
  for char in " \n\r,-—'’\"“()[]*&¡¿·․‥‼。．\u{37e}\u{85}¦⅋".chars { expect not is_break("{char}") }

  // In Windows-1252 this byte is "…", but it also ends "Å" in UTF-8.
  expect is_break([0x85]) and not is_break("Å")
}

test is_break {
  ""                 => false
  "\n\n"             => true
  "\r\n\r\n"         => true
  "\n * * * \n"      => true
  "\r\n  "           => false
  "\r\r\u{c}"        => false
  "\u{2029}\u{2028}" => false
  "\nz\n"            => false
  " z. z "           => true
}

test "a break counts wherever it is in a gap that's squeezed" {
  long = each(" ", "-", "—", "\u{ad}", "\u{202e}").repeat(200)
  for (first, second, is_broken) in [
    ("", "", false),
    ("\n", "", false),
    ("", "\n", false),
    (".", "", true),
    ("", "…", true),
    ("\n", "\n", true),
    ("\n\n", "", true),
  ] {
    expect is_break("{first}{long}{second}") == is_broken
    expect is_break("{long}{first}{long}{second}{long}") == is_broken
  }
}
