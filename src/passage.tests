import ./plain/places

fn passage_of(text: Str) -> Passage {
  var passage = Passage.new(Interest.new([0]))
  passage.add(text)
  passage
}

test "a passage forgets its start, and stays small however long a gap grows" {
  for filler in ["* \n", " ", "\u{ad}"] {
    var passage = passage_of("one two")
    expect passage.keep_from(4, 5) == 1
    for _ in 0..100 {
      passage.add(filler.repeat(100))
      expect passage.keep_from(0, 1) == 1
      expect passage.filled <= "two".size + max_gap_bytes
    }

    passage.add("x")
    last = passage.size - 1
    expect passage.is_boundary(last) == (filler != "\u{ad}")
    expect passage.place(last) == places.after(Place {}, "one two{filler.repeat(10_000)}")
  }
}

test "a squeezed gap still parts words, even if what parts them is past the cut" {
  hyphens = "\u{ad}".repeat(100)
  expect squeezed("{hyphens}'{hyphens}") == "{"\u{ad}".repeat(25)}'"
  expect squeezed("{hyphens}'{hyphens}'{hyphens}, ") == "{"\u{ad}".repeat(25)}''"
  expect squeezed(" \n\t*".repeat(100)) == "{" *".repeat(12)} "
}

test "a read's last bytes are held back just where std would trim them" {
  edges: List<u8> = [
    'a', 0x80, 0x8f, 0x90, 0x9f, 0xa0, 0xbf, 0xc1, 0xc2, 0xe0, 0xe2, 0xed, 0xf0, 0xf4, 0xf5,
  ]
  for a in edges {
    for b in edges {
      for c in edges {
        for start in 0..=3 {
          bytes = [a, b, c]
          expect whole_size(bytes[start..]) == bytes[start..].trim_partial_char().size
        }
      }
    }
  }
}
