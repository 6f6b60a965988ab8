fn passage_of(text: Str) -> Passage {
  var passage = Passage.new()
  passage.add(text)
  passage
}

fn words_of(text: Str) -> Text {
  passage = passage_of(text)
  var words = ""
  for at, letter in passage.letters {
    if at > 0 and passage.is_boundary(at) { words.push(' ') }
    words.push_char(if letter == packing.foreign { '?' } else { Char(letter + 'a') })
  }

  words
}

test words_of {
  "“Dirty--room,”\r\nshe said"        => "dirty room she said"
  "don't don’t 'tis dogs' tails a''b" => "dont dont tis dogs tails a b"
  "ill-lit_hall"                      => "ill lit hall"
  "the 4th Æsop"                      => "the ?th aesop"
  "cafe\u{301}s co\u{ad}op"           => "cafes coop"
  " ... "                             => ""
}

fn quoted(text: Str) -> Text {
  passage = passage_of(text)
  passage.quote(0, passage.letters.size)
}

test quoted {
  "Æsop,\r\n\t “hi”"    => "Æsop, “hi”"
  "a\u{1b}[2J\u{202e}b" => "a [2Jb"
}

test "a long gap is cut short" {
  dashes = "-".repeat(23)
  expect quoted("a{dashes}b") == "a{dashes}b"
  expect quoted("a{dashes}-b") == "a{dashes}…b"
}

test "a passage forgets its start, and stays small however long a gap grows" {
  var passage = passage_of("one two")
  passage.keep_from(3)
  for _ in 0..100 {
    passage.add("* \n".repeat(100))
    passage.keep_from(0)
    expect passage.text.size < 40
  }

  passage.add("x")
  expect passage.quote(0, 4) == "two* * * * * * * * * * * *…x"
  expect passage.is_boundary(0) and not passage.is_boundary(2) and passage.is_boundary(3)
}
