fn spelled(text: Str) -> Text {
  letters_of(text)
    .map(letter => if letter == foreign { "?" } else { "{Char(letter + 'a')}" })
    .join("")
}

test spelled {
  "Dirty Room!"             => "dirtyroom"
  "rock ’n’ roll"           => "rocknroll"
  "Café NAÏVE Việt İzmir"   => "cafenaivevietizmir"
  "cafe\u{301} co\u{ad}op"  => "cafecoop"
  "Æsop Œuvre Straße ﬁn ǽ"  => "aesopoeuvrestrassefinae"
  "Łódź Øre Þing Eða ı Ħ Đ" => "lodzorethingedaihd"
  "Catch-22"                => "catch??"
  "αβ да ŋ"                 => "?????"
  "@[`\{ “—…” £ ¹"          => ""
}

test role {
  '\''       => :apostrophe
  '’'        => :apostrophe
  '‘'        => :apostrophe
  '`'        => :apostrophe
  '´'        => :apostrophe
  '“'        => :punctuation
  '-'        => :punctuation
  '\n'       => :space
  '\u{1b}'   => :space
  '\u{a0}'   => :space
  '\u{200b}' => :space
  '\u{feff}' => :invisible
  '\u{202e}' => :invisible
}

test "a ligature spells at least two letters, and no more than it has bytes" {
  for code in 0..0x110000 {
    char = Char.of(u32(code)) else continue
    if role(char) is :ligature(letters) { expect 2 <= letters.size <= char.utf8_size() }
  }
}

fn decoded(bytes: [u8]) -> Text {
  var text = ""
  decode(bytes, edit text)
  text
}

test "bytes that aren't UTF-8 are read as Windows-1252" {
  expect decoded("“café”") == "“café”"
  expect decoded([0x93, 'c', 'a', 'f', 0xe9, 0x94]) == "“café”"
  expect decoded([0xc3, 0xa9, 0x80, 0x9f, 0xc3]) == "é€ŸÃ"
}

test "the tables give the roles that are worked out" {
  for code in 0..0x2100 {
    char = Char.of(u32(code)) else continue
    expect role(char) == work_out_role(char)
  }
}

test "a byte of Windows-1252 spells at most two letters" {
  for code in 0..256 { expect letters_of(decoded([u8(code)])).size <= 2 }
}
