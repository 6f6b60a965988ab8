fn words_of(typed: Str) -> Text { Answer.new(typed).words.utf8_lossy() }

test words_of {
  "notice"                          => "NOTICE"
  " “In -- order!” "                => "IN ORDER"
  "ill-set"                         => "ILL SET"
  "'tis Façe’s"                     => "TIS FACES"
  "o''er o' er"                     => "O ER O ER"
  "Æsop’s ﬁ ß"                      => "AESOPS FI SS"
  "cafe\u{301}s so\u{ad}ft"         => "CAFES SOFT"
  "no\u{200b}width"                 => "NO WIDTH"
  "a{"\u{ad}".repeat(200)} b\u{ad}" => "A B"
}

expect Answer.new(concat(["caf", [0xe9, 0x92], "s ", [0xe6]])).words == "CAFES AE".bytes
expect Answer.new("?!") fails Refusal.unpackable(:no_letters)
expect Answer.new("catch 22") fails Refusal.unpackable(:foreign_letter)

fn gives_away(found: Str, typed: Str) -> Bool { Answer.new(typed).is_given_away_by(found) }

test gives_away {
  "NOTICE", "notice"     => true
  "NOT ICE", "notice"    => true
  "ICE NOT", "notice"    => false
  "ICE NOT", "not ice"   => true
  "NO TICE", "not ice"   => true
  "ORDER IN", "in order" => true
  "ORDERIN", "in order"  => false
  "OR DERIN", "in order" => false
  "RED IRON", "in order" => false
  "ON NO NO", "no no on" => true
  "ON ON NO", "no no on" => false
}
