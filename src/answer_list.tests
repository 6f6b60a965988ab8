test without_enumeration {
  "in order (2,5)"   => "in order "
  "ill-set(3-3)"     => "ill-set"
  "a b c ( 1, 1 1 )" => "a b c "
  "(5)"              => ""
  "tea (hot) (3,3)"  => "tea (hot) "
  "tea (1) (3)"      => "tea (1) "
  "tea (3) leaf"     => "tea (3) leaf"
  "tea (3 words)"    => "tea (3 words)"
  "tea (3))"         => "tea (3))"
  "tea (3"           => "tea (3"
  "tea 3)"           => "tea 3)"
  "tea [3]"          => "tea [3]"
  "tea (3é)"         => "tea (3é)"
}

test "blank lines are counted but left out, and so are carriage returns" {
  expect entries_in("\r\ntea (3) \u{a0}\r\r\n \t\n\u{feff}\nte\ra\n?\n\ntea") == [
    Entry { line: 2, answer: "tea " },
    Entry { line: 5, answer: "tea" },
    Entry { line: 6, answer: "?" },
    Entry { line: 8, answer: "tea" },
  ]
}
