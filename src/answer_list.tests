test without_enumeration {
  "in order (2,5)"   => "in order "
  "ill-set(3-3)"     => "ill-set"
  "a b c ( 1, 1 1 )" => "a b c "
  "(5)"              => ""
  "tea (hot) (3,3)"  => "tea (hot) "
  "tea (1) (3)"      => "tea (1) "
  "tea (3) leaf"     => "tea (3) leaf"
  "tea (3 words)"    => "tea (3 words)"
  "tea (3))"         => "tea (3))"
  "tea (3"           => "tea (3"
  "tea 3)"           => "tea 3)"
  "tea [3]"          => "tea [3]"
  "tea (3é)"         => "tea (3é)"
}

test "blank lines are counted but left out" {
  expect entries_in("\r\ntea (3) \u{a0}\r\r\n \t\n\u{feff}\nte\ra\n?\n\ntea") == [
    Entry { line: 2, answer: "tea " },
    Entry { line: 6, answer: "te" },
    Entry { line: 7, answer: "a" },
    Entry { line: 8, answer: "?" },
    Entry { line: 10, answer: "tea" },
  ]
}

table LineEnd     | text: Str {
  line_feed       | "\n"
  carriage_return | "\r"
  both            | "\r\n"
}

table Line | text: Str        | answer: Str? {
  empty    | ""               | none
  blank    | " \t"            | none
  bare     | "tea"            | "tea"
  counted  | "in order (2,5)" | "in order "
}

test "every answer keeps its own line, however each line ends" (
  lines: List<(Line, LineEnd)>,
  last: Line,
) {
  var text = "", expected = List<Entry>()
  for index, (line, end) in lines {
    // After a carriage return, an empty line can't be written with a line feed alone.
    is_ambiguous = text.ends_with("\r") and line is :empty and end is :line_feed
    text.add(line.text + if is_ambiguous { "\r\n" } else { end.text })
    if line.answer is some(answer) { expected.push(Entry { line: index + 1, answer }) }
  }

  if last.answer is some(answer) { expected.push(Entry { line: lines.size + 1, answer }) }
  expect entries_in(text + last.text) == expected
}
