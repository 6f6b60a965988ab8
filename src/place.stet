// Where a character is in its book. Both numbers start at 1, and a column counts characters.
pub data Place { line: Int = 1, column: Int = 1 }

pub Place is Shown {
  fn text(self) -> Text { "{@line}:{@column}" }
}

// Returns the place of whatever follows `text`, if that starts here.
pub fn Place.after(self, text: Str) -> Place {
  match text.cut_last('\n') {
    (_, some(last_line)) => Place {
      line: @line + text.bytes.count(byte => byte == '\n'),
      column: 1 + last_line.char_count(),
    }
    (_, none) => Place { line: @line, column: @column + text.char_count() }
  }
}

expect Place { line: 3, column: 5 }.after("“é”") == Place { line: 3, column: 8 }
expect Place { line: 3, column: 5 }.after("a\r\n\né") == Place { line: 5, column: 2 }
