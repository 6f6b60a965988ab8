// The plain way to tell a place.

import ../place { Place }

// Returns the place of whatever follows `text`, if that starts here.
pub fn after(start: Place, text: Str) -> Place {
  match text.cut_last('\n') {
    (_, some(last_line)) => Place {
      line: start.line + text.bytes.count(byte => byte == '\n'),
      column: 1 + last_line.char_count(),
    }
    (_, none) => Place { line: start.line, column: start.column + text.char_count() }
  }
}

expect after(Place { line: 3, column: 5 }, "“é”") == Place { line: 3, column: 8 }
expect after(Place { line: 3, column: 5 }, "a\r\n\né") == Place { line: 5, column: 2 }
