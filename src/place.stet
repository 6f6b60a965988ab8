// Where a character is in its book. Both numbers start at 1, and a column counts characters.
pub data Place { line: Int = 1, column: Int = 1 }
