// A find, as a search reports it. It's only quoted if its line is wanted.

import ./passage { Passage }
import ./place { Place }
import ./quote
import ./sieve { Span }

// The label names the book, and the place is that of the phrase's first letter.
pub data Find { label: Str, place: Place, passage: read Passage, phrase: Span }

// Replaces the line with the one to print for this find.
pub fn Find.describe(self, edit line: List<u8>) {
  claim heading(@label.bytes, @place).is_prefix_of(line)

  line.clear()
  line.extend(@label)
  line.push(':')
  line.extend_number(@place.line, 10)
  line.push(':')
  line.extend_number(@place.column, 10)
  line.extend(": ")
  quote.add_quote(@passage, @phrase, edit line)
  line.push('\n')
}

spec fn heading(label: [u8], place: Place) -> [u8] {
  label + [':'] + signed_decimal(place.line) + [':'] + signed_decimal(place.column) + [':', ' ']
}
