// Where the text to search comes from.

import io
import ./encoding { Encoding }
import ./input { Input, OrdinaryFile, Unreadable }
import ./prose

// A named book has the encoding that the user gave for the run, if there was one.
pub type Book =
  | named(input: Input, encoding: Encoding?)
  | invented(letters: Int, seed: Int)
  | own_output(label: Text)  // Reading this would turn the finds in other books into more finds.

pub fn Book.label(self) -> Text {
  match self {
    :named(input, _) => input.label()
    :invented(_, _) => "invented"
    :own_output(label) => label
  }
}

// Returns the book, or `own_output` in its place if it's one of these files.
pub fn Book.unless_among(take self, outputs: [io.Stat]) -> Book {
  if self is :named(input, _) and outputs.any(output => input.is_same_file(output)) {
    :own_output(@label())
  } else {
    self
  }
}

// Passes on the book's text, a read at a time. Returns its encoding, if that's known.
pub fn Book.read<E>(self, handle: fn([u8]) fails E) -> Encoding? {
  match self {
    :named(input, encoding) => input.read(encoding, handle)
    :invented(letters, seed) => {
      prose.invent(letters, seed, handle)
      :utf8
    }
    :own_output(_) => fail Unreadable.own_output
  }
}

// Returns none for any other book, which is left for `read` to read or to explain.
pub fn Book.open_ordinary(self) -> OrdinaryFile? {
  :named(input, encoding) = self else return none
  input.open_ordinary(encoding)
}
