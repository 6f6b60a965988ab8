// Reads a file of answers, one to a line.

import unicode
import ./alphabet
import ./input { Input, Unreadable }

// Lines count from 1. The answer is what's left of one without its enumeration.
pub data Entry { line: Int, answer: Text }

// Why a whole list is refused.
pub type ListRefusal = unreadable(Unreadable) | stdin | no_answers

pub ListRefusal is Shown {
  fn text(self) -> Text {
    match self {
      :unreadable(problem) => "{problem}"
      :stdin => "a list of answers can't be standard input"
      :no_answers => "it has no answers"
    }
  }
}

// A list has to be plain text, as a book does.
pub fn read(list: Input) -> List<Entry> fails ListRefusal {
  if list is :stdin { fail :stdin }

  var bytes = List<u8>(), text = ""
  _ = list.read(none, more => bytes.extend(more)) catch problem { fail :unreadable(problem) }
  alphabet.decode(bytes, edit text)
  entries = entries_in(text)
  if entries.is_empty() { fail :no_answers }
  entries
}

fn entries_in(text: Str) -> List<Entry> {
  var entries = List<Entry>()
  for index, line in text.replace("\r\n", "\n").replace("\r", "\n").lines() {
    (shown, _) =
      unicode.split_suffix_where(line, char => alphabet.role(char) is :space | :invisible)
    if shown.is_empty() { continue }
    entries.push(Entry { line: index + 1, answer: without_enumeration(shown) })
  }

  entries
}

const enumeration_bytes = ascii_set("0123456789,- ")

fn without_enumeration(line: Str) -> Str {
  (before, some(rest)) = line.cut_last('(') else return line
  if rest[rest.skip(0, enumeration_bytes)..] == ")" { before } else { line }
}
