// Reads and checks lists of answers, which have one to a line.

import unicode
import ./alphabet
import ./answer { Answer }
import ./complaints { complain }
import ./input { Input, Unreadable }

// Lines count from 1. The answer is what's left of one without its enumeration.
data Entry { line: Int, answer: Text }

// Why a whole list is refused.
type ListRefusal = unreadable(Unreadable) | stdin | no_answers

ListRefusal is Shown {
  fn text(self) -> Text {
    match self {
      :unreadable(problem) => "{problem}"
      :stdin => "a list of answers can't be standard input"
      :no_answers => "it has no answers"
    }
  }
}

// Returns none if any list or answer is refused, once it has reported them all.
pub fn read_all(lists: [Input]) -> List<Answer>? {
  // Every list is read in its turn, even after a refusal.
  claim read.calls.size == lists.size
  claim before read(list) {
    lists.get(read.calls.size) is some(next) and identical(list, next)
  }

  // No answer is dropped in silence, and nothing is refused without a reason.
  claim (result is none) == (complain called)
  claim (result is none) == (read failed _ or Answer.new failed _)
  claim if result is some(answers) { answers.size == entries_read() }

  var answers = List<Answer>(), is_refused = false
  for list in lists {
    invariant is_refused or answers.size == entries_read()

    entries = read(list) catch refusal {
      complain("{list.label()}: {refusal}")
      is_refused = true
      continue
    }

    for done, entry in entries {
      invariant is_refused or answers.size + entries.size - done == entries_read()

      answers.push(Answer.new(entry.answer)) catch refusal {
        complain("{list.label()}:{entry.line}: {refusal}")
        is_refused = true
      }
    }
  }

  if is_refused { none } else { answers }
}

spec fn entries_read() -> Int { read.calls.sum(call => call.result?.size else 0) }

// A list has to be plain text, as a book does.
fn read(list: Input) -> List<Entry> fails ListRefusal {
  if list is :stdin { fail :stdin }

  var bytes = List<u8>(), text = ""
  _ = list.read(none, more => bytes.extend(more)) catch problem { fail :unreadable(problem) }
  alphabet.decode(bytes, edit text)
  entries = entries_in(text)
  if entries.is_empty() { fail :no_answers }
  entries
}

fn entries_in(text: Str) -> List<Entry> {
  var entries = List<Entry>()
  for index, line in text.replace("\r\n", "\n").replace("\r", "\n").lines() {
    (shown, _) =
      unicode.split_suffix_where(line, char => alphabet.role(char) is :space | :invisible)
    if shown.is_empty() { continue }
    entries.push(Entry { line: index + 1, answer: without_enumeration(shown) })
  }

  entries
}

const enumeration_bytes = ascii_set("0123456789,- ")

fn without_enumeration(line: Str) -> Str {
  (before, some(rest)) = line.cut_last('(') else return line
  if rest[rest.skip(0, enumeration_bytes)..] == ")" { before } else { line }
}
