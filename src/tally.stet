// What came of each book's search, and what those add up to: the closing line and the exit code.

import ./complaints { complain }
import ./input { Unreadable }

// How a book's search ended. It's unclear if the book may have been read in the wrong encoding.
pub type Ending = clear | unclear | unreadable(Unreadable)

pub data Summary { label: Text, finds: Int, letters: Int, ending: Ending }

pub type Tally { finds: Int = 0, letters: Int = 0, unread_books: Int = 0 }

pub fn Tally.new() -> Tally { Tally {} }

// The option applies to every book of a run, and misreads any UTF-8 in them.
const encoding_advice =
  "only if it's wholly in Windows-1252, search it by itself with --encoding windows-1252"

// A book that can't be read is reported and counted, and doesn't stop the search of the others.
pub fn Tally.count_and_report(edit self, summary: Summary) {
  @finds += summary.finds
  @letters += summary.letters
  match summary.ending {
    :clear => {}
    :unclear => complain("{summary.label}: its encoding is unclear; {encoding_advice}")
    :unreadable(problem) => {
      complain("{summary.label}: {problem}")
      @unread_books += 1
    }
  }
}

pub fn Tally.closing_line(self) -> Text {
  found = "{@finds.with_noun("find", "finds")} in {@letters.with_noun("letter", "letters")}"
  if @unread_books == 0 { return found }
  "{found}, but {@unread_books.with_noun("book", "books")} couldn't be read"
}

// These are grep's.
pub table Outcome | exit_code: u8 {
  found           | 0
  not_found       | 1
  trouble         | 2
}

pub fn Tally.outcome(self) -> Outcome {
  // A book that couldn't be read is never passed off as one with no finds, or hidden by others'.
  claim (result.exit_code == 2) == (@unread_books > 0)
  claim (result.exit_code == 1) == (@unread_books <= 0 and @finds <= 0)

  if @unread_books > 0 { :trouble } else if @finds > 0 { :found } else { :not_found }
}
