// The command: it reads the arguments and the books, and prints the finds.

import cli
import io
import settings
import system
import ./answer { Answer, Refusal }
import ./answer_list
import ./book { Book }
import ./complaints { complain }
import ./descriptors
import ./encoding { Encoding }
import ./grid
import ./hunt { Query }
import ./input { Input }
import ./listing
import ./prose
import ./tally { Outcome, Tally }

// Searches books for runs of whole words that are anagrams of a crossword answer.
data Options {
  answer: cli.Setting?,         // the word or phrase to find anagrams of
  books: List<cli.FileOrDash>,  // text files to search, or else standard input
  answers: List<cli.Setting>,   // give a digest for each answer in this file, with no ANSWER
  digest: Bool,                 // count the finds by phrase, in place of printing each one
  unbroken: Bool,               // leave out phrases that run over a stop or a paragraph break
  encoding: Encoding?,          // what the books are written in: utf-8 or windows-1252
  invent: LetterCount?,         // search this much made-up prose, or print it if there's no answer
  seed: Int = 1,                // which prose to make up
}
  where answer is not none or not answers.is_empty() or (invent is not none and not digest),
    "give an answer to search for"

Options is cli.Cli {
  answer as "ANSWER",
  books as "BOOK",
  answers as "--answers LIST",
  encoding as "--encoding NAME",
  invent as "--invent LETTERS"
}

type LetterCount { count: Int }

LetterCount is Shown {
  fn text(self) -> Text { "{@count}" }
}

LetterCount is FromText {
  misfit = "must be a number of letters, such as 5000 or 100M"

  fn read(text: Str) -> LetterCount? {
    // In a size, B by itself means bytes, but here it would be meant as a billion.
    if text.bytes is [.., before, 'B' | 'b'] and not before.is_letter() { return none }

    LetterCount { count: try settings.SizeBase.decimal.parse_size(text) }
  }
}

fn Options.books_to_search(self) -> List<Book> {
  var inputs = @books.map(name => Input.named(name.file()?.setting()))

  // With a list of answers, the first argument is a book too.
  if not @answers.is_empty() and @answer is some(first) {
    inputs.insert(0, Input.named(first.setting()))
  }

  if inputs.is_empty() and @invent is none { inputs.push(:stdin) }
  var books = inputs.map(input => Book.named(input, @encoding))
  if @invent is some(letters) { books.push(:invented(letters.count, @seed)) }

  outputs = descriptors.output_files()
  books.map(each => each.unless_among(outputs))
}

fn main() -> u8 {
  options = cli.read<Options>("ferret", reject_repeats: true) catch e { return cli.report(e) }
  run(options) catch e {
    match e {
      Refusal(refusal) => complain("{refusal}")
      io.Error(error) => complain("the output is incomplete: {error}")
    }

    Outcome.trouble.exit_code
  }
}

fn run(options: Options) -> u8 {
  tally = if not options.answers.is_empty() {
    lists = options.answers.map(name => Input.named(name.setting()))
    answers = answer_list.read_all(lists) else return Outcome.trouble.exit_code
    grid.print_digests(options.books_to_search(), Query { answers, unbroken: options.unbroken })
  } else if options.answer is some(typed) {
    answer = Answer.new(system.raw_name_bytes(typed.text()))
    (books, query) =
      (options.books_to_search(), Query { answers: [answer], unbroken: options.unbroken })
    if options.digest {
      grid.print_digests(books, query)
    } else {
      listing.print_finds(books, query)
    }
  } else {
    letters = options.invent else panic("the options have an answer or prose to invent")
    io.with_stdout(print => prose.invent(letters.count, options.seed, print))
    return 0
  }

  io.print_error(tally.closing_line())
  tally.outcome().exit_code
}
