// The command line, and the lists and books that it names. The comments on `Options` are the help.

import cli
import settings
import ./book { Book }
import ./descriptors
import ./encoding { Encoding }
import ./input { Input }

// Searches books for runs of whole words that are anagrams of a crossword answer.
pub data Options {
  answer: cli.Setting?,         // the word or phrase to find anagrams of
  books: List<cli.FileOrDash>,  // text files to search, or else standard input
  lists: List<cli.Setting>,     // give a digest for each answer in this file, with no ANSWER
  digest: Bool,                 // count the finds by phrase, in place of printing each one
  unbroken_only: Bool,          // leave out phrases that run over a stop or a paragraph break
  encoding: Encoding?,          // what the books are written in: utf-8 or windows-1252
  invent: LetterCount?,         // search this much made-up prose, or print it if there's no answer
  seed: Int = 1,                // which prose to make up
}
  where answer is not none or not lists.is_empty() or (invent is not none and not digest),
    "give an answer to search for"

pub Options is cli.Cli {
  answer as "ANSWER",
  books as "BOOK",
  lists as "--answers LIST",
  unbroken_only as "--unbroken",
  encoding as "--encoding NAME",
  invent as "--invent LETTERS"
}

pub data LetterCount { count: Int }

pub LetterCount is Shown {
  fn text(self) -> Text { "{@count}" }
}

pub LetterCount is FromText {
  misfit = "must be a number of letters, such as 5000 or 100M"

  fn read(text: Str) -> LetterCount? {
    // In a size, B by itself means bytes, but here it would be meant as a billion.
    if text.bytes is [.., before, 'B' | 'b'] and not before.is_letter() { return none }

    LetterCount { count: try settings.SizeBase.decimal.parse_size(text) }
  }
}

pub fn Options.lists_to_read(self) -> List<Input> {
  @lists.map(name => Input.named(name.setting()))
}

pub fn Options.books_to_search(self) -> List<Book> {
  var inputs = @books.map(name => Input.named(name.file()?.setting()))

  // With a list of answers, the first argument is a book too.
  if not @lists.is_empty() and @answer is some(first) {
    inputs.insert(0, Input.named(first.setting()))
  }

  if inputs.is_empty() and @invent is none { inputs.push(:stdin) }
  var books = inputs.map(input => Book.named(input, @encoding))
  if @invent is some(letters) { books.push(:invented(letters.count, @seed)) }

  outputs = descriptors.output_files()
  books.map(each => each.unless_among(outputs))
}
