// The command: it chooses the job that the options ask for, and gives the exit code.

import cli
import io
import system
import ./answer { Answer, Refusal }
import ./answer_list
import ./complaints { complain }
import ./grid
import ./hunt { Query }
import ./listing
import ./options { Options }
import ./prose
import ./tally { Outcome }

fn main() -> u8 {
  options = cli.read<Options>("ferret", reject_repeats: true) catch e { return cli.report(e) }
  run(options) catch e {
    match e {
      Refusal(refusal) => complain("{refusal}")
      io.Error(error) => complain("the output is incomplete: {error}")
    }

    Outcome.trouble.exit_code
  }
}

fn run(options: Options) -> u8 {
  if not options.lists.is_empty() {
    answers = answer_list.read_all(options.lists_to_read()) else return Outcome.trouble.exit_code
    search(options, answers)
  } else if options.answer is some(typed) {
    search(options, [Answer.new(system.raw_name_bytes(typed.text()))])
  } else {
    letters = options.invent else panic("the options have an answer or prose to invent")
    io.with_stdout(print => prose.invent(letters.count, options.seed, print))
    0
  }
}

fn search(options: Options, take answers: List<Answer>) -> u8 {
  books = options.books_to_search()
  query = Query { answers, unbroken_only: options.unbroken_only }
  tally = if options.digest or not options.lists.is_empty() {
    grid.print_digests(books, query)
  } else {
    listing.print_finds(books, query)
  }

  io.print_error(tally.closing_line())
  tally.outcome().exit_code
}
