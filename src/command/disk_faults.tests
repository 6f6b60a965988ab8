// Books that fail or shrink while they're being read.

import sim
import server/scenarios { CommandResult, main_host, run_command, write_file }
import ../main { inn, lines_about, with_books }

const got_shorter = "it got shorter while it was being read"

// The disk lets so many calls pass, and then fails so many in a row.
fn run_on_failing_disk(command: Str, passing: Size, failing: Size) -> CommandResult {
  main_host().edit_disk(disk => disk.failing_calls = [passing] + List.filled(failing - 1, 0))
  run_command(command)
}

// Each run starts with this text as the book "long", which is cut down to `inn` at one of the run's
// file operations. That comes one operation later each time.
fn runs_as_book_shrinks(command: Str, long: Str) -> List<CommandResult> {
  var runs = List<CommandResult>()
  for operation in 1..=40 {
    write_file("long", long)
    (run, _) = sim.pause_at_file_operation(
      operation,
      1m,
      () => run_command(command),
      _ => write_file("long", inn),
    )

    runs.push(run)
  }

  runs
}

// What a digest should be, if a plain search printed these finds of one phrase.
fn digest_of_one_phrase(answer: Str, finds: [Str]) -> Text {
  first = finds.first() else return "{answer}: 0 phrases, 0 giveaways\n"
  "{answer}: 1 phrase, 0 giveaways\n  {finds.size.with_commas()} {first}\n"
}

// The closing line, from its count of letters on.
fn closing_of(run: CommandResult) -> Text {
  run.stderr.lines().last()?.cut_text(" in ").1 else panic("there's no closing line")
}

test "whichever calls on the disk fail, each book is searched in full or reported" with scenarios {
  names = each("long", "long inn")
  (books, command) = (names.words().list(), "dormitory {names}")
  with_books(() => {
    write_file("long", "{inn}{" ".repeat(70_000)}{inn}")  // This takes two reads.
    whole = run_command(command)
    var reported = 0
    for passing in 0..32 {
      // A book that fails once ahead of its turn is tried again, unless the disk stays broken.
      for failing in [1, 50] {
        run = run_on_failing_disk(command, passing, failing)
        unread = books.filter(book => run.stderr.contains("ferret: {book}: "))
        reported += unread.size
        if unread.is_empty() { expect run == whole } else { expect run.exit_code == 2 }
        for book in books {
          (printed, all) = (lines_about(book, run.stdout), lines_about(book, whole.stdout))
          expect printed == if unread.has(book) { all.first_items(printed.size) } else { all }
        }
      }
    }

    expect reported > 0
  })
}

test "whichever calls on the disk fail, a digest counts just what a plain search prints"
    with scenarios {
  set_time_limit(120s)
  books = each("long", "long inn")
  with_books(() => {
    // The finds crowd around the ends of the first two reads.
    crowd = "dirty room, tea; ".repeat(30)
    write_file("long", "{crowd.pad_start(65_536 + 200)}{crowd.pad_start(65_536)}")
    write_file("list", "dormitory\neat")

    var partial_runs = 0
    for failing in [1, 50] {
      // A list takes some calls of its own, so runs are matched up by the letters that they read.
      var expected = Map<Text, Set<Text>>(), digested = Map<Text, Set<Text>>()
      for passing in 0..40 {
        runs = ["dormitory", "eat", "--answers list"].map(start => {
          run_on_failing_disk("{start} {books}", passing, failing)
        })

        expected.get_or_insert(closing_of(runs[0]), Set()).add(
          digest_of_one_phrase("DORMITORY", runs[0].stdout.lines())
            + "\n"
            + digest_of_one_phrase("EAT", runs[1].stdout.lines())
        )
        if runs[2].stderr.starts_with("ferret: list: ") {
          expect runs[2].exit_code == 2 and runs[2].stdout == ""
          continue
        }

        expect runs[2].exit_code == if runs[2].stderr.contains("ferret: ") { 2 } else { 0 }
        digested.get_or_insert(closing_of(runs[2]), Set()).add(runs[2].stdout)
        if runs[2].stderr.contains("long: ") and runs[2].stdout.contains("long:") {
          partial_runs += 1
        }
      }

      expect digested == expected
    }

    // On a shelf, the book is tried again, and is then read whole or can't be opened.
    expect (partial_runs > 0) == (books == "long")
  })
}

test "whenever a book shrinks during its search, that's reported, alone or on a shelf"
    with scenarios {
  command = each("dormitory long", "dormitory long inn")
  with_books(() => {
    long = "{inn}{" ".repeat(70_000)}{inn}"
    write_file("long", inn)
    short_run = run_command(command)
    write_file("long", long)
    long_run = run_command(command)

    var outcomes = List<Str>()
    for run in runs_as_book_shrinks(command, long) {
      if run == short_run {
        outcomes.push("before")
      } else if run == long_run {
        outcomes.push("after")
      } else {
        expect run.exit_code == 2 and run.stdout.lines().all(line => long_run.stdout.contains(line))
        expect run.stderr.lines()[0] == "ferret: long: {got_shorter}"
        outcomes.push("during")
      }
    }

    outcomes.dedup()
    expect outcomes == ["before", "during", "after"]
  })
}

test "whenever a book shrinks during a digest, that's reported, alone or on a shelf"
    with scenarios {
  command = each("--digest dormitory long", "--digest dormitory long first")
  with_books(() => {
    var outputs = List<Text>()
    for run in runs_as_book_shrinks(command, "{inn.repeat(3)}{" ".repeat(70_000)}{inn}") {
      has_shrunk = run.stderr.starts_with("ferret: long: {got_shorter}\n")
      expect run.exit_code == if has_shrunk { 2 } else { 0 }
      finds = run.stdout.lines().get(1)?.first_bytes(3).trim() else "0"
      outputs.push(if has_shrunk { "{finds}, then shorter" } else { finds })
    }

    outputs.dedup()
    expect outputs == ["1", "0, then shorter", "2, then shorter", "4"]
  })
}
