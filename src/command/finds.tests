// What a plain search finds, and how it prints that.

import server/scenarios { CommandResult, run_command, start_command, write_file }
import ../main { inn, inn_find, with_books }

test "a find is printed with its place and context" with scenarios {
  with_books(() => {
    summary = "1 find in 42 letters\n"
    expect run_command("DORMITORY inn")
      == CommandResult { stdout: "inn:{inn_find}", stderr: summary }
    for arguments in ["dormitory", "'Dor-mi tory!' -"] {
      expect run_command(arguments, input: inn)
        == CommandResult { stdout: "-:{inn_find}", stderr: summary }
    }
  })
}

test "a phrase doesn't run from one book into the next" with scenarios {
  with_books(() => {
    expect run_command("dormitory first second")
      == CommandResult { exit_code: 1, stderr: "0 finds in 17 letters\n" }
  })
}

test "a digit spoils a phrase, and part of a word isn't a find" with scenarios {
  with_books(() => {
    write_file("a.txt", "A dirty 2 room, a dirty[1] room, and so dirty")
    write_file("b.txt", "room for undirty rooms.\n")
    expect run_command("dormitory a.txt b.txt")
      == CommandResult { exit_code: 1, stderr: "0 finds in 51 letters\n" }
  })
}

test "counts that overflow neither make a find nor hide the next ones" with scenarios {
  with_books(() => {
    expect run_command("banana", input: "Aaaaaa, nnnnnn! Nab Ana, nab a naan.\n") == CommandResult {
      stdout: "-:1:17: Aaaaaa, nnnnnn! [Nab Ana], nab a naan.\n"
        + "-:1:21: Aaaaaa, nnnnnn! Nab [Ana, nab] a naan.\n",
      stderr: "2 finds in 26 letters\n",
    }
  })
}

test "a find may have a ligature, a soft hyphen or a gap that's too long to quote" with scenarios {
  with_books(() => {
    write_file("a.txt", "\u{feff}Æsop read.\nA so\u{ad}ap{"-".repeat(40)}é.\n")
    soap = "so\u{ad}ap{"-".repeat(23)}…é"
    expect run_command("'a pose' a.txt") == CommandResult {
      stdout: "a.txt:1:1: [Æsop] read. A {soap}.\na.txt:2:3: Æsop read. A [{soap}].\n",
      stderr: "2 finds in 15 letters\n",
    }
  })
}

test "a byte-order mark takes no column" with scenarios {
  with_books(() => {
    expect run_command("eat", input: "\u{feff}Tea").stdout == "-:1:1: [Tea]\n"
    write_file("marked", "\u{feff}Tea")
    expect run_command("eat marked").stdout == "marked:1:1: [Tea]\n"
  })
}

test "a file gives the finds of the same bytes on standard input" with scenarios {
  with_books(() => {
    for book in ["", "\u{feff}", "a", "{"—".repeat(21_840)}{inn.repeat(9)}"] {
      write_file("book", book)
      piped = run_command("dormitory", input: book)
      expect run_command("dormitory book")
        == CommandResult { ..piped, stdout: piped.stdout.replace("-:", "book:") }
    }
  })
}

test "a reader that goes away ends the tool with 141" with scenarios {
  with_books(() => {
    process = start_command("dormitory inn")
    process.close_output()
    expect process.wait_for_exit(1m) == 141
  })
}
