// --unbroken, for plain searches, digests and lists.

import server/scenarios { CommandResult, run_command, write_file }
import ../main { with_books }

test "--unbroken leaves out a find that runs over a stop, and changes no other" with scenarios {
  with_books(() => {
    write_file(
      "a.txt",
      "The yard was dirty. Room was found elsewhere.\n"
        + "She slept. Dirty room! It was a dirty\nroom indeed.\n",
    )
    broken = "a.txt:1:14: The yard was [dirty. Room] was found elsewhere. She\n"
    others = "a.txt:2:12: found elsewhere. She slept. [Dirty room]! It was a dirty room indeed.\n"
      + "a.txt:2:33: She slept. Dirty room! It was a [dirty room] indeed.\n"
    expect run_command("dormitory a.txt")
      == CommandResult { stdout: broken + others, stderr: "3 finds in 74 letters\n" }
    expect run_command("--unbroken dormitory a.txt")
      == CommandResult { stdout: others, stderr: "2 finds in 74 letters\n" }
  })
}

test "broken finds don't count for the closing line or the exit code" with scenarios {
  with_books(() => {
    book = "So dirty! Room, so dirty? Room, so dirty; room, so dirty: room, so dirty… room, "
      + "so “dirty.” Room.\n"
    expect run_command("dormitory --unbroken", input: book)
      == CommandResult { exit_code: 1, stderr: "0 finds in 66 letters\n" }
  })
}

test "commas, dashes, quotes and brackets break nothing" with scenarios {
  with_books(() => {
    write_file("a.txt", "A dirty, room. A dirty—room. A “dirty” (room). A dirty-room.\n")
    expect run_command("--unbroken dormitory a.txt") == CommandResult {
      stdout: "a.txt:1:3: A [dirty, room]. A dirty—room. A “dirty” (room). A\n"
        + "a.txt:1:18: A dirty, room. A [dirty—room]. A “dirty” (room). A dirty-room.\n"
        + "a.txt:1:33: A dirty, room. A dirty—room. A “[dirty” (room]). A dirty-room.\n"
        + "a.txt:1:50: A dirty—room. A “dirty” (room). A [dirty-room].\n",
      stderr: "4 finds in 40 letters\n",
    }
  })
}

test "a paragraph break breaks a find, and a single line break doesn't" with scenarios {
  with_books(() => {
    write_file(
      "a.txt",
      "ALL DIRTY\r\n\r\nRoom one was dirty\n* * *\nRoom two was a dirty\r\n  room\r\n\r\nEnd\r\n",
    )
    expect run_command("--unbroken dormitory a.txt") == CommandResult {
      stdout: "a.txt:5:16: one was dirty * * * Room two was a [dirty room] End\n",
      stderr: "1 find in 46 letters\n",
    }
  })
}

test "an abbreviation's full stop counts in a book, and not in the answer" with scenarios {
  with_books(() => {
    write_file("a.txt", "No metros run to St. Omer today.\n")
    write_file("b.txt", "We walked to St Omer.\n")
    expect run_command("--unbroken 'St. Omer' a.txt b.txt") == CommandResult {
      stdout: "a.txt:1:4: No [metros] run to St. Omer today.\n"
        + "b.txt:1:14: We walked to [St Omer].\n",
      stderr: "2 finds in 40 letters\n",
    }
  })
}

test "Windows-1252's ellipsis breaks a find, whether or not that's named" with scenarios {
  with_books(() => {
    book = concat(["dirty", [0x85], "room z dirty", [0x97], "room"])
    write_file("book", book)
    for option in ["", "--encoding utf-8", "--encoding windows-1252"] {
      for name in ["book", "-"] {
        expect run_command("--unbroken dormitory {name} {option}", input: book) == CommandResult {
          stdout: "{name}:1:14: dirty…room z [dirty—room]\n",
          stderr: "1 find in 19 letters\n",
        }
      }
    }
  })
}

test "--unbroken applies to made-up prose that's searched, and not printed" with scenarios {
  with_books(() => {
    printed = run_command("--invent 20k --seed 7")
    expect run_command("--unbroken --invent 20k --seed 7") == printed

    // This answer is the first paragraph's last word and the second's first.
    (first, some(rest)) = printed.stdout.cut_text("\n\n") else panic("there's one paragraph")
    answer = "'{first.words().last() else ""} {rest.words().first() else ""}'"
    write_file("invented", printed.stdout)
    for command in [answer, "--digest {answer}"] {
      searched = run_command("--unbroken {command} --invent 20k --seed 7")
      expect searched == run_command("--unbroken {command} invented")
      expect searched != run_command("{command} invented")
    }
  })
}

test "a digest leaves out broken finds, and goes by each phrase's first unbroken one"
    with scenarios {
  with_books(() => {
    write_file(
      "a.txt",
      "Ring once; it may do. I saw it once.\nIt was not. Ice fell. Once it was not ice.\n",
    )
    expect run_command("--digest --unbroken notice a.txt") == CommandResult {
      stdout: "NOTICE: 2 phrases, 1 giveaway\n"
        + "  1 a.txt:1:29: Ring once; it may do. I saw [it once]. It was not. Ice fell. Once it was\n"
        + "  1 a.txt:2:23: saw it once. It was not. Ice fell. [Once it] was not ice.\n",
      stderr: "2 finds in 55 letters\n",
    }

    write_file("grid.txt", "dormitory (9)\nin order (2,5)\n")
    book =
      "All was dirty. Room and red\niron were in order. Come in: order some red\n\nIron bars.\n"
    expect run_command("--answers grid.txt --unbroken", input: book) == CommandResult {
      stdout: "DORMITORY: 0 phrases, 0 giveaways\n\n"
        + "IN ORDER: 1 phrase, 1 giveaway\n"
        + "  1 -:1:25: All was dirty. Room and [red iron] were in order. Come in: order\n",
      stderr: "1 find in 62 letters\n",
    }
  })
}

test "a list's unbroken finds are joined from a pipe and a file, past a lost book" with scenarios {
  with_books(() => {
    write_file("grid.txt", "dormitory (9)\neat (3)\n")
    write_file("a.txt", "Tea in a dirty room. More tea.\n")
    book = "So dirty. Room to eat; I ate.\n"
    expect run_command("--answers grid.txt --unbroken - lost.txt a.txt", input: book)
      == CommandResult {
        exit_code: 2,
        stdout: "DORMITORY: 1 phrase, 0 giveaways\n"
          + "  1 a.txt:1:10: Tea in a [dirty room]. More tea.\n\n"
          + "EAT: 2 phrases, 1 giveaway\n"
          + "  2 a.txt:1:1: [Tea] in a dirty room. More tea.\n"
          + "  1 -:1:26: So dirty. Room to eat; I [ate].\n",
        stderr: "ferret: lost.txt: no such file or folder\n"
          + "4 finds in 42 letters, but 1 book couldn't be read\n",
      }
  })
}
