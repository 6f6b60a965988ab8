// Several books in one run, where each one's finds or complaint come in its turn.

import server/scenarios { CommandResult, run_command, write_file }
import ../main { in_utf16, inn, inn_find, not_text, warning, with_books }

test "books are searched in the order they're named, with standard input among them"
    with scenarios {
  with_books(() => {
    write_file("a.txt", "Tea for two.\n")
    write_file("b.txt", "She ate.\n")
    expect run_command("eat b.txt lost.txt - a.txt", input: "The ETA is noon.\n") == CommandResult {
      exit_code: 2,
      stdout: "b.txt:1:5: She [ate].\n-:1:5: The [ETA] is noon.\na.txt:1:1: [Tea] for two.\n",
      stderr: "ferret: lost.txt: no such file or folder\n"
        + "3 finds in 27 letters, but 1 book couldn't be read\n",
    }
  })
}

test "books that are searched at once are printed in the order they're named" with scenarios {
  with_books(() => {
    // This has more finds than are held for a book that's searched ahead of its turn.
    write_file("crowded", "room dirty, ".repeat(2000))
    names = ["inn", "crowded", "first", "-", "inn", "lost", "crowded", "inn"]
    alone = names.map(name => run_command("dormitory {name}", input: inn).stdout)
    expect alone[1].size > 256 << 10
    expect run_command("dormitory {names.join(" ")}", input: inn) == CommandResult {
      exit_code: 2,
      stdout: alone.join(""),
      stderr: "ferret: lost: no such file or folder\n"
        + "8,002 finds in 36,175 letters, but 1 book couldn't be read\n",
    }
  })
}

test "a book that can't be read is reported, and the others are still searched" with scenarios {
  with_books(() => {
    write_file("wide", [0xff, 0xfe, 'a', 0])
    expect run_command("dormitory lost wide inn") == CommandResult {
      exit_code: 2,
      stdout: "inn:{inn_find}",
      stderr: "ferret: lost: no such file or folder\n"
        + "ferret: wide: {in_utf16}\n"
        + "1 find in 42 letters, but 2 books couldn't be read\n",
    }
  })
}

test "a warning or a complaint comes once, and the digests still print" with scenarios {
  with_books(() => {
    write_file("grid.txt", "dormitory\neat\n")
    write_file("a.pdf", "%PDF-1.4\n(dirty room) Tj\n")
    write_file("b.txt", "Tea in a dirty room.\n")
    write_file("unclear", concat(["… ", [0x85]]))
    expect run_command("--answers grid.txt a.pdf unclear b.txt") == CommandResult {
      exit_code: 2,
      stdout: "DORMITORY: 1 phrase, 0 giveaways\n  1 b.txt:1:10: Tea in a [dirty room].\n\n"
        + "EAT: 1 phrase, 0 giveaways\n  1 b.txt:1:1: [Tea] in a dirty room.\n",
      stderr: "ferret: a.pdf: {not_text}\n"
        + warning("unclear")
        + "2 finds in 15 letters, but 1 book couldn't be read\n",
    }
  })
}
