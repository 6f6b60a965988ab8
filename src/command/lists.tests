// Lists of answers, from --answers. The answers that they refuse are in refused_answers.tests.

import server/scenarios { CommandResult, run_command, write_file }
import ../main { in_utf16, inn, no_letters, not_text, refused, short_inn, with_books }

// A list as it's saved, if it exists. It has answers that are all accepted, or else complaints,
// each of which follows the list's name.
table Sample | text: Str?                    | answers: Str = "" | complaints: Str = "" {
  unended    | "dormitory (9)"               | "dormitory\n"
  marked     | "\u{feff}felt\r\n\r\nteh\r\n" | "felt\nteh\n"
  repeating  | "\nteh\nlisten\nteh\n"        | "teh\nlisten\nteh\n"
  lost       | none                          | _                 | ": no such file or folder"
  blank      | " \n"                         | _                 | ": it has no answers"
  flawed     | "tea\n?\n\n(5)"               | _                 | ":2: {no_letters}\n:4: {no_letters}"
}

test "a list's answers all get their digests from one pipe" with scenarios {
  with_books(() => {
    write_file("grid.txt", "\u{feff}dormitory (9)\r\n\r\nIn order (2,5)\r\ncarthorse\r\n")
    book = "Keep order in the dirty room.\nA red iron stood by, and all was in order.\n"
    for command in ["--answers grid.txt", "--answers=grid.txt -", "- --digest --answers grid.txt"] {
      expect run_command(command, input: book) == CommandResult {
        stdout: "DORMITORY: 1 phrase, 0 giveaways\n"
          + "  1 -:1:19: Keep order in the [dirty room]. A red iron stood by, and all was\n\n"
          + "IN ORDER: 1 phrase, 2 giveaways\n"
          + "  1 -:2:3: Keep order in the dirty room. A [red iron] stood by, and all was in order.\n\n"
          + "CARTHORSE: 0 phrases, 0 giveaways\n",
        stderr: "2 finds in 54 letters\n",
      }
    }
  })
}

test "every list that's named gets its digests" with scenarios {
  with_books(() => {
    write_file("across.txt", "dormitory (9)")
    write_file("down.txt", "\u{feff}felt (4)\nlisten (6)\n")
    expect run_command("--answers across.txt --answers down.txt", input: short_inn)
      == CommandResult {
        stdout: "DORMITORY: 1 phrase, 0 giveaways\n"
          + "  1 -:1:20: She was shown to a [dirty room], and left.\n\n"
          + "FELT: 1 phrase, 0 giveaways\n"
          + "  1 -:2:11: was shown to a dirty room, and [left].\n\n"
          + "LISTEN: 0 phrases, 0 giveaways\n",
        stderr: "2 finds in 30 letters\n",
      }
  })
}

test "a carriage return ends a list's line, and not a book's" with scenarios {
  with_books(() => {
    write_file("grid.txt", "dormitory (9)\rlisten\r\rfelt (4)\r\n")
    write_file("inn.txt", short_inn)
    expect run_command("--answers grid.txt inn.txt") == CommandResult {
      stdout: "DORMITORY: 1 phrase, 0 giveaways\n"
        + "  1 inn.txt:1:20: She was shown to a [dirty room], and left.\n\n"
        + "LISTEN: 0 phrases, 0 giveaways\n\n"
        + "FELT: 1 phrase, 0 giveaways\n"
        + "  1 inn.txt:2:11: was shown to a dirty room, and [left].\n",
      stderr: "2 finds in 30 letters\n",
    }

    write_file("grid.txt", "dormitory\rlisten\r")
    expect run_command("--answers grid.txt", input: "A\rdirty\rroom").stdout
      == "DORMITORY: 1 phrase, 0 giveaways\n  1 -:1:3: A [dirty room]\n\n"
        + "LISTEN: 0 phrases, 0 giveaways\n"
  })
}

test "other symbols than & are ignored in an answer, and other line ends are spaces"
    with scenarios {
  with_books(() => {
    write_file("a.txt", "The cork roll was in a dormitory.\n")
    for (symbol, space) in [
      ("+", "\u{c}"),
      ("@", "\u{85}"),
      ("%", "\u{2028}"),
      ("＆", "\u{2029}"),
    ] {
      write_file("grid.txt", "rock {symbol} roll\ndirty{space}room\n")
      expect run_command("--answers grid.txt a.txt") == CommandResult {
        stdout: "ROCK ROLL: 1 phrase, 0 giveaways\n"
          + "  1 a.txt:1:5: The [cork roll] was in a dormitory.\n\n"
          + "DIRTY ROOM: 1 phrase, 0 giveaways\n"
          + "  1 a.txt:1:24: The cork roll was in a [dormitory].\n",
        stderr: "2 finds in 26 letters\n",
      }
    }
  })
}

test "a list that can't be used is refused by name" with scenarios {
  with_books(() => {
    expect run_command("--answers lost inn") == refused("lost: no such file or folder")
    expect run_command("--answers - inn", input: "dormitory")
      == refused("-: a list of answers can't be standard input")

    lists: List<(List<u8>, Str)> = [
      ([], "it has no answers"),
      (concat(["\u{feff} \r\n\n"]), "it has no answers"),
      (concat(["%PDF-\ntea"]), not_text),
      (concat(["tea\n\u{0}"]), not_text),
      ([0xff, 0xfe, 'a', 0], in_utf16),
    ]

    for (list, reason) in lists {
      write_file("list", list)
      expect run_command("--answers list inn") == refused("list: {reason}")
    }
  })
}

test "any lists give what one list of their answers would, or else all their refusals" (
  first: Sample,
  others: List<Sample>,
  are_all_good: Bool,
) with scenarios {
  lists = [first] + others.filter(list => list.complaints == "" or not are_all_good)
  with_books(() => {
    var command = "inn", answers = "", complaints = ""
    for list in lists {
      if list.text is some(text) { write_file(list.name, text) }
      command.add(" --answers {list.name}")
      answers.add(list.answers)
      for line in list.complaints.lines() { complaints.add("ferret: {list.name}{line}\n") }
    }

    write_file("all", answers)
    expect run_command(command)
      == if complaints == "" {
        run_command("inn --answers all")
      } else {
        CommandResult { exit_code: 2, stderr: complaints }
      }
  })
}
