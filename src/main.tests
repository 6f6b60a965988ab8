// These tests run the real main on a simulated machine. Most are in src/command, with a file for
// each subject, and what those share is here.

import server/scenarios { CommandResult, run_command, write_file }
import ./alphabet

pub const inn = "The Inn\n\nShe was shown to a dirty\nroom, and left at once.\n"
pub const inn_find = "3:20: The Inn She was shown to a [dirty room], and left at once.\n"
pub const short_inn = "She was shown to a dirty\nroom, and left.\n"
pub const no_letters = "the answer has no letters"
pub const not_text = "it isn't plain text, so save it as text in UTF-8"
pub const in_utf16 = "it's in UTF-16, so save it as UTF-8"

pub fn with_books(scene: fn()) {
  files = [("inn", inn), ("first", "so dirty"), ("second", "room enough")]
  scenarios.run(main, autostart: false, files: files.map(x => (x.0, x.1.bytes)), scene)
}

pub fn refused(message: Str) -> CommandResult {
  CommandResult { exit_code: 2, stderr: "ferret: {message}\n" }
}

pub fn warning(book: Str) -> Text {
  "ferret: {book}: its encoding is unclear; only if it's wholly in Windows-1252, "
    + "search it by itself with --encoding windows-1252\n"
}

pub fn lines_about(book: Str, output: Str) -> List<Str> {
  output.lines().filter(line => line.starts_with("{book}:"))
}

pub fn in_windows_1252(text: Str) -> List<u8> {
  chars = List.filled_by(256, code => alphabet.from_windows_1252(u8(code)))
  text.char_list().map(char => u8(chars.find(char) else panic("it isn't in Windows-1252")))
}

test "a unit makes a number of letters a thousand times larger or more, or is refused" {
  letters = "abcdefghijklmnopqrstuvwxyzBEIKM".char_list().map(char => "{char}")
  for (number, value) in [("1", 1), ("25 ", 25), ("3  ", 3), ("2.", 2), ("2.0", 2), ("1e2", 100)] {
    for first in letters + [""] {
      for second in letters {
        if LetterCount.read("{number}{first}{second}") is some(read) {
          expect read.count >= 1000 * value
        }
      }
    }

    for (unit, factor) in [("", 1), ("k", 1000), ("kB", 1000), ("KiB", 1024), ("mb", 1_000_000)] {
      expect LetterCount.read("{number}{unit}")?.count == value * factor
    }
  }
}

test "a digest is printed in place of the finds" with scenarios {
  with_books(() => {
    write_file("a.txt", "I saw it once.\n")
    write_file(
      "b.txt",
      "Once; it was.\nNobody but a fool would say it is not ice, for ONCE\nIT froze.\n",
    )
    expect run_command("--digest notice a.txt b.txt") == CommandResult {
      stdout: "NOTICE: 2 phrases, 1 giveaway\n"
        + "  2 b.txt:1:1: [Once; it] was. Nobody but a fool would\n"
        + "  1 a.txt:1:7: I saw [it once].\n",
      stderr: "3 finds in 65 letters\n",
    }

    expect run_command("--digest eat", input: "I ate. {"Tea! ".repeat(1001)}Eat.\n")
      == CommandResult {
        stdout: "EAT: 2 phrases, 1 giveaway\n"
          + "  1,001 -:1:8: I ate. [Tea]! Tea! Tea! Tea! Tea! Tea! Tea! Tea! Tea!\n"
          + "  1 -:1:3: I [ate]. Tea! Tea! Tea! Tea! Tea! Tea! Tea! Tea!\n",
        stderr: "1,002 finds in 3,010 letters\n",
      }
  })
}

test "giveaways don't count as finds for the closing line or the exit code" with scenarios {
  with_books(() => {
    write_file("a.txt", "Another day, an other way.\n")
    expect run_command("--digest another a.txt") == CommandResult {
      exit_code: 1,
      stdout: "ANOTHER: 0 phrases, 2 giveaways\n",
      stderr: "0 finds in 20 letters\n",
    }
  })
}

test "an answer gets its own digest, even if another has the same letters" with scenarios {
  with_books(() => {
    write_file("grid.txt", "silent\nlisten\nSilent")
    write_file("a.txt", "Tinsel hung. Listen, be silent, and listen.\n")
    tinsel = "  1 a.txt:1:1: [Tinsel] hung. Listen, be silent, and\n"
    silent = "SILENT: 2 phrases, 1 giveaway\n"
      + "  2 a.txt:1:14: Tinsel hung. [Listen], be silent, and listen.\n{tinsel}"
    listen = "LISTEN: 2 phrases, 2 giveaways\n{tinsel}"
      + "  1 a.txt:1:25: Tinsel hung. Listen, be [silent], and listen.\n"
    expect run_command("--answers grid.txt a.txt")
      == CommandResult { stdout: "{silent}\n{listen}\n{silent}", stderr: "8 finds in 33 letters\n" }
  })
}

test "a book that's named twice counts twice in each digest" with scenarios {
  with_books(() => {
    write_file("grid.txt", "Façe\nsit\nill-set (3-3)\n")
    write_file("a.txt", "It’s a CAFE, and its café is still, e’en so. Set ill, it lets ill pass.\n")
    expect run_command("--answers grid.txt --digest a.txt a.txt") == CommandResult {
      stdout: "FACE: 1 phrase, 0 giveaways\n"
        + "  4 a.txt:1:8: It’s a [CAFE], and its café is still, e’en so.\n\n"
        + "SIT: 1 phrase, 0 giveaways\n"
        + "  4 a.txt:1:1: [It’s] a CAFE, and its café is still,\n\n"
        + "ILL SET: 0 phrases, 2 giveaways\n",
      stderr: "8 finds in 98 letters\n",
    }
  })
}

// An option that's added later needs a row here before the next test passes.
table sample_value(option: Str) -> Str {
  "--answers"            => "list"
  "--encoding"           => "utf-8"
  "--invent" or "--seed" => "7"
  else                   => panic("{option} has no sample value")
}

test "an option that takes a value never drops one in silence" with scenarios {
  with_books(() => {
    write_file("list", "felt")
    help = run_command("--help").stdout
    options = help.lines().filter_map(line => {
      [option, value, ..] = line.words().list() else return none
      if option.starts_with("--") and value == value.upper_ascii() { option } else { none }
    })

    expect options.size >= 4
    for option in options {
      given = "{option} {sample_value(option)}"
      (once, twice) = (run_command("inn {given}"), run_command("{given} inn {given}"))
      expect twice == refused("{option} was given twice (see --help)")
        or once.exit_code == 0 and twice.stdout == "{once.stdout}\n{once.stdout}"
    }
  })
}

test "--unbroken leaves out a find that runs over a stop, and changes no other" with scenarios {
  with_books(() => {
    write_file(
      "a.txt",
      "The yard was dirty. Room was found elsewhere.\n"
        + "She slept. Dirty room! It was a dirty\nroom indeed.\n",
    )
    broken = "a.txt:1:14: The yard was [dirty. Room] was found elsewhere. She\n"
    others = "a.txt:2:12: found elsewhere. She slept. [Dirty room]! It was a dirty room indeed.\n"
      + "a.txt:2:33: She slept. Dirty room! It was a [dirty room] indeed.\n"
    expect run_command("dormitory a.txt")
      == CommandResult { stdout: broken + others, stderr: "3 finds in 74 letters\n" }
    expect run_command("--unbroken dormitory a.txt")
      == CommandResult { stdout: others, stderr: "2 finds in 74 letters\n" }
  })
}

test "broken finds don't count for the closing line or the exit code" with scenarios {
  with_books(() => {
    book = "So dirty! Room, so dirty? Room, so dirty; room, so dirty: room, so dirty… room, "
      + "so “dirty.” Room.\n"
    expect run_command("dormitory --unbroken", input: book)
      == CommandResult { exit_code: 1, stderr: "0 finds in 66 letters\n" }
  })
}

test "commas, dashes, quotes and brackets break nothing" with scenarios {
  with_books(() => {
    write_file("a.txt", "A dirty, room. A dirty—room. A “dirty” (room). A dirty-room.\n")
    expect run_command("--unbroken dormitory a.txt") == CommandResult {
      stdout: "a.txt:1:3: A [dirty, room]. A dirty—room. A “dirty” (room). A\n"
        + "a.txt:1:18: A dirty, room. A [dirty—room]. A “dirty” (room). A dirty-room.\n"
        + "a.txt:1:33: A dirty, room. A dirty—room. A “[dirty” (room]). A dirty-room.\n"
        + "a.txt:1:50: A dirty—room. A “dirty” (room). A [dirty-room].\n",
      stderr: "4 finds in 40 letters\n",
    }
  })
}

test "a paragraph break breaks a find, and a single line break doesn't" with scenarios {
  with_books(() => {
    write_file(
      "a.txt",
      "ALL DIRTY\r\n\r\nRoom one was dirty\n* * *\nRoom two was a dirty\r\n  room\r\n\r\nEnd\r\n",
    )
    expect run_command("--unbroken dormitory a.txt") == CommandResult {
      stdout: "a.txt:5:16: one was dirty * * * Room two was a [dirty room] End\n",
      stderr: "1 find in 46 letters\n",
    }
  })
}

test "an abbreviation's full stop counts in a book, and not in the answer" with scenarios {
  with_books(() => {
    write_file("a.txt", "No metros run to St. Omer today.\n")
    write_file("b.txt", "We walked to St Omer.\n")
    expect run_command("--unbroken 'St. Omer' a.txt b.txt") == CommandResult {
      stdout: "a.txt:1:4: No [metros] run to St. Omer today.\n"
        + "b.txt:1:14: We walked to [St Omer].\n",
      stderr: "2 finds in 40 letters\n",
    }
  })
}

test "a digest leaves out broken finds, and goes by each phrase's first unbroken one"
    with scenarios {
  with_books(() => {
    write_file(
      "a.txt",
      "Ring once; it may do. I saw it once.\nIt was not. Ice fell. Once it was not ice.\n",
    )
    expect run_command("--digest --unbroken notice a.txt") == CommandResult {
      stdout: "NOTICE: 2 phrases, 1 giveaway\n"
        + "  1 a.txt:1:29: Ring once; it may do. I saw [it once]. It was not. Ice fell. Once it was\n"
        + "  1 a.txt:2:23: saw it once. It was not. Ice fell. [Once it] was not ice.\n",
      stderr: "2 finds in 55 letters\n",
    }

    write_file("grid.txt", "dormitory (9)\nin order (2,5)\n")
    book =
      "All was dirty. Room and red\niron were in order. Come in: order some red\n\nIron bars.\n"
    expect run_command("--answers grid.txt --unbroken", input: book) == CommandResult {
      stdout: "DORMITORY: 0 phrases, 0 giveaways\n\n"
        + "IN ORDER: 1 phrase, 1 giveaway\n"
        + "  1 -:1:25: All was dirty. Room and [red iron] were in order. Come in: order\n",
      stderr: "1 find in 62 letters\n",
    }
  })
}

test "Windows-1252's ellipsis breaks a find, whether or not that's named" with scenarios {
  with_books(() => {
    book = concat(["dirty", [0x85], "room z dirty", [0x97], "room"])
    write_file("book", book)
    for option in ["", "--encoding utf-8", "--encoding windows-1252"] {
      for name in ["book", "-"] {
        expect run_command("--unbroken dormitory {name} {option}", input: book) == CommandResult {
          stdout: "{name}:1:14: dirty…room z [dirty—room]\n",
          stderr: "1 find in 19 letters\n",
        }
      }
    }
  })
}

test "--unbroken applies to made-up prose that's searched, and not printed" with scenarios {
  with_books(() => {
    printed = run_command("--invent 20k --seed 7")
    expect run_command("--unbroken --invent 20k --seed 7") == printed

    // This answer is the first paragraph's last word and the second's first.
    (first, some(rest)) = printed.stdout.cut_text("\n\n") else panic("there's one paragraph")
    answer = "'{first.words().last() else ""} {rest.words().first() else ""}'"
    write_file("invented", printed.stdout)
    for command in [answer, "--digest {answer}"] {
      searched = run_command("--unbroken {command} --invent 20k --seed 7")
      expect searched == run_command("--unbroken {command} invented")
      expect searched != run_command("{command} invented")
    }
  })
}

test "a list's unbroken finds are joined from a pipe and a file, past a lost book" with scenarios {
  with_books(() => {
    write_file("grid.txt", "dormitory (9)\neat (3)\n")
    write_file("a.txt", "Tea in a dirty room. More tea.\n")
    book = "So dirty. Room to eat; I ate.\n"
    expect run_command("--answers grid.txt --unbroken - lost.txt a.txt", input: book)
      == CommandResult {
        exit_code: 2,
        stdout: "DORMITORY: 1 phrase, 0 giveaways\n"
          + "  1 a.txt:1:10: Tea in a [dirty room]. More tea.\n\n"
          + "EAT: 2 phrases, 1 giveaway\n"
          + "  2 a.txt:1:1: [Tea] in a dirty room. More tea.\n"
          + "  1 -:1:26: So dirty. Room to eat; I [ate].\n",
        stderr: "ferret: lost.txt: no such file or folder\n"
          + "4 finds in 42 letters, but 1 book couldn't be read\n",
      }
  })
}
