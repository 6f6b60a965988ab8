// --encoding, and the warning about a book whose encoding is unclear.

import random
import server/scenarios { CommandResult, run_command, write_file }
import ../main { in_windows_1252, inn, lines_about, refused, warning, with_books }

// In Windows-1252, each of these has a letter and punctuation that pass for a character of UTF-8.
const sign = concat(["The sign read ", [0x93], "CAF", [0xc9, 0x94], " in gold."])
const trailing_off = concat([[0x93], "caf", [0xe9, 0x85, 0x94]])
const spanish = concat([[0x93], "AQU", [0xcd, 0x94]])

type Saving = utf8 | utf8_and_a_stray_byte | windows_1252

fn saved(text: Str, saving: Saving) -> List<u8> {
  match saving {
    :utf8 => concat([text, " é"])
    :utf8_and_a_stray_byte => concat([text, " ", [0xe9]])
    :windows_1252 => in_windows_1252("{text} é")
  }
}

// The arguments to search a book with next, for someone who does just what its warning says.
fn following(advice: Str, book: Str, saving: Saving, arguments: Str) -> Text {
  applies = saving is :windows_1252 or not advice.contains("only if it's wholly in Windows-1252")
  if not applies { return arguments }
  option = advice.cut_text(" --").1 else panic("the warning names no option")
  "{if advice.contains("by itself") { book } else { arguments }} --{option}"
}

test "a book is read as Windows-1252 if that's named" with scenarios {
  with_books(() => {
    write_file("sign", sign)
    expect run_command("--encoding windows-1252 face sign") == CommandResult {
      stdout: "sign:1:16: The sign read “[CAFÉ]” in gold.\n",
      stderr: "1 find in 21 letters\n",
    }

    expect run_command("--encoding Windows-1252 café", input: trailing_off)
      == CommandResult { stdout: "-:1:2: [café]…”\n", stderr: "1 find in 4 letters\n" }
    expect run_command("--encoding WINDOWS-1252 qua", input: spanish)
      == CommandResult { exit_code: 1, stderr: "0 finds in 4 letters\n" }
  })
}

test "a book that passes wholly for UTF-8 is read as it's named, unless it has a byte-order mark"
    with scenarios {
  with_books(() => {
    write_file("a", "Meet me at the caf\u{9154} she said.\n")
    expect run_command("--encoding windows-1252 face a").stdout
      == "a:1:16: Meet me at the [café]…” she said.\n"
    expect run_command("--encoding windows-1252 qua", input: "VEN AQU\u{354}\n").exit_code == 1

    write_file("old", "JOS\u{252}S face fell.\n")
    write_file("marked", "\u{feff}The café shut.\n")
    expect run_command("--encoding Windows-1252 café old marked").stdout
      == "old:1:8: JOSÉ’S [face] fell.\nmarked:1:5: The [café] shut.\n"
    expect run_command("--encoding UTF-8 face", input: "José’s café shut.\n").stdout
      == "-:1:8: José’s [café] shut.\n"
  })
}

test "the encoding changes nothing about made-up prose, or which books are refused" with scenarios {
  with_books(() => {
    write_file("wide", [0xff, 0xfe, 'a', 'b'])
    write_file("zero", concat([[u8(0x85)].repeat(4095), [0]]))
    for command in ["--invent 9k", "listen --invent 20k", "a wide zero"] {
      expect run_command("{command} --encoding windows-1252") == run_command(command)
    }
  })
}

test "the encoding is that of the books, and never of a list" with scenarios {
  with_books(() => {
    write_file("list", concat(["façe\nfa", [0xe7], "e\n"]))
    write_file("sign", sign)
    digest = "FACE: 1 phrase, 0 giveaways\n  1 sign:1:16: The sign read “[CAFÉ]” in gold.\n"
    expect run_command("--answers list --encoding windows-1252 sign")
      == CommandResult { stdout: "{digest}\n{digest}", stderr: "2 finds in 21 letters\n" }
  })
}

test "any other encoding is refused" with scenarios {
  with_books(() => {
    for name in ["utf-16", "utf8", "windows_1252", "''"] {
      expect run_command("--encoding {name} dormitory inn")
        == refused("--encoding must be utf-8 or windows-1252 (see --help)")
    }
  })
}

test "a second encoding is refused" with scenarios {
  with_books(() => {
    write_file("a.txt", "A “dirty room”.\n")
    write_file("b.txt", "A dirty room.\n")
    expect run_command("dormitory --encoding utf-8 a.txt --encoding windows-1252 b.txt")
      == refused("--encoding was given twice (see --help)")
  })
}

test "a book that may have been misread gets a warning, unless UTF-8 is named" with scenarios {
  with_books(() => {
    for book in [sign, trailing_off, spanish] {
      run = run_command("qua", input: book)
      expect run.stderr.starts_with(warning("-"))
      expect run_command("--encoding UTF-8 qua", input: book)
        == CommandResult { ..run, stderr: run.stderr.trim_prefix(warning("-")) }
    }
  })
}

test "a book in UTF-8 with a stray byte is told when the option is safe" with scenarios {
  with_books(() => {
    write_file("a.txt", "a “dirty room”")
    write_file("b.txt", concat(["a “dirty room” ", [0xe9]]))
    expect run_command("dormitory a.txt b.txt") == CommandResult {
      stdout: "a.txt:1:4: a “[dirty room]”\nb.txt:1:4: a “[dirty room]” é\n",
      stderr: warning("b.txt") + "2 finds in 21 letters\n",
    }
  })
}

test "someone who does what the warnings say ends up with every book's finds" (
  seed: u32,
  savings: [Saving; 3],
) with scenarios {
  var rng = random.new(seed)
  pieces = ["“face”", "“CAFÉ”", "café…”", "face", "caf", "é’s", "—", " ", " "]
  books = ["a", "b", "c"]
  texts = books.map(_ => List.filled_by(12, _ => pieces[rng.below(pieces.size)]).join(""))
  with_books(() => {
    for i, book in books { write_file(book, saved(texts[i], :utf8)) }
    right = run_command("face a b c").stdout

    for i, book in books { write_file(book, saved(texts[i], savings[i])) }
    warnings = run_command("face a b c").stderr
    for i, book in books {
      advice = warnings.lines().first_where(line => line.starts_with("ferret: {book}: "))
      arguments = if advice is some(line) {
        following(line, book, savings[i], "a b c")
      } else {
        "a b c"
      }

      printed = run_command("face {arguments}").stdout
      for searched in arguments.words() {
        // Another book in Windows-1252 may still be waiting for its own warning to be followed.
        other = books.find(searched) else continue
        if other != i and savings[other] is :windows_1252 { continue }
        expect lines_about(searched, printed) == lines_about(searched, right)
      }
    }
  })
}
