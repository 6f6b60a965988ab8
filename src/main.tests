// These tests run the real main on a simulated machine. Most are in src/command, with a file for
// each subject, and what those share is here.

import server/scenarios { CommandResult, run_command, write_file }
import ./alphabet

pub const inn = "The Inn\n\nShe was shown to a dirty\nroom, and left at once.\n"
pub const inn_find = "3:20: The Inn She was shown to a [dirty room], and left at once.\n"
pub const short_inn = "She was shown to a dirty\nroom, and left.\n"
pub const no_letters = "the answer has no letters"
pub const not_text = "it isn't plain text, so save it as text in UTF-8"
pub const in_utf16 = "it's in UTF-16, so save it as UTF-8"

pub fn with_books(scene: fn()) {
  files = [("inn", inn), ("first", "so dirty"), ("second", "room enough")]
  scenarios.run(main, autostart: false, files: files.map(x => (x.0, x.1.bytes)), scene)
}

pub fn refused(message: Str) -> CommandResult {
  CommandResult { exit_code: 2, stderr: "ferret: {message}\n" }
}

pub fn warning(book: Str) -> Text {
  "ferret: {book}: its encoding is unclear; only if it's wholly in Windows-1252, "
    + "search it by itself with --encoding windows-1252\n"
}

pub fn lines_about(book: Str, output: Str) -> List<Str> {
  output.lines().filter(line => line.starts_with("{book}:"))
}

pub fn in_windows_1252(text: Str) -> List<u8> {
  chars = List.filled_by(256, code => alphabet.from_windows_1252(u8(code)))
  text.char_list().map(char => u8(chars.find(char) else panic("it isn't in Windows-1252")))
}

test "a unit makes a number of letters a thousand times larger or more, or is refused" {
  letters = "abcdefghijklmnopqrstuvwxyzBEIKM".char_list().map(char => "{char}")
  for (number, value) in [("1", 1), ("25 ", 25), ("3  ", 3), ("2.", 2), ("2.0", 2), ("1e2", 100)] {
    for first in letters + [""] {
      for second in letters {
        if LetterCount.read("{number}{first}{second}") is some(read) {
          expect read.count >= 1000 * value
        }
      }
    }

    for (unit, factor) in [("", 1), ("k", 1000), ("kB", 1000), ("KiB", 1024), ("mb", 1_000_000)] {
      expect LetterCount.read("{number}{unit}")?.count == value * factor
    }
  }
}

// An option that's added later needs a row here before the next test passes.
table sample_value(option: Str) -> Str {
  "--answers"            => "list"
  "--encoding"           => "utf-8"
  "--invent" or "--seed" => "7"
  else                   => panic("{option} has no sample value")
}

test "an option that takes a value never drops one in silence" with scenarios {
  with_books(() => {
    write_file("list", "felt")
    help = run_command("--help").stdout
    options = help.lines().filter_map(line => {
      [option, value, ..] = line.words().list() else return none
      if option.starts_with("--") and value == value.upper_ascii() { option } else { none }
    })

    expect options.size >= 4
    for option in options {
      given = "{option} {sample_value(option)}"
      (once, twice) = (run_command("inn {given}"), run_command("{given} inn {given}"))
      expect twice == refused("{option} was given twice (see --help)")
        or once.exit_code == 0 and twice.stdout == "{once.stdout}\n{once.stdout}"
    }
  })
}
