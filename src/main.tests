// What the tests in src/command share. Those run the real main on a simulated machine, and have a
// file for each subject.

import server/scenarios { CommandResult }
import ./alphabet

pub const inn = "The Inn\n\nShe was shown to a dirty\nroom, and left at once.\n"
pub const inn_find = "3:20: The Inn She was shown to a [dirty room], and left at once.\n"
pub const short_inn = "She was shown to a dirty\nroom, and left.\n"
pub const no_letters = "the answer has no letters"
pub const not_text = "it isn't plain text, so save it as text in UTF-8"
pub const in_utf16 = "it's in UTF-16, so save it as UTF-8"

pub fn with_books(scene: fn()) {
  files = [("inn", inn), ("first", "so dirty"), ("second", "room enough")]
  scenarios.run(main, autostart: false, files: files.map(x => (x.0, x.1.bytes)), scene)
}

pub fn refused(message: Str) -> CommandResult {
  CommandResult { exit_code: 2, stderr: "ferret: {message}\n" }
}

pub fn warning(book: Str) -> Text {
  "ferret: {book}: its encoding is unclear; only if it's wholly in Windows-1252, "
    + "search it by itself with --encoding windows-1252\n"
}

pub fn lines_about(book: Str, output: Str) -> List<Str> {
  output.lines().filter(line => line.starts_with("{book}:"))
}

pub fn in_windows_1252(text: Str) -> List<u8> {
  chars = List.filled_by(256, code => alphabet.from_windows_1252(u8(code)))
  text.char_list().map(char => u8(chars.find(char) else panic("it isn't in Windows-1252")))
}
