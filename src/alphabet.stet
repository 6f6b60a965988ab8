// Says what each character is to the search, and reads bytes as text.

import unicode
import ./packing { Letter, foreign }

pub type Role =
  | letter(Letter)
  | ligature(Ligature)  // One character that spells several letters, such as æ or ß.
  | apostrophe          // Joins the letters on either side of it into one word.
  | invisible           // Isn't there at all, such as a separate accent or a soft hyphen.
  | space
  | punctuation

pub type Ligature = List<Letter> where it.size >= 2

pub inline fn role(char: Char) -> Role {
  code = Int(char)
  if code < common_roles.size { return common_roles[code] }
  if code is 0x2000..=0x203f { punctuation_roles[code - 0x2000] } else { work_out_role(char) }
}

// ASCII, the accented letters of Europe, Greek and Cyrillic, which would be slow to work out each
// time.
const common_roles = roles_from(0, 0x530)

// Curly quotes, dashes and the like.
const punctuation_roles = roles_from(0x2000, 0x40)

fn roles_from(first: Int, count: Size) -> List<Role> {
  List.filled_by(count, i => {
    work_out_role(Char.of(u32(first + i)) else panic("every code this low is a character"))
  })
}

fn work_out_role(char: Char) -> Role {
  if char is '\'' | '’' | 'ʼ' | '‘' | '`' | '´' { return :apostrophe }
  if char == '\u{200b}' { return :space }  // This one has no width, but it does part two words.
  if char == '\u{fffd}' { return :letter(foreign) }  // It may stand for a letter that was lost.
  if unicode.is_default_ignorable(char) { return :invisible }

  match unicode.category(char) {
    :uppercase_letter | :lowercase_letter | :titlecase_letter | :modifier_letter
      | :other_letter => if unicode.script(char) == :latin {
        latin_role(char)
      } else {
        :letter(foreign)
      }
    :decimal_number | :letter_number => :letter(foreign)
    :nonspacing_mark | :spacing_mark | :enclosing_mark => :invisible
    :space_separator | :line_separator | :paragraph_separator | :control => :space
    else => :punctuation
  }
}

// Spells a Latin letter in A to Z, as a crossword's grid would.
fn latin_role(char: Char) -> Role {
  var letters = List<Letter>()
  for part in unicode.fold_full(unicode.nfkd("{char}")).chars {
    if not unicode.is_letter(part) { continue }  // This leaves out the accents.
    spelled = if part is 'a'..='z' {
      "{part}"
    } else {
      respelled(part) else return :letter(foreign)
    }

    for byte in spelled.bytes { letters.push(byte - 'a') }
  }

  if letters is [only] { :letter(only) } else { :ligature(letters) }
}

// Unicode doesn't take these apart.
table respelled(char: Char) -> Str? {
  'æ'        => "ae"
  'œ'        => "oe"
  'þ'        => "th"
  'ð' or 'đ' => "d"
  'ħ'        => "h"
  'ı'        => "i"
  'ł'        => "l"
  'ø'        => "o"
  else       => none
}

pub fn letters_of(text: Str) -> List<Letter> {
  var letters = List<Letter>()
  for char in text.chars {
    match role(char) {
      :letter(letter) => letters.push(letter)
      :ligature(several) => letters.extend(several)
      :apostrophe | :invisible | :space | :punctuation => {}
    }
  }

  letters
}

// Reads the bytes as UTF-8. Any that aren't are read as Windows-1252, as older books are written.
pub fn decode(bytes: [u8], edit text: Text) {
  if bytes.utf8() is some(valid) {
    text.add(valid)
    return
  }

  var at: Size = 0
  while at < bytes.size {
    (char, size) = char_at(bytes, at)
    text.push_char(char)
    at += size
  }
}

// Returns the character that `decode` reads at this offset, and its size in bytes.
pub inline fn char_at(bytes: [u8], at: Size) -> (Char, Size) {
  bytes.decode_char(at) else (from_windows_1252(bytes[at]), 1)
}

const windows_1252_from_0x80 =
  "€\u{81}‚ƒ„…†‡ˆ‰Š‹Œ\u{8d}Ž\u{8f}\u{90}‘’“”•–—˜™š›œ\u{9d}žŸ".char_list()

pub fn from_windows_1252(byte: u8) -> Char {
  if byte is 0x80..=0x9f { windows_1252_from_0x80[byte - 0x80] } else { Char(byte) }
}
