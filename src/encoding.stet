// The encodings that a book can be said to have. The search reads UTF-8, so a book in Windows-1252
// is converted on its way in.

import ./alphabet

pub table Encoding | label: Str {
  utf8             | "utf-8"
  windows_1252     | "windows-1252"
}

pub Encoding is Shown {
  fn text(self) -> Text { @label }
}

pub Encoding is FromText {
  misfit = "must be utf-8 or windows-1252"

  fn read(text: Str) -> Encoding? {
    Encoding.all.first_where(each => each.label.equals_no_case_ascii(text))
  }
}

// A byte of Windows-1252 takes at most this many in UTF-8.
pub const max_growth = 3

// Writes Windows-1252 as UTF-8 at the start of the room, and returns how much of it that fills.
pub fn convert(bytes: [u8], edit room: [u8]) -> Size {
  require room.size >= max_growth * bytes.size

  // Every byte is one character, whatever is next to it.
  claim result <= room.size and room[..result] == bytes.flat_map(byte => utf8_for(byte))

  var size: Size = 0
  for done, byte in bytes {
    invariant size <= room.size and room[..size] == bytes[..done].flat_map(each => utf8_for(each))

    if byte < 0x80 {
      room[size] = byte
      size += 1
    } else {
      form = utf8_forms[byte]
      room[size..size + form.size].copy_from(form)
      size += form.size
    }
  }

  size
}

spec fn utf8_for(byte: u8) -> [u8] { utf8_of(Int(alphabet.from_windows_1252(byte))) }

const utf8_forms: List<Text> = List.filled_by(256, code => "{alphabet.from_windows_1252(u8(code))}")
